<!doctype html>
<html lang="en">
<head>
  <meta charset="utf-8">
  <meta name="viewport" content="width=device-width, initial-scale=1">
  <title>One More Potato</title>
  <meta name="description" content="Cut only as many potatoes as it takes to know whether a stored lot should be kept or shipped.">
  <link rel="icon" href="/potato.svg">
  %SCRIPTS%
  %STYLES%
</head>
<body></body>
</html>
