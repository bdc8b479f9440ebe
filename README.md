# One More Potato

A web page that tells a grower when she has cut open enough potatoes to keep a lot in storage or
ship it early. It has no server, and saves her lots in the browser. It's written in Stet, whose pages
are experimental, and has only been tried in Chromium.

1. **Add a lot.** List its bins, and the rates of rot that are acceptable and unacceptable. The form
   shows the odds of each verdict before anything is cut. To look around, choose *Try an example shed*.
2. **Cut where it says,** and tap Sound, Bruised or Rotten. The keys are S, B and R, and U undoes.
   Wald's sequential probability ratio test moves toward a keep line or a ship line.
3. **Read the report,** which has each lot's verdict, the bins with clustered trouble and a shipping
   order. It can be printed, and a lot's menu downloads its cuts as CSV.

```sh
stet run --watch    # serves the page
stet test           # runs the tests
stet prove          # proves the claims
stet release        # writes site/dist, to serve at the top of any static site
```

## Open questions about the brief

- **Does "cleared" cover shipping?** Here it means kept. A lot is shipped as soon as it reaches the
  ship line, and the report marks the bins that weren't sampled.
- **What's a "part" of a lot?** Here it's the top, middle or bottom layer of one bin.
- **Does a bruise count as rot?** Not here. Bruises only affect the clusters and the shipping order.

## The rules, and what's proved

These are proved of the code in site/src/rules, for every call that returns.

- **No lot is cleared until every part of it has been sampled.** A lot is kept exactly when its
  evidence is at or past the keep line, and every layer of every bin has had a cut.
- **The counts always equal the recorded verdicts, including after an undo.** That holds for each lot
  and each bin. Recording adds one cut, at the place that was named, or nothing once there's a verdict.
  An undo removes just the last cut.
- **Reaching the sample limit between the two lines is undecided,** and nothing else is.
- The limit is never passed. A lot that reaches it has a verdict, and has had every part sampled.
- A lot is shipped exactly when its evidence is at or past the ship line, and never without a rotten
  potato.
- A cluster is never reported for fewer than two troubled potatoes.
- Sorting the shipping order loses and repeats no bin, and puts those of lots to ship first. Gathering
  the bins, and the rest of the order, are only tested.

These are only tested.

- The evidence and the positions of the lines, which are compared with exact whole-number arithmetic.
- The odds on the form, which are compared with every way that a small inspection can go.
- Which place comes next, how soon the test could end, and which bins are clusters.
- The form's checks, saving, and what the screens show. Page tests read back the figures and drawings.

## Other rules that a grower would notice

- Each stop at a bin takes one potato from each layer, and bins get stops in proportion to their
  weight. Missed parts go first once they're all that holds up a keep, or the limit only just has room.
- After the first cut, only names can be edited until the lot is started over. An undecided lot can be
  allowed 20 more cuts at a time.
- A bin has a cluster if Fisher's exact test gives its rot, its bruises or the two together a chance of
  1 in 20 or less. That's a lead to follow up. Samples are small, and no allowance is made for testing
  many bins or for stopping early.
- Bins leave in this order: lots to ship, rot clusters in other lots, undecided lots, and kept lots.
  Ties go to the higher rate of rot, and then of bruising. Unfinished lots are left out.
- The risks are Wald's approximations, and assume that each potato is a fair draw from its lot. They're
  rougher when bins differ a great deal in size or in rot.
- A new lot starts with the last one's rates and risks, and a limit of at least 90.
- A lot has at most 40 bins and 500 cuts. Rates run from 0.1% to 50%, and risks from 1% to 25%.
- If another tab has changed a lot since it was drawn, a tap on it is refused with a notice.

## The code

In site/src, rules/ has the plain functions and their claims, starting from inspection.stet. saved.stet
makes every change to the saved lots, and views/ has the screens, each with its styles and tests.

The page uses Stet's look, data table, dialog, menus, toasts, shortcuts and icons. It leaves out:

- extra/undo, since the list of cuts is its own history, and that survives a reload.
- range_slider, since the rates are typed to a tenth of a percent.
- tabs, since each screen has an address, and tooltips, since the page is meant for a touch screen.
- extra/sortable, since the shipping order is worked out and not arranged by hand.
