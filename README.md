# One More Potato

A grower checks stored potatoes for rot by cutting some open, which takes time and wastes crop. This
web page tells her where to take each potato, and when she has cut enough to keep a lot in storage or
ship it early. Its report gives each lot's verdict, the bins where trouble gathers and a shipping order.

The page has no server, and saves her lots in the browser. It's written in Stet.

## Try it

Run `stet run --watch` in this folder, and open http://127.0.0.1:8080. Then take one lot from the form
to the report.

1. Tap **Add your first lot**, and type `North` as the lot's name. Leave the rest as it is: three bins
   of 20 t, with 3% rot acceptable and 12% unacceptable. The form shows the odds of each verdict.
2. Tap **Start cutting**. The page names a place, and you tap what you found there.

   | Potato | The page names | Tap |
   |-|-|-|
   | 1 | Bin 1, Top layer, front center | Sound |
   | 2 | Bin 1, Middle layer, left side | Sound |
   | 3 | Bin 1, Bottom layer, front right | Sound |
   | 4 | Bin 2, Top layer, back left | Rotten |
   | 5 | Bin 2, Middle layer, right side | Rotten |
   | 6 | Bin 2, Bottom layer, back center | Rotten |
   | 7 | Bin 3, Top layer, back right | Sound |

3. The page says "Ship it early", and "Finding 3 rotten in 7 potatoes points to 12% rot rather than 3%."
4. Tap **See the report**. It has 60 t to ship now and a rot cluster in Bin 2, and its shipping order
   is Bin 2, Bin 1, Bin 3.

The keys S, B and R stand for Sound, Bruised and Rotten, and U undoes. The report can be printed, and a
lot's menu downloads its cuts as CSV. An empty shed also offers **Try an example shed**.

## How it decides

The *shed* holds her lots, and a *lot* is a group of bins that are judged together. A *part* is one
layer of one bin: its top, middle or bottom. A *cut* is one potato, and an *inspection* is one round of
cuts on a lot. The lot's *plan* gives the two rates of rot, the risks of shipping a good lot and of
keeping a bad one, and a *limit* on the number of cuts.

The page uses Wald's sequential probability ratio test. The *evidence* is a running score, which rises
with each rotten potato and falls with any other. The plan sets a *ship line* above its start and a
*keep line* below. An inspection ends in a *verdict* of Keep, Ship or Undecided, and a lot that's kept
is also called *cleared*. A *cluster* is a bin with more rot or bruises than luck would explain.

She works from bin to bin, and each *stop* at a bin takes one potato from each layer. If a layer is
buried, she taps **Can't reach it**, which *marks* that part as out of reach.

A lot is *in progress* while it names a place, *held up* when marks leave it none to name, *finished*
once it has a verdict, and *closed* once no bin stays in it. The first two count as *unfinished*, and
the first three as *open*.

## The rules: what's proved, and what's only tested

A rule that's proved holds for every input to the code in site/src/rules, in every call that returns.
No proof covers what a screen draws, or that a button, key or form passes on just what she entered.
Where a proved rule says "no screen", it covers them all, but relies on Stet's experimental model of a
page.

### The brief's three rules

All three are proved.

1. **No lot is cleared until every part of it has been sampled.** A lot is kept exactly when its
   evidence is at or past the keep line, and every part has had a cut.
2. **The counts always equal the recorded verdicts, including after an undo.** That holds for each lot
   and each bin. Recording adds one cut, at the place that was named, or nothing if none is. An undo
   removes just the last cut.
3. **Reaching the sample limit between the two lines is undecided,** and nothing else is.

### Verdicts

These are proved.

- No lot gets any verdict while one of its bins has had no cut.
- A lot is shipped exactly when its evidence is at or past the ship line and every bin has given a
  potato, and never without a rotten one.
- The limit is never passed. A lot that reaches it has a verdict, and has had every part sampled.
- The evidence, for the verdict and the chart, is the sum of one weight for each rotten cut, less
  another for each sound or bruised one.
- Among cuts from the same parts, rot in place of a clean potato never gives a kinder verdict, and
  bruises never change one. Rot can change which parts are named next, and that isn't covered.
- The same cuts give the same verdict with or without marks, so a mark never excuses a part from being
  sampled.
- Raising the limit changes nothing else. Starting over erases the cuts, and leaves the plan and bins.

These are only tested.

- The two weights and the two lines are compared with exact arithmetic, on generated plans and on both
  sides of each line in four fixed ones.
- The form's odds are compared with every way that a small inspection can go.
- The lot's screen says how soon the test could end or be held up. Past the ship line, it says why she's
  still cutting, and how many bins are left.
- An undecided lot can be allowed 20 more cuts at a time. Undo doesn't take that back, and the lot is
  unfinished until it has a verdict again.

### Where she cuts

These are proved.

- With nothing out of reach, unsampled parts go first at the keep line, or when the limit has only just
  enough room for them. Otherwise, short of the ship line, the bins take turns.
- At or past the ship line, she's sent to the first bin that has had no cut and that she can reach, and
  to its highest layer in reach.
- The page never names a part that's out of reach, and some part is always in reach.
- When the layer whose turn it is can't be reached, the pick is the next one down that can, going round
  from the bottom to the top.
- A lot is held up exactly when all that it needs next is out of reach. That's an unsampled part at the
  keep line or when the limit only just has room, or a bin with no cut at the ship line.
- The lot that's picked for her to cut next is the first that's in progress.

These are only tested.

- Bins get stops in proportion to their weight, with or without marks, and a layer's spots take turns.
  That order resumes if cuts made past the ship line bring the evidence back.
- The page follows the pick of a layer while one is marked. A bin with none in reach is passed over, and
  catches up on its stops once it's back.
- A held-up lot's screen, the shed and the report say "Held up", and its screen and the report say what
  it's waiting for.
- **Next lot** and **Carry on cutting** go to the lot that's picked. If there's none, she's offered
  **See the report**, and no Carry on cutting.

### Marks

These are proved.

- Marking takes just the named layer, unless that's the lot's last in reach. Bringing a layer back takes
  away just its mark, unless there's a verdict. Neither changes a cut, a date or a verdict.
- Cutting, undoing, raising the limit and editing after the first cut leave the marks alone. Starting
  over, inspecting again and editing before the first cut leave none.
- An inspection remembers that a cut was made with a part out of reach, for exactly as long as one such
  cut is left, even if the part is brought back.

These are only tested.

- The verdict of such an inspection warns that the stated risks don't hold. That's wherever the verdict
  is given: the lot's screen, its history, the shed's card and the report, including its "Last
  inspection" line and on paper.
- Marks are saved, and the Bins panel shows them even after a verdict. Until then, it offers **Back in
  reach** for each.
- The page says why the last layer in reach can't be marked.
- A lot with marks can be started over even if it has no cuts.

### Adding and editing a lot

Every potato counts the same, so small bins could outvote a large one. A bin is *too light* if it weighs
both less than half as much as the lot's heaviest and less than 5% of the lot.

These are proved.

- The form refuses a new lot, or any edit of a lot with no cuts, that has a bin that's too light, and
  that check objects to no other lot. No screen adds such a lot, or changes a lot's weights to such ones.
- Once there's a cut, an edit can change names, but not the plan or a bin's weight.
- No two lots share an id, and no lot is added or renamed under a name that's in use.

These are only tested.

- That refusal names the lightest and the heaviest bins, the first listed in a tie, says how to mend it,
  and keeps her typing.
- The form makes its other checks, such as which spellings count as one name, and saves what passes.
- A lot has at most 40 bins and 500 cuts. Rates run from 0.1% to 50%, and risks from 1% to 25%. Rates
  and weights have one decimal place, and risks have none.
- A new lot starts with the last one's rates and risks, and a limit of at least 90.
- A half-filled form asks before it's left.

### The report

These are proved.

- The shipping order lists every bin of every finished lot once, and nothing else. Each has the verdict
  of its lot's current inspection, and its own counts and cluster from that.
- Bins leave in this order: lots to ship, rot clusters in other lots, undecided lots, and kept lots.
  Only a kept lot's bin with no rot cluster is ever held.
- Within each of those groups, the lot with the higher rate of rot goes first, or failing that, of
  bruising. A lot's bins go by their own rates in the same way.
- A cluster has at least two troubled potatoes, is worse than the rest of its lot, and quotes the
  recorded cuts.

These are only tested.

- A bin has a cluster if Fisher's exact test gives its rot, its bruises or the two together a chance of
  1 in 20 or less. That's compared with exact counting, and both the order and the next check rely on
  it. A bruise isn't rot, and affects only the clusters and the order.
- Two lots that tie aren't mixed in the order.
- If a shipped lot has two or more bins and no cluster, and a bin gave fewer than six potatoes, the
  report says that too few were cut to compare its bins. It says "No bin stands out" only if it has no
  cluster and no such lot. That's checked against a model, on drawn sheds.
- The totals and clusters use only the current inspections of finished lots. Each unfinished lot is
  listed apart, with the rot in its current inspection, or "Nothing cut yet".
- The report gives each open lot's last filed inspection, and can be printed once any open lot has a
  cut, filed or not.

### Inspecting again

A finished lot can be inspected again when it's due, or to judge a suspect bin apart. Each bin stays, is
split off or has left the shed, and the inspection is *filed* in the lot's history. That can't be undone.

These are proved.

- Inspecting again happens whole or not at all, and changes no other lot. Every bin ends up in exactly
  one place, with its name and weight, and in order.
- It's done exactly when the lot is still as it was seen, any new name is free and not empty, and
  neither the bins that stay nor those split off have one that's too light. The lot's own name counts as
  in use, even if every bin is split off.
- A verdict rests only on its own inspection's cuts. The bins that stay begin a new inspection, and
  those split off become one new lot, last in the shed, with no history. Both have no cuts, date or
  verdict, and take the plan as it stood, with any raised limit.
- A filed inspection never changes, and goes only when its lot is deleted. A history otherwise only
  grows at its end, so Undo, Start over and editing reach just the current inspection.
- A closed lot keeps its name, and no screen changes it, except to delete it.

These are only tested.

- The dialog passes on her choices, and the lot as it was when she opened it. A refusal gives its reason
  and keeps her choices, and both lots are saved together.
- A closed lot can be read and downloaded. It's never in the report, and the shed counts it apart.
- A lot's screen lists its filed inspections, newest first.
- The download covers every inspection, oldest first. Each row has the lot's present name, and its bin's
  name in that inspection.

### Dates

These are proved.

- The first cut sets an inspection's date, and nothing moves it while a cut is left. With no cuts
  there's no date.
- A kept lot's *next check* is 28 days after its date, or 7 with a rot cluster. A bruise or mixed
  cluster doesn't shorten it. An undecided lot's is 7. From that day on, the lot is *due*.
- An unfinished lot has no next check, but is due from 7 days after its date.
- An open lot with no date is due at once, unless it's shipped, so a new lot is due until its first cut.
  A shipped lot has no next check, and is never due.

Those counts of days are proved for any date before the year 9999.

These are only tested.

- The day is that of the device's calendar, and a later change of time zone doesn't shift a date.
- An open page notices the new day. Being due changes no verdict or order.
- A closed lot is never due.

### Saving, and other tabs

These are proved.

- A tap or an edit reaches just one lot, and does so exactly when that lot is still as she saw it and
  any new name is free. No lot is deleted if it has changed.
- When a damaged shed is read lot by lot, each lot is kept or *set aside* with its history, and none is
  made up. One that can be read is kept, unless its id is taken or too large. Adding, changing and
  deleting lots leave what's set aside alone.
- No screen deletes a lot, starts one over or discards what was set aside without a yes in a dialog.
  Without one, no tap or edit alters a cut, or removes any but the last.

Saved text is checked whenever it's read, against the form's ranges and the rules on cuts, limits,
marks, ids and histories.

These are only tested.

- Each tap is checked against the lot that was on her screen, and a stale tap or deletion is refused
  with a notice. A tab that hears of another's change redraws at once.
- An open form keeps her typing, unless its lot is deleted or closed. It can't replace another tab's
  edit until she chooses to. It can't be saved at all once bins have been split off or have left, since
  that would bring them back, or once cutting has begun on other terms.
- A yes deletes only what she was asked about, and nothing saves a new shed over the old one.
- The saved text is split into lots, and if their list can't be read at all, the whole text is set aside.
  A warning of what's set aside stays on every screen and on the printed report until she discards it,
  and she can download a copy first.
- If the browser won't save a change, a warning stays on every screen, and the browser asks before the
  tab is closed. The change is saved by **Try again**, or with the next change.

### On a phone

These are only tested, in Chromium with text at its usual size.

- On a phone of 320 × 568 or larger, or 667 × 375 held sideways, the place and the three cutting buttons
  begin in view. No tap, verdict or warning moves or covers the buttons, even if she has scrolled.
- So on an open lot's screen, the warning of unsaved changes stays at the foot of the window, and those
  of unequal bins and set-aside lots follow the bench, which is the panel with the buttons. A phone
  shows at most two lines of the lot's name, and one notice at a time.

## Older saves

Every lot that an earlier version of the page saved still opens, with every cut. That and the rest of
this section are only tested, on the three sheds in site/src/old_saves and on generated lots in the
first one's layout.

- An inspection that was begun before the page kept dates is undated for as long as it has a cut.
- A lot that was shipped with a bin unsampled opens as unfinished.
- A lot with a bin that's too light can be cut, undone and started over, and renamed if it has cuts. Its
  screen and its verdict in the report, on paper too, warn that its bins are too unequal for the stated
  risks.
- Earlier versions didn't save when a mark was made. If such an inspection has marks, all the cuts that
  it had count as made with a part out of reach, even once the marks are gone. If it has none, none do,
  so there's no warning where every layer had already been brought back.
- An earlier version drops what it doesn't know when it saves: when marks were made, and perhaps the
  marks, dates and histories too. So reload any tab that has one open, and don't go back to one.

## Known limits

- The risks are Wald's approximations, and assume that each potato is a fair draw from its lot. They're
  rough where rot is patchy or the limit is tight, and the odds on the form assume equal bins.
- Marks change which potatoes are cut, so with places out of reach the risks can be far off. In a
  simulation, a bad lot whose rot was all in one bin was kept 95% of the time if that bin was marked
  after its first stop.
- A cluster is only a lead to follow up. Samples are small, and no allowance is made for testing many
  bins or for stopping early.
- Try again can't save once another tab has saved, and doesn't say why. She can only download the cuts.
- Names that differ only in their inner spaces count as two, though they look the same on screen.
- Browsers have no lock on storage, so of two saves within a few milliseconds, one may be lost.
- A phone may not ask before it closes a tab with unsaved changes. There are no saved drafts, so a
  half-filled form is lost if the browser discards its tab.
- A history has no limit, but a browser's storage does. It has room for about 130 of the largest
  inspections, or over a thousand short ones.
- There's no import, for a CSV or for what was set aside.
- Saves have no checksum, so damage or an edit by hand that leaves a valid lot, such as one finding
  changed to another, isn't noticed. Nor is a counter of ids that has been set to the largest Int, after
  which no lot can be added.
- Stet's pages are experimental, and this one has only been tried in Chromium.

## The code

```sh
stet test       # runs the tests
stet prove      # proves the claims
stet release    # writes site/dist, to serve at the top of any static site
```

- site/src/rules has the plain functions and their claims. Start with state.stet, which lists a lot's
  states, and then inspection.stet, whose parts are in inspection/.
- site/src/saved.stet makes every change to the saved lots, and app.stet has the claims about all screens.
- site/src/views has the screens, each with its styles and tests. Those tests read back the figures and
  drawings, and try stale tabs, damaged saves, full storage and other time zones.
- site/steady_buttons.css keeps the cutting buttons still, and site/src/phones.tests measures them.
- The tests build lots with rules/fixtures.tests, and drive the page with helpers.tests.

The page uses Stet's look, data table, dialog, menus, toasts, shortcuts and icons. It leaves out these
parts.

- The history and the choices on inspecting again have no data table, since they're a few sentences and
  a group of radio buttons for each, with nothing to sort or line up.
- The last layer in reach has no toast, since on a phone that could cover the cutting buttons.
- Undo doesn't use extra/undo, since the list of cuts is its own history, and survives a reload.
- The rates have no range_slider, since they're typed to a tenth of a percent.
- There are no tabs, since each screen has an address, and no tooltips, since it's for a touch screen.
- The shipping order doesn't use extra/sortable, since it's worked out and not arranged by hand.
