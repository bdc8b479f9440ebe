# One More Potato

A web page that tells a grower when she has cut open enough potatoes to keep a lot in storage or
ship it early. It has no server, and saves her lots in the browser. It's written in Stet, whose pages
are experimental, and has only been tried in Chromium.

1. **Add a lot.** List its bins, and the rates of rot that are acceptable and unacceptable. The form
   shows the odds of each verdict before anything is cut. To look around, choose *Try an example shed*.
2. **Cut where it says,** and tap Sound, Bruised or Rotten. The keys are S, B and R, and U undoes.
   Wald's sequential probability ratio test moves toward a keep line or a ship line. If a layer is
   buried, tap *Can't reach it*.
3. **Read the report,** which has each lot's verdict, the bins with clustered trouble and a shipping
   order. It can be printed, and a lot's menu downloads its cuts as CSV.
4. **Inspect again** when a lot is due, or to judge a suspect bin apart. The earlier inspections stay
   in the lot's history.

```sh
stet run --watch    # serves the page
stet test           # runs the tests
stet prove          # proves the claims
stet release        # writes site/dist, to serve at the top of any static site
```

## The rules, and what's proved

"Cleared" means kept. A part is one layer of one bin: its top, middle or bottom. A bruise isn't rot,
and only affects the clusters and the shipping order.

These are proved of the code in site/src/rules, for every call that returns. No proof covers what a
screen draws, or that a button, key or form passes on just what she entered. The rules on closed lots,
light bins and asking before erasing cover every screen, but rely on Stet's experimental model of a
page. They're claimed in site/src/app.stet.

**Verdicts**

- **No lot gets any verdict while one of its bins has had no cut.**
- **No lot is cleared until every part of it has been sampled.** A lot is kept exactly when its
  evidence is at or past the keep line, and every layer of every bin has had a cut.
- **The counts always equal the recorded verdicts, including after an undo.** That holds for each lot
  and each bin. Recording adds one cut, at the place that was named, or nothing if none is. An undo
  removes just the last cut.
- **Reaching the sample limit between the two lines is undecided,** and nothing else is.
- The limit is never passed. A lot that reaches it has a verdict, and has had every part sampled.
- A lot is shipped exactly when its evidence is at or past the ship line and every bin has given a
  potato, and never without a rotten one.
- At or past the ship line, she's sent to the first bin that has had no cut and that she can reach, and
  to its highest layer in reach.
- The evidence, for the verdict and for the chart, is a sum over the recorded cuts. A rotten potato
  adds one weight, and a sound or bruised one takes away another. The sizes of those two weights, and
  the positions of the lines, are only tested.
- Among cuts from the same parts, rot in place of a clean potato never gives a kinder verdict, and
  bruises never change one. Rot can change which parts are named next, and that isn't covered.
- Once there's a cut, editing can't change the plan or a bin's weight, but can rename the bins.
  Raising the limit changes nothing else, and starting over leaves the plan and the bins.

**Out of reach**

- **Marking a layer, or bringing it back, changes nothing but the marks:** no cut, date, verdict or
  warning.
- The page never names a part that's out of reach, and some part is always in reach. Marking takes just
  the named layer, unless that's the last in reach. Bringing one back takes away just its mark, unless
  there's a verdict.
- A lot with no verdict always has a place, unless it's held up as described below. That takes a marked
  part that has had no cut.
- The lot that's picked for her to cut next is the first that has a place, so it's never one that's held
  up. That both links follow the pick is only tested.
- When the layer that's due is out of reach, the next one down that's in reach gives the potato, going
  round from the bottom to the top. That's proved of the code that picks the layer. That the page follows
  its pick while a layer is marked is only tested, and so is which bin has its turn.
- The same cuts give the same verdict, with or without marks. But marks change which potatoes are cut,
  so **the stated risks don't hold for a lot with places out of reach.** Rot there can be missed.
- **An inspection remembers a cut that was made with a part out of reach,** for exactly as long as one
  such cut is left. That each screen then warns beside the verdict is only tested, and so is how older
  saves are judged.
- With nothing out of reach, unsampled parts go first at the keep line, or when the limit has only just
  enough room for them. Otherwise, short of the ship line, the bins take turns.
- Cutting, undoing, raising the limit and editing after the first cut leave the marks alone. Starting
  over, inspecting again and editing before the first cut leave none.

**The season**

- **A filed inspection never changes, and goes only when its lot is deleted.** Every other change to
  the shed keeps each lot's history, and can only add to its end.
- **A verdict rests only on its own inspection's cuts.** The bins that stay, and those split off, begin
  with no cuts, date or verdict, under the same plan.
- **Inspecting again happens whole or not at all, and every bin ends up in exactly one place,** with its
  name and weight, and in order. No other lot changes. It's done exactly when the lot is still as it
  was seen, any new name is free and not empty, and neither group has a bin that's too light. That the
  dialog passes on her choices and the lot as she opened it, which reason she's given, and that both
  lots are saved together, are only tested.
- No screen changes a closed lot, except to delete it.
- The first cut sets an inspection's date, and nothing else moves it while a cut is left. With no cuts
  there's no date. That the day is the device's own is only tested.
- **Every open lot that isn't shipped falls due,** finished or not. That's 28 or 7 days after its date,
  as below, or at once if it has none, for any date before the year 9999. A shipped lot is never due.
  That a closed one isn't, and that an open page notices the new day, are only tested.

**The report**

- The shipping order lists every bin of every finished lot once, and nothing else. Each has the verdict
  of its lot's current inspection, and its own counts and cluster from that, and has given at least one
  potato.
- Bins leave in this order: lots to ship, rot clusters in other lots, undecided lots, and kept lots.
  Only a kept lot's bin with no rot cluster is ever held.
- At each urgency, the lot with the higher rate of rot goes first, or failing that, of bruising. A
  lot's bins go by their own rates in the same way. That two tied lots aren't mixed is only tested.
- A cluster has at least two troubled potatoes, is worse than the rest of its lot, and quotes the
  recorded cuts. Finding the clusters is only tested, and both the order and the next check rely on it.

**The shed**

- **The form never makes a lot with a bin that's too light,** which is one that weighs both less than
  half as much as the lot's heaviest and less than 5% of the lot. No screen adds such a lot, or changes
  a lot's weights to such ones. The check objects to exactly those lots. That the form saves the others,
  and which bins it names, are only tested.
- No two lots share an id, and no lot is added or renamed under a name that's in use. Which spellings
  count as one name is only tested.
- A tap or an edit reaches just one lot, and does so exactly when that lot is still as she saw it and any
  new name is free. No lot is deleted if it has changed. That each tap is checked against the lot that
  was on her screen is only tested.
- When a damaged shed is read lot by lot, each lot is kept or set aside, and none is made up. One that
  can be read is kept, unless its id is taken or too large. Adding, changing and deleting lots leave
  what's set aside alone. Splitting the saved text into lots is only tested.
- Deleting a lot, starting one over and discarding what was set aside each come after a yes in a
  dialog. Without one, no tap or edit alters a cut, or removes any but the last. That a yes deletes only
  what she was asked about, and that nothing saves a new shed over the old one, are only tested.

These are only tested.

- The weights and the lines, which are compared with exact whole-number arithmetic, on generated plans
  and on both sides of each line in four fixed ones.
- Fisher's test and its threshold, which are compared with exact counting.
- Which lots had too few cuts to compare their bins, which is checked against a model on drawn sheds.
- The odds on the form, which are compared with every way that a small inspection can go.
- How bins and spots take turns, and how soon the test could end or be held up.
- **Every lot that the page saved before still opens, with every cut.** That's tried on three sheds that
  earlier versions saved, and on generated lots in the first one's layout.
- The form's other checks, saving, the download, and what the screens show. Page tests read back the
  figures and drawings, and try stale tabs, damaged saves, full storage and other time zones.
- That the cutting buttons stay put and uncovered, which is measured in Chromium on six sizes of phone,
  with text at its usual size.

Saved text is checked at run time, whenever it's read, against the ranges below and the rules on cuts,
limits, marks, ids and histories. Saves that are edited by hand are a known limit. There's no checksum, so
damage that leaves a valid lot, such as one finding changed to another, isn't noticed. Nor is a counter
of ids that has been set to the largest Int, after which no lot can be added.

An earlier version of the page doesn't know when marks were made, or perhaps of marks, dates and
histories at all, and drops them when it saves. So reload any tab that was open before this version came,
and don't go back to an earlier one.

## Following a lot through the season

**Inspecting again**

- A lot with a verdict can be inspected again, which can't be undone. Each bin stays, is split off or
  has left the shed, and the inspection is filed in the lot's history.
- The bins that stay begin a new inspection. Those split off become one new lot, last in the shed,
  with no history. Both have no cuts, and take the plan as it stood, with any raised limit.
- It's refused, with the reason and her choices kept, if the new lot's name is blank or in use, if
  either group has a bin that's too light, or if the lot is no longer as it was when she opened the
  choices. The lot's own name counts as in use, even if every bin is split off.
- A lot in which no bin stays is closed. It keeps its name, and can only be read, downloaded or
  deleted. It's never in the report or offered as the next lot, and the shed counts it apart.

**History**

- A lot's screen lists its filed inspections, newest first, as they were when filed. Undo, Start over
  and editing reach only the current inspection.
- The report gives the last filed inspection under each verdict, and for each unfinished lot. It lists
  every unfinished lot, with the rot in its current inspection, or "Nothing cut yet". Its totals,
  clusters and order use only current inspections that have a verdict. It can be printed once any open
  lot has a cut, filed or not.
- The download covers every inspection, oldest first. Each row has the lot's present name, and its
  bin's name in that inspection.
- A history has no limit, but a browser's storage does. It has room for about 130 of the largest
  inspections, or over a thousand short ones.

**Dates**

- An inspection is dated by the day of its first cut, on the device's calendar, and a later change of
  time zone doesn't shift that. With no cuts it has no date, so undoing them all takes its date away.
  One that an earlier version began is undated for as long as it has a cut.
- A kept lot's next check is 28 days after its date, or 7 with a rot cluster. A bruise or mixed cluster
  doesn't shorten it. An undecided lot's is 7, and no other lot has one. From that day on the lot is
  due, or at once if it's undated. That changes no verdict or order.
- An unfinished lot, held up or not, shows no next check. It's due from 7 days after its date, or at once
  if it has none, so a new lot is due until its first cut.

## Places that she can't reach

- *Can't reach it* marks the named layer of that bin, and the page stops sending her there. The lot's
  last layer in reach can't be marked, and the page says why.
- Bins take their turns as usual. When the layer that's due is out of reach, the next one down that's in
  reach gives the potato, going round from the bottom to the top. A bin with none in reach is passed
  over, and catches up on its stops once it's back.
- **A mark never excuses a part from being sampled.** She carries on with what she can reach, and a lot
  can be shipped with a layer unsampled, as ever. But the lot is *held up*, with no place and no
  verdict, when all that it needs next is out of reach. That's an unsampled part at the keep line or
  when the limit only just has room, or a bin with no cut at the ship line. It can't be called undecided
  either, since the limit keeps room for that part.
- A held-up lot counts as unfinished. Its screen, the shed and the report say "Held up", and its screen
  and the report say what it's waiting for. *Next lot* and *Carry on cutting* go to the first unfinished
  lot that isn't held up. If there's none, she's offered *See the report*, and no *Carry on cutting*.
- If any cut was made while a part was out of reach, the verdict warns that the stated risks don't hold.
  That's wherever the verdict is given: the lot's screen, its history, the shed and the report, on paper
  too. Back in reach doesn't lift it, but undoing all such cuts does.
- **Earlier versions didn't save when a mark was made.** If an inspection that one saved has marks, all
  the cuts that it had count as made with a part out of reach, even once the marks are gone. If it has
  none, none do, so there's no warning where every layer had already been brought back.
- The Bins panel shows the marks, even after a verdict. Until then, it offers *Back in reach* for each.
- Marks are saved, and Undo and renaming a lot that has cuts leave them alone. Start over, Inspect again
  and saving an edit before the first cut clear them all. A lot with marks can be started over even if
  it has no cuts.

## Other rules that a grower would notice

- Each stop at a bin takes one potato from each layer, and bins get stops in proportion to their
  weight. Missed parts go first once they're all that holds up a keep, or the limit only just has room.
- Every potato counts the same, so small bins could outvote a large one. The form therefore refuses a
  new lot, or any edit of a lot with no cuts, that has a bin that's too light. It names the lightest and
  the heaviest bins, the first listed in a tie, says how to mend it, and keeps her typing.
- Such a lot that's already saved still opens, and can be cut, undone and started over, and renamed if
  it has cuts. Its screen and its verdict in the report, on paper too, warn that its bins are too
  unequal for the stated risks.
- On a phone of 320 × 568 or larger, or 667 × 375 held sideways, the place and the three cutting buttons
  begin in view. No tap, verdict or warning moves or covers the buttons, even if she has scrolled. So on
  an open lot's screen, the warning of unsaved changes stays at the foot of the window, and those of
  unequal bins and set-aside lots follow the bench. A phone shows two lines of the lot's name at most.
- Past the ship line, the screen says why she's still cutting, and how many bins are left. Those cuts
  count like any others. If they bring the evidence back from the line, the usual order takes over.
- A lot that an earlier version shipped with a bin unsampled opens as unfinished, with all its cuts.
- After the first cut, only names can be edited until the lot is started over. An undecided lot can be
  allowed 20 more cuts at a time. That can't be taken back, since Undo only removes a cut, and the lot
  is out of the report until it has a verdict again.
- A bin has a cluster if Fisher's exact test gives its rot, its bruises or the two together a chance of
  1 in 20 or less. That's a lead to follow up. Samples are small, and no allowance is made for testing
  many bins or for stopping early.
- If a shipped lot has two or more bins and no cluster, and a bin gave fewer than six potatoes, the report
  says that too few were cut to compare its bins. It says "No bin stands out" only if it has no cluster
  and no such lot.
- The risks are Wald's approximations, and assume that each potato is a fair draw from its lot. They're
  still rough where rot is patchy or the limit is tight, and the odds on the form assume equal bins.
  With places out of reach they can be far off, as the verdict warns. In a simulation, a bad
  lot whose rot was all in one bin was kept 95% of the time if that bin was marked after its first stop.
- A new lot starts with the last one's rates and risks, and a limit of at least 90.
- A lot has at most 40 bins and 500 cuts. Rates run from 0.1% to 50%, and risks from 1% to 25%.
  Rates and weights have one decimal place, and risks have none.
- If another tab has changed a lot since it was drawn, a tap on it is refused with a notice, and so is
  deleting it. A tab that hears of the change redraws at once. An open form keeps her typing, unless
  its lot is deleted or closed, and can't replace the other tab's edit until she chooses to. It can't
  be saved at all once bins have been split off or have left, since that would bring them back.
  Browsers have no lock on storage, so of two saves within a few milliseconds, one may be lost.
- There are no saved drafts. A half-filled form asks before it's left, but isn't kept if the browser
  discards the tab.
- A saved lot that can't be read is set aside with its history, and the others stay in use. If the list
  of lots can't be read at all, the whole text is set aside. A warning stays on every screen and on the
  printed report until she discards it, and she can download a copy first. There's no import, for that
  or for a CSV.
- If the browser won't save a change, a warning stays on every screen, and the browser asks before the
  tab is closed, though a phone may not. It's saved by *Try again*, or with the next change. If another
  tab has saved in the meantime it can't be, and she can only download the cuts.

## The code

In site/src, rules/ has the plain functions and their claims, starting from inspection.stet. saved.stet
makes every change to the saved lots, and views/ has the screens, each with its styles and tests.

The page uses Stet's look, data table, dialog, menus, toasts, shortcuts and icons. It leaves out:

- the data table for the history and for the choices on inspecting again, since those are a few
  sentences and a group of radio buttons for each, with nothing to sort or line up.
- a toast for the last layer in reach, since on a phone it could cover the cutting buttons.
- extra/undo, since the list of cuts is its own history, and that survives a reload.
- range_slider, since the rates are typed to a tenth of a percent.
- tabs, since each screen has an address, and tooltips, since the page is meant for a touch screen.
- extra/sortable, since the shipping order is worked out and not arranged by hand.
