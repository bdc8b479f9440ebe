# Reviews

## 8 January 2027, at 264c010

I found no wrong count, place or verdict, no lost data and no panic. There's one small bug in the
layout, and three gaps for the owner to decide, of which the first matters most.

**What I tried,** all on the built page in Chromium:

- 13,440 random taps on 192 lots, against a separate model in exact fractions. They included marks,
  Back in reach, Undo, raised limits and reloads. Every place, count, verdict and outlook agreed, and so
  did the clusters and shipping order of 60 random sheds.
- Stale taps, two tabs taking turns, an edit form left open, full storage, a save cut short and
  impossible marks.
- Double taps, a held Enter, keys while a dialog is open, odd names in the download, numbers and dates
  in six languages, and phones from 320 pixels wide.
- The largest lot, with up to 119 marks. A tap took 26 to 45 ms.

The lots below have the usual plan and three bins of 20 t.

### A bug

**On a small phone, Sound, Bruised and Rotten move between taps.** The ticket says that they stay in view
and don't move. These are at 320 × 568, and none of them changed a cut.

- Tap Sound 31 times in the shed's only lot. The last tap moves the buttons down 74 pixels, so that half
  of each is off the screen. With a limit of 9, Rotten and then 8 Sound move them 92, and one more tap
  where Bruised was opens the report. That move is 17 pixels on phones from 360 to 412 wide.
- Scroll a new lot down 200 pixels, and keep tapping Sound. The buttons jump 12 pixels down and up again
  at each bin.
- In a lot called "Long Acre Maris Piper", they begin with their last 15 pixels off the screen.

### For the owner to decide

1. **Should a Keep that passed over a bin carry a warning, or be held up?** Tap Rotten, 8 Sound, Can't
   reach it three times, and 37 Sound. The lot is kept. The report says "Every part was sampled" and
   "No bin stands out", and holds Bin 1 for 28 days on "1 rotten of 3". It says nothing of the marks.

   Say that Bin 1 has 36% rot and the others none, which is the unacceptable 12% overall. If Bin 1 is
   marked after its first stop, the lot is **kept 95% of the time, against 1% with no marks** and a stated
   risk of 5%. With 30%, 3% and 3%, it's 65% against 2%. Each figure is from 4,000 runs of my model.
   The ticket's third case asks for such a Keep, so it isn't a bug. I'd at least warn beside the verdict,
   on paper too, as the page does for unequal bins.
2. **Should the report show the rot in a lot that's held up?** Tap Rotten four times, and Can't reach it
   three times. Every potato was rotten and the lot is past the ship line, but Bin 3 has had no cut. The
   shed says "In progress". The report gives only its name and date under Unfinished lots, with no rot
   and no "Held up", and leaves the two rotten bins out of the shipping order. Dated over three months ago,
   it still isn't due. This belongs with the open question in README.md.
3. **Should cuts that couldn't be saved be lost when another tab saves?** With storage full, tap Rotten
   twice. Make room, and tap Bruised on a different lot in a second tab. Try again in the first tab now
   does nothing, and doesn't say why, and its later cuts aren't saved either. The warning stays and she
   can download the cuts, as README.md says, but there's no import.

## 8 January 2027, a second look, at 058cb37

I looked where the review above didn't, and found no wrong count or verdict, and no panic. There's one
bug, which needs a failed save and can cost a cut, and there are four gaps for the owner to decide.

**What I tried,** all on the built page in Chromium:

- Killing the browser and reopening it, 12 times. Only a tap made at the instant of the kill
  was lost. Also blocked storage, a frozen tab, and coming Back to a report that had gone out of date.
- 12,445 random steps over every screen in two tabs, with edits, deletions, Back, Forward and 264 filed
  inspections. No cut, history or lot changed unasked.
- The odds on the form, for 30 plans of 1 to 40 bins. They agreed with a separate simulation.
- Sheds of up to 5 MB. A tap took about 0.1 s, and the slowest screen 3 s.
- Printing up to 600 bins, printing in dark mode, and scrolling a long shipping order. No row was missing.
- Keys with the menu open, Back with a dialog open, odd addresses, and phones held sideways.
- In simulation only, patchy rot and the most unequal bins that the form allows. The worst that I found
  was 7.5% wrong verdicts against a stated 5%, which README.md allows for.

The lots below have the usual plan and three bins of 20 t, unless they're from the example shed.

### A bug

**When the warning of unsaved changes comes or goes, Can't reach it or Undo takes Rotten's place.** The
ticket says that on a phone the cutting buttons stay in view and don't move between taps. They move 117
pixels at 360 and 375 wide, and 97 at 390 and 412. Unlike the moves in the review above, these change
what's recorded.

1. At 375 × 667, add a lot called North, and tap Sound 9 times. Fill the site's storage. I used other keys.
2. Tap the middle of Rotten, wait two seconds, and tap the same point. That should count 2 rotten. It
   counts 1, and marks Bin 1's middle as out of reach.
3. Remove those keys. Tap the middle of Rotten, wait, and tap the same point. That should add 2 rotten.
   The first tap is saved and the warning goes, so **the second lands on Undo, and removes that cut.**

The same sentence of the ticket fails on a phone held sideways. At 844 × 390 or 667 × 375, all three
buttons begin wholly off the screen, and she has to scroll to them.

### For the owner to decide

1. **Should the report say "No bin stands out" when all the rot was in the first bin?** Tap Rotten three
   times and Sound twice. The report ships 60 t and says so, though Bin 1 had 3 rotten of 3 and the others
   none. List that bin second, so that the taps are 3 Sound, 3 Rotten and 1 Sound, and it's a rot cluster.

   The test stops before the other bins have given enough to compare, so worse rot is found less often.
   With two clean bins, a first bin with 36% rot is named 70% of the time, one with 80% rot 33% of the
   time, and **a wholly rotten one never.** Listed second, each is named at least 98% of the time. Those
   are from 4,000 runs each of my model. It doesn't happen with four bins, but it's worse with two. The
   page follows README.md's rule, but three bins is the form's default. I'd have the report say that too
   few were cut to compare the bins.
2. **Should bins fall due while they wait to be inspected again?** In the example shed, split off Bin 9
   of Wet Corner King Edward as "Wet Nine", and move the clock on 90 days. The kept and undecided lots are
   Due, but neither of these is, and their 72 t have left Ship now. Bin 9 had 4 rotten of 6, and its new
   lot says only "Nothing cut yet", with no date or word of its rot. A kept lot loses its next check in
   the same way. README.md and the ticket's seventh case allow this.
3. **Should Next lot pass over a lot that's held up?** In one lot, tap Can't reach it three times and
   Sound 31 times. Add two more lots, and finish the last. Next lot opens the held-up one, where she can't
   cut and there's no Next lot, though the second lot is waiting.
4. **Should names that differ only in their spaces count as one?** Call the second bin `Bin  1`, with two
   spaces. The form takes it, and the page then asks for potatoes from two bins that both read "Bin 1".
   Lots can be `North 1` and `North  1` in the same way.
