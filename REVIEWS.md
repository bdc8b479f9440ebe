# Reviews

## 8 January 2027, at 264c010

I found no wrong count, place or verdict, no lost data and no panic. There's one small bug in the
layout, and three gaps for the owner to decide, of which the first matters most.

**What I tried,** all on the built page in Chromium:

- 13,440 random taps on 192 lots, against a separate model in exact fractions. They included marks,
  Back in reach, Undo, raised limits and reloads. Every place, count, verdict and outlook agreed, and so
  did the clusters and shipping order of 60 random sheds.
- Stale taps, two tabs taking turns, an edit form left open, full storage, a save cut short and
  impossible marks.
- Double taps, a held Enter, keys while a dialog is open, odd names in the download, numbers and dates
  in six languages, and phones from 320 pixels wide.
- The largest lot, with up to 119 marks. A tap took 26 to 45 ms.

The lots below have the usual plan and three bins of 20 t.

### A bug

**On a small phone, Sound, Bruised and Rotten move between taps.** The ticket says that they stay in view
and don't move. These are at 320 × 568, and none of them changed a cut.

- Tap Sound 31 times in the shed's only lot. The last tap moves the buttons down 74 pixels, so that half
  of each is off the screen. With a limit of 9, Rotten and then 8 Sound move them 92, and one more tap
  where Bruised was opens the report. That move is 17 pixels on phones from 360 to 412 wide.
- Scroll a new lot down 200 pixels, and keep tapping Sound. The buttons jump 12 pixels down and up again
  at each bin.
- In a lot called "Long Acre Maris Piper", they begin with their last 15 pixels off the screen.

### For the owner to decide

1. **Should a Keep that passed over a bin carry a warning, or be held up?** Tap Rotten, 8 Sound, Can't
   reach it three times, and 37 Sound. The lot is kept. The report says "Every part was sampled" and
   "No bin stands out", and holds Bin 1 for 28 days on "1 rotten of 3". It says nothing of the marks.

   Say that Bin 1 has 36% rot and the others none, which is the unacceptable 12% overall. If Bin 1 is
   marked after its first stop, the lot is **kept 95% of the time, against 1% with no marks** and a stated
   risk of 5%. With 30%, 3% and 3%, it's 65% against 2%. Each figure is from 4,000 runs of my model.
   The ticket's third case asks for such a Keep, so it isn't a bug. I'd at least warn beside the verdict,
   on paper too, as the page does for unequal bins.
2. **Should the report show the rot in a lot that's held up?** Tap Rotten four times, and Can't reach it
   three times. Every potato was rotten and the lot is past the ship line, but Bin 3 has had no cut. The
   shed says "In progress". The report gives only its name and date under Unfinished lots, with no rot
   and no "Held up", and leaves the two rotten bins out of the shipping order. Dated over three months ago,
   it still isn't due. This belongs with the open question in README.md.
3. **Should cuts that couldn't be saved be lost when another tab saves?** With storage full, tap Rotten
   twice. Make room, and tap Bruised on a different lot in a second tab. Try again in the first tab now
   does nothing, and doesn't say why, and its later cuts aren't saved either. The warning stays and she
   can download the cuts, as README.md says, but there's no import.
