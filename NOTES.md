# Notes

## Open questions about the spec
1. **Should one badly shaped stroke fail a character?** Today only the mean score is judged, so in a
   character of many strokes it passes. 薬 with a straight diagonal for the corner of stroke 6 scores
   978, and is "written correctly". So is 病 with a dot over three times too long. The alternative is
   a limit on each pair, and a new kind of feedback, which would fail more shaky writing.
2. **May a ring start anywhere?** Today it has to start about where the model's does. If the ring of
   パ is begun at the top, the attempt "looks like ハ". The alternative is to try every start for a
   closed stroke.
3. **How short may a stroke be?** Today it has to be a quarter of its model, and a tap will do for
   any stroke up to about 18 on the grid. That takes in the short uprights of 薬. The alternative is
   to let the teacher mark which strokes are dots.
4. **How much may a resting pen tremble?** Today tremor is ignored up to a thirty-second of the
   widest stroke, and more counts as ink. In a character 100 across, a pause with a tremor of 1 each
   way can fail good writing. The alternative is for the app to pass in its screen's precision.
5. **Is it worth more time to line up every attempt by guesses?** Today that's only done if the
   numbers of strokes differ. With the right number, one long stroke that's far out of place can
   still get its neighbors misread. Guessing then too would add work to nearly every review.

## Rules that must always hold
1. Every stroke that I drew is paired with one model stroke or marked as extra. No model stroke is
   paired twice, and those that aren't paired are reported as missing.
2. Drawing my strokes in another order, or from their other ends, changes the feedback, but never a
   shape score or which characters are named.
3. The vector code measures exactly the same whole-number distances as a plain loop.
4. If two characters fit my writing almost equally well, I'm told both.
5. I'm never corrected for copying the model exactly, and never told that I'm correct when a stroke
   is missing, extra, reversed or out of order.
6. I'm never told that a character is correct when one of my strokes lies across the model stroke
   that it stands for.
7. If I copy every stroke but one exactly, and draw that one where it belongs but at the wrong
   slant, none of my exact copies is called reversed or read as another stroke of the model, unless
   the wrong one lies on top of it.
8. A tap or a flick never stands for a model stroke that's longer than a dot.
9. If I copy half or more of a character exactly, or all of it with a stray stroke nearby, none of
   my copies is blamed or read as another stroke, unless the ink fits the model as well that way.

## Other rules
- A stroke that's about a third of the character out of place counts as one extra stroke and one
  missing.
- Strokes are never joined or split, so running two together leaves at least one missing.
- If there's a choice of strokes to call out of order, those that have their proper number are
  spared. Otherwise, of two neighbors that are swapped, the one drawn second is blamed. A stroke
  that has its proper number can still be out of order, as the third is if 右 is drawn 4, 5, 3, 1, 2.
- A name has one model, so a second accepted form, as そ and き have, needs a name of its own.
- Characters with equal scores are listed in order of their names.
- An attempt with no strokes is unreadable, and isn't an error.
- `advice()` leaves out the strokes' faults if the attempt scores below 600 and wasn't read as the
  target. They're still in `feedback`.
