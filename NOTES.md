# Notes

## Open questions about the spec
- Is a box with rounded corners "well drawn", for rule 12, if it's left open by more than about 4 on
  the grid? It's taken not to be. Its ink differs with the place of its gap, and a few such places
  can stop it from being cut.

## Rules that must always hold
1. Every stroke that I drew is paired with one model stroke or marked as extra. No model stroke is
   paired twice, and those that aren't paired are reported as missing.
2. Drawing my strokes in another order, or from their other ends, changes the feedback, and may
   change the order of a near tie's names, but never a shape score or which characters are named.
3. The vector code measures exactly the same whole-number distances as a plain loop.
4. If two characters fit my writing almost equally well, I'm told both.
5. I'm never corrected for copying the model exactly, and never told that I'm correct when a stroke
   is missing, extra, reversed or out of order.
6. I'm never told that a character is correct when one of my strokes lies across the model stroke
   that it stands for.
7. If I copy every stroke but one exactly, and draw that one where it belongs but at the wrong
   slant, none of my exact copies is called reversed or read as another stroke of the model, unless
   the wrong one lies on top of it.
8. A tap or a flick never stands for a model stroke that's longer than a dot, in an attempt that has
   other, longer strokes.
9. If I copy half or more of a character exactly, or all of it with a stray stroke nearby, none of
   my copies is blamed or read as another stroke, unless the ink fits the model as well that way.
10. I'm never told that a character is correct, or that its strokes are right, when one of my
    strokes is misshapen.
11. A stroke that I copy exactly isn't called misshapen because others are still to come, or because
    of a stray. But rule 10 wins if a stray takes the place of the only stroke that's left out, so
    that nothing is missing or extra.
12. Where I begin a well drawn ring never changes the verdict or the faults, even if it stands for a
    box.
13. A recut is my own ink, with no stretch used twice. If I hand it in as an attempt, it gets the
    score and reading that I was given.
14. Reordering my strokes, or reversing any, never changes whether there's a recut, or its score.
15. An exact copy of any taught character is never recut, whichever was asked for.
16. In a near tie, no character is named before one for which I made fewer slips. A slip is a stroke
    that the feedback for that character lists as reversed, or as out of order.
17. Recognizing my strokes, and reviewing them for any character, name their near tie in the same
    order.
18. Going over a stroke exactly never makes it count as two strokes of a model, unless the teacher
    drew those as close together.
19. If I draw both dots of a voicing mark a little out of place together, they're never read as each
    other.

## Other rules
- A stroke that's about a third of the character out of place counts as one extra stroke and one
  missing.
- Only a recut joins or cuts strokes. The review's own score, recognition and feedback are about my
  strokes as drawn, and the verdict is wrong lifts exactly when there's a recut.
- A stroke that's only left out, gone over or stray is no reason for a recut.
- A cut or a join isn't made if an extra stroke would lie on one of its strokes. Which of the two
  was paired would depend on which was drawn first, and rule 14 wins.
- An oval that's left open isn't cut, even where a closed one would be, because rule 12 wins.
- If I copy one of two like neighbors and put the other just past it, that's the same ink as both
  being out of place together, and rule 19 wins: they're read by their places.
- A ring is read from its bottom (the greatest y), and any other stroke from its ends. So a circle
  with a quarter left open fits a ring only if it was begun near the bottom.
- If there's a choice of strokes to call out of order, those that have their proper number are
  spared. Otherwise, of two neighbors that are swapped, the one drawn second is blamed. A stroke
  that has its proper number can still be out of order, as the third is if 右 is drawn 4, 5, 3, 1, 2.
  It's then told to come before the first earlier stroke that belongs later, or if there's none,
  after the last later one that belongs earlier.
- The advice names a stroke's flaw first, then its direction, and then its order.
- A name has one model, so a second accepted form, as そ and き have, needs a name of its own.
- Likely characters with equal scores are listed in order of their names.
- A recut's near tie goes by the slips that its strokes get as an attempt, because of rule 13. So a
  cut or joined stroke can be a slip there, though the recut's feedback never blames one. The advice
  names that tie, which can differ from the tie of the strokes as drawn, and with the character that
  was asked for.
- An attempt with no strokes is unreadable, and isn't an error.
- `advice()` leaves out the strokes' faults if the attempt scores below 600 and wasn't read as the
  target, unless there's a recut. They're still in `feedback`.
- A stroke that goes round twice isn't a ring, and a circle that's no wider than a resting pen's
  tremor is read as a tap.
