# Notes

## Rules that must always hold
1. Every stroke that I drew is paired with one model stroke or marked as extra. No model stroke is
   paired twice, and those that aren't paired are reported as missing.
2. Drawing my strokes in another order, or from their other ends, changes the feedback, and may
   change the order of a near tie's names. It never changes a shape score, which characters are
   named, whether there's a recut, or the recut's score.
3. The vector code measures exactly the same whole-number distances as a plain loop.
4. If two characters fit my writing almost equally well, I'm told both, and neither comes before one
   for which I made fewer slips. A slip is a stroke that the feedback for that character lists as
   reversed, or as out of order. Recognizing my strokes, and reviewing them for any character, name
   the tie in the same order.
5. I'm never corrected for copying the model exactly, and an exact copy of any taught character is
   never recut, whichever was asked for.
6. I'm never told that a character is correct, or that its strokes are right, when a stroke is
   missing, extra, misshapen, reversed or out of order, or lies across the model stroke that it
   stands for.
7. A stroke that I copy exactly isn't blamed for the rest of my attempt:
   - If I copy every stroke but one, and draw that one where it belongs but at the wrong slant, no
     copy is called reversed or read as another stroke, unless the wrong one lies on top of it.
   - If I copy half or more of a character, or all of it with a stray stroke nearby, no copy is
     blamed or read as another stroke, unless the ink fits the model as well that way.
   - No copy is called misshapen because others are still to come, or because of a stray. But rule 6
     wins if a stray takes the place of the only stroke that's left out, so that nothing is missing
     or extra.
8. A tap or a flick never stands for a model stroke that's longer than a dot, in an attempt that has
   other, longer strokes.
9. Going over a stroke exactly never makes it count as two strokes of a model, unless the teacher
   drew those as close together.
10. If I draw both dots of a voicing mark a little out of place together, they're never read as each
    other.
11. Where I begin a well drawn ring never changes the verdict or the faults, even if it stands for a
    box.
12. A recut is my own ink, with no stretch used twice. If I hand it in as an attempt, it gets the
    score and reading that I was given.

## Other rules
- A stroke that's about a third of the character out of place counts as one extra stroke and one
  missing.
- If I copy one of two like neighbors and put the other just past it, that's the same ink as both
  being out of place together, and rule 10 wins: they're read by their places.
- A ring is read from its bottom (the greatest y), and any other stroke from its ends. So a circle
  with a quarter left open fits a ring only if it was begun near the bottom.
- A circle that's no wider than a resting pen's tremor is read as a tap.
- If there's a choice of strokes to call out of order, those that have their proper number are
  spared. Otherwise, of two neighbors that are swapped, the one drawn second is blamed. A stroke
  that has its proper number can still be out of order, as the third is if 右 is drawn 4, 5, 3, 1, 2.
  It's then told to come before the first earlier stroke that belongs later, or if there's none,
  after the last later one that belongs earlier.
- The advice names a stroke's flaw first, then its direction, and then its order.
- `advice()` leaves out the strokes' faults if the attempt scores below 600 and wasn't read as the
  target, unless there's a recut. They're still in `feedback`.
- A cut or a join isn't made if an extra stroke would lie on one of its strokes. Which of the two
  was paired would depend on which was drawn first, and rule 2 wins.
- Because of rule 12, a cut or joined stroke can be a slip in a recut's near tie, though the recut's
  feedback never blames one. The advice names that tie, which can differ from the tie of the strokes
  as drawn, and with the character that was asked for.
- A name has one model, so a second accepted form, as そ and き have, needs a name of its own.
- Likely characters with equal scores are listed in order of their names.
- An attempt with no strokes is unreadable, and isn't an error.
