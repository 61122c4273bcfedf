# Notes

## Open questions about the spec
- **Should a very short stroke be called reversed?** One that's longer than a tiny dot can lie
  across its model. But if both are under about 5 on the samples' grid of 100, it isn't reported for
  being drawn from its other end. No sample has a stroke that short.

## Rules that must always hold
1. Every stroke that I drew is paired with one model stroke or marked as extra. No model stroke is
   paired twice, and those that aren't paired are reported as missing.
2. Drawing my strokes in another order, or from their other ends, changes the feedback, but never a
   shape score or which characters are named.
3. The vector code measures exactly the same whole-number distances as a plain loop.
4. If two characters fit my writing almost equally well, I'm told both.
5. I'm never corrected for copying the model exactly, and never told that I'm correct when a stroke
   is missing, extra, reversed or out of order.
6. I'm never told that a character is correct when one of my strokes lies across the model stroke
   that it stands for.

## Other rules
- A stroke that's about a third of the character out of place counts as one extra stroke and one
  missing.
- Strokes are never joined or split, so running two together leaves at least one missing.
- If a learner goes over a stroke again, the later tracing is the extra one, unless the first lies
  across the model stroke.
- A tap or a tiny dot has no direction, so it's never reversed.
- If there's a choice of strokes to call out of order, those that have their proper number are
  spared. Of two neighbors that are swapped, the one drawn second is blamed.
- A name has one model, so a second accepted form, as そ and き have, needs a name of its own.
- Characters with equal scores are listed in order of their names.
- An attempt with no strokes is unreadable, and isn't an error.
- `advice()` leaves out the strokes' faults if the attempt scores below 600 and wasn't read as the
  target. They're still in `feedback`.
