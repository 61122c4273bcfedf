# Notes

## Open questions about the spec
- **How close is a near tie?** The spec gives no number. This one, and the other thresholds in
  README.md, were chosen on simulated handwriting, and a teacher should try them on real attempts.
- **Is a stroke's direction part of the shape?** The spec only says that order isn't. Here direction
  isn't either: a reversed stroke is reported, and costs nothing.
- **May a character have several accepted forms,** as そ and き do? For now a name has one model, so
  a second form needs a name of its own.

## Rules that must always hold
1. Every stroke that I drew is paired with one model stroke or marked as extra. No model stroke is
   paired twice, and those that aren't paired are reported as missing.
2. Drawing my strokes in another order changes the feedback, but never a shape score or which
   characters are named.
3. The vector code measures exactly the same whole-number distances as a plain loop.
4. If two characters fit my writing almost equally well, I'm told both.
5. I'm never corrected for copying the model exactly, and never told that I'm correct when a stroke
   is missing, extra, reversed or out of order.

## Other rules
- A stroke that's about a third of the character out of place, or lies across its model, counts as
  one extra stroke and one missing.
- Strokes are never joined or split, so running two together leaves at least one missing.
- If a learner goes over a stroke again, the later tracing is the extra one.
- A tap or a tiny dot has no direction, so it's never reversed.
- If there's a choice of strokes to call out of order, those that have their proper number are
  spared. Of two neighbors that are swapped, the one drawn second is blamed.
- Characters with equal scores are listed in order of their names.
- An attempt with no strokes is unreadable, and isn't an error.
- `advice()` leaves out the strokes' faults if the attempt scores below 600 and wasn't read as the
  target. They're still in `feedback`.
