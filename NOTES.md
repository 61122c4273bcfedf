# Notes

## Open questions about the spec
- **How close is a near tie?** The spec gives no number, so the package has to choose one.
- **Is a stroke's direction part of the shape?** The spec only says that order isn't. Here direction
  isn't either: a reversed stroke is reported, and costs nothing.

## Rules that must always hold
1. Every stroke that I drew is paired with one model stroke or marked as extra. No model stroke is
   paired twice, and those that aren't paired are reported as missing.
2. Drawing my strokes in another order changes the feedback, but never a shape score or which
   characters are named.
3. The vector code measures exactly the same whole-number distances as a plain loop.
4. If two characters fit my writing almost equally well, I'm told both.
5. I'm never corrected for copying the model exactly, and never told that I'm correct when a stroke
   is missing, extra, reversed or out of order.
