// The cuts and joins that a recut is made of.

import ./walk { Line }

// A drawn stroke that goes into a change, and whether it's read from its other end.
pub data Source { drawn: Size, is_turned: Bool }

// A new stroke, and the model stroke that it's meant for.
pub data Piece { model: Size, line: Line }

// A cut, which makes several pieces of one source, or a join, which makes one of several.
pub data Change {
  sources: List<Source>,
  pieces: List<Piece>,
  total_distance: Int,
  bonus: Int = 0,
  // For the cut of a closed stroke, the model strokes that it goes along. None may be left missing.
  sides: List<Size> = [],
}

// A stroke that already fits isn't changed for a small gain, which a shaky hand gives by chance.
pub fn is_clearly_better(changed_distance: Int, whole_distance: Int) -> Bool {
  2 * changed_distance < whole_distance
}
