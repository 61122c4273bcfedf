// The cuts and joins that a recut is made of.

import ./circuit { without_seam }
import ./ink { Stroke }

// A drawn stroke that goes into a change, and whether it's read from its other end.
pub data Source { drawn: Size, is_turned: Bool }

// A new stroke, and the model stroke that it's meant for.
pub data Piece {
  model: Size,
  ink: Stroke,
  // Whether its first step only closes a ring's gap, and its last.
  ends_on_seam: (Bool, Bool) = (false, false),
}

pub fn Piece.own_ink(self) -> Stroke { without_seam(@ink, @ends_on_seam) }
pub fn Piece.has_own_ink(self) -> Bool { @ends_on_seam == (false, false) or @ink.size > 2 }

// A cut, which makes several pieces of one source, or a join, which makes one of several.
pub data Change {
  sources: List<Source>,
  pieces: List<Piece>,
  total_distance: Int,
  bonus: Int = 0,
  // For a ring's cut, the model strokes that the ring goes along. None of them may be left missing.
  sides: List<Size> = [],
}

// A stroke that already fits isn't changed for a small gain, which a shaky hand gives by chance.
pub fn is_clearly_better(changed_distance: Int, whole_distance: Int) -> Bool {
  2 * changed_distance < whole_distance
}
