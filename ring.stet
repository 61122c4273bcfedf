// Rings, and a way to sample them that forgets where the pen began.
//
// Other strokes are compared from their ends, but a ring's ends may be anywhere on it.

import math { tau }
import ./ink { Bounds, Point, Stroke }
import ./trace { samples }

// With its box stretched to a square, a ring's ends are within this share of a side, which is a
// fifth of a turn of a circle. Without the stretching, a flattened の would pass.
const max_gap = 0.6

// It encloses more than its squared length over this. A circle has nearly twice that, and a dot
// that's drawn there and back has about a sixth at the most.
const areas_per_square = 5.0

// The middle of a ring's box, and which way the pen went round it, if y grows downward.
pub data Ring { x: F64, y: F64, is_clockwise: Bool }

// Returns none unless a stroke ends near its start, goes once round its middle, and isn't thin.
pub fn Ring.of(stroke: Stroke, bounds: Bounds) -> Ring? {
  if bounds.width() == 0 or bounds.height() == 0 { return none }
  (start, end) = (stroke[0], stroke[stroke.size - 1])
  gap_x = (F64(end.x) - F64(start.x)) / F64(bounds.width())
  gap_y = (F64(end.y) - F64(start.y)) / F64(bounds.height())
  if gap_x * gap_x + gap_y * gap_y > max_gap * max_gap { return none }

  (x, y) = bounds.middle()
  var area = 0.0, turns = 0, from_x = F64(end.x) - x, from_y = F64(end.y) - y
  for point in stroke {
    (to_x, to_y) = (F64(point.x) - x, F64(point.y) - y)
    swept = (from_x * to_y - from_y * to_x) / 2.0
    area += swept

    // A turn is counted each time that the pen passes below the middle.
    if to_x <= 0.0 < from_x and swept > 0.0 { turns += 1 }
    if from_x <= 0.0 < to_x and swept < 0.0 { turns -= 1 }
    (from_x, from_y) = (to_x, to_y)
  }

  if turns.abs() != 1 or areas_per_square * area.abs() <= bounds.squared_length() { return none }
  Ring { x, y, is_clockwise: turns == 1 }
}

// The first and the last samples are both at the bottom. That's where the ring of パ is taught to
// begin, so one that's left too far open to count as a ring still fits if it was begun there.
const spoke_count = samples - 1

const spokes: List<(F64, F64)> = List.filled_by(spoke_count, k => {
  angle = tau * F64(k) / F64(spoke_count)
  (-angle.sin(), angle.cos())
})

// Returns each x and each y where evenly spaced spokes meet the ring, going round as the pen did.
pub fn Ring.spots(self, stroke: Stroke) -> ([F64; samples], [F64; samples]) {
  var x = [0.0; samples], y = [0.0; samples]
  for k in 0..samples {
    (dx, dy) = spokes[(if @is_clockwise { k } else { spoke_count - k }) % spoke_count]
    reach = @reach(stroke, dx, dy)
    (x[k], y[k]) = (@x + dx * reach, @y + dy * reach)
  }

  (x, y)
}

// Returns the farthest from the middle that the ink crosses a spoke. A straight line closes any
// gap, and an overshoot only crosses some spokes again.
fn Ring.reach(self, stroke: Stroke, dx: F64, dy: F64) -> F64 {
  var reach = 0.0, from = @against(stroke[stroke.size - 1], dx, dy)
  for point in stroke {
    to = @against(point, dx, dy)
    if (from.aside > 0.0) != (to.aside > 0.0) {
      reach = max(reach, (from.along * to.aside - to.along * from.aside) / (to.aside - from.aside))
    }

    from = to
  }

  reach
}

// How far a point is along a spoke, and to one side of it.
type Offset { along: F64, aside: F64 }

fn Ring.against(self, point: Point, dx: F64, dy: F64) -> Offset {
  (x, y) = (F64(point.x) - @x, F64(point.y) - @y)
  Offset { along: x * dx + y * dy, aside: x * dy - y * dx }
}
