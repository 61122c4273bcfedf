// The forms of single strokes, and which are too unlike their models to pass.
//
// A score can't tell that, since it's a mean, which one stroke among many hardly moves.

import ./ink { Bounds, Stroke }
import ./stub { Length, max_dot_length }

// How far a stroke strays from the line between its ends: under a tenth of its length, over a
// third, or in between.
pub type Bend = straight | bent | curved

// This is taken from the pen's own points. Resampling cuts corners, and more so beside a long
// stray, so an exact copy might not keep its model's bend.
pub data Form { bend: Bend }

pub fn Form.of(stroke: Stroke) -> Form {
  Form { bend: bend_for(squared_stray(stroke), Bounds.of(stroke).squared_length()) }
}

fn bend_for(stray_square: F64, length_square: F64) -> Bend {
  if 100.0 * stray_square < length_square { return :straight }
  if 9.0 * stray_square > length_square { :bent } else { :curved }
}

// The line stops at the stroke's ends, so ink that goes past one and comes back strays too.
fn squared_stray(stroke: Stroke) -> F64 {
  (start, end) = (stroke[0], stroke[stroke.size - 1])
  (dx, dy) = (F64(end.x) - F64(start.x), F64(end.y) - F64(start.y))

  // If the ends meet, any axis will do to measure along.
  (axis_x, axis_y) = if start == end { (1.0, 0.0) } else { (dx, dy) }
  var farthest = 0.0
  for point in stroke {
    (x, y) = (F64(point.x) - F64(start.x), F64(point.y) - F64(start.y))
    (along, aside) = (x * axis_x + y * axis_y, x * axis_y - y * axis_x)
    beyond = along - along.clamp(0.0, dx * dx + dy * dy)
    square = aside * aside + beyond * beyond
    if square > farthest { farthest = square }
  }

  farthest / (axis_x * axis_x + axis_y * axis_y)
}

// What's wrong with a misshapen stroke.
pub type Flaw = too_long | too_straight | too_bent

// `length` is the drawn stroke's, once the drawing is lined up.
pub fn flaw_of(length: i32, bend: Bend, model_length: Length, model_bend: Bend) -> Flaw? {
  claim result == plain_flaw(length, bend, model_length, model_bend)

  if length <= max_dot_length { return none }
  if length > 3 * model_length { return :too_long }
  match (bend, model_bend) {
    (:straight, :bent) => :too_straight
    (:bent, :straight) => :too_bent
    else => none
  }
}

// A stroke that's longer than a dot has the first of these flaws that applies.
pub spec fn plain_flaw(length: Int, bend: Bend, model_length: Int, model_bend: Bend) -> Flaw? {
  if 10 * length <= 6 * 128 { return none }
  if length > 3 * model_length { return :too_long }
  if bend == :straight and model_bend == :bent { return :too_straight }
  if bend == :bent and model_bend == :straight { return :too_bent }
  none
}
