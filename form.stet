// The forms of single strokes, and which are too unlike their models to pass.
//
// A score can't tell that, since it's a mean, which one stroke among many hardly moves.

import ./ink { Bounds, Stroke }
import ./ring { Ring }
import ./stub { Length, max_dot_length }

// How far a stroke strays from the line between its ends: under a tenth of its length, over a
// third, or in between.
pub type Bend = straight | bent | curved

// This is taken from the pen's own points. Resampling cuts corners, and more so beside a long
// stray, so an exact copy might not keep its model's bend.
pub data Form { bounds: Bounds, bend: Bend, is_ring: Bool }

pub fn Form.of(stroke: Stroke) -> Form {
  bounds = Bounds.of(stroke)
  Form {
    bounds,
    bend: bend_for(squared_stray(stroke), bounds.squared_length()),
    is_ring: Ring.of(stroke, bounds) is not none,
  }
}

fn bend_for(stray_square: F64, length_square: F64) -> Bend {
  if 100.0 * stray_square < length_square { return :straight }
  if 9.0 * stray_square > length_square { :bent } else { :curved }
}

// The line stops at the stroke's ends, so ink that goes past one and comes back strays too.
fn squared_stray(stroke: Stroke) -> F64 {
  (start, end) = (stroke[0], stroke[stroke.size - 1])
  (dx, dy) = (F64(end.x) - F64(start.x), F64(end.y) - F64(start.y))

  // If the ends meet, any axis will do to measure along.
  (axis_x, axis_y) = if start == end { (1.0, 0.0) } else { (dx, dy) }
  var farthest = 0.0
  for point in stroke {
    (x, y) = (F64(point.x) - F64(start.x), F64(point.y) - F64(start.y))
    (along, aside) = (x * axis_x + y * axis_y, x * axis_y - y * axis_x)
    beyond = along - along.clamp(0.0, dx * dx + dy * dy)
    square = aside * aside + beyond * beyond
    if square > farthest { farthest = square }
  }

  farthest / (axis_x * axis_x + axis_y * axis_y)
}

// What's wrong with a misshapen stroke.
pub type Flaw = too_long | too_straight | too_bent

// `length` is the drawn stroke's, once the drawing is lined up.
pub fn flaw_of(length: i32, bend: Bend, model_length: Length, model_bend: Bend) -> Flaw? {
  claim result == plain_flaw(length, bend, model_length, model_bend)

  if length <= max_dot_length { return none }
  if length > 3 * model_length { return :too_long }
  match (bend, model_bend) {
    (:straight, :bent) => :too_straight
    (:bent, :straight) => :too_bent
    else => none
  }
}

// A stroke that's longer than a dot has the first of these flaws that applies.
pub spec fn plain_flaw(length: Int, bend: Bend, model_length: Int, model_bend: Bend) -> Flaw? {
  if 10 * length <= 6 * 128 { return none }
  if length > 3 * model_length { return :too_long }
  if bend == :straight and model_bend == :bent { return :too_straight }
  if bend == :bent and model_bend == :straight { return :too_bent }
  none
}

// A copy's box may be off by this share of its length, since its points are whole numbers.
const max_copy_error = 1.0 / 32.0

// Lining up by that box magnifies its error, so the other strokes' may be off by this share.
const max_neighbor_error = 1.0 / 4.0

// Returns whether `stroke` has the form of some model stroke, and laying it over that one puts half
// or more of the drawn strokes on the model's. Unlike lining up, this works at any scale.
pub fn could_be_exact(stroke: Form, drawn: [Form], model: [Form]) -> Bool {
  model.any(proper => {
    placing = Placing.of(stroke.bounds, proper.bounds)
    if not placing.lays(stroke, proper, max_copy_error) { return false }
    laid = drawn.count(other => model.any(its => placing.lays(other, its, max_neighbor_error)))
    2 * laid >= drawn.size
  })
}

// Scales a drawing, and then moves it by `x` and `y`.
type Placing { scale: F64, x: F64, y: F64 }

fn Placing.of(from: Bounds, to: Bounds) -> Placing {
  require from.longer_side() > 0

  scale = (to.squared_length() / from.squared_length()).sqrt()
  ((from_x, from_y), (to_x, to_y)) = (from.middle(), to.middle())
  Placing { scale, x: to_x - scale * from_x, y: to_y - scale * from_y }
}

fn Placing.lays(self, drawn: Form, model: Form, max_error: F64) -> Bool {
  (from, to) = (drawn.bounds, model.bounds)
  errors = [
    @scale * F64(from.left) + @x - F64(to.left),
    @scale * F64(from.right) + @x - F64(to.right),
    @scale * F64(from.top) + @y - F64(to.top),
    @scale * F64(from.bottom) + @y - F64(to.bottom),
  ]

  limit = max_error * to.squared_length().sqrt()
  drawn.bend == model.bend and errors.all(error => error.abs() < limit)
}
