// Resamples a character's strokes into traces, in a frame that ignores where the character was
// written, how large it is and how fast the pen moved.

import ./ink { Bounds, Point, Stroke }
import ./ring { Ring }
import ./slant { Slant }
import ./trace { Feature, Heading, Trace, max_feature, max_heading, samples, x_row, y_row }

// The ink is centered on 0, and scaled so that its root mean square distance from there is this.
// That radius is about a third of a character's width.
pub const radius = 128.0

// The length of a heading, which sets how much a stroke's slant counts against its position.
const heading_length = 72.0

// A stroke that's shorter than this has shorter headings too, down to none at all for a tap, since
// its slant is mostly the tremor of the hand.
const shortest_full_stroke = 40.0

// A heading runs from this many samples behind its own to as many ahead.
const heading_reach = 2

// The pen counts as resting until it has moved the span of the widest stroke, divided by this.
const steps_per_span = 32

// Below this span, squares of whole numbers compare just as their rounded square roots would.
const max_exact_span = 1 << 25

// A stroke that reaches less far than this is a tiny dot, which has no slant.
const min_slanted_length = radius / 16.0

// Nor has a stroke that isn't this many times as long as it's wide, such as a ring.
const min_slanted_aspect = 1.5

// A character's strokes, ready to be compared.
pub data Sketch { traces: List<Trace>, slants: List<Slant?> } where slants.size == traces.size

// One number for each sample. Every float here is worked out by the same operations, in the same
// order, as in plain.tests, since a change in the last bit could round to another feature.
type Row = [F64; samples]

pub type Outline { x: Row, y: Row, length: F64 }

// The place in the ink that's at 0 in a trace, and what lengths are multiplied by.
pub data Frame { x: F64, y: F64, scale: F64 }

// The points of a stroke that are a real step apart, and the length of each step. It's made once,
// with room for the longest stroke.
type Path { points: List<Point>, steps: List<F64> }

// Returns a trace and a slant for each stroke.
pub simd fn sketch(strokes: [Stroke]) -> Sketch {
  require strokes.all(stroke => not stroke.is_empty())
  claim result.traces.size == strokes.size

  outlines = outlines_of(strokes)
  frame = frame_of(outlines)
  Sketch {
    traces: outlines.map(outline => trace_of(outline, frame)),
    slants: outlines.map(outline => slant_of(outline, frame)),
  }
}

pub inline fn outlines_of(strokes: [Stroke]) -> List<Outline> {
  var widest = 0, most_points: Size = 0
  for stroke in strokes {
    widest = max(widest, Bounds.of(stroke).longer_side())
    most_points = max(most_points, stroke.size)
  }

  var path = Path {
    points: List.filled(most_points + 1, Point { x: 0, y: 0 }),
    steps: List.filled(most_points, 0.0),
  }

  strokes.map(stroke => {
    count = without_rests(stroke, widest, edit path.points)

    // A resting pen may tremble in a circle, but then only its two ends are kept.
    if count > 2 and Ring.of(stroke, Bounds.of(stroke)) is some(ring) {
      return around(ring, stroke)
    }

    resample(path.points[..count], edit path.steps[..count - 1])
  })
}

// Rounds a number to a feature. Ink that's beyond the edge of the frame, which is eight radii out,
// is moved to that edge.
inline fn to_feature(value: F64) -> Feature {
  i16(value.round().to_int_clamped(-max_feature, max_feature))
}

inline fn to_heading(value: F64) -> Heading {
  i8(value.round().to_int_clamped(-max_heading, max_heading))
}

inline fn length_of(x: F64, y: F64) -> F64 { (x * x + y * y).sqrt() }

// A resting pen reports a cloud of points, whose zigzag would add to the stroke's length and draw
// the samples toward it. This keeps both ends, and the points that are a real step apart, and
// returns how many those are.
fn without_rests(stroke: Stroke, widest: Int, edit kept: [Point]) -> Size {
  if widest >= max_exact_span {
    min_step = F64(widest) / F64(steps_per_span)
    return keep_steps(stroke, edit kept, (dx, dy) => length_of(F64(dx), F64(dy)) > min_step)
  }

  min_square = widest * widest / (steps_per_span * steps_per_span)
  keep_steps(stroke, edit kept, (dx, dy) => dx * dx + dy * dy > min_square)
}

// Every point is stored, and only some are counted, because a branch here couldn't be predicted.
inline fn keep_steps(stroke: Stroke, edit kept: [Point], is_step: fn(Int, Int) -> Bool) -> Size {
  require 0 < stroke.size < kept.size

  kept[0] = stroke[0]
  var x = Int(stroke[0].x), y = Int(stroke[0].y), count = 1
  for at in 1..stroke.size {
    // This is why there's always room for the next point.
    invariant 1 <= count <= at

    point = stroke[at]
    is_kept = is_step(point.x - x, point.y - y)
    kept[count] = point
    count += Int(is_kept)
    x = if is_kept { point.x } else { x }
    y = if is_kept { point.y } else { y }
  }

  kept[count] = stroke[stroke.size - 1]
  count + 1
}

// Returns spots that are evenly spaced along a path, from its start to its end.
simd fn resample(path: [Point], edit steps: [F64]) -> Outline {
  require path.size == steps.size + 1

  var length = 0.0
  for at, edit step in steps {
    (from, to) = (path[at], path[at + 1])
    step = length_of(F64(to.x) - F64(from.x), F64(to.y) - F64(from.y))
    length += step
  }

  // Each sample moves on from step to step, until less than a whole step remains of its way.
  var goals = [0.0; samples], remaining = [0.0; samples], places = [0; samples]
  for k in 0..samples { goals[k] = length * F64(k) / F64(samples - 1) }
  var walked = 0.0
  for at, step in steps {
    for k in 0..samples {
      is_here = places[k] == at
      remaining[k] = if is_here { goals[k] - walked } else { remaining[k] }
      places[k] = if is_here & (goals[k] - walked >= step) { at + 1 } else { places[k] }
    }

    walked += step
  }

  end = path[steps.size]
  var x = [F64(end.x); samples], y = [F64(end.y); samples]
  for k in 0..samples - 1 {
    at = places[k]
    if at == steps.size { break }
    (from, to, share) = (path[at], path[at + 1], remaining[k] / steps[at])
    x[k] = F64(from.x) + (F64(to.x) - F64(from.x)) * share
    y[k] = F64(from.y) + (F64(to.y) - F64(from.y)) * share
  }

  Outline { x, y, length }
}

fn around(ring: Ring, stroke: Stroke) -> Outline {
  (x, y) = ring.spots(stroke)
  var length = 0.0
  for k in 1..samples { length += length_of(x[k] - x[k - 1], y[k] - y[k - 1]) }
  Outline { x, y, length }
}

// Strokes count by their length, so a stray dot hardly moves the frame, as it would a bounding box.
pub simd fn frame_of(outlines: [Outline]) -> Frame {
  is_all_taps = outlines.all(outline => outline.length == 0.0)
  var x = 0.0, y = 0.0, total_weight = 0.0
  for outline in outlines {
    weight = if is_all_taps { 1.0 } else { outline.length }
    for k in 0..samples {
      x += weight * outline.x[k]
      y += weight * outline.y[k]
    }

    total_weight += weight * F64(samples)
  }

  (x, y) = (x / total_weight, y / total_weight)
  var total = 0.0
  for outline in outlines {
    weight = if is_all_taps { 1.0 } else { outline.length }
    var squares = [0.0; samples]
    for k in 0..samples {
      squares[k] = weight * length_of(x - outline.x[k], y - outline.y[k]).powi(2)
    }

    for square in squares { total += square }
  }

  spread = (total / total_weight).sqrt()
  Frame { x, y, scale: if spread > 0.0 { radius / spread } else { 1.0 } }
}

pub simd fn trace_of(outline: Outline, frame: Frame) -> Trace {
  Outline { x, y, length } = outline
  var dx = [0.0; samples], dy = [0.0; samples]
  for k in 0..samples {
    (behind, ahead) = (max(k - heading_reach, 0), min(k + heading_reach, samples - 1))
    dx[k] = x[ahead] - x[behind]
    dy[k] = y[ahead] - y[behind]
  }

  strength = heading_length * min(length * frame.scale / shortest_full_stroke, 1.0)
  var positions: [Feature; 2 * samples] = [0; 2 * samples]
  var headings: [Heading; 2 * samples] = [0; 2 * samples]
  for k in 0..samples {
    positions[x_row + k] = to_feature((x[k] - frame.x) * frame.scale)
    positions[y_row + k] = to_feature((y[k] - frame.y) * frame.scale)

    chord = length_of(dx[k], dy[k])
    headings[x_row + k] = to_heading(if chord > 0.0 { dx[k] / chord * strength } else { 0.0 })
    headings[y_row + k] = to_heading(if chord > 0.0 { dy[k] / chord * strength } else { 0.0 })
  }

  Trace { positions, headings }
}

// Returns the slant of the straight line that fits a stroke best. The line between its ends
// wouldn't do, since a dot that's drawn there and back ends where it began.
simd fn slant_of(outline: Outline, frame: Frame) -> Slant? {
  var center_x = 0.0, center_y = 0.0
  for k in 0..samples {
    center_x += outline.x[k] / F64(samples)
    center_y += outline.y[k] / F64(samples)
  }

  var xx = 0.0, xy = 0.0, yy = 0.0
  for k in 0..samples {
    (x, y) = (outline.x[k] - center_x, outline.y[k] - center_y)
    xx += x * x
    xy += x * y
    yy += y * y
  }

  angle = (2.0 * xy).atan2(xx - yy) / 2.0
  if not is_clearly_slanted(xx, xy, yy, frame) {
    (cos, sin) = (angle.cos(), angle.sin())
    (length, width) = (outline.extent(cos, sin), outline.extent(-sin, cos))
    if length * frame.scale < min_slanted_length or length < min_slanted_aspect * width {
      return none
    }
  }

  degrees = angle.to_degrees().round().to_int() else panic("an angle is finite")
  u8(degrees.floor_mod(180))
}

// Most strokes needn't be measured. If 16 numbers have squared deviations that add up to s, then
// the square of their range is from s / 4 to 2 * s. The 4 is raised here to allow for rounding,
// which is enough unless the samples all but coincide.
fn is_clearly_slanted(xx: F64, xy: F64, yy: F64, frame: Frame) -> Bool {
  gap = length_of(xx - yy, 2.0 * xy)
  (along, across) = ((xx + yy + gap) / 2.0, (xx + yy - gap) / 2.0)
  along > 1.0
    and along / 4.1 * frame.scale.powi(2) > min_slanted_length.powi(2)
    and along / 4.1 > min_slanted_aspect.powi(2) * 2.0 * across
}

// Returns how far a stroke reaches along the unit vector (x, y).
inline fn Outline.extent(self, x: F64, y: F64) -> F64 {
  var low = F64.infinity(), high = -F64.infinity()
  for k in 0..samples {
    along = @x[k] * x + @y[k] * y
    low = if along < low { along } else { low }
    high = if along > high { along } else { high }
  }

  high - low
}
