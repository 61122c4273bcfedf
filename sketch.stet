// Resamples a character's strokes into traces, in a frame that ignores where the character was
// written, how large it is and how fast the pen moved.

import ./ink { Stroke }
import ./slant { Slant }
import ./trace { Feature, Trace, heading_x_row, heading_y_row, max_feature, samples, x_row, y_row }

// The ink is centered on 0, and scaled so that its root mean square distance from there is this.
// That radius is about a third of a character's width.
const radius = 128.0

// The length of a heading, which sets how much a stroke's slant counts against its position.
const heading_length = 72.0

// A stroke that's shorter than this has shorter headings too, down to none at all for a tap, since
// its slant is mostly the tremor of the hand.
const shortest_full_stroke = 40.0

// A heading runs from this many samples behind its own to as many ahead.
const heading_reach = 2

// The pen counts as resting until it has moved this share of the span of the widest stroke.
const resting_share = 1.0 / 32.0

// A stroke that reaches less far than this is a tiny dot, which has no slant.
const min_slanted_length = radius / 16.0

// Nor has a stroke that isn't this many times as long as it's wide, such as a ring.
const min_slanted_aspect = 1.5

// A character's strokes, ready to be compared.
pub data Sketch { traces: List<Trace>, slants: List<Slant?> } where slants.size == traces.size

data Spot { x: F64, y: F64 }

type Outline { spots: [Spot; samples], length: F64 }
type Frame { center: Spot, scale: F64 }

// Returns a trace and a slant for each stroke.
pub fn sketch(strokes: [Stroke]) -> Sketch {
  require strokes.all(stroke => not stroke.is_empty())
  claim result.traces.size == strokes.size

  widest = strokes.map(stroke => span(stroke)).max() else return Sketch { traces: [], slants: [] }
  min_step = resting_share * widest
  outlines = strokes.map(stroke => resample(without_rests(stroke, min_step)))
  frame = frame_of(outlines)
  Sketch {
    traces: outlines.map(outline => trace_of(outline, frame)),
    slants: outlines.map(outline => slant_of(outline, frame)),
  }
}

// Rounds a number to a feature. Ink that's beyond the edge of the frame, which is eight radii out,
// is moved to that edge.
fn to_feature(value: F64) -> Feature {
  i16(value.round().to_int_clamped(-max_feature, max_feature))
}

fn Spot.of(point: ink.Point) -> Spot { Spot { x: F64(point.x), y: F64(point.y) } }

fn Spot.distance(self, other: Spot) -> F64 {
  (dx, dy) = (other.x - @x, other.y - @y)
  (dx * dx + dy * dy).sqrt()
}

fn Spot.toward(self, other: Spot, share: F64) -> Spot {
  Spot { x: @x + (other.x - @x) * share, y: @y + (other.y - @y) * share }
}

// Returns the longer side of the box around a stroke.
fn span(stroke: Stroke) -> F64 {
  var low = stroke[0], high = stroke[0]
  for point in stroke {
    (low.x, low.y) = (min(low.x, point.x), min(low.y, point.y))
    (high.x, high.y) = (max(high.x, point.x), max(high.y, point.y))
  }

  F64(max(Int(high.x) - low.x, Int(high.y) - low.y))
}

// A resting pen reports a cloud of points, whose zigzag would add to the stroke's length and draw
// the samples toward it. This keeps both ends, and the points that are a real step apart.
fn without_rests(stroke: Stroke, min_step: F64) -> List<Spot> {
  var path: List<Spot> = [Spot.of(stroke[0])]
  for point in stroke {
    spot = Spot.of(point)
    if path[path.size - 1].distance(spot) > min_step { path.push(spot) }
  }

  path.push(Spot.of(stroke[stroke.size - 1]))
  path
}

// Returns spots that are evenly spaced along a path, from its start to its end.
fn resample(path: [Spot]) -> Outline {
  var length = 0.0
  for at in 1..path.size { length += path[at - 1].distance(path[at]) }

  var spots = [path[path.size - 1]; samples], next = 0, walked = 0.0
  for at in 1..path.size {
    step = path[at - 1].distance(path[at])
    while next < samples - 1 {
      remaining = length * F64(next) / F64(samples - 1) - walked
      if remaining >= step { break }
      spots[next] = path[at - 1].toward(path[at], remaining / step)
      next += 1
    }

    walked += step
  }

  Outline { spots, length }
}

// Strokes count by their length, so a stray dot hardly moves the frame, as it would a bounding box.
fn frame_of(outlines: [Outline]) -> Frame {
  is_all_taps = outlines.all(outline => outline.length == 0.0)
  weights = outlines.map(outline => if is_all_taps { 1.0 } else { outline.length })
  center = Spot {
    x: mean(outlines, weights, spot => spot.x),
    y: mean(outlines, weights, spot => spot.y),
  }

  spread = mean(outlines, weights, spot => spot.distance(center).powi(2)).sqrt()
  Frame { center, scale: if spread > 0.0 { radius / spread } else { 1.0 } }
}

fn mean(outlines: [Outline], weights: [F64], value: fn(Spot) -> F64) -> F64 {
  var total = 0.0, total_weight = 0.0
  for at, outline in outlines {
    for spot in outline.spots { total += weights[at] * value(spot) }
    total_weight += weights[at] * F64(samples)
  }

  total / total_weight
}

fn trace_of(outline: Outline, frame: Frame) -> Trace {
  strength = heading_length * min(outline.length * frame.scale / shortest_full_stroke, 1.0)
  var trace: Trace = [0; 4 * samples]
  for k, spot in outline.spots {
    trace[x_row + k] = to_feature((spot.x - frame.center.x) * frame.scale)
    trace[y_row + k] = to_feature((spot.y - frame.center.y) * frame.scale)

    behind = outline.spots[max(k - heading_reach, 0)]
    ahead = outline.spots[min(k + heading_reach, samples - 1)]
    chord = behind.distance(ahead)
    if chord > 0.0 {
      trace[heading_x_row + k] = to_feature((ahead.x - behind.x) / chord * strength)
      trace[heading_y_row + k] = to_feature((ahead.y - behind.y) / chord * strength)
    }
  }

  trace
}

// Returns the slant of the straight line that fits a stroke best. The line between its ends
// wouldn't do, since a dot that's drawn there and back ends where it began.
fn slant_of(outline: Outline, frame: Frame) -> Slant? {
  var center = Spot { x: 0.0, y: 0.0 }
  for spot in outline.spots {
    center.x += spot.x / F64(samples)
    center.y += spot.y / F64(samples)
  }

  var xx = 0.0, xy = 0.0, yy = 0.0
  for spot in outline.spots {
    (x, y) = (spot.x - center.x, spot.y - center.y)
    xx += x * x
    xy += x * y
    yy += y * y
  }

  angle = (2.0 * xy).atan2(xx - yy) / 2.0
  (cos, sin) = (angle.cos(), angle.sin())
  (length, width) = (outline.extent(cos, sin), outline.extent(-sin, cos))
  if length * frame.scale < min_slanted_length or length < min_slanted_aspect * width {
    return none
  }

  degrees = angle.to_degrees().round().to_int() else panic("an angle is finite")
  degrees.floor_mod(180)
}

// Returns how far a stroke reaches along the unit vector (x, y).
fn Outline.extent(self, x: F64, y: F64) -> F64 {
  var low = F64.infinity(), high = -F64.infinity()
  for spot in @spots {
    along = spot.x * x + spot.y * y
    (low, high) = (min(low, along), max(high, along))
  }

  high - low
}
