// The places where a stroke could be divided, and the ink between them.

import ./ink { Bounds, Point, Stroke }

// The pen's way is direct if it's at most this many times as long as a straight line, plus a step.
pub const max_detour = 1.3

// A place on a stroke.
pub data Knot {
  point: Point,
  // The last of the stroke's own points that isn't past this place.
  at: Size,
  // How far it is from the start, going from corner to corner, so that tremor doesn't count.
  along: F64,
  is_corner: Bool,
}

// A stroke, with a knot at each end and corner, and others about a step apart between those.
pub type Route {
  stroke: Stroke,
  step: F64,
  pub readonly bounds: Bounds,
  pub readonly knots: List<Knot>,
}

// Returns none for a stroke that has more corners than this, counting its ends.
pub fn Route.of(take stroke: Stroke, step: F64, max_corners: Size) -> Route? {
  require not stroke.is_empty() and step > 0.0

  corners = try corners_of(stroke, step, max_corners)
  var knots: List<Knot> = [Knot { point: stroke[0], at: 0, along: 0.0, is_corner: true }]
  for corner in corners[1..] {
    (from, to) = (knots[knots.size - 1], stroke[corner])
    length = gap(from.point, to)

    // Points are whole numbers, so knots that were under a unit apart would only repeat each other.
    count = (length / max(step, 1.0)).to_int() else panic("a stroke is finite")
    var at = from.at
    for k in 1..count {
      share = F64(k) / F64(count)
      while progress(stroke[at + 1], from.point, to) <= share { at += 1 }
      (before, after) =
        (progress(stroke[at], from.point, to), progress(stroke[at + 1], from.point, to))
      point = between(stroke[at], stroke[at + 1], (share - before) / (after - before))
      knots.push(Knot { point, at, along: from.along + share * length, is_corner: false })
    }

    knots.push(Knot { point: to, at: corner, along: from.along + length, is_corner: true })
  }

  Route { bounds: Bounds.of(stroke), stroke, step, knots }
}

// Returns the route from the stroke's other end, whose corners may differ.
pub fn Route.reversed(self, max_corners: Size) -> Route? {
  Route.of(@stroke.reversed(), @step, max_corners)
}

pub fn Route.last(self) -> Size { @knots.size - 1 }

pub fn Route.end(self) -> Point { @knots[@last()].point }

pub fn Route.length(self, from: Size, to: Size) -> F64 { @knots[to].along - @knots[from].along }

// Returns the stretch of the stroke from one knot to a later one.
pub fn Route.ink(self, from: Size, to: Size) -> Stroke {
  (start, end) = (@knots[from], @knots[to])
  var points: Stroke = [start.point]
  points.extend(@stroke[start.at + 1..end.at + 1])
  if points[points.size - 1] != end.point { points.push(end.point) }
  points
}

// Returns just the ends and corners of that stretch, which are quicker to measure.
pub fn Route.corners(self, from: Size, to: Size) -> Stroke {
  var points = Stroke()
  for at in from..=to {
    if at == from or at == to or @knots[at].is_corner { points.push(@knots[at].point) }
  }

  points
}

pub fn Route.is_direct(self, from: Size, to: Size) -> Bool {
  @length(from, to) <= max_detour * gap(@knots[from].point, @knots[to].point) + @step
}

pub fn Route.comes_back(self, from: Size, to: Size) -> Bool {
  4.0 * gap(@knots[from].point, @knots[to].point) <= @length(from, to)
}

// Returns the knot at which this stroke stops going over one that ended at `end`.
pub fn Route.resumes_after(self, end: Point) -> Size {
  // An overlap may turn a corner, but a stroke that comes back from farther off is only crossing.
  longest = 2.0 * gap(@knots[0].point, end)
  early = @knots[..@knots.partition_point(knot => knot.along <= longest)]
  early.find_min_by(knot => gap(knot.point, end)) else panic("the first knot is at 0")
}

// Returns a closed stroke from where it stops being gone over by its own end.
pub fn Route.without_overshoot(self) -> Stroke {
  start = @resumes_after(@end())

  // A knot is rounded to the grid, so it's only used if the pen didn't end on a point of its own.
  early = @stroke[..@knots[min(start + 1, @last())].at + 1]
  if early.find(@end()) is some(at) { @stroke[at..] } else { @ink(start, @last()) }
}

// Returns the last of the stroke's own points that's short of a knot.
pub fn Route.point_before(self, knot: Size) -> Int {
  Knot { point, at, .. } = @knots[knot]
  at - Int(point == @stroke[at])
}

pub inline fn gap(a: Point, b: Point) -> F64 {
  ((F64(b.x) - F64(a.x)).powi(2) + (F64(b.y) - F64(a.y)).powi(2)).sqrt()
}

// Douglas and Peucker's method: a stretch is divided at its farthest point from the line between
// its ends, until none is over a step away.
fn corners_of(stroke: Stroke, step: F64, max_corners: Size) -> List<Size>? {
  var corners: List<Size> = [0], ahead: List<Size> = [stroke.size - 1]
  while ahead.last() is some(to) {
    if corners.size + ahead.size > max_corners { return none }
    from = corners[corners.size - 1]
    var farthest = from, most = step * step
    for at in from + 1..to {
      stray = squared_stray(stroke[at], stroke[from], stroke[to])
      if stray > most { (farthest, most) = (at, stray) }
    }

    if farthest == from {
      corners.push(to)
      _ = ahead.pop()
    } else {
      ahead.push(farthest)
    }
  }

  corners
}

// Returns how far along a line a point is, from 0 at its start to 1 at its end.
inline fn progress(point: Point, from: Point, to: Point) -> F64 {
  if from == to { return 0.0 }
  (dx, dy) = (F64(to.x) - F64(from.x), F64(to.y) - F64(from.y))
  ((F64(point.x) - F64(from.x)) * dx + (F64(point.y) - F64(from.y)) * dy) / (dx * dx + dy * dy)
}

inline fn squared_stray(point: Point, from: Point, to: Point) -> F64 {
  share = progress(point, from, to).clamp(0.0, 1.0)
  (mix(from.x, to.x, share) - F64(point.x)).powi(2)
    + (mix(from.y, to.y, share) - F64(point.y)).powi(2)
}

fn between(from: Point, to: Point, share: F64) -> Point {
  Point { x: nearest(mix(from.x, to.x, share)), y: nearest(mix(from.y, to.y, share)) }
}

inline fn mix(from: i32, to: i32, share: F64) -> F64 { F64(from) + (F64(to) - F64(from)) * share }

fn nearest(position: F64) -> i32 {
  i32(position.round().to_int() else panic("a stroke is finite"))
}
