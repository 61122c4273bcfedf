// Strokes that end near their start, and a way to cut them that forgets where the pen began.
//
// An oval has no real corners, so those that a route finds depend on where the route starts.

import ./ink { Bounds, Point, Stroke }
import ./ring { Ring }
import ./route { Route, gap }

// With its box stretched to a square, an oval is within this share of a side from a circle. It's
// open if its gap is over the second.
const max_oval_stray = 0.05
const max_oval_gap = 1.0 / 16.0

pub data Circuit {
  // The way round from each corner. They're the same wherever the pen began, and either way round.
  laps: List<Lap>,
  // A ring is shut if its gap is next to nothing. Its ends then count for no more than its corners.
  is_shut: Bool,
  // Whether one of these could be cut would depend on where its gap is.
  is_open_oval: Bool,
}

pub type Lap {
  pub readonly route: Route,
  pub readonly is_turned: Bool,
  // Which of the route's points is the stroke's first.
  start: Size,
  // The point at which a straight line begins to close the stroke's gap, if it has one.
  seam: Size?,
}

// Returns none unless a stroke is closed.
pub fn Circuit.of(stroke: Stroke, route: Route, step: F64, max_corners: Size) -> Circuit? {
  if not route.is_closed() { return none }
  var points = route.without_overshoot()
  points.dedup()
  opening = gap(points[0], route.end())
  if opening == 0.0 { _ = points.pop() }

  // This is the top left corner of a box. A pen that comes back to it is told apart by its way.
  first = try List.filled_by(points.size, at => at).min_by(at => {
    (point, (before, after)) = (points[at], neighbors(points, at))
    (Int(point.x) + point.y, point, min(before, after), max(before, after))
  })

  (before, after) = neighbors(points, first)
  way = if before < after { -1 } else { 1 }
  knots = (try Lap.of(points, first, way, opening > 0.0, step, max_corners)).route.knots
  laps = knots[..knots.size - 1].filter(knot => knot.is_corner).filter_map(corner => {
    Lap.of(points, first + way * corner.at, way, opening > 0.0, step, max_corners)
  })

  // The pen may end on its own ink without going over its start, as it does in a 6.
  has_tail = knots.all(knot => gap(knot.point, stroke[0]) > 2.0 * step)
  is_ring = Ring.of(stroke, route.bounds) is not none
  Circuit {
    laps,
    is_shut: is_ring and opening <= 2.0 * step and not has_tail,
    is_open_oval: is_ring and points[0] == stroke[0] and is_open_oval(route),
  }
}

fn is_open_oval(ring: Route) -> Bool {
  ((from_x, from_y), (to_x, to_y)) =
    (stretched(ring.end(), ring.bounds), stretched(ring.knots[0].point, ring.bounds))
  (to_x - from_x).hypot(to_y - from_y) > max_oval_gap and ring.knots.all(knot => {
    (x, y) = stretched(knot.point, ring.bounds)
    (x.hypot(y) - 0.5).abs() <= max_oval_stray
  })
}

// Returns a point's place from the middle of a box, in shares of its sides.
fn stretched(point: Point, box: Bounds) -> (F64, F64) {
  (x, y) = box.middle()
  ((F64(point.x) - x) / F64(box.width()), (F64(point.y) - y) / F64(box.height()))
}

fn neighbors(points: [Point], at: Size) -> (Point, Point) {
  (points[(at - 1).floor_mod(points.size)], points[(at + 1) % points.size])
}

// Goes round from point `first` and back to it, by steps of `way`, which is 1 or -1.
fn Lap.of(
  points: [Point],
  first: Int,
  way: Int,
  has_gap: Bool,
  step: F64,
  max_corners: Size,
) -> Lap? {
  count = points.size
  round = List.filled_by(count + 1, k => points[(first + way * k).floor_mod(count)])
  start = (-way * first).floor_mod(count)
  seam: Size = if way < 0 { start } else { (start - 1).floor_mod(count) }
  Lap {
    route: try Route.of(round, step, max_corners),
    is_turned: way < 0,
    start,
    seam: if has_gap { seam } else { none },
  }
}

// Returns the whole lap, less any seam at either end.
pub fn Lap.own_ink(self) -> Stroke {
  without_seam(@route.ink(0, @route.last()), @ends_on_seam(0, @route.last()))
}

// A seam isn't ink, so a new stroke may cross it, but stops short of it at either end.
pub fn without_seam(ink: [Point], ends_on_seam: (Bool, Bool)) -> Stroke {
  ink[Int(ends_on_seam.0)..ink.size - Int(ends_on_seam.1)]
}

// Returns whether the lap comes to this knot before it comes to the stroke's start.
pub fn Lap.is_before_start(self, knot: Size) -> Bool { @route.knots[knot].at < @start }

// Returns whether the first step from one knot to a later one is along the seam, and the last.
pub fn Lap.ends_on_seam(self, from: Size, to: Size) -> (Bool, Bool) {
  (@seam == @route.knots[from].at, @seam == @route.point_before(to))
}
