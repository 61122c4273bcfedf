// Closed strokes, and a way to go round them that forgets where the pen began.
//
// An oval has no real corners, so those that a route finds depend on where the route starts.
//
// Four kinds of stroke come back to their start:
// - A *ring* goes once round its middle, and isn't thin (ring.stet). It's the only kind that scores
//   and feedback know of. The other three are for the recut.
// - A *closed* stroke ends near its start, and doesn't wander on its way round. Nearly every ring
//   is one, and so is a box that's too flat to be a ring. It may be cut from any corner, as well as
//   from its own start.
// - A *shut* stroke is a closed ring whose gap is next to nothing. Its ends count for no more than
//   its corners, so it's only cut or joined from those.
// - An *open oval* is a closed ring with no corners and a plain gap. It's never cut, since the
//   answer would depend on where its gap is. A small one can be shut too.

import ./ink { Bounds, Point, Stroke }
import ./ring { Ring }
import ./route { Route, gap, max_detour }
import ./walk { Walk }

// With its box stretched to a square, an oval is within this share of a side from a circle. It's
// open if its gap is over the second.
const max_oval_stray = 0.05
const max_oval_gap = 1.0 / 16.0

// A closed stroke.
pub data Circuit {
  // The way round from each corner. They're the same wherever the pen began, and either way round.
  laps: List<Walk>,
  is_shut: Bool,
  is_open_oval: Bool,
}

// Returns none unless a stroke is closed.
pub fn Circuit.of(stroke: Stroke, route: Route, step: F64, max_corners: Size) -> Circuit? {
  if not is_closed(stroke, route) { return none }
  var points = route.without_overshoot()
  points.dedup()
  opening = gap(points[0], route.end())
  if opening == 0.0 { _ = points.pop() }

  // This is the top left corner of a box. A pen that comes back to it is told apart by its way.
  first = try List.filled_by(points.size, at => at).min_by(at => {
    (point, (before, after)) = (points[at], neighbors(points, at))
    (Int(point.x) + point.y, point, min(before, after), max(before, after))
  })

  (before, after) = neighbors(points, first)
  way = if before < after { -1 } else { 1 }
  knots = (try Walk.round(points, first, way, opening > 0.0, step, max_corners)).route.knots
  laps = knots[..knots.size - 1].filter(knot => knot.is_corner).filter_map(corner => {
    Walk.round(points, first + way * corner.at, way, opening > 0.0, step, max_corners)
  })

  // The pen may end on its own ink without going over its start, as it does in a 6.
  has_tail = knots.all(knot => gap(knot.point, stroke[0]) > 2.0 * step)
  is_ring = Ring.of(stroke, route.bounds) is not none
  Circuit {
    laps,
    is_shut: is_ring and opening <= 2.0 * step and not has_tail,
    is_open_oval: is_ring and points[0] == stroke[0] and is_open_oval(route),
  }
}

// A scribble that happens to end near its start goes much farther than once round its box.
fn is_closed(stroke: Stroke, route: Route) -> Bool {
  box = route.bounds
  if route.length(0, route.last()) > max_detour * F64(2 * (box.width() + box.height())) {
    return false
  }

  4.0 * gap(stroke[0], route.end()) <= F64(box.longer_side()) or Ring.of(stroke, box) is not none
}

fn is_open_oval(ring: Route) -> Bool {
  ((from_x, from_y), (to_x, to_y)) =
    (stretched(ring.end(), ring.bounds), stretched(ring.knots[0].point, ring.bounds))
  (to_x - from_x).hypot(to_y - from_y) > max_oval_gap and ring.knots.all(knot => {
    (x, y) = stretched(knot.point, ring.bounds)
    (x.hypot(y) - 0.5).abs() <= max_oval_stray
  })
}

// Returns a point's place from the middle of a box, in shares of its sides.
fn stretched(point: Point, box: Bounds) -> (F64, F64) {
  (x, y) = box.middle()
  ((F64(point.x) - x) / F64(box.width()), (F64(point.y) - y) / F64(box.height()))
}

fn neighbors(points: [Point], at: Size) -> (Point, Point) {
  (points[(at - 1).floor_mod(points.size)], points[(at + 1) % points.size])
}
