// The ways that a recut may follow a drawn stroke: from one of its ends, or round from a corner.

import ./ink { Point, Stroke }
import ./route { Route }

pub type Walk {
  pub readonly route: Route,
  // Whether it goes against the arranged stroke.
  pub readonly is_turned: Bool,
  // A lap goes round a closed stroke, from a corner and back to it.
  pub readonly is_lap: Bool = false,
  // Which of the route's points is the stroke's first, in a lap.
  start: Size = 0,
  // The point at which a lap's seam begins. That's a straight line across the stroke's gap.
  seam: Size? = none,
}

// Follows a route from one end to the other.
pub fn Walk.along(take route: Route, is_turned: Bool) -> Walk { Walk { route, is_turned } }

// Goes round from point `first` and back to it, by steps of `way`, which is 1 or -1.
pub fn Walk.round(
  points: [Point],
  first: Int,
  way: Int,
  has_gap: Bool,
  step: F64,
  max_corners: Size,
) -> Walk? {
  count = points.size
  round = List.filled_by(count + 1, k => points[(first + way * k).floor_mod(count)])
  start = (-way * first).floor_mod(count)
  seam: Size = if way < 0 { start } else { (start - 1).floor_mod(count) }
  Walk {
    route: try Route.of(round, step, max_corners),
    is_turned: way < 0,
    is_lap: true,
    start,
    seam: if has_gap { seam } else { none },
  }
}

// Returns whether a lap comes to this knot before it comes to the stroke's start.
pub fn Walk.is_before_start(self, knot: Size) -> Bool { @route.knots[knot].at < @start }

// Returns the line from one knot to a later one, or none if that's nothing but seam.
pub fn Walk.line(self, from: Size, to: Size) -> Line? {
  points = @route.ink(from, to)
  on_seam: SeamStep = if @seam == @route.knots[from].at {
    :first
  } else if @seam == @route.point_before(to) {
    :last
  } else {
    :neither
  }

  if on_seam == :neither or points.size > 2 { Line { points, on_seam } } else { none }
}

// The way that a new stroke goes, which may begin or end with a step along a seam.
pub type Line { pub readonly points: Stroke, on_seam: SeamStep }

// A lap has one seam, so a line's first and last steps are only both on it if it has no others.
type SeamStep = neither | first | last

pub fn Line.of(take ink: Stroke) -> Line { Line { points: ink, on_seam: :neither } }

// A seam isn't ink, so a new stroke may cross it, but stops short of it at either end.
pub fn Line.own_ink(self) -> Stroke {
  match @on_seam {
    :neither => @points
    :first => @points[1..]
    :last => @points[..@points.size - 1]
  }
}
