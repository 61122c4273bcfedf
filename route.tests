import ./helpers { pen }

fn route_of(numbers: [i32]) -> Route {
  Route.of(pen(numbers), 10.0, 9) else panic("too many corners")
}

test "a route has a knot at each corner, and others a step apart" {
  route = route_of([0, 0, 20, 1, 30, 0, 30, 20])
  expect route.knots.map(knot => knot.point) == pen([0, 0, 10, 1, 20, 1, 30, 0, 30, 10, 30, 20])
  expect route.length(0, route.last()) == 50.0
  expect route.ink(1, 4) == pen([10, 1, 20, 1, 30, 0, 30, 10])
  expect route.corners(1, 4) == pen([10, 1, 30, 0, 30, 10])
}

test "a stroke with too many corners has no route" {
  zigzag = pen([0, 0, 90, 10, 0, 20, 90, 30])
  expect Route.of(zigzag, 1.0, 4) is not none and Route.of(zigzag, 1.0, 3) is none
}

fn is_direct_by_way_of(x: i32, y: i32) -> Bool {
  route = route_of([0, 0, x, y, 1000, 0])
  route.is_direct(0, route.last())
}

test is_direct_by_way_of {
  500, 420 => true
  500, 430 => false
  1200, 0  => false
}

test "a stroke resumes where an overlap ends, or at its start after a gap" {
  route = route_of([0, 0, 100, 0])
  expect route.resumes_after(Point { x: 31, y: 5 }) == 3
  expect route.resumes_after(Point { x: -20, y: 5 }) == 0
}

test "the knots of any stroke are in order, and take in all of its ink" (
  stroke: Stroke,
  is_coarse: Bool,
) {
  if stroke.is_empty() { return }
  reach = stroke.map(point => gap(stroke[0], point)).sum() + 1.0
  route = Route.of(stroke, reach / if is_coarse { 8.0 } else { 500.0 }, stroke.size + 1)
    else panic("a corner is a point")
  expect route.ink(0, route.last()) == stroke
  for at in 0..route.last() {
    expect route.knots[at].at <= route.knots[at + 1].at and route.length(at, at + 1) >= 0.0
  }
}
