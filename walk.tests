import ./helpers { pen }

// Goes round a square that's open on its left side. The only knots are its corners.
fn own_ink(first: Int, way: Int, from: Size, to: Size) -> Stroke? {
  square = pen([0, 0, 90, 0, 90, 90, 0, 90])
  lap = Walk.round(square, first, way, true, 50.0, 9) else panic("too many corners")
  lap.line(from, to).map(line => line.own_ink())
}

test "a line stops short of a seam at either end, and crosses one in its middle" {
  expect own_ink(0, 1, 2, 4) == pen([90, 90, 0, 90])
  expect own_ink(0, -1, 0, 2) == pen([0, 90, 90, 90])
  expect own_ink(2, 1, 0, 3) == pen([90, 90, 0, 90, 0, 0, 90, 0])
}

test "a seam alone makes no line" {
  expect own_ink(0, 1, 3, 4) is none and own_ink(0, -1, 0, 1) is none
}
