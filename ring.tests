import random
import ./demo/characters { strokes }
import ./generated { any_oval }
import ./sketch { sketch }

fn ring_of(stroke: Stroke) -> Ring? { Ring.of(stroke, Bounds.of(stroke)) }

fn is_ring(path: Str) -> Bool {
  require not strokes(path)[0].is_empty()

  ring_of(strokes(path)[0]) is not none
}

// The first two are on either side of the limit on the gap, and the next two of that on the area.
test is_ring {
  "72,0 120,0 120,90 0,90 0,0"          => true
  "73,0 120,0 120,90 0,90 0,0"          => false
  "0,0 100,0 100,21 0,21 0,0"           => true
  "0,0 100,0 100,20 0,20 0,0"           => false
  "0,0 9,0 9,9 0,9 0,0 9,0 9,9 0,9 0,0" => false
  "0,0 9,9 9,0 0,9 0,0"                 => false
  "9,32 16,44 10,33"                    => false
  "7,7"                                 => false
  "0,-2147483648 2147483647,0 0,2147483647 -2147483648,0 0,-2147483648" => true
}

test "no stroke of a sample is a ring, not even の, however it's stretched" {
  (wide, tall) = (i32(each(1..6)), i32(each(1..6)))
  for stroke in characters.all().flat_map(((_, sample)) => sample) {
    expect ring_of(stroke.map(p => Point { x: wide * p.x, y: tall * p.y })) is none
  }
}

test "no stroke that goes there and back is a ring" (start: Point, turn: Point, end: Point) {
  expect ring_of([start, turn, end]) is none
}

test "an oval that's open or overshot by up to a tenth of a turn is a ring" (seed: u32) {
  var rng = random.new(seed)
  for turns in [-1.1, -1.0, -0.9, 0.9, 1.0, 1.1] {
    expect ring_of(any_oval(edit rng).drawn(turns, edit rng))?.is_clockwise == (turns > 0.0)
  }
}

test "a ring is sampled from its bottom, wherever it was begun, and going round as it did" {
  square =
    strokes(each("0,0 8,0 8,8 0,8 0,0", "8,3 8,8 0,8 0,0 8,0 8,1", "5,8 0,8 0,0 8,0 8,8 2,8"))
  (x, y) = (ring_of(square[0]) else panic("a square is a ring")).spots(square[0])
  expect (x[0], y[0]) == (4.0, 8.0) and (x[15], y[15]) == (4.0, 8.0) and x[1] < 4.0
  for k in 0..16 {
    expect (max((x[k] - 4.0).abs(), (y[k] - 4.0).abs()) - 4.0).abs() < 1e-9
  }
}

test "a resting pen that trembles in a circle is still a tap" {
  expect sketch(strokes("0,0 300,0 / 9,50 12,50 12,53 9,53 9,50"))
    == sketch(strokes("0,0 300,0 / 9,50"))
}
