import random
import ./generated { altered, any_odd_character }
import ./helpers { features, pen }
import ./ink { Point, arrange }
import ./plain
import ./trace { distance }

test "samples are evenly spaced along the stroke, around a corner too" {
  var path = [Point { x: 0, y: 0 }; 4], steps = [0.0; 3]
  expect without_rests(pen([0, 0, 100, 0, 100, 50]), 32, edit path) == 4
  outline = resample(path, edit steps)
  expect outline.length == 150.0
  for k in 0..samples {
    along = 10.0 * F64(k)
    expect length_of(outline.x[k] - min(along, 100.0), outline.y[k] - max(along - 100.0, 0.0))
      < 1e-9
  }
}

test "a level line is centered, and heads to the right" {
  trace = sketch([pen([10, 70, 90, 70])]).traces[0]
  expect trace.positions[x_row] == -208 and trace.positions[x_row + 15] == 208
  for k in 0..samples {
    expect trace.positions[y_row + k] == 0
    expect trace.headings[x_row + k] == 72 and trace.headings[y_row + k] == 0
  }
}

test "size, place and the pen's speed don't matter" {
  small = sketch([pen([0, 10, 30, 10]), pen([14, 0, 14, 33])])
  large = sketch([pen([-900, 600, -899, 600, -500, 600, 2100, 600]), pen([500, -400, 500, 2900])])
  expect small == large
}

test "a pen that trembles where it lands doesn't bend the stroke" {
  rest = List.filled_by(200, at => Point { x: i32(at % 3), y: i32(at % 2) })
  expect distance(sketch([rest + pen([300, 0])]).traces[0], sketch([pen([0, 0, 300, 0])]).traces[0])
    < 100
}

test "a far tap doesn't move the other strokes" {
  cross = [pen([0, 50, 100, 50]), pen([50, 0, 50, 100])]
  traces = sketch([cross[0], cross[1], pen([90_000, 0])]).traces
  expect traces[..2] == sketch(cross).traces
  expect traces[2].positions[x_row] == max_feature and traces[2].headings[x_row] == 0
}

test "no strokes, taps alone and the largest coordinates all have a sketch" {
  expect sketch([]).traces.is_empty()
  expect features(sketch([pen([7, 7, 7, 7])]).traces[0]).all(feature => feature == 0)
  expect sketch([pen([0, 0]), pen([8, 0])]).traces.map(trace => trace.positions[x_row])
    == [-128, 128]
  expect sketch([pen([-2_147_483_648, 0, 2_147_483_647, 0])]) == sketch([pen([0, 0, 1, 0])])
}

test "any strokes have a sketch" (strokes: List<Stroke>) {
  inked = strokes.filter(stroke => not stroke.is_empty())
  expect sketch(inked).traces.size == inked.size
}

fn slant_alone(numbers: [i32]) -> Slant? { sketch([pen(numbers)]).slants[0] }

test slant_alone {
  [0, 0, 90, 0]                      => 0
  [0, 0, 90, 90]                     => 45
  [0, 90, 0, 0]                      => 90
  [0, 90, 90, 0]                     => 135
  [0, 1, 60, 0]                      => 179
  [0, 0, 90, 90, 0, 0]               => 45
  [0, 0, 90, 0, 90, 90]              => 45
  [7, 7]                             => none
  [0, 0, 90, 0, 90, 90, 0, 90, 0, 5] => none
}

test "a tiny dot is one that's under a sixteenth of the character's radius" {
  // The radius of this square is 1178, and a sixteenth of that is 73.6.
  square = [
    pen([0, 0, 2000, 0]),
    pen([2000, 0, 2000, 2000]),
    pen([0, 2000, 2000, 2000]),
    pen([0, 0, 0, 2000]),
  ]

  expect sketch([pen([1000, 1000, 1000, 1072])] + square).slants[0] is none
  expect sketch([pen([1000, 1000, 1000, 1075])] + square).slants[0] == 90
}

test "traces and slants match the plain version" (seed: u32) {
  var rng = random.new(seed)
  strokes = altered(any_odd_character(edit rng), edit rng)
  found = sketch(arrange(strokes))
  for at, mark in plain.marks(strokes) {
    expect features(found.traces[at]) == mark.trace.list()
    expect found.slants[at].map(degrees => Int(degrees)) == mark.slant
  }
}
