// Ovals and other closed strokes that stand for boxes, as a caller sees them.

import random
import strokecoach { Stroke }
import ../demo/characters { strokes }
import ../generated { Oval }
import ../helpers { begun_at, enlarged }
import ../ward { model_of, review_of, ward_coach }

test "an oval for the box of 中 gets one answer from every start" {
  coach = ward_coach()
  drawn = strokes(
    "50,30 38,31 27,35 20,40 18,46 20,52 27,57 38,61 50,62 62,61 73,57 80,52 82,46 80,40 73,35"
      + " 62,31 50,30 / 50,8 50,94"
  )

  first = coach.review("中", drawn).advice()
  expect first == ["This can't be read as 中."]
    or first[1..]
      == ["Your stroke 1 runs strokes 1, 2 and 3 of the model together. Lift the pen between them."]
  for start in 1..16 {
    expect coach.review("中", [begun_at(drawn[0], start), drawn[1]]).advice() == first
  }
}

test "a box's pieces come in the order and direction drawn, from the end of any" {
  drawn = strokes("20,26 25,76 76,74 80,26 20,26")[0]
  forward = begun_at(drawn, each(0..3))
  box = each(forward, forward.reversed())
  pieces = ward_coach().review("口", [box]).recut?.strokes else panic("there's no recut")
  var round = pieces.flatten()
  round.dedup()
  expect round == box
}

test "an oval that's too flat to be a ring isn't cut into part of a box either" {
  model = strokes("10,40 12,58 / 11,41 90,40 88,57 / 13,57 88,56")
  var rng = random.new(each(0..10))
  oval = Oval { x: 0.0, y: 0.0, long_radius: 400.0, short_radius: 95.0, tilt: 0.0 }
  ring = begun_at(oval.drawn(1.0, edit rng), 1)
  for start in 0..ring.size {
    if review_of(model, [begun_at(ring, start)]).recut is some(recut) {
      expect recut.feedback.missing == []
    }
  }
}

test "a ring's tail isn't dropped as an overshoot" {
  model = model_of("血")
  attempt = model[..2] + [model[2].reversed() + model[3]] + model[4..]
  expect ward_coach().review("血", attempt).recut?.score == 1000
}

test "a box is still cut if a stroke inside it is left out" {
  expect review_of(model_of("目"), strokes("29,13 29,88 71,87 71,12 29,13 / 30,38 70,37"))
      .advice()[1..]
    == [
      "Stroke 4 of the model is missing.",
      "Your stroke 1 runs strokes 1, 2 and 5 of the model together. Lift the pen between them.",
    ]
}

test "a ring that's part of a model stroke is joined to the rest from every start" {
  drawn = strokes("53,24 46,56 30,78 17,72 13,52 26,30 53,24 / 53,24 77,30 87,52 78,73 56,84")
  expect ward_coach().review("の", [begun_at(drawn[0], each(0..6)), drawn[1]]).advice()[1..]
    == ["Your strokes 1 and 2 make stroke 1 of the model. Keep the pen down."]
}

// Characters that have a box, and its strokes, counted from 0.
const boxes: List<(Text, List<Size>)> = [
  ("口", [0, 1, 2]),
  ("日", [0, 1, 3]),
  ("目", [0, 1, 4]),
  ("中", [0, 1, 2]),
  ("右", [2, 3, 4]),
  ("血", [1, 2, 5]),
  ("診", [4, 5, 6]),
]

// Returns an oval of about a box's size, and then the other strokes, on a grid of 500.
fn with_oval(name: Str, box: [Size], turns: F64, edit rng: random.Rng) -> List<Stroke> {
  var rest = enlarged(model_of(name), 5)
  var points = Stroke()
  for at in reverse box { points.append(rest.remove(at)) }
  (xs, ys) = (points.map(p => p.x).sorted(), points.map(p => p.y).sorted())
  (width, height) = (F64(xs[xs.size - 1] - xs[0]), F64(ys[ys.size - 1] - ys[0]))
  oval = Oval {
    x: F64(xs[0]) + width / 2.0,
    y: F64(ys[0]) + height / 2.0,
    long_radius: max(width, height) * (0.45 + 0.15 * rng.float()),
    short_radius: min(width, height) * (0.45 + 0.15 * rng.float()),
    tilt: if width > height { 0.0 } else { 0.25 },
  }

  [oval.drawn(if rng.chance(0.5) { turns } else { -turns }, edit rng)] + rest
}

test "any oval for any box gets one answer from every start, and is cut into all of it or none" (
  seed: u32,
) {
  var rng = random.new(seed)
  (name, box) = boxes[rng.below(boxes.size)]
  model = model_of(name)
  var drawn = with_oval(name, box, 1.0, edit rng)
  drawn[0] = begun_at(drawn[0], 1)
  first = review_of(model, drawn)
  if first.recut is some(recut) {
    expect recut.cuts.map(cut => cut.models) == [box] and recut.feedback.missing == []
  }

  for _ in 0..3 {
    other = review_of(model, [begun_at(drawn[0], rng.below(drawn[0].size))] + drawn[1..])
    expect other.advice() == first.advice() and other.feedback == first.feedback
  }
}

test "an oval that's left open isn't cut, wherever its gap is" (seed: u32) {
  var rng = random.new(seed)
  (name, box) = boxes[rng.below(boxes.size)]
  drawn = with_oval(name, box, 0.9 + 0.05 * rng.float(), edit rng)
  expect review_of(model_of(name), drawn).recut is none
}
