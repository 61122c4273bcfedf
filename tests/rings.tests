// Rings that stand for a model's ring, as a caller sees them. Those for boxes are in ovals.tests.

import random
import strokecoach { Coach, Stroke }
import ../demo/learner { handwrite }
import ../generated { altered, any_oval, any_tiled_character }
import ../helpers { begun_at }
import ../ward { all_models, model_of, redrawn, review_of, ward_coach }

const ring_from_the_top = "84,12 90,14 92,20 90,26 84,28 78,26 76,20 78,14 84,12"

test "a ring that's begun at the top is correct, if it's closed, left open or overshot" {
  path = each(
    ring_from_the_top,
    "84,12 90,14 92,20 90,26 84,28 78,26 76,20 78,14 81,13",
    "84,12 90,14 92,20 90,26 84,28 78,26 76,20 78,14 84,12 87,13",
  )

  found = ward_coach().review("パ", redrawn("パ", 3, path))
  expect found.recognition.reading == :clear("パ") and found.verdict == :correct
}

test "a shaky ring is passed, whichever corner it's begun at" {
  coach = ward_coach()
  var rng = random.new(8), attempt = model_of("パ")
  start = each(0..8)
  attempt[2] = begun_at(attempt[2], start)
  for _ in 0..10 {
    expect coach.review("パ", handwrite(attempt, 1.0, edit rng)).verdict == :correct
  }
}

test "a ring that goes round the other way is only reversed" {
  coach = ward_coach()
  var attempt = redrawn("パ", 3, ring_from_the_top)
  forward = coach.review("パ", attempt)
  attempt[2].reverse()
  backward = coach.review("パ", attempt)
  expect backward.score == forward.score and backward.recognition == forward.recognition
  expect backward.verdict == :wrong_direction
  expect backward.advice()[1..] == ["Your stroke 3 is reversed. Go round the other way."]
}

test "a teacher's ring may begin at the top too" {
  var coach = Coach.new()
  for (name, model) in all_models() {
    coach.teach(name, if name == "パ" { redrawn("パ", 3, ring_from_the_top) } else { model })
  }

  expect coach.review("パ", model_of("パ")).advice() == ["This is パ, written correctly."]
}

// A whole turn, or up to a tenth more or less.
fn about_a_turn(edit rng: random.Rng) -> F64 {
  [0.9, 1.0, 1.1, 0.9 + 0.2 * rng.float()][rng.below(4)]
}

test "wherever two rings begin, going round the other way is the only fault" (seed: u32) {
  var rng = random.new(seed)
  rest = if rng.chance(0.2) { List<Stroke>() } else { any_tiled_character(edit rng) }
  (oval, way) = (any_oval(edit rng), if rng.chance(0.5) { 1.0 } else { -1.0 })
  model = [oval.drawn(way * about_a_turn(edit rng), edit rng)] + rest
  ring = oval.drawn(way * about_a_turn(edit rng), edit rng)
  expect review_of(model, [ring] + rest).verdict == :correct
  expect review_of(model, [ring.reversed()] + rest).advice() == [
    "This is a, but check which way the strokes go.",
    "Your stroke 1 is reversed. Go round the other way.",
  ]
}

test "where a ring begins changes no verdict or fault, whatever else is wrong" (seed: u32) {
  var rng = random.new(seed)
  (rest, oval) = (any_tiled_character(edit rng), any_oval(edit rng))
  model = rest + [oval.drawn(1.0, edit rng)].filter(_ => rng.chance(0.8))
  others = altered(rest, edit rng)
  ring = oval.drawn(if rng.chance(0.5) { 1.0 } else { -1.0 }, edit rng)
  start = rng.between(1, ring.size - 2)
  first = review_of(model, others + [ring])
  second = review_of(model, others + [begun_at(ring, start)])
  expect first.verdict == second.verdict and first.feedback == second.feedback
}
