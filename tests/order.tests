// The order and direction of strokes, as a caller sees them.

import random
import ../demo/characters { strokes }
import ../demo/learner { handwrite }
import ../generated { any_attempt, in_any_way }
import ../ward { advice_for, by_name, model_of, redrawn, review_of, ward_coach }

test "the wrong order isn't mistaken for the wrong character, or the other way around" {
  expect advice_for("右", "右", [0, 1, 2, 3, 4]) == ["This is 右, written correctly."]
  expect advice_for("右", "右", [1, 0, 2, 3, 4]) == [
    "This is 右, drawn in the wrong order.",
    "Your stroke 2 is out of order. It is stroke 1 of the model.",
  ]

  expect advice_for("土", "士", [0, 1, 2]) == ["This looks like 士, not 土."]
  expect advice_for("心", "力", [0, 1]) == ["This looks like 力 or カ, not 心."]
}

test "whichever strokes of a sample are swapped or reversed, that's what is reported" {
  coach = ward_coach()
  var rng = random.new(3)
  for (name, model) in characters.all() {
    var order: List<Size> = List.filled_by(model.size, at => at)
    rng.shuffle(edit order)
    backward: List<Size> = order.filter(_ => rng.chance(0.3)).sorted()
    var attempt = handwrite(order.map(at => model[at]), 1.5, edit rng)
    for at in backward { attempt[at].reverse() }

    found = coach.review(name, attempt)
    expect found.feedback.partners == order.map(at => some(at))
    expect found.feedback.reversed == backward
    expect (found.verdict == :wrong_order) == not order.is_sorted()
  }
}

test "a stroke that's out of order but has its proper number is told where to go" {
  expect advice_for("右", "右", [3, 4, 2, 0, 1]) == [
    "This is 右, drawn in the wrong order.",
    "Your stroke 3 is out of order. It should come before your stroke 1.",
    "Your stroke 4 is out of order. It is stroke 1 of the model.",
    "Your stroke 5 is out of order. It is stroke 2 of the model.",
  ]

  model = model_of("病")
  attempt = strokes("90,8 / 95,30") + [model[2], model[0], model[1]] + model[3..]
  expect ward_coach().review("病", attempt).advice() == [
    "This is close to 病, but check which strokes it has.",
    "Your stroke 1 is extra.",
    "Your stroke 2 is extra.",
    "Your stroke 3 is out of order. It should come after your stroke 5.",
  ]
}

test "strokes that really are swapped are named, with or without a wrong dot" {
  coach = ward_coach()
  var attempt = redrawn("診", 1, "24,8 16,16")
  attempt.swap(10, 11)
  found = coach.review("診", attempt)
  expect found.verdict == :wrong_strokes
  expect found.feedback.advice() == [
    "Stroke 1 of the model is missing.",
    "Your stroke 1 is extra.",
    "Your stroke 12 is out of order. It is stroke 11 of the model.",
  ]

  attempt = model_of("診")
  attempt.swap(0, 1)
  swapped = coach.review("診", attempt)
  expect swapped.score == 1000 and swapped.verdict == :wrong_order
  expect swapped.feedback.advice()
    == ["Your stroke 2 is out of order. It is stroke 1 of the model."]
}

test "a backward stroke is reported, but a tap in place of a dot isn't" {
  coach = ward_coach()
  expect coach.review("一", strokes("90,50 10,50")).advice() == [
    "This is 一, but check which way the strokes go.",
    "Your stroke 1 is reversed. Start from its other end.",
  ]

  var attempt = model_of("病")
  attempt[3] = strokes(each("12,38", "13,39 12,38"))[0]
  expect coach.review("病", attempt).verdict == :correct
}

test "a dot that's drawn from its other end is only reversed" {
  found = ward_coach().review("病", redrawn("病", 4, "16,44 9,32"))
  expect found.score == 1000 and found.verdict == :wrong_direction
  expect found.feedback.advice() == ["Your stroke 4 is reversed. Start from its other end."]
}

// Reviews a stroke that's drawn upward, where the model's goes down. They're in a square whose
// radius is about 1170.
fn is_called_reversed(length: Size, model_length: Size) -> Bool {
  square = strokes("0,0 2000,0 / 2000,0 2000,2000 / 0,2000 2000,2000 / 0,0 0,2000")
  proper = strokes("1000,{1000 - model_length / 2} 1000,{1000 + model_length / 2}")
  drawn = strokes("1000,{1000 + length / 2} 1000,{1000 - length / 2}")
  review_of(proper + square, drawn + square).feedback.reversed == [0]
}

test is_called_reversed {
  170, 170 => false
  180, 180 => true
  80, 370  => false
  90, 370  => true
}

test "the order and direction of strokes don't change what's recognized" (seed: u32) {
  coach = ward_coach()
  var rng = random.new(seed)
  attempt = any_attempt(edit rng)
  expect by_name(coach.recognize(in_any_way(attempt, edit rng)))
    == by_name(coach.recognize(attempt))
}

test "reordering changes no score, nor what's missing" (seed: u32) {
  coach = ward_coach()
  var rng = random.new(seed)
  attempt = any_attempt(edit rng)
  reordered = in_any_way(attempt, edit rng)
  target = coach.recognize(attempt).candidates.first()?.name else "病"
  (first, second) = (coach.review(target, attempt), coach.review(target, reordered))
  expect first.score == second.score and by_name(first.recognition) == by_name(second.recognition)
  expect first.recognition == coach.recognize(attempt)
  expect first.recognition.candidates.all(each => each.name != target or each.score == first.score)
  expect first.feedback.missing == second.feedback.missing
  expect first.feedback.extra.size == second.feedback.extra.size
}
