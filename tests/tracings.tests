// Strokes that are gone over, as a caller sees them.

import random
import strokecoach { Coach, Point }
import ../demo/characters { strokes }
import ../generated { altered, any_odd_character }
import ../ward { all_models, model_of, redrawn, review_of, sample_coach, some_kana, ward_coach }

test "a stroke that's gone over doesn't pass for the next one too" {
  (name, number, path) =
    each(("バ", 4, "72,16 78,28"), ("バ", 4, "71,16 77,28"), ("手", 3, "24,42 80,39"))

  found = ward_coach().review(name, redrawn(name, number, path))
  expect found.verdict == :wrong_strokes
  expect found.advice()[1..]
    == ["Stroke {number} of the model is missing.", "Your stroke {number} is extra."]
}

test "a dot that's gone over backward takes its direction from the first tracing" {
  coach = sample_coach(some_kana)
  (missing, extra) = ("Stroke 4 of the model is missing.", "Your stroke 4 is extra.")
  var attempt = redrawn("バ", 4, "78,28 72,16")
  found = coach.review("バ", attempt)
  expect found.verdict == :wrong_strokes and found.score == 747
  expect found.advice()[1..] == [missing, extra]

  attempt.swap(2, 3)
  swapped = coach.review("バ", attempt)
  expect swapped.verdict == :wrong_strokes and swapped.score == 747
  expect swapped.advice()[1..]
    == [missing, "Your stroke 3 is reversed. Start from its other end.", extra]
}

test "going over a bar doesn't make the character that has one more" {
  (name, again, longer) = each(("日", 2, "目"), ("二", 0, "三"))
  (coach, attempt) = (ward_coach(), model_of(name) + [model_of(name)[again]])
  found = coach.review(name, attempt)
  expect found.recognition.reading == :clear(name) and found.verdict == :wrong_strokes
  expect found.advice()[1..] == ["Your stroke {attempt.size} is extra."]
  expect coach.review(longer, attempt).advice()[0] == "This looks like {name}, not {longer}."
}

test "dots that are close, but plainly two, are passed" {
  attempt = model_of("ハ") + strokes("74,15 80,27 / 82,13 88,25")
  expect ward_coach().review("バ", attempt).verdict == :correct
}

test "of two exact tracings, the later is extra, whatever the character and whatever else is wrong" (
  seed: u32,
) {
  var rng = random.new(seed), coach = Coach.new()
  model = any_odd_character(edit rng).last_items(rng.between(2, 20))
  coach.teach("a", model) catch :repeated_stroke(_, _) { return }
  var attempt = if rng.chance(0.5) { altered(model, edit rng) } else { copy model }
  for _ in 0..rng.between(1, 3) {
    attempt[rng.below(attempt.size)] = attempt[rng.below(attempt.size)]
  }

  found = coach.review("a", attempt)
  for at, stroke in attempt {
    if attempt[..at].has(stroke) { expect found.feedback.extra.has(at) }
  }

  // Each different stroke earns up to 1000 for itself, and as much for one model stroke.
  expect found.score * (attempt.size + model.size) <= 2000 * Set.of(attempt).size
}

test "no stroke of a sample passes for another too by being gone over, exactly or nearly" {
  (_, model) = all_models()[each(0..all_models().size)]
  off: i32 = each(0, 1)
  for twice, stroke in model {
    for skipped in 0..model.size {
      if skipped == twice { continue }
      var attempt = copy model
      attempt[skipped] = stroke.map(p => Point { x: p.x + off, y: p.y + off })
      expect review_of(model, attempt).feedback.extra.has(max(twice, skipped))
    }
  }
}

test "strokes that the teacher drew as close together count as two" {
  gap = each(1..=9)
  model = model_of("ハ") + strokes("72,16 78,28 / {72 + gap},16 {78 + gap},28")
  attempt = model_of("ハ") + strokes("71,18 77,30 / {71 + gap},18 {77 + gap},30")
  expect review_of(model, attempt).verdict == :correct
}

test "going over a stroke again makes the second tracing extra, even if it's the better one" {
  attempt = strokes("10,49 90,47 / 50,10 50,92 / 90,44 10,46")
  expect ward_coach().review("十", attempt).feedback.advice() == ["Your stroke 3 is extra."]
}

test "a first tracing that lies across its model is the extra one" {
  attempt = redrawn("病", 4, "14,37 11,39") + strokes("12,38")
  found = ward_coach().review("病", attempt).feedback
  expect found.extra == [3] and found.partners[10] == 3
}

test "a stroke that's drawn twice doesn't stand in for one that was left out" {
  model = model_of("護")
  for twice in 0..model.size {
    for skipped in 0..model.size {
      if skipped == twice { continue }
      var attempt = copy model
      attempt[skipped] = model[twice]
      found = review_of(model, attempt).feedback
      expect found.missing == [skipped] and found.extra == [max(twice, skipped)]
    }
  }
}

test "a second tracing of one bar isn't taken for a first tracing of the next" {
  // Stroke 16 is drawn twice, and stroke 17 is close to it.
  var attempt = redrawn("護", 17, "49,47 86,46")
  attempt.insert(16, strokes("49,41 87,40")[0])
  expect ward_coach().review("護", attempt).feedback.advice() == ["Your stroke 17 is extra."]
}
