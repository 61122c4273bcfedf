// Strokes that are gone over, as a caller sees them.

import ../demo/characters { strokes }
import ../ward { model_of, ward_coach, with_stroke }

test "a stroke that's gone over doesn't pass for the next one too" {
  (name, number, path) =
    each(("バ", 4, "72,16 78,28"), ("バ", 4, "71,16 77,28"), ("手", 3, "24,42 80,39"))

  found = ward_coach().review(name, with_stroke(name, number, path))
  expect found.verdict == :wrong_strokes
  expect found.advice()[1..]
    == ["Stroke {number} of the model is missing.", "Your stroke {number} is extra."]
}

test "going over a bar doesn't make the character that has one more" {
  (name, again, longer) = each(("日", 2, "目"), ("二", 0, "三"))
  (coach, attempt) = (ward_coach(), model_of(name) + [model_of(name)[again]])
  found = coach.review(name, attempt)
  expect found.recognition.reading == :clear(name) and found.verdict == :wrong_strokes
  expect found.advice()[1..] == ["Your stroke {attempt.size} is extra."]
  expect coach.review(longer, attempt).advice()[0] == "This looks like {name}, not {longer}."
}

test "dots that are close, but plainly two, are passed" {
  attempt = model_of("ハ") + strokes("74,15 80,27 / 82,13 88,25")
  expect ward_coach().review("バ", attempt).verdict == :correct
}
