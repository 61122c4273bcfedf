// Strokes that are left out or stray, as a caller sees them.

import random
import ../demo/characters { strokes }
import ../generated { Bar, any_bar, any_tiled_character }
import ../helpers { enlarged }
import ../ward { advice_for, model_of, review_of, ward_coach }

test "missing and extra strokes are named" {
  expect advice_for("病", "病", [0, 1, 2, 4, 5, 6, 7, 8, 9])
    == ["This is close to 病, but check which strokes it has.", "Stroke 4 of the model is missing."]

  expect advice_for("水", "水", [0, 1, 2, 3, 1])[1..] == ["Your stroke 5 is extra."]
  expect advice_for("体", "休", [0, 1, 2, 3, 4, 5])
    == ["This looks like 休, not 体.", "Stroke 7 of the model is missing."]
}

test "a character that's left unfinished is only told what's still to come" {
  (name, count) = each(("手", 2), ("三", 2), ("薬", 11), ("薬", 12), ("護", 14), ("護", 16))
  model = model_of(name)
  expect ward_coach().review(name, model[..count]).feedback.advice()
    == List.filled_by(model.size - count, at => "Stroke {count + at + 1} of the model is missing.")
}

// A single stroke could be any that's like it, so at least two are drawn.
test "if half or more of any character is copied exactly, the rest is all that's blamed" (
  seed: u32,
) {
  var rng = random.new(seed)
  model = any_tiled_character(edit rng)
  var order: List<Size> = List.filled_by(model.size, at => at)
  if rng.chance(0.5) { rng.shuffle(edit order) }
  count = rng.between(min(max(model.size.ceil_div(2), 2), model.size), model.size)
  kept = order[..count].sorted()
  found = review_of(model, kept.map(at => model[at])).feedback
  expect found.partners == kept.map(at => some(at))
  expect found.reversed.is_empty() and found.out_of_order.is_empty()
}

test "a stray stroke beside a character of two strokes is its only fault" {
  model = strokes("28,16 28,60 / 72,12 70,58 42,92")
  expect review_of(model, model + strokes("11,61 10,25")).feedback.advice()
    == ["Your stroke 3 is extra."]
}

// A stray moves the frame most in a character of a few strokes, so every sample is tried too.
test "a stray stroke in or near an exact copy of any character is all that's blamed" (seed: u32) {
  var rng = random.new(seed)
  var models = characters.all().map(((_, sample)) => enlarged(sample, 90))
  models.push(any_tiled_character(edit rng))
  for model in models.filter(character => character.size >= 2) {
    (x, y) = (rng.between(-3000, 12_000), rng.between(-3000, 12_000))
    stray = Bar { ..any_bar(6000, edit rng), x, y }.turned_by(0)
    expect review_of(model, model + [stray]).feedback.advice()
      == ["Your stroke {model.size + 1} is extra."]
  }
}

test "a stray tap doesn't turn one character into another" {
  expect ward_coach().review("体", model_of("休") + strokes("62,74")).advice() == [
    "This looks like 休, not 体.",
    "Stroke 7 of the model is missing.",
    "Your stroke 7 is extra.",
  ]
}
