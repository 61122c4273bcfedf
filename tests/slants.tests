// Strokes at the wrong slant, and that their neighbors aren't blamed, as a caller sees them.

import random
import strokecoach { Point, Stroke }
import ../demo/characters { strokes }
import ../demo/learner { handwrite }
import ../generated { any_bar, any_tiled_character }
import ../helpers { distance_between, enlarged, longer_side }
import ../ward { all_models, model_of, redrawn, review_of, ward_coach }

test "a stroke that lies across its model is one missing stroke and one extra" {
  (name, number, path) = each(
    ("薬", 7, "50,35 50,55"),
    ("病", 4, "18,34 6,41"),
    ("病", 4, "6,41 18,34"),
    ("病", 10, "75,62 62,75"),
    ("心", 3, "60,22 44,34"),
  )

  found = ward_coach().review(name, redrawn(name, number, path))
  expect found.verdict == :wrong_strokes
  expect found.feedback.advice()
    == ["Stroke {number} of the model is missing.", "Your stroke {number} is extra."]
}

test "a stroke lies across its model whenever it was drawn" {
  coach = ward_coach()
  attempt = redrawn("病", 4, "18,34 6,41")
  (forward, backward) = (coach.review("病", attempt), coach.review("病", attempt.reversed()))
  expect backward.score == forward.score and backward.recognition == forward.recognition
  expect backward.feedback.missing == [3] and backward.feedback.extra == [6]
  expect backward.feedback.out_of_order.size == 8 and backward.feedback.reversed.is_empty()
}

test "a stroke that's a little off, a tap and a tiny dot don't lie across their models" {
  (number, path) = each((10, "60,65 77,72"), (4, "12,38"), (4, "13,37 12,38"))
  expect ward_coach().review("病", redrawn("病", number, path)).advice()
    == ["This is 病, written correctly."]
}

test "a slanted dot that's drawn level or upright is passed" {
  attempt = redrawn("診", 1, each("14,12 26,12", "20,6 20,18"))
  expect ward_coach().review("診", attempt).verdict == :correct
}

test "no stroke of any length, in any character, is paired with one that it lies across" (
  seed: u32,
) {
  var rng = random.new(seed)
  (rest, bar) = (any_tiled_character(edit rng), any_bar(4000, edit rng))
  across = bar.turned_by(rng.between(63, 117) + 180 * rng.below(2))

  // The learner may go there and back, or go over it again at a better slant.
  drawn = if rng.chance(0.3) { across + [across[0]] } else { across }
  again = [bar.turned_by(rng.between(0, 57))].filter(_ => rng.chance(0.5))
  found = review_of([bar.turned_by(0)] + rest, [drawn] + rest + again)
  expect found.feedback.partners[0] != 0 and found.verdict != :correct
}

// The bar may fall on another stroke, and then either can stand for either.
test "a short stroke that's up to 30 degrees off is paired, in any character" (seed: u32) {
  var rng = random.new(seed)
  (rest, bar) = (any_tiled_character(edit rng), any_bar(1500, edit rng))
  found = review_of([bar.turned_by(0)] + rest, [bar.turned_by(rng.between(-30, 30))] + rest)
  expect found.feedback.missing.is_empty() and found.feedback.extra.is_empty()
}

test "no straight stroke of a sample is paired with its model after a quarter turn" {
  coach = ward_coach()
  var count = 0
  for (name, sample) in characters.all() {
    // Twice the size, so that a stroke's middle is on the grid.
    model = enlarged(sample, 2)
    for at, stroke in model {
      [from, to] = stroke else continue
      (x, y) = ((from.x + to.x) / 2, (from.y + to.y) / 2)
      across = stroke.map(p => Point { x: x - (p.y - y), y: y + (p.x - x) })
      for turned_stroke in [across, across.reversed()] {
        var attempt = copy model
        attempt[at] = turned_stroke
        found = coach.review(name, attempt)
        expect found.feedback.partners[at] != at
        expect found.verdict is :wrong_strokes | :wrong_character | :unreadable
        count += 1
      }
    }
  }

  expect count == 174
}

test "a wrong dot is one missing stroke and one extra, and its neighbor isn't blamed" {
  (name, number, path) =
    each(("診", 1, "24,8 16,16"), ("護", 11, "38,26 54,42"), ("護", 13, "65,24 74,29"))

  found = ward_coach().review(name, redrawn(name, number, path))
  expect found.verdict == :wrong_strokes
  expect found.feedback.advice()
    == ["Stroke {number} of the model is missing.", "Your stroke {number} is extra."]
}

test "a wrong dot isn't passed for being drawn after its neighbor, from its other end" {
  coach = ward_coach()
  var attempt = redrawn("診", 1, "16,16 24,8")
  attempt.swap(0, 1)
  found = coach.review("診", attempt)
  expect found.verdict == :wrong_strokes
  expect found.feedback.advice() == ["Stroke 1 of the model is missing.", "Your stroke 2 is extra."]

  in_order = coach.review("診", redrawn("診", 1, "24,8 16,16"))
  expect found.score == in_order.score and found.recognition == in_order.recognition
}

test "a wrong dot's neighbor isn't blamed for being a little off" {
  var attempt = redrawn("診", 1, "24,8 16,16")
  attempt[1] = strokes("5,25 37,24")[0]
  found = ward_coach().review("診", attempt)
  expect found.verdict == :wrong_strokes
  expect found.feedback.advice() == ["Stroke 1 of the model is missing.", "Your stroke 1 is extra."]
}

test "a wrong dot gets no other stroke of shaky writing blamed" {
  (name, number, path) =
    each(("診", 1, "24,8 16,16"), ("護", 11, "38,26 54,42"), ("護", 13, "65,24 74,29"))

  (model, attempt) = (model_of(name), redrawn(name, number, path))
  var rng = random.new(5)
  for _ in 0..100 {
    found = review_of(model, handwrite(attempt, 1.5, edit rng)).feedback
    for at, partner in found.partners { expect partner == at or at == number - 1 }
  }
}

// Returns a stroke that's turned about the middle of the box around it.
fn turned_in_place(stroke: Stroke, degrees: Int) -> Stroke {
  (xs, ys) = (stroke.map(p => p.x).sorted(), stroke.map(p => p.y).sorted())
  (x, y) = ((xs[0] + xs[xs.size - 1]) / 2, (ys[0] + ys[ys.size - 1]) / 2)
  angle = F64(degrees).to_radians()
  stroke.map(p => {
    (dx, dy) = (F64(p.x - x), F64(p.y - y))
    right = (dx * angle.cos() - dy * angle.sin()).to_int() else panic("a stroke is finite")
    down = (dx * angle.sin() + dy * angle.cos()).to_int() else panic("a stroke is finite")
    Point { x: i32(x + right), y: i32(y + down) }
  })
}

// Turns one stroke of an exact copy, and returns the others that are blamed. That leaves out one
// that's only called extra because the turned stroke was drawn first, and lies on it.
fn blamed_for_turning(model: [Stroke], wrong: Size, degrees: Int) -> List<Int> {
  var attempt = copy model
  attempt[wrong] = turned_in_place(model[wrong], degrees)
  found = review_of(model, attempt).feedback
  List.filled_by(model.size, at => at).filter(at => {
    is_own = found.partners[at] == at and not found.reversed.has(at)
    is_retracing = found.extra.has(at)
      and wrong < at
      and found.partners[wrong] == at
      and distance_between(attempt, wrong, at) <= 15_000
    at != wrong and not is_own and not is_retracing
  })
}

test "no slant of one stroke gets an exact copy blamed, in any character" (seed: u32) {
  var rng = random.new(seed)
  model = any_tiled_character(edit rng)
  expect blamed_for_turning(model, rng.below(model.size), rng.below(360)) == []
}

// Turning the only long stroke moves the ink's center most, and small like strokes with it.
test "no slant of a lone long stroke gets the dots beside it read as each other" (seed: u32) {
  var rng = random.new(seed)
  long_ones = all_models()
    .flat_map(((_, model)) => model)
    .filter(stroke => { stroke.size > 2 and longer_side(stroke) >= 50 })

  (x, y, gap) = (rng.between(50, 90), rng.between(0, 40), rng.between(9, 18))
  dots = strokes("{x},{y} {x + 6},{y + 11} / {x + gap},{y - 4} {x + gap + 6},{y + 7}")
  model = enlarged(rng.sample(long_ones, 1) + dots, 90)
  for degrees in 15..360 by 15 { expect blamed_for_turning(model, 0, degrees) == [] }
}

test "no slant of any stroke of a sample gets an exact copy blamed" {
  (_, sample) = all_models()[each(0..all_models().size)]
  model = enlarged(sample, 90)
  for wrong in 0..model.size {
    for degrees in 5..180 by 5 { expect blamed_for_turning(model, wrong, degrees) == [] }
  }
}
