// Strokes that are too short to stand for a model stroke, as a caller sees them.

import random
import strokecoach { Point, Stroke }
import ../demo/characters { strokes }
import ../generated { Bar, any_bar, any_tiled_character }
import ../ward { all_models, model_of, redrawn, review_of, ward_coach }

test "a tap or a flick in place of a bar is one missing stroke and one extra" {
  (name, number, path) = each(
    ("目", 3, "50,38"),
    ("目", 3, "48,38 52,38"),
    ("目", 3, "51,38 49,38"),
    ("目", 3, "30,38 35,38"),
    ("休", 2, "22,64"),
    ("薬", 7, "50,45"),
    ("護", 8, "68,13"),
  )

  expect ward_coach().review(name, redrawn(name, number, path)).feedback.advice()
    == ["Stroke {number} of the model is missing.", "Your stroke {number} is extra."]
}

// A character on this grid has a radius of about 3000.
test "no tap, flick or scribble passes for a long stroke, wherever it is along it" (seed: u32) {
  var rng = random.new(seed)
  rest = any_tiled_character(edit rng)
  bar = Bar { ..any_bar(400, edit rng), length: rng.between(3500, 6000) }.turned_by(0)
  share = i32(rng.between(0, 100))
  (x, y) =
    (bar[0].x + (bar[1].x - bar[0].x) * share / 100, bar[0].y + (bar[1].y - bar[0].y) * share / 100)

  reach = rng.between(0, 150)
  stub = List.filled_by(rng.between(1, 30), _ => {
    Point { x: x + i32(rng.between(-reach, reach)), y: y + i32(rng.between(-reach, reach)) }
  })

  found = review_of([bar] + rest, [stub] + rest)
  expect found.feedback.partners[0] != 0 and found.verdict != :correct
}

test "a stroke of a sample that stops halfway is still paired, in a character of many strokes" {
  for (_, model) in all_models().filter(((_, sample)) => sample.size >= 7) {
    for at, stroke in model {
      [from, to] = stroke else continue
      var attempt = copy model
      attempt[at] = [from, Point { x: (from.x + to.x) / 2, y: (from.y + to.y) / 2 }]
      expect review_of(model, attempt).feedback.partners[at] == at
    }
  }
}

test "a far stray stroke shrinks the other strokes, but doesn't make stubs of them" {
  (name, path) = each(("目", "398,-369 408,-387"), ("病", "448,497 433,514"))
  model = model_of(name)
  expect ward_coach().review(name, model + strokes(path)).feedback.advice()
    == ["Your stroke {model.size + 1} is extra."]
}
