// Characters in which a learner lifts the pen in one wrong place, on the samples' grid.

import random
import strokecoach { Coach, Cut, Join, Point, Stroke }
import ../demo/learner { handwrite }

// What the learner means to draw, and what a review should say of it.
pub data WrongLift { strokes: List<Stroke>, cuts: List<Cut> = [], joins: List<Join> = [] }

pub table Kind | min_strokes: Size | about: Str {
  run_on       | 2                 | "two or three strokes run together in their proper order"
  run_anyhow   | 2                 | "any two strokes run together, from either end of each"
  broken       | 1                 | "a stroke broken at a corner, or near its middle"
}

// Returns whether one wrong lift in a shaky copy of a model is named, with no other cut or join.
pub fn is_named(
  coach: Coach,
  name: Str,
  wrong: WrongLift,
  wobble: F64,
  edit rng: random.Rng,
) -> Bool {
  recut = coach.review(name, handwrite(wrong.strokes, wobble, edit rng)).recut else return false
  recut.cuts == wrong.cuts and recut.joins == wrong.joins
}

pub fn WrongLift.of(kind: Kind, model: [Stroke], edit rng: random.Rng) -> WrongLift {
  require model.size >= kind.min_strokes

  match kind {
    :run_on => {
      count = min(rng.between(2, 3), model.size)
      first = rng.below(model.size - count + 1)
      run_together(model, List.filled_by(count, at => first + at))
    }
    :run_anyhow => {
      either_way = model.map(stroke => if rng.chance(0.5) { stroke.reversed() } else { stroke })
      run_together(either_way, rng.sample(List<Size>.filled_by(model.size, at => at), 2))
    }
    :broken => {
      at = rng.below(model.size)
      WrongLift {
        strokes: model[..at] + halves(model[at], edit rng) + model[at + 1..],
        joins: [Join { drawn: [at, at + 1], model: at }],
      }
    }
  }
}

fn run_together(take strokes: List<Stroke>, run: List<Size>) -> WrongLift {
  models = run.sorted()
  strokes[models[0]] = run.flat_map(at => strokes[at])
  for at in reverse models[1..] { _ = strokes.remove(at) }
  WrongLift { strokes, cuts: [Cut { drawn: models[0], models }] }
}

pub fn halves(stroke: Stroke, edit rng: random.Rng) -> List<Stroke> {
  [start, end] = stroke else {
    corner = rng.between(1, stroke.size - 2)
    return [stroke[..corner + 1], stroke[corner..]]
  }

  percent = i32(rng.between(30, 70))
  middle = Point {
    x: start.x + (end.x - start.x) * percent / 100,
    y: start.y + (end.y - start.y) * percent / 100,
  }

  [[start, middle], [middle, end]]
}
