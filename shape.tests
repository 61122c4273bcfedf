import random
import ./demo/characters
import ./demo/learner { handwrite }
import ./helpers { pen }
import ./sketch { Sketch, sketch }

fn compared(drawn: Sketch, model: Sketch) -> Comparison {
  compare(Drawing.of(drawn), Model.of(model))
}

fn partners(pairing: Comparison) -> List<Int> { pairing.pairs.map(pair => pair.model) }

test "every stroke of a shaky copy finds its own model" {
  var rng = random.new(1)
  for (_, model) in characters.all() {
    pairing = compared(sketch(handwrite(model, 1.5, edit rng)), sketch(model))
    expect partners(pairing) == List.filled_by(model.size, at => at)
    expect pairing.score >= 940
  }
}

// With fewer strokes, what's left can fit in several ways, as one stroke of 二 does.
test "leaving out any one of three or more strokes doesn't upset the others" {
  for (_, model) in characters.all().filter(((_, strokes)) => strokes.size >= 3) {
    for skipped in 0..model.size {
      kept = List.filled_by(model.size, at => at).filter(at => at != skipped)
      pairing = compared(sketch(kept.map(at => model[at])), sketch(model))
      expect partners(pairing) == kept
      expect pairing.score >= max_score(kept.size, model.size) - 10
    }
  }
}

test "a stray line beside the character doesn't upset its strokes" {
  for (_, model) in characters.all() {
    var drawn = copy model
    drawn.push(pen([100, 90, 125, 115]))
    pairing = compared(sketch(drawn), sketch(model))
    expect pairing.pairs == List.filled_by(model.size, at => Pair { drawn: at, model: at })
  }
}

test "ruling a model out never changes an answer" (first: Sketch, second: Sketch) {
  (drawn, model) = (Drawing.of(first), Model.of(second))
  score = compare(drawn, model).score
  expect score_if_at_least(drawn, model, score) == score
  expect score_if_at_least(drawn, model, score + 1) is none
}
