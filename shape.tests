import random
import ./demo/characters
import ./demo/learner { handwrite }
import ./helpers { pen }
import ./sketch { sketch }

fn compared(drawn: Sketch, model: Sketch) -> Comparison {
  compare(Drawing.of(drawn), Model.of(model))
}

fn partners(pairing: Comparison) -> List<Int> { pairing.pairs.map(pair => pair.model) }

test "every stroke of a shaky copy finds its own model" {
  var rng = random.new(1)
  for (_, model) in characters.all() {
    pairing = compared(sketch(handwrite(model, 1.5, edit rng)), sketch(model))
    expect partners(pairing) == List.filled_by(model.size, at => at)
    expect pairing.score >= 940
  }
}

// With fewer strokes, what's left can fit in several ways, as one stroke of 二 does.
test "leaving out any one of three or more strokes doesn't upset the others" {
  for (_, model) in characters.all().filter(((_, strokes)) => strokes.size >= 3) {
    for skipped in 0..model.size {
      kept = List.filled_by(model.size, at => at).filter(at => at != skipped)
      pairing = compared(sketch(kept.map(at => model[at])), sketch(model))
      expect partners(pairing) == kept
      expect pairing.score >= max_score(kept.size, model.size) - 10
    }
  }
}

test "a stray line beside the character doesn't upset its strokes" {
  for (_, model) in characters.all() {
    var drawn = copy model
    drawn.push(pen([100, 90, 125, 115]))
    pairing = compared(sketch(drawn), sketch(model))
    expect pairing.pairs == List.filled_by(model.size, at => Pair { drawn: at, model: at })
  }
}

// The strokes are level bars, so the longest could be any of the other character's.
fn guess_count(drawn: Size, model: Size) -> Size {
  bars = List.filled_by(max(drawn, model), at => pen([0, i32(at), 100, i32(at)]))
  guesses(Drawing.of(sketch(bars[..drawn])), Model.of(sketch(bars[..model]))).size
}

test guess_count {
  0, 3     => 0
  2, 3     => 3
  3, 2     => 3
  3, 3     => 0
  99, 100  => 100
  100, 101 => 0
  101, 100 => 0
}

test "ruling a model out never changes an answer" (first: Sketch, second: Sketch) {
  (drawn, model) = (Drawing.of(first), Model.of(second))
  score = compare(drawn, model).score
  expect score_if_at_least(drawn, model, score) == score
  expect score_if_at_least(drawn, model, score + 1) is none
}

fn is_near_edge_at(position: i16) -> Bool {
  var trace = Trace { positions: [0; 32], headings: [0; 32] }
  trace.positions[31] = position
  is_near_edge(trace)
}

// One position that's 448 from the edge puts a stroke too far from any that stopped there.
test is_near_edge_at {
  575  => false
  576  => true
  -575 => false
  -576 => true
}
