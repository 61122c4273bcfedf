import random
import ./demo/characters
import ./demo/learner { handwrite }
import ./generated { altered, any_family }
import ./shape { compare }
import ./sketch { Sketch, sketch }

fn sieve_of(models: [Sketch]) -> Sieve {
  var sieve = Sieve.new()
  for model in models { sieve.add(Model.of(model), model.traces) }
  sieve
}

fn Sieve.passed(self, drawn: Drawing, min_score: Int) -> List<Int> {
  hopes = @sift(drawn, min_score, (_, _) => min_score)
  hopes.filter(hope => hope.max_score >= F32(min_score)).map(hope => Int(hope.number))
}

// Returns the models that aren't passed at the very score that they get.
fn lost(attempt: Sketch, models: [Sketch]) -> List<Int> {
  (drawn, sieve) = (Drawing.of(attempt), sieve_of(models))
  List.filled_by(models.size, at => at).filter(at => {
    score = compare(drawn, Model.of(models[at])).score
    score >= min_sifted_score and not sieve.passed(drawn, score).has(at)
  })
}

test "no look-alike is lost" (seed: u32) {
  var rng = random.new(seed)
  family = any_family(6, edit rng)
  attempt = altered(family[rng.below(family.size)], edit rng)
  expect lost(sketch(attempt), family.map(each => sketch(each))) == []
}

test "any traces are passed for themselves" (traces: Sketch, other: Sketch) {
  expect lost(traces, [other, traces]) == []
}

test "no model is lost from a full block, or the one after it" {
  var rng = random.new(1)
  sample = characters.all()[20].1
  models = List.filled_by(each(64, 65, 130), _ => sketch(handwrite(sample, 4.0, edit rng)))
  expect lost(sketch(sample), models) == []
}

test "only the look-alike of a sample is passed with it" {
  models = characters.all().map(((_, strokes)) => sketch(strokes))
  passed = sieve_of(models).passed(Drawing.of(models[24]), 900)
  expect passed.map(at => characters.all()[at].0) == ["体", "休"]
}
