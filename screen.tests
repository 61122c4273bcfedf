import random
import ./demo/characters
import ./generated { altered, any_character }
import ./shape { distances }
import ./sketch { Sketch, sketch }

// The estimate is the highest score that lining up leaves possible, so it tests the screen harder.
fn passes_at_its_estimate(first: Sketch, second: Sketch) -> Bool {
  (drawn, model) = (Drawing.of(first), Model.of(second))
  var screen = Screen.new()
  screen.passes(drawn, model, distances(drawn, model).estimate().max_score)
}

test "no look-alike is ruled out at a score that it could reach" (seed: u32) {
  var rng = random.new(seed)
  character = any_character(edit rng)
  expect passes_at_its_estimate(
    sketch(altered(character, edit rng)),
    sketch(altered(character, edit rng)),
  )
}

test "no traces are ruled out at a score that they could reach" (drawn: Sketch, model: Sketch) {
  expect passes_at_its_estimate(drawn, model)
}

test "a sample is ruled out for another, and not for itself" {
  sketches = characters.all().map(((_, strokes)) => sketch(strokes))
  var screen = Screen.new()
  for at, sample in sketches {
    expect screen.passes(Drawing.of(sketches[25]), Model.of(sample), 850) == (at == 25)
  }
}
