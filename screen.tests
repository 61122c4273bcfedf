import random
import ./band { bands_of }
import ./demo/characters
import ./generated { altered, any_odd_character }
import ./helpers { any_trace, plain_move }
import ./lineup { distances }
import ./sketch { Sketch, sketch }

// The estimate is the highest score that lining up leaves possible, so it tests the screen harder.
fn passes_at_its_estimate(first: Sketch, second: Sketch) -> Bool {
  (drawn, model) = (Drawing.of(first), Model.of(second))
  var screen = Screen.new()
  screen.passes(drawn, model, distances(drawn, model).estimate().max_score)
}

test "no look-alike is ruled out at a score that it could reach" (seed: u32) {
  var rng = random.new(seed)
  character = any_odd_character(edit rng)
  expect passes_at_its_estimate(
    sketch(altered(character, edit rng)),
    sketch(altered(character, edit rng)),
  )
}

test "no traces are ruled out at a score that they could reach" (drawn: Sketch, model: Sketch) {
  expect passes_at_its_estimate(drawn, model)
}

test "a drawing that's only lined up without its longest stroke isn't ruled out" {
  dots = "70,40 77,52 / 86,33 95,43"
  expect passes_at_its_estimate(
    sketch(characters.strokes("36,87 16,32 67,20 / {dots}")),
    sketch(characters.strokes("21,28 80,26 75,78 / {dots}")),
  )
}

test "a sample is ruled out for another, and not for itself" {
  sketches = characters.all().map(((_, strokes)) => sketch(strokes))
  var screen = Screen.new()
  for at, sample in sketches {
    expect screen.passes(Drawing.of(sketches[25]), Model.of(sample), 850) == (at == 25)
  }
}

// Rounding takes most off a distance when every position is rounded toward the model's. So the
// model stroke here is the moved one, shifted by each number of units that leaves it near enough to
// pair. A guess may start from anywhere in the frame, where the floats are largest.
test "the limit on a moved distance holds at the worst rounding" (seed: u32) {
  var rng = random.new(seed)
  reach = if rng.chance(0.5) { 0 } else { 920 }
  (x, y) = (rng.between(-reach, reach), rng.between(-reach, reach))
  var trace = any_trace(edit rng, 100)
  for k, edit position in trace.positions {
    position += i16(if k < 16 { x } else { y })
  }

  overlay = Overlay {
    from_x: i16(x + rng.between(-50, 50)),
    from_y: i16(y + rng.between(-50, 50)),
    scale: i16(if rng.chance(0.5) { 4096 * rng.between(1, 4) } else { rng.between(1024, 16_384) }),
    to_x: i16(rng.between(-340, 340)),
    to_y: i16(rng.between(-340, 340)),
  }

  bands = bands_of([trace])
  moved = overlay.moved(bands)[0]
  for gap in -79..=79 {
    var proper = plain_move(trace, overlay)
    for edit position in proper.positions { position += i16(gap) }
    stroke = Folded.of(proper)
    distance = moved.terms(stroke).distances[0]
    limit = distances_after(overlay, bands[0], stroke.sums, bands[0].terms(stroke))[0]
    expect distance == 32 * gap * gap and F32(distance - 8000) <= limit <= F32(distance)
  }
}
