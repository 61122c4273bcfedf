import random
import ./helpers { any_trace, features, plain_move }
import ./overlay { Overlay }
import ./trace { distance }

// The plain version works in Ints, and reads the drawn stroke backward without turning it.
fn plain_distance(drawn: [Int], model: [Int], is_backward: Bool) -> Int {
  var total = 0
  for row in 0..4 {
    sign = if is_backward and row >= 2 { -1 } else { 1 }
    for k in 0..16 {
      sample = if is_backward { 15 - k } else { k }
      total += (sign * drawn[16 * row + sample] - model[16 * row + k]).pow(2)
    }
  }

  total
}

fn plain_measure(drawn: [Trace], model: [Trace]) -> List<Int> {
  (rows, columns) = (drawn.map(each => features(each)), model.map(each => features(each)))
  rows.flat_map(a => columns.map(b => min(plain_distance(a, b, false), plain_distance(a, b, true))))
}

fn measured(drawn: [Trace], model: [Trace]) -> List<Int> {
  measured_bands(bands_of(drawn), drawn.size, model)
}

fn measured_bands(bands: [Band], drawn_count: Size, model: [Trace]) -> List<Int> {
  cells = measure(bands, model.map(each => Folded.of(each)))
  List.filled_by(drawn_count * model.size, at => {
    (i, j) = (at / model.size, at % model.size)
    Int(cells[i / lanes * model.size + j][i % lanes])
  })
}

test "distances match the plain version" (drawn: List<Trace>, model: List<Trace>) {
  expect measured(drawn, model) == plain_measure(drawn, model)
}

test "distances match the plain version in tables of every shape" {
  var rng = random.new(1)
  drawn = List.filled_by(each(0, 1, 7, 17), _ => any_trace(edit rng))
  model = List.filled_by(each(0, 1, 8, 33), _ => any_trace(edit rng))
  expect measured(drawn, model) == plain_measure(drawn, model)
}

test "moved bands have the distances and the sums of the moved strokes" (
  overlay: Overlay,
  seed: u32,
) {
  var rng = random.new(seed)
  drawn = List.filled_by(rng.between(1, 35), _ => any_trace(edit rng))
  model = List.filled_by(3, _ => any_trace(edit rng))
  (bands, moved) = (overlay.moved(bands_of(drawn)), drawn.map(each => plain_move(each, overlay)))
  expect measured_bands(bands, drawn.size, model) == plain_measure(moved, model)
  for at, each in moved {
    (sums, positions) = (bands[at / lanes].sums(at % lanes), features(each))
    expect sums.x == positions[..16].sum() and sums.y == positions[16..32].sum()
    expect sums.squares == positions[..32].sum(position => position * position)
  }
}

test "the largest distance doesn't overflow" {
  low = Trace { positions: [-1023; 32], headings: [-127; 32] }
  high = Trace { positions: [1023; 32], headings: [127; 32] }
  expect distance(low, high) == 32 * 2046 * 2046 + 32 * 254 * 254
  expect measured([low, high], [low, high]) == plain_measure([low, high], [low, high])
}

test "a stroke is at no distance from itself, in either direction" (trace: Trace) {
  expect measured([trace, turned(trace)], [trace]) == [0, 0]
  expect turned(turned(trace)) == trace
}

test "folding loses nothing" (trace: Trace) { expect Folded.of(trace).trace() == trace }
