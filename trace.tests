import random

// The plain version works in Ints, and reads the drawn stroke backward without turning it.
fn plain_distance(drawn: Trace, model: Trace, is_backward: Bool) -> Int {
  var total = 0
  for row in 0..4 {
    sign = if is_backward and row >= 2 { -1 } else { 1 }
    for k in 0..16 {
      sample = if is_backward { 15 - k } else { k }
      total += (sign * Int(drawn[16 * row + sample]) - Int(model[16 * row + k])).pow(2)
    }
  }

  total
}

fn plain_measure(drawn: [Trace], model: [Trace]) -> List<Int> {
  drawn.flat_map(a => model.map(b => min(plain_distance(a, b, false), plain_distance(a, b, true))))
}

fn any_trace(edit rng: random.Rng) -> Trace {
  var trace: Trace = [0; 64]
  for k in 0..64 { trace[k] = i16(rng.between(-1023, 1023)) }
  trace
}

test "distances match the plain version" (drawn: List<Trace>, model: List<Trace>) {
  expect measure(drawn, model).map(found => Int(found)) == plain_measure(drawn, model)
}

test "distances match the plain version in tables of every shape" {
  var rng = random.new(1)
  drawn = List.filled_by(each(0, 1, 7, 17), _ => any_trace(edit rng))
  model = List.filled_by(each(0, 1, 8, 33), _ => any_trace(edit rng))
  expect measure(drawn, model).map(found => Int(found)) == plain_measure(drawn, model)
}

test "the largest distance doesn't overflow" {
  low: Trace = [-1023; 64]
  high: Trace = [1023; 64]
  expect distance(low, high) == 64 * 2046 * 2046
}

test "a stroke is at no distance from itself, in either direction" (trace: Trace) {
  expect measure([trace, turned(trace)], [trace]) == [0, 0]
  expect turned(turned(trace)) == trace
}
