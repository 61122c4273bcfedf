// Strokes as rows of small integers, and the vector code that measures between them.

pub const samples = 16
pub const max_feature = 1023

// The range is small enough that a whole distance fits in a 32-bit lane.
pub type Feature = i16 where -max_feature <= it <= max_feature

// A stroke at evenly spaced samples: every x, every y, and then the two parts of the pen's heading
// in the same way. The headings tell a hook from a straight end, and one slant of dot from another.
pub type Trace = [Feature; 4 * samples]

// Where each part of a Trace starts.
pub const x_row = 0
pub const y_row = samples
pub const heading_x_row = 2 * samples
pub const heading_y_row = 3 * samples

// Returns the same stroke, drawn from its other end.
pub inline fn turned(trace: Trace) -> Trace {
  claim every k in 0..64 { result[k] == backward_feature(trace, k) }

  var out: Trace = [0; 4 * samples]
  for k in 0..samples {
    opposite = samples - 1 - k
    out[x_row + k] = trace[x_row + opposite]
    out[y_row + k] = trace[y_row + opposite]
    out[heading_x_row + k] = -trace[heading_x_row + opposite]
    out[heading_y_row + k] = -trace[heading_y_row + opposite]
  }

  out
}

// Returns the sum of the squared differences. With squares, two dots that have both drifted the
// same way are closer to their own models than to each other's, where absolute differences tie.
pub inline fn distance(a: Trace, b: Trace) -> u32 {
  claim result == plain_forward(a, b, 64)

  var total: i32 = 0
  for k in 0..4 * samples {
    difference = i32(a[k] - b[k])
    total += difference * difference
  }

  u32(total)
}

// Measures every drawn stroke against every model stroke in both directions, and keeps the smaller
// distance. The table has a row for each drawn stroke, and a column for each model stroke.
pub simd fn measure(drawn: [Trace], model: [Trace]) -> List<u32> {
  claim result.size == drawn.size * model.size
  claim every i in 0..drawn.size { is_row(result, i, drawn[i], model) }

  var distances = List.filled(drawn.size * model.size, u32(0))
  for i, forward in drawn {
    backward = turned(forward)
    edit row = distances[i * model.size..(i + 1) * model.size]
    for j, target in model {
      invariant every done in 0..j { row[done] == plain_either_way(forward, model[done]) }

      proof turning_reads_backward(forward, backward, target, 64)
      row[j] = min(distance(forward, target), distance(backward, target))
    }
  }

  distances
}

// The plain definition, in exact arithmetic, that the vector code is proved to match.

spec fn is_row(distances: [u32], i: Int, drawn: Trace, model: [Trace]) -> Bool {
  0 <= i and (i + 1) * model.size <= distances.size and every j in 0..model.size {
    distances[i * model.size + j] == plain_either_way(drawn, model[j])
  }
}

spec fn plain_either_way(drawn: Trace, model: Trace) -> Int {
  min(plain_forward(drawn, model, 64), plain_backward(drawn, model, 64))
}

// These two add up the first `count` features.
spec fn plain_forward(drawn: Trace, model: Trace, count: Int) -> Int {
  if not (1 <= count <= 64) { return 0 }
  plain_forward(drawn, model, count - 1) + square(drawn[count - 1] - model[count - 1])
}

spec fn plain_backward(drawn: Trace, model: Trace, count: Int) -> Int {
  if not (1 <= count <= 64) { return 0 }
  plain_backward(drawn, model, count - 1)
    + square(backward_feature(drawn, count - 1) - model[count - 1])
}

// Going backward, each row's samples come in reverse, and the headings point the other way.
spec fn backward_feature(trace: Trace, k: Int) -> Int {
  if not (0 <= k < 64) { return 0 }
  feature = trace[k / 16 * 16 + 15 - k % 16]
  if k < 32 { feature } else { -feature }
}

spec fn square(n: Int) -> Int { n * n }

proof fn turning_reads_backward(drawn: Trace, backward: Trace, model: Trace, count: Int) {
  require every k in 0..64 { backward[k] == backward_feature(drawn, k) }
  claim plain_forward(backward, model, count) == plain_backward(drawn, model, count)

  if count > 0 { turning_reads_backward(drawn, backward, model, count - 1) }
}
