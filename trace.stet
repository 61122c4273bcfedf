// Strokes as rows of small integers, and the vector code that measures between them.

pub const samples = 16
pub const max_feature = 1023

// The range is small enough that a whole distance fits in a 32-bit lane.
pub type Feature = i16 where -max_feature <= it <= max_feature

// A stroke at evenly spaced samples: every x, every y, and then the two parts of the pen's heading
// in the same way. The headings tell a hook from a straight end, and one slant of dot from another.
pub type Trace = [Feature; 4 * samples]

// Where each part of a Trace starts.
pub const x_row = 0
pub const y_row = samples
pub const heading_x_row = 2 * samples
pub const heading_y_row = 3 * samples

// Returns the same stroke, drawn from its other end.
pub inline fn turned(trace: Trace) -> Trace {
  var out: Trace = [0; 4 * samples]
  for k in 0..samples {
    opposite = samples - 1 - k
    out[x_row + k] = trace[x_row + opposite]
    out[y_row + k] = trace[y_row + opposite]
    out[heading_x_row + k] = -trace[heading_x_row + opposite]
    out[heading_y_row + k] = -trace[heading_y_row + opposite]
  }

  out
}

// Returns the sum of the squared differences. With squares, two dots that have both drifted the
// same way are closer to their own models than to each other's, where absolute differences tie.
pub inline fn distance(a: Trace, b: Trace) -> u32 {
  var total: i32 = 0
  for k in 0..4 * samples {
    difference = i32(a[k] - b[k])
    total += difference * difference
  }

  u32(total)
}

// Measures every drawn stroke against every model stroke in both directions, and keeps the smaller
// distance. The table has a row for each drawn stroke, and a column for each model stroke.
pub simd fn measure(drawn: [Trace], model: [Trace]) -> List<u32> {
  var distances = List.filled(drawn.size * model.size, u32(0))
  for i, forward in drawn {
    backward = turned(forward)
    edit row = distances[i * model.size..(i + 1) * model.size]
    for j, target in model {
      row[j] = min(distance(forward, target), distance(backward, target))
    }
  }

  distances
}
