// Strokes as rows of small integers, and the distance between two of them.

pub const samples = 16
pub const max_feature = 1023
pub const max_heading = 127

// The range is small enough that a whole distance fits in a 32-bit lane.
pub type Feature = i16 where -max_feature <= it <= max_feature
pub type Heading = i8 where -max_heading <= it <= max_heading

// A stroke at evenly spaced samples. Each part has every x, and then every y. The pen's headings
// tell a hook from a straight end, and one slant of dot from another.
pub data Trace { positions: [Feature; 2 * samples], headings: [Heading; 2 * samples] }

// Where each row starts, in both parts of a Trace.
pub const x_row = 0
pub const y_row = samples

// Strokes this close, about a twelfth of the character apart, lie on each other.
pub const max_lying_on_distance = 15_000

// A stroke fits closely up to this distance, which is about an eighth of the character out of
// place.
pub const max_close_distance = 40_000

// Returns the place in the same row that's as far from its other end.
inline fn opposite(k: Int) -> Int {
  require 0 <= k < 2 * samples

  k / samples * samples + samples - 1 - k % samples
}

// Returns the same stroke, drawn from its other end.
pub inline fn turned(trace: Trace) -> Trace {
  claim every k in 0..32 {
    other = k / 16 * 16 + 15 - k % 16
    result.positions[k] == trace.positions[other] and result.headings[k] == -trace.headings[other]
  }

  var positions: [Feature; 2 * samples] = [0; 2 * samples]
  var headings: [Heading; 2 * samples] = [0; 2 * samples]
  for k in 0..2 * samples { positions[k] = trace.positions[opposite(k)] }
  for k in 0..2 * samples { headings[k] = -trace.headings[opposite(k)] }
  Trace { positions, headings }
}

// Returns the sum of the squared differences. With squares, two dots that have both drifted the
// same way are closer to their own models than to each other's, where absolute differences tie.
pub inline fn distance(a: Trace, b: Trace) -> i32 {
  claim result == plain_forward(a, b, 32)

  var total: i32 = 0
  for k in 0..2 * samples {
    apart = i32(a.positions[k] - b.positions[k])
    turn = i32(i16(a.headings[k]) - i16(b.headings[k]))
    total += apart * apart + turn * turn
  }

  total
}

pub inline fn either_way(a: Trace, b: Trace) -> Int {
  claim result == plain_either_way(a, b) and result == plain_either_way(b, a)

  proof turning_reads_backward(a, b)
  proof distance_is_symmetric(a, b, 32)
  min(distance(a, b), distance(turned(a), b))
}

// The plain definition, in exact arithmetic, that the vector code has to match.
pub spec fn plain_either_way(drawn: Trace, model: Trace) -> Int {
  min(plain_forward(drawn, model, 32), plain_backward(drawn, model, 32))
}

// These two add up the first `count` positions and headings.
pub spec fn plain_forward(drawn: Trace, model: Trace, count: Int) -> Int {
  claim result >= 0

  if not (1 <= count <= 32) { return 0 }
  k = count - 1
  plain_forward(drawn, model, k)
    + square(drawn.positions[k] - model.positions[k])
    + square(drawn.headings[k] - model.headings[k])
}

// Going backward, each row's samples come in reverse, and the headings point the other way.
pub spec fn plain_backward(drawn: Trace, model: Trace, count: Int) -> Int {
  claim result >= 0

  if not (1 <= count <= 32) { return 0 }
  k = count - 1
  other = k / 16 * 16 + 15 - k % 16
  plain_backward(drawn, model, k)
    + square(drawn.positions[other] - model.positions[k])
    + square(-drawn.headings[other] - model.headings[k])
}

pub proof fn turning_reads_backward(drawn: Trace, model: Trace) {
  claim plain_forward(turned(drawn), model, 32) == plain_backward(drawn, model, 32)
}

proof fn distance_is_symmetric(a: Trace, b: Trace, count: Int) {
  require 0 <= count <= 32
  claim plain_forward(a, b, count) == plain_forward(b, a, count)

  // The same terms are added up from the other end of each row.
  claim plain_backward(a, b, count)
    == if count <= 16 {
      plain_backward(b, a, 16) - plain_backward(b, a, 16 - count)
    } else {
      plain_backward(b, a, 16) + plain_backward(b, a, 32) - plain_backward(b, a, 48 - count)
    }

  if count > 0 { distance_is_symmetric(a, b, count - 1) }
}

pub proof fn only_a_repeat_is_at_no_distance(a: Trace, b: Trace) {
  claim (plain_either_way(a, b) == 0) == (b == a or b == turned(a))
  claim (plain_either_way(b, a) == 0) == (b == a or b == turned(a))

  only_equals_add_nothing(a, b, 32)
  turning_reads_backward(a, b)
}

proof fn only_equals_add_nothing(a: Trace, b: Trace, count: Int) {
  require 0 <= count <= 32
  claim (plain_forward(a, b, count) == 0) == every k in 0..count {
    a.positions[k] == b.positions[k] and a.headings[k] == b.headings[k]
  }

  if count > 0 { only_equals_add_nothing(a, b, count - 1) }
}

// Each of these strokes is at no distance from itself alone.
pub spec fn are_distinct(traces: [Trace]) -> Bool {
  opaque

  every i, a in traces {
    every j, b in traces { (plain_either_way(a, b) == 0) == (i == j) }
  }
}

spec fn square(n: Int) -> Int { n * n }
