// Why the vector code's products add up to the plain distance.

part of band

spec fn is_folded(
  trace: Trace,
  positions: [[Fold; 2]; samples],
  headings: [[Heading; 4]; half],
  heading_term: Int,
  squares: Int,
) -> Bool {
  opaque

  (every row in 0..16 {
    every axis in 0..2 { positions[row][axis] == fold(trace, row, axis) }
  })
    and (every row in 0..8 {
      every k in 0..4 { headings[row][k] == trace.headings[4 * row + k] }
    })
    and heading_term == heading_terms(trace, 32)
    and squares == position_squares(trace, 32)
}

// These four say what a band's fields hold, given the stroke in each lane.
spec fn has_positions(traces: [Trace], rows: [[Fold; 2 * lanes]; samples]) -> Bool {
  traces.size == 16 and every row in 0..16 {
    every at in 0..32 { rows[row][at] == fold(traces[at / 2], row, at % 2) }
  }
}

spec fn has_squares(traces: [Trace], squares: [Squares; lanes]) -> Bool {
  traces.size == 16 and every lane in 0..16 { squares[lane] == position_squares(traces[lane], 32) }
}

spec fn has_headings(traces: [Trace], is_turned: Bool, rows: [[u8; 4 * lanes]; half]) -> Bool {
  traces.size == 16 and every row in 0..8 {
    every at in 0..64 {
      rows[row][at] == raised(traces[at / 4], is_turned, 4 * row + at % 4)
    }
  }
}

spec fn has_heading_squares(traces: [Trace], used: Int, squares: [Squares; lanes]) -> Bool {
  traces.size == 16 and every lane in 0..16 {
    squares[lane] == heading_squares(traces[lane], 32) + padding(lane, used)
  }
}

// This is what keeps a spare lane far from every stroke.
spec fn padding(lane: Int, used: Int) -> Int {
  if lane < used { 0 } else { max_squares }
}

spec fn are_products(
  even: Int,
  odd: Int,
  forward: Int,
  backward: Int,
  drawn: Trace,
  model: Trace,
  rows: Int,
) -> Bool {
  opaque

  even == fold_products(drawn, model, 0, rows)
    and odd == fold_products(drawn, model, 8, rows)
    and forward == heading_products(drawn, false, model, rows)
    and backward == heading_products(drawn, true, model, rows)
}

// An x (axis 0) or a y (axis 1) in one row of a folded stroke.
spec fn fold(trace: Trace, row: Int, axis: Int) -> Int {
  if not (0 <= row < 16 and 0 <= axis < 2) { return 0 }
  (own, other) = (trace.positions[16 * axis + row], trace.positions[16 * axis + 15 - row])
  if row < 8 { own + other } else { own - other }
}

// A heading as a band keeps it.
spec fn raised(trace: Trace, is_turned: Bool, k: Int) -> Int {
  if not (0 <= k < 32) { return 0 }
  if is_turned { 128 - trace.headings[k / 16 * 16 + 15 - k % 16] } else { 128 + trace.headings[k] }
}

// These three add up a stroke's first `count` positions or headings.
spec fn position_squares(trace: Trace, count: Int) -> Int {
  if not (1 <= count <= 32) { return 0 }
  position = trace.positions[count - 1]
  position_squares(trace, count - 1) + position * position
}

spec fn heading_squares(trace: Trace, count: Int) -> Int {
  if not (1 <= count <= 32) { return 0 }
  heading = trace.headings[count - 1]
  heading_squares(trace, count - 1) + heading * heading
}

spec fn heading_terms(trace: Trace, count: Int) -> Int {
  if not (1 <= count <= 32) { return 0 }
  heading = trace.headings[count - 1]
  heading_terms(trace, count - 1) + heading * (heading + 256)
}

// The rest add up `rows` of the 8 rows that a band has for each product.
spec fn fold_products(drawn: Trace, model: Trace, first: Int, rows: Int) -> Int {
  if not (1 <= rows <= 8) { return 0 }
  row = first + rows - 1
  fold_products(drawn, model, first, rows - 1)
    + fold(drawn, row, 0) * fold(model, row, 0)
    + fold(drawn, row, 1) * fold(model, row, 1)
}

spec fn heading_products(drawn: Trace, is_turned: Bool, model: Trace, rows: Int) -> Int {
  if not (1 <= rows <= 8) { return 0 }
  k = 4 * (rows - 1)
  heading_products(drawn, is_turned, model, rows - 1)
    + raised(drawn, is_turned, k) * model.headings[k]
    + raised(drawn, is_turned, k + 1) * model.headings[k + 1]
    + raised(drawn, is_turned, k + 2) * model.headings[k + 2]
    + raised(drawn, is_turned, k + 3) * model.headings[k + 3]
}

// The squares of the positions that are within `count` samples of either end.
spec fn outer_squares(trace: Trace, count: Int) -> Int {
  if not (1 <= count <= 8) { return 0 }
  (p, k) = (trace.positions, count - 1)
  outer_squares(trace, k)
    + p[k] * p[k]
    + p[16 + k] * p[16 + k]
    + p[15 - k] * p[15 - k]
    + p[31 - k] * p[31 - k]
}

proof fn squares_from_the_ends(trace: Trace) {
  claim outer_squares(trace, 8) == position_squares(trace, 32)
}

spec fn all_squares(drawn: Trace, model: Trace) -> Int {
  position_squares(drawn, 32)
    + position_squares(model, 32)
    + heading_squares(drawn, 32)
    + heading_terms(model, 32)
}

proof fn forward_by_products(drawn: Trace, model: Trace) {
  claim plain_forward(drawn, model, 32)
    == all_squares(drawn, model)
      - fold_products(drawn, model, 0, 8)
      - fold_products(drawn, model, 8, 8)
      - 2 * heading_products(drawn, false, model, 8)
}

proof fn backward_by_products(drawn: Trace, model: Trace) {
  claim plain_backward(drawn, model, 32)
    == all_squares(drawn, model)
      - fold_products(drawn, model, 0, 8)
      + fold_products(drawn, model, 8, 8)
      - 2 * heading_products(drawn, true, model, 8)
}

proof fn row_of_products(band: Band, stroke: Folded, lane: Int, k: Int) {
  require 0 <= lane < 16, 0 <= k < 8

  spec drawn = band.sources[lane]
  spec model = stroke.source
  claim fold_products(drawn, model, 0, k + 1)
    == fold_products(drawn, model, 0, k) + two_products(band.positions[k], lane, stroke, k)
  claim fold_products(drawn, model, 8, k + 1)
    == fold_products(drawn, model, 8, k) + two_products(band.positions[8 + k], lane, stroke, 8 + k)
  claim heading_products(drawn, false, model, k + 1)
    == heading_products(drawn, false, model, k)
      + four_products(band.forward_headings[k], lane, stroke, k)
  claim heading_products(drawn, true, model, k + 1)
    == heading_products(drawn, true, model, k)
      + four_products(band.backward_headings[k], lane, stroke, k)
}

proof fn distance_by_products(
  band: Band,
  stroke: Folded,
  lane: Int,
  even: Int,
  odd: Int,
  forward: Int,
  backward: Int,
) {
  require 0 <= lane < 16
  require are_products(even, odd, forward, backward, band.sources[lane], stroke.source, 8)
  claim plain_either_way(band.sources[lane], stroke.source) + padding(lane, band.used)
    == band.heading_squares[lane]
      + stroke.heading_term
      + band.squares[lane]
      + stroke.sums.squares
      - max(even + odd + 2 * forward, even - odd + 2 * backward)

  forward_by_products(band.sources[lane], stroke.source)
  backward_by_products(band.sources[lane], stroke.source)
}
