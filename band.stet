// The vector code that measures 16 drawn strokes against a model stroke, in both directions.
//
// A squared distance is a·a + b·b - 2 a·b, so only the product depends on the pair. Positions are
// kept *folded*, as the sum and the difference of each sample and its opposite. Turning a stroke
// only changes the sign of the differences, so one product serves for both directions.

part proofs/band

import ./trace {
  Feature, Heading, Trace, max_feature, plain_backward, plain_either_way, plain_forward, samples,
  turned, x_row, y_row,
}

pub const lanes = 16

// One number for each stroke of a band.
pub type Lanes = [i32; lanes]

const half = samples / 2

// A drawn stroke's headings are raised by this, since a product of bytes needs one side unsigned.
const heading_offset = 128

const max_squares = 2 * samples * max_feature * max_feature

pub type Fold = i16 where -2 * max_feature <= it <= 2 * max_feature
pub type Squares = i32 where -max_squares <= it <= max_squares

// The sums of a stroke's x and y, and of their squares.
pub data Sums { x: i16, y: i16, squares: Squares }

// A model stroke. Each inner array is one operand of a product. Flat arrays would be read as
// vectors and taken apart again, which is nearly twice as slow.
pub type Folded {
  // An x and a y for each of the sums, and then for each of the differences.
  positions: [[Fold; 2]; samples],
  headings: [[Heading; 4]; half],
  // The headings' squares, and what makes up for `heading_offset`.
  heading_term: Squares,
  pub readonly sums: Sums,
  pub readonly source: ProofOnly<Trace>,
}
  claim is_folded(@source, @positions, @headings, @heading_term, @sums.squares)

pub inline fn Folded.of(trace: Trace) -> Folded {
  claim result.source == trace

  var positions: [Fold; 2 * samples] = [0; 2 * samples]
  for k in 0..2 * samples {
    invariant every done in 0..k { positions[done] == fold(trace, done / 2, done % 2) }

    own = trace.positions[k % 2 * samples + k / 2]
    other = trace.positions[k % 2 * samples + samples - 1 - k / 2]
    positions[k] = if k < samples { own + other } else { own - other }
  }

  var x: i16 = 0, y: i16 = 0, squares: i32 = 0, heading_term: i32 = 0
  for k in 0..samples {
    x += trace.positions[x_row + k]
    y += trace.positions[y_row + k]
  }

  for k in 0..2 * samples {
    invariant squares == position_squares(trace, k) and heading_term == heading_terms(trace, k)

    (position, heading) = (trace.positions[k], i16(trace.headings[k]))
    squares += i32(position) * i32(position)
    heading_term += i32(heading) * i32(heading + 2 * heading_offset)
  }

  var pairs: [[Fold; 2]; samples] = [[0; 2]; samples]
  var headings: [[Heading; 4]; half] = [[0; 4]; half]
  for k in 0..2 * samples { pairs[k / 2][k % 2] = positions[k] }
  for k in 0..2 * samples { headings[k / 4][k % 4] = trace.headings[k] }
  Folded {
    positions: pairs,
    headings,
    heading_term,
    sums: Sums { x, y, squares },
    source: proof_only(trace),
  }
}

// Returns the trace that this was made of.
pub inline fn Folded.trace(self) -> Trace {
  claim result == @source

  var positions: [Feature; 2 * samples] = [0; 2 * samples]
  for k in 0..2 * samples {
    own = @positions[k % samples][k / samples]
    other = @positions[samples - 1 - k % samples][k / samples]
    positions[k] = (if k % samples < half { own - other } else { own + other }) >> 1
  }

  var headings: [Heading; 2 * samples] = [0; 2 * samples]
  for k in 0..2 * samples { headings[k] = @headings[k / 4][k % 4] }
  Trace { positions, headings }
}

pub inline fn Folded.prefetch(self) {
  @positions.prefetch(0)
  @headings.prefetch(0)
}

// Up to 16 drawn strokes, folded, with one in each lane. A spare lane is far from every stroke.
pub type Band {
  // In each row, a lane has two positions or four headings, which one instruction multiplies.
  positions: [[Fold; 2 * lanes]; samples] = [[0; 2 * lanes]; samples],
  forward_headings: [[u8; 4 * lanes]; half] = [[heading_offset; 4 * lanes]; half],
  backward_headings: [[u8; 4 * lanes]; half] = [[heading_offset; 4 * lanes]; half],
  heading_squares: [Squares; lanes] = [max_squares; lanes],
  pub readonly x: [i16; lanes] = [0; lanes],
  pub readonly y: [i16; lanes] = [0; lanes],
  pub readonly squares: [Squares; lanes] = [0; lanes],
  // The stroke in each lane. The lanes from `used` on are spare.
  pub readonly sources: ProofOnly<List<Trace>> = proof_only(List.filled(lanes, blank)),
  pub readonly used: ProofOnly<Int> = proof_only(0),
}
  claim @sources.size == lanes
  claim has_positions(@sources, @positions)
  claim has_squares(@sources, @squares)
  claim has_headings(@sources, false, @forward_headings)
  claim has_headings(@sources, true, @backward_headings)
  claim has_heading_squares(@sources, @used, @heading_squares)

const blank = Trace { positions: [0; 2 * samples], headings: [0; 2 * samples] }

// The bands have these strokes in turn, and any lanes that are left over are spare.
pub spec fn holds(bands: [Band], traces: [Trace]) -> Bool {
  bands.size == (traces.size + 15) / 16
    and (every at, band in bands { band.used == min(16, traces.size - 16 * at) })
    and every i, trace in traces { bands[i / 16].sources[i % 16] == trace }
}

pub inline fn bands_of(traces: [Trace]) -> List<Band> {
  claim holds(result, traces)

  var bands = List.filled(traces.size.ceil_div(lanes), Band {})
  for at, trace in traces {
    invariant every b, band in bands { band.used == max(0, min(16, at - 16 * b)) }

    bands[at / lanes].put(at % lanes, trace)
  }

  bands
}

inline fn Band.put(edit self, lane: Int, trace: Trace) {
  require 0 <= lane < lanes
  proved require lane == @used
  claim @sources == (old @sources).with_item_at(lane, trace) and @used == lane + 1

  folded = Folded.of(trace)
  for k in 0..samples {
    @positions[k][2 * lane..2 * lane + 2].copy_from(folded.positions[k])
  }

  (@x[lane], @y[lane], @squares[lane]) = (folded.sums.x, folded.sums.y, folded.sums.squares)

  opposed = turned(trace).headings
  var forward = [u8(0); 2 * samples], backward = [u8(0); 2 * samples], squares: i32 = 0
  for k in 0..2 * samples {
    invariant squares == heading_squares(trace, k)
    invariant every done in 0..k {
      forward[done] == raised(trace, false, done) and backward[done] == raised(trace, true, done)
    }

    forward[k] = u8(i16(trace.headings[k]) + heading_offset)
    backward[k] = u8(i16(opposed[k]) + heading_offset)
    squares += i32(trace.headings[k]) * i32(trace.headings[k])
  }

  for k in 0..half {
    @forward_headings[k][4 * lane..4 * lane + 4].copy_from(forward[4 * k..4 * k + 4])
    @backward_headings[k][4 * lane..4 * lane + 4].copy_from(backward[4 * k..4 * k + 4])
  }

  @heading_squares[lane] = squares
  @sources = proof_only(@sources.with_item_at(lane, trace))
  @used = proof_only(lane + 1)
}

// Replaces each position by what `moved` gives for it, and for whether it's a y. `after` has the
// strokes that this makes.
pub inline fn Band.move(
  edit self,
  after: ProofOnly<List<Trace>>,
  moved: pure fn(Fold, Bool) -> Feature,
) {
  proved require after.size == lanes and every lane, trace in @sources {
    after[lane].headings == trace.headings and every k in 0..32 {
      after[lane].positions[k] == moved(trace.positions[k], k >= 16)
    }
  }

  claim @sources == after and @used == old @used

  var totals = [i16(0); 2 * lanes], squares = [i32(0); lanes]
  for k in 0..half {
    invariant every row in 0..samples {
      every at in 0..2 * lanes {
        @positions[row][at] == fold(
          if k <= row < samples - k { @sources[at / 2] } else { after[at / 2] },
          row,
          at % 2,
        )
      }
    }

    invariant every lane in 0..lanes { squares[lane] == outer_squares(after[lane], k) }

    var early: [Feature; 2 * lanes] = [0; 2 * lanes], late: [Feature; 2 * lanes] = [0; 2 * lanes]
    for at in 0..2 * lanes {
      (sum, difference) = (@positions[k][at], @positions[samples - 1 - k][at])
      early[at] = moved((sum - difference) >> 1, at % 2 == 1)
      late[at] = moved((sum + difference) >> 1, at % 2 == 1)
      @positions[k][at] = late[at] + early[at]
      @positions[samples - 1 - k][at] = late[at] - early[at]
    }

    prove every at in 0..2 * lanes {
      early[at] == after[at / 2].positions[at % 2 * 16 + k]
        and late[at] == after[at / 2].positions[at % 2 * 16 + 15 - k]
    }

    for lane in 0..lanes {
      invariant every each in 0..lanes {
        squares[each] == outer_squares(after[each], if each < lane { k + 1 } else { k })
      }

      squares[lane] += two_squares(early, lane) + two_squares(late, lane)
    }
  }

  for k in 0..half {
    for at in 0..2 * lanes { totals[at] += @positions[k][at] }
  }

  for lane in 0..lanes {
    (@x[lane], @y[lane], @squares[lane]) = (totals[2 * lane], totals[2 * lane + 1], squares[lane])
  }

  prove every trace in after { outer_squares(trace, 8) == position_squares(trace, 32) } by {
    squares_from_the_ends(trace)
  }

  @sources = after
}

inline fn two_squares(row: [Feature; 2 * lanes], lane: Int) -> i32 {
  i32(row[2 * lane]) * i32(row[2 * lane]) + i32(row[2 * lane + 1]) * i32(row[2 * lane + 1])
}

pub inline fn Band.sums(self, lane: Int) -> Sums {
  Sums { x: @x[lane], y: @y[lane], squares: @squares[lane] }
}

// The distances from a band to a model stroke, and two terms that set a limit on what they'd be
// after moving the band. Each is for the direction that suits it better.
pub data Terms {
  distances: Lanes = [0; lanes],
  // The headings' share, which moving doesn't change.
  headings: Lanes = [0; lanes],
  // Twice the product of the positions.
  products: Lanes = [0; lanes],
}

pub inline fn Band.terms(self, stroke: Folded) -> Terms {
  claim is_cell(result.distances, self, stroke)

  var even = [i32(0); lanes], odd = [i32(0); lanes]
  var forward = [i32(0); lanes], backward = [i32(0); lanes]
  for k in 0..half {
    for lane in 0..lanes {
      invariant every each in 0..lanes {
        are_products(
          even[each],
          odd[each],
          forward[each],
          backward[each],
          @sources[each],
          stroke.source,
          if each < lane { k + 1 } else { k },
        )
      }

      proof row_of_products(self, stroke, lane, k)
      even[lane] += two_products(@positions[k], lane, stroke, k)
      odd[lane] += two_products(@positions[half + k], lane, stroke, half + k)
      forward[lane] += four_products(@forward_headings[k], lane, stroke, k)
      backward[lane] += four_products(@backward_headings[k], lane, stroke, k)
    }
  }

  var distances = [i32(0); lanes], headings = [i32(0); lanes], products = [i32(0); lanes]
  for lane in 0..lanes {
    proof distance_by_products(
      self,
      stroke,
      lane,
      even[lane],
      odd[lane],
      forward[lane],
      backward[lane],
    )
    (ahead, back) = (even[lane] + odd[lane], even[lane] - odd[lane])
    (heading_ahead, heading_back) = (2 * forward[lane], 2 * backward[lane])
    squares = @heading_squares[lane] + stroke.heading_term
    headings[lane] = squares - max(heading_ahead, heading_back)
    products[lane] = max(ahead, back)
    distances[lane] = squares
      + @squares[lane]
      + stroke.sums.squares
      - max(ahead + heading_ahead, back + heading_back)
  }

  Terms { distances, headings, products }
}

inline fn two_products(row: [Fold; 2 * lanes], lane: Int, stroke: Folded, k: Int) -> i32 {
  i32(row[2 * lane]) * i32(stroke.positions[k][0])
    + i32(row[2 * lane + 1]) * i32(stroke.positions[k][1])
}

inline fn four_products(row: [u8; 4 * lanes], lane: Int, stroke: Folded, k: Int) -> i32 {
  i32(row[4 * lane]) * i32(stroke.headings[k][0])
    + i32(row[4 * lane + 1]) * i32(stroke.headings[k][1])
    + i32(row[4 * lane + 2]) * i32(stroke.headings[k][2])
    + i32(row[4 * lane + 3]) * i32(stroke.headings[k][3])
}

// Measures every drawn stroke against every model stroke in both directions, and keeps the smaller
// distance. Each band in turn has an item for each model stroke.
pub simd fn measure(bands: [Band], model: [Folded]) -> List<Lanes> {
  claim result.size == bands.size * model.size
  claim every at, band in bands {
    every j, stroke in model { is_cell(result[at * model.size + j], band, stroke) }
  }

  var cells = List.filled(bands.size * model.size, [i32(0); lanes])
  for at, band in bands {
    for j, edit cell in cells[at * model.size..][..model.size] {
      cell = band.terms(model[j]).distances
    }
  }

  cells
}

// Each lane has the plain distance from its stroke to the model's, or far more if it's spare.
pub spec fn is_cell(cell: Lanes, band: Band, stroke: Folded) -> Bool {
  opaque

  every lane in 0..16 {
    if lane < band.used {
      cell[lane] == plain_either_way(band.sources[lane], stroke.source)
    } else {
      cell[lane] >= max_squares
    }
  }
}
