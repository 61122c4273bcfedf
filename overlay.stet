// Moves and scales a drawing, so that some of its strokes have the same center and size as their
// models.

import ./band { Band, Sums }
import ./trace { Feature, Trace, max_feature, samples }

// A scale is a fixed-point number, with this many bits after the point.
const scale_bits = 12
pub const unit_scale = 1 << scale_bits

// Lining up may shrink or enlarge the drawing by at most this. A larger change would come from
// strokes that only matched by accident.
const max_rescale = 4

pub type Scale = i16 where unit_scale / max_rescale <= it <= unit_scale * max_rescale

pub data Overlay { from_x: Feature, from_y: Feature, scale: Scale, to_x: Feature, to_y: Feature }

pub inline fn Overlay.of(from: Moments, to: Moments) -> Overlay {
  ratio = if from.variance() > 0.0 { (to.variance() / from.variance()).sqrt() } else { 1.0 }
  (min_scale, max_scale) = (unit_scale / max_rescale, unit_scale * max_rescale)
  Overlay {
    from_x: from.center(from.x),
    from_y: from.center(from.y),
    scale: i16((ratio * F64(unit_scale)).to_int_clamped(min_scale, max_scale)),
    to_x: to.center(to.x),
    to_y: to.center(to.y),
  }
}

// As in a sketch, ink that leaves the frame stops at its edge.
pub simd fn Overlay.moved(self, take bands: List<Band>) -> List<Band> {
  claim result.size == (old bands).size
  claim every at, band in old bands {
    result[at].used == band.used
      and result[at].sources == band.sources.map(trace => @plain_moved(trace))
  }

  for edit band in bands {
    band.move(proof_only(band.sources.map(trace => @plain_moved(trace))), (position, is_y) => {
      (from, to) = (if is_y { @from_y } else { @from_x }, if is_y { @to_y } else { @to_x })
      scaled = i16((i32(position - from) * i32(@scale)) >> scale_bits)
      (scaled + to).clamp(-max_feature, max_feature)
    })
  }

  bands
}

// The plain definition of moving a stroke, in exact arithmetic.
pub spec fn Overlay.plain_moved(self, trace: Trace) -> Trace {
  opaque

  claim result.headings == trace.headings
  claim every k in 0..32 {
    result.positions[k] == @plain_position(trace.positions[k], k >= 16)
  }

  var positions = trace.positions
  for k in 0..32 {
    positions[k] = i16(@plain_position(trace.positions[k], k >= 16))
  }

  Trace { positions, headings: trace.headings }
}

spec fn Overlay.plain_position(self, position: Int, is_y: Bool) -> Int {
  (from, to) = if is_y { (@from_y, @to_y) } else { (@from_x, @to_x) }
  max(-1023, min(((position - from) * @scale).floor_div(4096) + to, 1023))
}

pub type Shift = Int where -(1 << 25) <= it <= 1 << 25

// Returns what to add after scaling, in fixed point. That puts each position within a half of where
// `moved` does, unless that's at the edge of the frame.
pub inline fn Overlay.shift(self) -> (Shift, Shift) {
  x = Int(@to_x) * unit_scale - unit_scale / 2 - Int(@from_x) * @scale
  y = Int(@to_y) * unit_scale - unit_scale / 2 - Int(@from_y) * @scale
  (x, y)
}

// Sums over the positions of some samples.
pub data Moments { count: Int = 0, x: Int = 0, y: Int = 0, squares: Int = 0 }

pub inline fn Moments.add(edit self, sums: Sums) {
  @add_all(Moments { count: samples, x: sums.x, y: sums.y, squares: sums.squares })
}

pub inline fn Moments.add_all(edit self, more: Moments) {
  @count += more.count
  @x += more.x
  @y += more.y
  @squares += more.squares
}

// This equals a division of whole numbers, and the variance needs the same quotient.
fn Moments.center(self, sum: Int) -> Feature {
  i16(
    (F64(sum) / F64(@count)).to_int(-max_feature, max_feature) else panic("a mean is in the frame")
  )
}

fn Moments.variance(self) -> F64 {
  count = F64(@count)
  F64(@squares) / count - (F64(@x) / count).powi(2) - (F64(@y) / count).powi(2)
}
