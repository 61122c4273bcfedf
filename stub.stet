// The lengths of strokes, and which are too short to stand for another.
//
// A distance can't tell that, since a tap at the middle of a bar is near enough to all of it.

import ./trace { Trace, max_feature, samples, x_row, y_row }

// The diagonal of the box around a stroke, in its own character's frame, where the radius is 128.
// The pen's path wouldn't do, since a trembling tap can have a long one.
pub type Length = i16 where 0 <= it <= 3 * max_feature

pub inline fn length_of(trace: Trace) -> Length {
  (width, height) = (span(trace, x_row), span(trace, y_row))
  i16(F64(width * width + height * height).sqrt().to_int() else panic("a length is finite"))
}

inline fn span(trace: Trace, row: Int) -> Int {
  var low = trace.positions[row], high = low
  for k in 0..samples {
    (low, high) = (min(low, trace.positions[row + k]), max(high, trace.positions[row + k]))
  }

  high - low
}

// A model stroke up to this long, about 18 on the samples' grid, is a dot. A tap will do for it.
pub const max_dot_length = 76

// Returns how long a stroke has to be, to stand for a model stroke.
pub inline fn min_length(model: Length) -> Length {
  claim every drawn: Size { (drawn < result) == is_stub(drawn, model) }

  if model > max_dot_length { (model + 3) / 4 } else { 0 }
}

// The model stroke is longer than a dot, and the drawn one is under a quarter of its length.
pub spec fn is_stub(drawn: Int, model: Int) -> Bool { 10 * model > 6 * 128 and 4 * drawn < model }
