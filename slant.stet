// The slants of strokes, and which strokes lie across each other.
//
// A distance can't tell that, since a short stroke is near its model however it's turned.

// The angle in degrees from the x axis to the line that a stroke lies along. It's the same from
// either end, so 179 is next to 0.
pub type Slant = u8 where it < 180

// This is halfway between a stroke that's only a little off, at 30, and a right angle.
const max_degrees_off = 60

// A slant as one number, for vector code. Having none is far beyond any angle.
pub type SlantCode = i32 where 0 <= it <= 1000

pub inline fn slant_code(slant: Slant?) -> SlantCode {
  if slant is some(degrees) { degrees } else { 1000 }
}

// A stroke that has no slant, such as a tap, never lies across anything.
pub inline fn lies_across(a: SlantCode, b: SlantCode) -> Bool {
  apart = (a - b).abs()
  (max_degrees_off < apart) & (apart < 180 - max_degrees_off)
}

claim every a: Slant?, b: Slant? { lies_across(slant_code(a), slant_code(b)) == is_across(a, b) }

// Both strokes have a slant, and they're less than 30 degrees from a right angle.
pub spec fn is_across(a: Slant?, b: Slant?) -> Bool {
  a is some(first)
    and b is some(second)
    and (60 < first - second < 120 or 60 < second - first < 120)
}

// The slants are within 30 degrees of each other, or one of the strokes has none.
pub inline fn could_run_along(a: Slant?, b: Slant?) -> Bool {
  apart = (Int(a else return true) - (b else return true)).abs()
  min(apart, 180 - apart) <= 30
}
