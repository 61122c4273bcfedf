// The slants of strokes, and which strokes lie across each other.
//
// A distance can't tell that, since a short stroke is near its model however it's turned.

// The angle in degrees from the x axis to the line that a stroke lies along. It's the same from
// either end, so 179 is next to 0.
pub type Slant = Int where 0 <= it < 180

// This is halfway between a stroke that's only a little off, at 30, and a right angle.
const max_degrees_off = 60

// A stroke that has no slant, such as a tap, never lies across anything.
pub fn lies_across(a: Slant?, b: Slant?) -> Bool {
  claim result == is_across(a, b)

  first = a else return false
  second = b else return false
  apart = (first - second).abs()
  min(apart, 180 - apart) > max_degrees_off
}

// Both strokes have a slant, and they're less than 30 degrees from a right angle.
pub spec fn is_across(a: Slant?, b: Slant?) -> Bool {
  a is some(first)
    and b is some(second)
    and (60 < first - second < 120 or 60 < second - first < 120)
}
