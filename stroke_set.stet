// Sets of strokes' numbers, which are quick to copy and compare while a recut is looked for.

// No character has this many strokes, and a StrokeSet has room for them.
pub const max_recut_strokes = 100

// A bit for each stroke.
pub type StrokeSet = i128

pub fn set_of(strokes: [Size]) -> StrokeSet {
  var set: StrokeSet = 0
  for stroke in strokes { set |= i128(1) << stroke }
  set
}
