// Sorts the headings of model strokes into classes, so that one lookup gives a lower limit on the
// headings' share of a distance.
//
// The headings are split into a stroke's *course*, which changes sign when it's turned, and its
// *bend*, which doesn't. Each is eight sums of four headings, so a quarter of the squared
// differences of all sixteen is at most the headings' distance.

import math { pi }
import ./slant { Slant, lies_across, slant_code }
import ./trace { Trace, samples }

pub const class_count = 64
pub type Class = u8 where it < class_count

const parts = 8

type Part = i16 where -512 <= it <= 512

// An x and a y for each two samples, going from the stroke's ends to its middle.
type Parts = [Part; parts]

pub data Way { course: [Part; parts], bend: [Part; parts] }

pub inline fn Way.of(trace: Trace) -> Way {
  var course: Parts = [0; parts], bend: Parts = [0; parts]
  for k in 0..parts {
    (early, late) = (k % 2 * samples + k / 2 * 2, k % 2 * samples + samples - 2 - k / 2 * 2)
    before = i16(trace.headings[early]) + i16(trace.headings[early + 1])
    after = i16(trace.headings[late]) + i16(trace.headings[late + 1])
    course[k] = before + after
    bend[k] = before - after
  }

  Way { course, bend }
}

// The boxes around the courses and bends that have been put in each class. Any stroke could go in
// any class, and the limits would hold. They're tighter if a class's strokes are alike.
pub type Classes {
  courses: Boxes = Boxes {},
  bends: Boxes = Boxes {},
  // For each slant, a bit for each class of course that has a stroke which it doesn't lie across.
  uncrossed: [u64; 180] = [0; 180],
}

pub fn Classes.new() -> Classes { Classes {} }

// Returns the classes of a stroke's course and bend. Those are sectors of rings, and are smallest
// for straight strokes, which are the most common.
pub simd fn Classes.add(edit self, way: Way, slant: Slant?) -> (Class, Class) {
  (x, y) = total(way.course)
  course = if x + y < 0.0 { negated(way.course) } else { way.course }
  (length, angle) = polar(course)
  turn = angle / pi + 0.25
  course_class = match length {
    1088.. => sector(turn, 0, 36)
    900.. => sector(turn, 36, 14)
    600.. => sector(turn, 50, 10)
    else => sector(turn, 60, 4)
  }

  (depth, side) = polar(way.bend)
  around = side / (2.0 * pi) + 0.5
  bend_class = match depth {
    600.. => sector(around, 44, 20)
    340.. => sector(around, 24, 20)
    160.. => sector(around, 8, 16)
    48.. => sector(around, 1, 7)
    else => 0
  }

  @courses.add(course_class, course)
  @bends.add(bend_class, way.bend)
  for degrees, edit classes in @uncrossed {
    classes |= if lies_across(i32(degrees), slant_code(slant)) { 0 } else { u64(1) << course_class }
  }

  (course_class, bend_class)
}

// Returns four times a lower limit on the course's share of the distance to each class. A stroke
// is as far as can be from those that it lies across, since they're never paired.
pub inline fn Classes.course_gaps(self, way: Way, slant: Slant?) -> [i32; class_count] {
  (forward, backward) = (@courses.gaps(way.course), @courses.gaps(negated(way.course)))
  var gaps = [i32(0); class_count]
  allowed = if slant is some(degrees) { @uncrossed[degrees] } else { u64.max_value() }
  for class in 0..class_count {
    gaps[class] = if ((allowed >> class) & 1) == 1 {
      min(forward[class], backward[class])
    } else {
      i32.max_value()
    }
  }

  gaps
}

// The same, for the bend.
pub inline fn Classes.bend_gaps(self, way: Way) -> [i32; class_count] { @bends.gaps(way.bend) }

// Each row has an x and a y for every class.
type Boxes {
  low: [[Part; 2 * class_count]; parts / 2] = [[512; 2 * class_count]; parts / 2],
  high: [[Part; 2 * class_count]; parts / 2] = [[-512; 2 * class_count]; parts / 2],
}

fn Boxes.add(edit self, class: Class, member: Parts) {
  for k, value in member {
    at = 2 * Int(class) + k % 2
    @low[k / 2][at] = min(@low[k / 2][at], value)
    @high[k / 2][at] = max(@high[k / 2][at], value)
  }
}

// Returns the squared distance to each box.
inline fn Boxes.gaps(self, from: Parts) -> [i32; class_count] {
  var squares = [i32(0); class_count]
  for row in 0..parts / 2 {
    var gaps: [Gap; 2 * class_count] = [0; 2 * class_count]
    for at in 0..2 * class_count {
      value = from[2 * row + at % 2]
      gaps[at] = value - min(max(value, @low[row][at]), @high[row][at])
    }

    for class in 0..class_count {
      (x, y) = (gaps[2 * class], gaps[2 * class + 1])
      squares[class] += i32(x) * i32(x) + i32(y) * i32(y)
    }
  }

  squares
}

type Gap = i16 where -1024 <= it <= 1024

inline fn negated(of: Parts) -> Parts {
  var out: Parts = [0; parts]
  for k in 0..parts { out[k] = -of[k] }
  out
}

fn total(of: Parts) -> (F64, F64) {
  (F64(of[0] + of[2] + of[4] + of[6]), F64(of[1] + of[3] + of[5] + of[7]))
}

fn polar(of: Parts) -> (Int, F64) {
  (x, y) = total(of)
  ((x * x + y * y).sqrt().to_int() else panic("a length is finite"), y.atan2(x))
}

// Returns one of `count` classes, by a share of the way around from 0 to 1.
fn sector(share: F64, first: Int, count: Int) -> Class {
  u8(first + (share * F64(count)).to_int_clamped(0, count - 1))
}
