// Sets an upper limit on the scores of 64 models at once, that holds however they're lined up.
//
// Say that k pairs of strokes are read. Each stroke is at least as far from its partner as from the
// nearest stroke of the other character, so the k least of those distances add up to a lower limit.
// That's found twice by table lookups: H for the headings alone (course.stet), and J for the places
// as they lie (layout.stet) together with the headings, at a weight w.
//
// Lining up can't change H, and can only undo so much of J. Let the chosen places have spreads a in
// the drawing and b in the model, and a correlation r. Then the places' share of J is
//
//     (at most the sum of the two shifts)² + (a - b)² + 2ab(1 - r),
//
// and no move or scale brings them nearer than b²(1 - r²). So whatever is left of J - wH after the
// first two terms puts a limit on r, and so on the score. The best k gives the model's limit.

import masks
import ./course { Class, Classes, Way, class_count }
import ./drawing { Drawing, Model }
import ./layout { Layout, Spread, larger, max_misfit, smaller, spreads }
import ./pairing { min_closeness, perfect_score, too_far }
import ./trace { Trace }

// A block has a model in each of this many lanes.
const width = 64

// Larger characters than these, which no script has, are passed without being sifted.
const max_sifted_strokes = 32

// Spreads are only kept for a third of a model's strokes or more, and this score needs that many.
const min_sifted_score = 500

// A looked-up distance is a byte, in this unit and rounded down.
const whole_unit = 1250
const unit = F32(whole_unit)

// Any weight would give true limits. Lining up can undo none of the headings, so they count more.
const heading_weight = F32(1.5)

// A model's places are rounded to a grid of 64 steps each way.
const center_step = F32(25)
const reach_step = F32(12.5)
const first_center = -31.5 * center_step

// Lining up moves each of a stroke's 32 positions by up to a half. The rest is for the floats.
const overlay_rounding = F32(3)

// This is more than floats can round a model's closeness by.
const closeness_slack = F32(100)

type Bytes = [u8; width]

// One stroke of each model in a block. A drawn stroke has a table for each field.
type Codes {
  x: [Class; width] = [0; width],
  y: [Class; width] = [0; width],
  reach: [Class; width] = [0; width],
  course: [Class; width] = [0; width],
  bend: [Class; width] = [0; width],
}

// The sum of two of these fits in a byte.
type Half = u8 where it <= 127

type Tables {
  x: [Half; class_count] = [0; class_count],
  y: [Half; class_count] = [0; class_count],
  reach: [u8; class_count] = [0; class_count],
  course: [u8; class_count] = [0; class_count],
  bend: [u8; class_count] = [0; class_count],
}

type Spreads {
  shift: [u16; width] = [0; width],
  low: [u16; width] = [0; width],
  high: [u16; width] = [0; width],
  lopsided_high: [u16; width] = [0; width],
}

inline fn Spreads.of(self, lane: Int) -> Spread {
  Spread {
    shift: F32(@shift[lane]),
    low: F32(@low[lane]),
    high: F32(@high[lane]),
    lopsided_high: F32(@lopsided_high[lane]),
  }
}

// Models that have the same number of strokes.
type Block {
  numbers: List<u32> = [],
  codes: List<Codes>,
  // For leaving out no strokes, then one, and so on.
  spreads: List<Spreads>,
  // Turns a squared distance between places into one between traces.
  factors: [F32; width] = [0.0; width],
  // The most that rounding can have added to the square root of all of a model's distances.
  roundings: [F32; width] = [0.0; width],
}

pub type Sieve {
  classes: Classes,
  // The blocks for each number of strokes.
  shelves: List<List<Block>> = [],
  unsifted: List<u32> = [],
  count: u32 = 0,
}

pub fn Sieve.new() -> Sieve { Sieve { classes: Classes.new() } }

// Adds the next model. They're numbered from 0.
pub fn Sieve.add(edit self, model: Model, traces: [Trace]) {
  (number, count) = (@count, traces.size)
  @count += 1
  if model.is_near_edge or not (0 < count <= max_sifted_strokes) { return @unsifted.push(number) }

  @shelves.grow_to(count + 1, [])
  edit shelf = @shelves[count]
  fewest = count.ceil_div(3)
  if shelf.is_empty() or shelf[shelf.size - 1].numbers.size == width {
    shelf.push(Block {
      codes: List.filled(count, Codes {}),
      spreads: List.filled(count - fewest + 1, Spreads {}),
    })
  }

  edit block = shelf[shelf.size - 1]
  lane = block.numbers.size
  block.numbers.push(number)

  var rounded = Layout.of(model.strokes.map(stroke => stroke.sums)), error = F32(0)
  for at, edit place in rounded.places {
    edit codes = block.codes[at]
    (codes.course[lane], codes.bend[lane]) = @classes.add(Way.of(traces[at]), model.slants[at])
    codes.x[lane] = snap(edit place.x, first_center, center_step, edit error)
    codes.y[lane] = snap(edit place.y, first_center, center_step, edit error)
    codes.reach[lane] = snap(edit place.reach, 0.0, reach_step, edit error)
  }

  for at, spread in spreads(rounded.places, fewest) {
    block.spreads[at].shift[lane] = whole(spread.shift.ceil())
    block.spreads[at].low[lane] = whole(spread.low.floor())
    block.spreads[at].high[lane] = whole(spread.high.ceil())
    block.spreads[at].lopsided_high[lane] = whole(spread.lopsided_high.ceil())
  }

  block.factors[lane] = rounded.size * rounded.size
  block.roundings[lane] = rounded.size * error.sqrt() + overlay_rounding * F32(count).sqrt()
}

// Rounds a value to a grid, adds the square of the change to `error`, and returns its step.
fn snap(edit value: F32, first: F32, step: F32, edit error: F32) -> Class {
  code = ((value - first) / step + 0.5).to_int_clamped(0, class_count - 1)
  rounded = first + step * F32(code)
  error += (rounded - value) * (rounded - value)
  value = rounded
  u8(code)
}

fn whole(value: F32) -> u16 { u16(value.to_int() else panic("a spread is finite")) }

// A model that the sieve has passed, and the most that it could score.
pub data Hope { number: u32, max_score: F32 = F32(perfect_score) }

pub fn Sieve.everything(self) -> List<Hope> {
  List.filled_by(@count, number => Hope { number: u32(number) })
}

// Returns every model that could score `min_score`, and some others. `offer` is given the likeliest
// model of each block and a guess at its score, and returns the `min_score` for the rest.
pub inline fn Sieve.sift(
  self,
  drawn: Drawing,
  min_score: Int,
  offer: fn(u32, Int) -> Int,
) -> List<Hope> {
  drawn_count = drawn.traces.size
  if not (0 < drawn_count <= max_sifted_strokes) { return @everything() }

  var hopes = @unsifted.map(number => Hope { number }), wanted = min_score
  hopes.reserve(4 * width)
  var query = Query.of(drawn, @classes)

  // The winner usually has about as many strokes as were drawn, and finding it early saves most.
  for turn in 0..2 * max_sifted_strokes {
    count = drawn_count + if turn % 2 == 1 { (turn + 1) / 2 } else { -turn / 2 }
    if not (0 < count < @shelves.size) { continue }
    for block in @shelves[count] {
      if min(drawn_count, count) * Int(too_far) < min_closeness(wanted, drawn_count, count) {
        break
      }

      (number, guess) = query.sift(block, wanted, edit hopes)
      wanted = offer(number, guess)
    }
  }

  hopes
}

type Query {
  tables: List<Tables>,
  spreads: List<Spread>,
  // The distance from each stroke to the nearest one of the other character.
  drawn_headings: [Bytes; max_sifted_strokes] = [[0; width]; max_sifted_strokes],
  drawn_joint: [Bytes; max_sifted_strokes] = [[0; width]; max_sifted_strokes],
  model_joint: [Bytes; max_sifted_strokes] = [[0; width]; max_sifted_strokes],
}

simd fn Query.of(drawn: Drawing, classes: Classes) -> Query {
  count = drawn.traces.size
  places = Layout.of(List.filled_by(count, at => drawn.sums(at))).places
  var all = List.filled(count, Tables {})
  for at, edit tables in all {
    (place, way) = (places[at], Way.of(drawn.traces[at]))
    for code in 0..class_count {
      center = first_center + center_step * F32(code)
      tables.x[code] = in_units((center - place.x) * (center - place.x), 127)
      tables.y[code] = in_units((center - place.y) * (center - place.y), 127)
      gap = reach_step * F32(code) - place.reach
      tables.reach[code] = in_units(gap * gap, 255)
    }

    courses = classes.course_gaps(way, drawn.slants[at])
    for code in 0..class_count {
      tables.course[code] = in_units(F32(courses[code]) * (heading_weight / 4.0), 255)
    }

    bends = classes.bend_gaps(way)
    for code in 0..class_count {
      tables.bend[code] = in_units(F32(bends[code]) * (heading_weight / 4.0), 255)
    }
  }

  Query { tables: all, spreads: spreads(places, count.ceil_div(3)) }
}

// A lower limit may always be made lower, so here and in the sums it stops at what a byte holds.
inline fn in_units(distance: F32, most: u8) -> u8 {
  u8((distance * (1.0 / unit)).to_int_clamped(0, most))
}

// Adds the models of a block that pass to `hopes`, and returns its likeliest and a guess at its
// score.
simd fn Query.sift(edit self, block: Block, min_score: Int, edit hopes: List<Hope>) -> (u32, Int) {
  require min_score >= min_sifted_score

  (drawn_count, model_count) = (@tables.size, block.codes.size)
  edit by_heading = @drawn_headings[..drawn_count]
  edit by_drawn = @drawn_joint[..drawn_count]
  edit by_model = @model_joint[..model_count]
  find_nearest(@tables, block.codes, edit by_heading, edit by_drawn, edit by_model)

  var headings = total(by_heading), drawn_joint = total(by_drawn), model_joint = total(by_model)
  needed = min_closeness(min_score, drawn_count, model_count)
  (fewest, most) = (needed.ceil_div(too_far), min(drawn_count, model_count))

  // Try each number of pairs that could be enough, leaving out the farthest strokes one by one.
  var closeness = [F32(0); width], likeliest = u32.max_value()
  for pairs in reverse fewest..max(drawn_count, model_count) + 1 {
    if pairs < drawn_count {
      drop_largest(edit by_heading[..pairs + 1], edit headings)
      drop_largest(edit by_drawn[..pairs + 1], edit drawn_joint)
    }

    if pairs < model_count { drop_largest(edit by_model[..pairs + 1], edit model_joint) }
    if pairs > most { continue }

    var joint = [u16(0); width]
    for lane in 0..width { joint[lane] = max(drawn_joint[lane], model_joint[lane]) }
    if pairs == most { likeliest = least_of(joint, block.numbers.size) }

    (drawn, model) = (@spreads[drawn_count - pairs], block.spreads[model_count - pairs])
    for lane in 0..width {
      heading = unit / heading_weight * F32(headings[lane])
      places = (unit * F32(joint[lane]) - heading_weight * heading) * (1.0 / F32(pairs))
      apart = F32(pairs) * least_apart(places, drawn, model.of(lane), block.factors[lane])
      position = larger(apart.sqrt() - block.roundings[lane], 0.0).powi(2)
      left = F32(pairs * too_far) - heading - position
      closeness[lane] = larger(closeness[lane], left)
    }
  }

  per_point = min_closeness(1, drawn_count, model_count)
  var passed = masks.bitmask_x64(lane => closeness[lane] >= F32(needed) - closeness_slack)
  while passed != 0 and masks.first_set_bit(passed) < block.numbers.size {
    lane = masks.first_set_bit(passed)
    hopes.push(Hope {
      number: block.numbers[lane],
      max_score: (closeness[lane] + closeness_slack) / F32(per_point),
    })

    passed = masks.clear_first_set_bit(passed)
  }

  guess = (most * too_far - Int(likeliest / width) * whole_unit) / per_point
  (block.numbers[likeliest % width], guess)
}

// Returns a lower limit on the mean distance that's left after lining up. `skew` is b(1 - r). The
// excess might be the headings' instead, as H is only a lower limit.
inline fn least_apart(as_they_lie: F32, drawn: Spread, model: Spread, factor: F32) -> F32 {
  excess = larger(as_they_lie - max_misfit(drawn, model), 0.0)
  skew = smaller(excess * (0.5 / drawn.high), model.low)
  smaller(skew * (2.0 * model.low - skew) * factor, excess * (1.0 / heading_weight))
}

inline fn find_nearest(
  drawn: [Tables],
  model: [Codes],
  edit by_heading: [Bytes],
  edit by_drawn: [Bytes],
  edit by_model: [Bytes],
) {
  require by_heading.size == drawn.size, by_drawn.size == drawn.size, by_model.size == model.size

  for edit row in by_model { row = [255; width] }
  for i, tables in drawn {
    (x, y, reach, course, bend) = (tables.x, tables.y, tables.reach, tables.course, tables.bend)
    var least_heading = [u8(255); width], least_joint = [u8(255); width]
    for j, codes in model {
      for lane in 0..width {
        heading = course[codes.course[lane]].saturating_add(bend[codes.bend[lane]])
        place = (x[codes.x[lane]] + y[codes.y[lane]]).saturating_add(reach[codes.reach[lane]])
        joint = heading.saturating_add(place)
        least_heading[lane] = min(least_heading[lane], heading)
        least_joint[lane] = min(least_joint[lane], joint)
        by_model[j][lane] = min(by_model[j][lane], joint)
      }
    }

    (by_heading[i], by_drawn[i]) = (least_heading, least_joint)
  }
}

inline fn total(rows: [Bytes]) -> [u16; width] {
  var sums = [u16(0); width]
  for row in rows {
    for lane in 0..width { sums[lane] = sums[lane].saturating_add(row[lane]) }
  }

  sums
}

// Takes each lane's largest number off its sum, and leaves the others in all but the last row.
inline fn drop_largest(edit rows: [Bytes], edit sums: [u16; width]) {
  var largest = copy rows[rows.size - 1]
  for edit row in rows[..rows.size - 1] {
    for lane in 0..width {
      (row[lane], largest[lane]) = (min(row[lane], largest[lane]), max(row[lane], largest[lane]))
    }
  }

  for lane in 0..width { sums[lane] -= largest[lane] }
}

// Returns 64 times the least of the first `count` numbers, plus its lane.
inline fn least_of(sums: [u16; width], count: Size) -> u32 {
  var least = u32.max_value()
  used = u32(count)
  for lane in 0..width {
    least = min(
      least,
      if u32(lane) < used { u32(sums[lane]) * width + u32(lane) } else { u32.max_value() },
    )
  }

  least
}
