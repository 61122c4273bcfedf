// Pen strokes, and a way to arrange them that forgets the order and direction they were drawn in.
//
// Shapes are only ever compared after they've been arranged, so nothing about the pen's route can
// reach a score, not even through a tie or a rounding error.

// A position of the pen, in any unit, with y growing the same way in models and attempts.
pub data Point { x: i32, y: i32 }

pub Point is Ordered

// The positions that the pen passed through between touching down and lifting.
pub type Stroke = List<Point>

// The box around a stroke.
pub data Bounds { left: i32, right: i32, top: i32, bottom: i32 }

pub simd fn Bounds.of(stroke: Stroke) -> Bounds {
  require not stroke.is_empty()

  var left = stroke[0].x, right = left, top = stroke[0].y, bottom = top
  for point in stroke {
    (left, right) = (min(left, point.x), max(right, point.x))
    (top, bottom) = (min(top, point.y), max(bottom, point.y))
  }

  Bounds { left, right, top, bottom }
}

pub fn Bounds.width(self) -> Int { Int(@right) - @left }
pub fn Bounds.height(self) -> Int { Int(@bottom) - @top }
pub fn Bounds.longer_side(self) -> Int { max(@width(), @height()) }

pub fn Bounds.middle(self) -> (F64, F64) {
  ((F64(@left) + F64(@right)) / 2.0, (F64(@top) + F64(@bottom)) / 2.0)
}

// A stroke's length is the diagonal of its box.
pub fn Bounds.squared_length(self) -> F64 { F64(@width()).powi(2) + F64(@height()).powi(2) }

// Says which of the original strokes an arranged one is, and whether it was turned end for end.
pub data Origin { index: u32, is_turned: Bool }

// Returns the same list for any order of the strokes, and for either direction of each.
pub fn arrange(strokes: [Stroke]) -> List<Stroke> {
  claim result.size == strokes.size
  claim result.sorted((x, y) => x < y)
  claim is_permutation(result, strokes.map(stroke => lesser_way(stroke)))

  strokes.map(stroke => undirected(stroke)).sorted()
}

// Returns the origin of each stroke in `arrange(strokes)`.
pub fn origins(strokes: [Stroke]) -> List<Origin> {
  claim result.size == strokes.size
  claim is_each_once(result)

  // This sorts in a quicker way than `arrange`, and feedback would name the wrong strokes if they
  // differed.
  claim if arrange(strokes) returns arranged {
    every at, origin in result {
      stroke = strokes[origin.index]
      arranged[at] == if origin.is_turned { stroke.reversed() } else { stroke }
    }
  }

  var indexes = List.filled_by(strokes.size, index => index)
  starts = strokes.map(stroke => start_of(stroke))
  spec keys = strokes.map(stroke => lesser_way(stroke))
  prove every a, _ in strokes {
    every b, _ in strokes {
      if starts[a] < starts[b] { keys[a] < keys[b] }
    }
  } by {
    starts_sort_as_strokes_do(keys[a], keys[b])
  }

  indexes.sort_with((a, b) => {
    if starts[a] == starts[b] {
      undirected(strokes[a]) < undirected(strokes[b])
    } else {
      starts[a] < starts[b]
    }
  })

  spec in_order = indexes.map(index => keys.get(index) else [])
  prove in_order.sorted((x, y) => x < y)
  prove is_permutation(indexes, range_list(0, strokes.size))
  proof permutation_map(indexes, range_list(0, strokes.size), index => keys.get(index) else [])
  prove range_list(0, strokes.size).map(index => keys.get(index) else []) == keys
  prove is_permutation(in_order, keys)
  proof if arrange(strokes) returns arranged { has_one_sorted_order(arranged, in_order) }
  indexes.map(index => Origin { index: u32(index), is_turned: is_backward(strokes[index]) })
}

// Returns a number that sorts as a stroke's lesser end does, which nearly always settles its place.
fn start_of(stroke: Stroke) -> Int {
  claim result == first_rank(lesser_way(stroke))

  first = stroke.first() else return Int.min_value()
  min(first.rank(), stroke[stroke.size - 1].rank())
}

fn Point.rank(self) -> Int { Int(@x) * (1 << 32) + (Int(@y) + (1 << 31)) }

// Each of the original strokes is the origin of one arranged stroke.
pub spec fn is_each_once(all: [Origin]) -> Bool {
  every at, origin in all {
    origin.index < all.size and every earlier in 0..at { all[earlier].index != origin.index }
  }
}

fn undirected(stroke: Stroke) -> Stroke {
  claim result == lesser_way(stroke)

  if is_backward(stroke) { stroke.reversed() } else { stroke }
}

spec fn lesser_way(stroke: Stroke) -> Stroke {
  if stroke.reversed() < stroke { stroke.reversed() } else { stroke }
}

fn is_backward(stroke: Stroke) -> Bool {
  claim result == (stroke.reversed() < stroke)

  first = stroke.first() else return false
  last = stroke[stroke.size - 1]
  if first == last { stroke.reversed() < stroke } else { last < first }
}

pub proof fn order_is_forgotten(a: [Stroke], b: [Stroke]) {
  require is_permutation(a, b)
  claim arrange(a) == arrange(b)

  has_one_sorted_order(arrange(a), arrange(b))
}

// Each stroke of `b` is that of `a`, drawn from either end.
pub spec fn is_same_but_for_direction(a: [Stroke], b: [Stroke]) -> Bool {
  a.size == b.size and every at in 0..a.size { b[at] == a[at] or b[at] == a[at].reversed() }
}

pub proof fn direction_is_forgotten(a: [Stroke], b: [Stroke]) {
  require is_same_but_for_direction(a, b)
  claim arrange(a) == arrange(b)

  prove a.map(stroke => lesser_way(stroke)) == b.map(stroke => lesser_way(stroke))
}

proof fn has_one_sorted_order(a: [Stroke], b: [Stroke]) {
  require is_permutation(a, b), a.sorted((x, y) => x < y), b.sorted((x, y) => x < y)
  claim a == b

  // Different strokes never tie, so the sort has no choice left to make.
  permutation_sorted(a, b, (x, y) => x < y)
}

spec fn first_rank(stroke: Stroke) -> Int {
  first = stroke.first() else return -(1 << 63)
  first.x * (1 << 32) + first.y + (1 << 31)
}

proof fn starts_sort_as_strokes_do(a: Stroke, b: Stroke) {
  claim if first_rank(a) < first_rank(b) { a < b }
}
