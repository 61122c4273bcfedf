// A model that's laid over a learner's ink, to see which stretches of it fit which model strokes.

import graph
import ./ink { Bounds, Point, Stroke }
import ./page { Page }
import ./route { Route, gap }
import ./sketch { Frame, outlines_of, radius, trace_of }
import ./stub { max_dot_length }
import ./trace { Trace, either_way, max_lying_on_distance, samples, x_row, y_row }

// Here, a stroke that's this far from a model stroke is no better than none.
pub const vacant = 80_000

// A stroke's ends are never looked for farther than this from its model's.
const max_reach = 0.7 * radius

// A model stroke. Its length is that of the pen's path.
pub data Slot { trace: Trace, is_ring: Bool, length: F64, bounds: Bounds }

pub fn Slot.of(trace: Trace, is_ring: Bool) -> Slot {
  points = List.filled_by(samples, k => Point {
    x: trace.positions[x_row + k],
    y: trace.positions[y_row + k],
  })

  var length = 0.0
  for k in 1..samples { length += gap(points[k - 1], points[k]) }
  Slot { trace, is_ring, length, bounds: Bounds.of(points) }
}

// A new stroke is from half to twice as long as its slot, though one for a dot may be any dot's
// length.
pub fn Slot.min_length(self) -> F64 { @length / 2.0 }
pub fn Slot.max_length(self) -> F64 { max(2.0 * @length, F64(max_dot_length)) }

pub type Stencil {
  pub readonly frame: Frame,
  pub readonly slots: [Slot],
  // The whole drawn strokes, and the one that each slot would have if none were cut or joined.
  pub readonly traces: List<Trace>,
  pub readonly holders: List<Size?>,
  // A row for each slot.
  distances: List<Int>,
}

pub simd fn Stencil.of(page: Page, slots: [Slot], frame: Frame) -> Stencil {
  traces = page.outlines.map(outline => trace_of(outline, frame))
  distances = slots.flat_map(slot => traces.map(trace => either_way(trace, slot.trace)))
  costs = distances.map(each => u32(min(each, vacant)))
  choices = graph.min_cost_assignment(slots.size, traces.size, costs)
  holders: List<Size?> = List.filled_by(slots.size, model => {
    drawn: Size = try choices[model]
    if costs[model * traces.size + drawn] < vacant { drawn } else { none }
  })

  Stencil { frame, slots, traces, holders, distances }
}

pub fn Stencil.whole_distance(self, drawn: Size, model: Size) -> Int {
  @distances[model * @traces.size + drawn]
}

// Returns the distance that a new stroke has to beat, to be worth having in a slot.
pub fn Stencil.held_distance(self, model: Size) -> Int {
  if @holders[model] is some(drawn) { @whole_distance(drawn, model) } else { vacant }
}

// Returns the distance from a whole stroke to the nearest slot.
pub fn Stencil.nearest_distance(self, drawn: Size) -> Int {
  var least = Int.max_value()
  for model in 0..@slots.size { least = min(least, @whole_distance(drawn, model)) }
  least
}

// Returns whether a stroke holds some other slot, and lies on it.
pub fn Stencil.belongs_elsewhere(self, drawn: Size, model: Size) -> Bool {
  held = @holders.find(drawn) else return false
  held != model and @whole_distance(drawn, held) <= max_lying_on_distance
}

// Returns the slots that are nearest to a third of their own length of a closed stroke's lap, or to
// an eighth of the lap. A dot, or a stroke that only ends at the lap, isn't one of its sides.
pub fn Stencil.sides_of(self, lap: Route) -> List<Size> {
  var lengths = List.filled(@slots.size, 0.0)
  for at, knot in lap.knots[..lap.last()] {
    (x, y) = in_frame(knot.point, @frame)
    gaps = @slots.map(slot => squared_gap_to_nearest(x, y, slot.trace))
    nearest = gaps.find_min_by(each => each) else panic("a model has strokes")
    if End.all.all(end => squared_gap(x, y, @slots[nearest].trace, end.sample) > gaps[nearest]) {
      lengths[nearest] += lap.length(at, at + 1)
    }
  }

  List<Size>.filled_by(@slots.size, model => model).filter(model => {
    F64(max_dot_length) < @slots[model].length < 3.0 * lengths[model] * @frame.scale
      or 8.0 * lengths[model] >= lap.length(0, lap.last())
  })
}

pub simd fn Stencil.trace(self, stroke: Stroke) -> Trace {
  trace_of(outlines_of([stroke])[0], @frame)
}

pub simd fn Stencil.distance(self, stroke: Stroke, model: Size) -> Int {
  either_way(@trace(stroke), @slots[model].trace)
}

pub table End | sample: Size {
  first       | 0
  last        | samples - 1
}

// Where a stroke has to be, to fit a slot. Most ink is ruled out by this, without being resampled.
pub type Zone { frame: Frame, slot: read Slot, squared_reach: F64 }

// A straight stroke whose end is off by some length is at least four times its square away. The
// slot's samples may be half of their spacing farther.
pub fn Stencil.zone(self, model: Size, max_distance: Int) -> Zone {
  reach = F64(max_distance).sqrt() / 2.0 + @slots[model].length / F64(2 * (samples - 1))
  Zone { frame: @frame, slot: @slots[model], squared_reach: min(reach, max_reach).powi(2) }
}

// Returns the square of how far a point is from one end of the slot, or none if that's out of
// reach. A ring's ends may be anywhere on it.
pub inline fn Zone.offset(self, point: Point, end: End) -> F64? {
  (x, y) = in_frame(point, @frame)
  square = if @slot.is_ring {
    squared_gap_to_nearest(x, y, @slot.trace)
  } else {
    squared_gap(x, y, @slot.trace, end.sample)
  }

  if square <= @squared_reach { square } else { none }
}

// Returns whether one end of the slot could be within reach of ink that has these bounds.
pub fn Zone.reaches(self, ink: Bounds, end: End) -> Bool {
  if @slot.is_ring { return true }
  x = F64(@slot.trace.positions[x_row + end.sample]) / @frame.scale + @frame.x
  y = F64(@slot.trace.positions[y_row + end.sample]) / @frame.scale + @frame.y
  squared_gap_to_box(x, y, ink) * @frame.scale.powi(2) <= @squared_reach
}

// Returns how far a drawn stroke goes from the slot, or none if any of it is out of reach.
pub fn Zone.deviation(self, trace: Trace) -> F64? {
  var most = 0.0
  for k in 0..samples by 3 {
    (x, y) = (F64(trace.positions[x_row + k]), F64(trace.positions[y_row + k]))
    if squared_gap_to_box(x, y, @slot.bounds) > @squared_reach { return none }
    most = max(most, squared_gap_to_nearest(x, y, @slot.trace))
  }

  if most <= @squared_reach { most.sqrt() } else { none }
}

inline fn in_frame(point: Point, frame: Frame) -> (F64, F64) {
  ((F64(point.x) - frame.x) * frame.scale, (F64(point.y) - frame.y) * frame.scale)
}

inline fn squared_gap(x: F64, y: F64, trace: Trace, k: Int) -> F64 {
  (F64(trace.positions[x_row + k]) - x).powi(2) + (F64(trace.positions[y_row + k]) - y).powi(2)
}

inline fn squared_gap_to_nearest(x: F64, y: F64, trace: Trace) -> F64 {
  var least = F64.infinity()
  for k in 0..samples {
    square = squared_gap(x, y, trace, k)
    if square < least { least = square }
  }

  least
}

inline fn squared_gap_to_box(x: F64, y: F64, box: Bounds) -> F64 {
  (x - x.clamp(F64(box.left), F64(box.right))).powi(2)
    + (y - y.clamp(F64(box.top), F64(box.bottom))).powi(2)
}
