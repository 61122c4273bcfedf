// Small helpers for making strokes and traces, for any test to use.

import random
import ./form { Form }
import ./ink { Bounds, Point, Stroke }
import ./overlay { Overlay }
import ./sketch { Frame, frame_of, outlines_of, sketch }
import ./stencil { Slot }
import ./trace { Trace, distance, turned }

// Makes a stroke from a list such as [x, y, x, y].
pub fn pen(numbers: [i32]) -> Stroke {
  List.filled_by(numbers.size / 2, at => Point { x: numbers[2 * at], y: numbers[2 * at + 1] })
}

// Makes a character this many times as large, and then moves it.
pub fn enlarged(character: [Stroke], times: i32, right: i32 = 0, down: i32 = 0) -> List<Stroke> {
  character.map(stroke => stroke.map(p => Point { x: times * p.x + right, y: times * p.y + down }))
}

// Goes the same way round the same points as a stroke that ends at its start, from another of them.
pub fn begun_at(stroke: Stroke, start: Size) -> Stroke { stroke[start..] + stroke[1..start + 1] }

pub fn longer_side(stroke: Stroke) -> Int { Bounds.of(stroke).longer_side() }

// Returns the distance between two strokes of a character, in the nearer direction.
pub fn distance_between(character: [Stroke], a: Size, b: Size) -> Int {
  traces = sketch(character).traces
  min(distance(traces[a], traces[b]), distance(turned(traces[a]), traces[b]))
}

// Returns a trace's positions, and then its headings.
pub fn features(trace: Trace) -> List<Int> {
  trace.positions.map(each => Int(each)) + trace.headings.map(each => Int(each))
}

// Returns a trace whose positions are within `reach` of 0.
pub fn any_trace(edit rng: random.Rng, reach: Int = 1023) -> Trace {
  var trace = Trace { positions: [0; 32], headings: [0; 32] }
  for k in 0..32 { trace.positions[k] = i16(rng.between(-reach, reach)) }
  for k in 0..32 { trace.headings[k] = i8(rng.between(-127, 127)) }
  trace
}

pub fn squares_apart(a: [Int], b: [Int]) -> Int {
  List.filled_by(a.size, k => (a[k] - b[k]).pow(2)).sum()
}

pub fn plain_move(take trace: Trace, overlay: Overlay) -> Trace {
  for k, edit position in trace.positions {
    (from, to) = if k < 16 {
      (overlay.from_x, overlay.to_x)
    } else {
      (overlay.from_y, overlay.to_y)
    }

    position =
      i16((((Int(position) - from) * overlay.scale).floor_div(4096) + to).clamp(-1023, 1023))
  }

  trace
}

pub fn slots_for(model: [Stroke]) -> List<Slot> {
  traces = sketch(model).traces
  List.filled_by(model.size, at => Slot.of(traces[at], Form.of(model[at]).is_ring))
}

// Returns the frame that lays a model over ink on its own grid.
pub fn frame_for(model: [Stroke]) -> Frame { frame_of(outlines_of(model)) }
