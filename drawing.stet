// The two characters that are compared: a learner's drawing, and a teacher's model.

import ./band { Band, Folded, Sums, bands_of, holds, lanes }
import ./overlay { Scale, unit_scale }
import ./pairing { too_far }
import ./sketch { Sketch }
import ./slant { Slant }
import ./stub { Length, length_of }
import ./trace {
  Trace, are_distinct, either_way, max_feature, max_lying_on_distance, plain_either_way,
}

// No character has this many strokes. Beyond it, there are no guesses at lining up, no stroke is
// found to have drifted and none is excused, since those take up to the cube of the number in time.
pub const max_plausible_strokes = 100

// An attempt's sketch, with its strokes in bands too.
pub type Drawing {
  pub readonly traces: List<Trace>,
  pub readonly slants: List<Slant?>,
  pub readonly lengths: List<Length>,
  pub readonly bands: List<Band>,
} where slants.size == traces.size and lengths.size == traces.size
  claim holds(@bands, @traces)

pub simd fn Drawing.of(take sketch: Sketch) -> Drawing {
  claim result.traces == (old sketch).traces and result.slants == (old sketch).slants
  claim result.lengths == result.traces.map(trace => length_of(trace))

  Sketch { traces, slants } = take sketch
  Drawing {
    bands: bands_of(traces),
    lengths: traces.map(trace => length_of(trace)),
    traces,
    slants,
  }
}

pub fn Drawing.sums(self, at: Size) -> Sums { @bands[at / lanes].sums(at % lanes) }

// Returns a stroke's length once it's lined up. In the drawing's own frame, a far stray stroke
// makes every other stroke short.
pub inline fn Drawing.length(self, at: Size, scale: Scale) -> i32 {
  i32(@lengths[at]) * scale / unit_scale
}

pub inline fn Drawing.lies_on(self, i: Size, other: Size) -> Bool {
  claim result == (plain_either_way(@traces[i], @traces[other]) <= 15_000)

  either_way(@traces[i], @traces[other]) <= max_lying_on_distance
}

// A model's sketch, with its strokes folded.
pub data Model {
  strokes: List<Folded>,
  slants: List<Slant?>,
  lengths: List<Length>,
  // A stroke that lining up has pushed against the edge of the frame might be paired with one of
  // these. The quick limits on a score don't allow for that, so they pass such a model.
  is_near_edge: Bool,
} where slants.size == strokes.size and lengths.size == strokes.size

pub simd fn Model.of(sketch: Sketch) -> Model {
  claim result.strokes.map(stroke => stroke.source) == sketch.traces
    and result.slants == sketch.slants
  claim result.lengths == sketch.traces.map(trace => length_of(trace))

  Model {
    strokes: sketch.traces.map(trace => Folded.of(trace)),
    slants: sketch.slants,
    lengths: sketch.traces.map(trace => length_of(trace)),
    is_near_edge: sketch.traces.any(trace => is_near_edge(trace)),
  }
}

inline fn is_near_edge(trace: Trace) -> Bool {
  var farthest: u16 = 0
  for position in trace.positions { farthest = max(farthest, position.abs()) }
  (max_feature - Int(farthest)).pow(2) < too_far
}

pub spec fn is_exact_copy(drawn: Drawing, model: Model) -> Bool {
  has_same_strokes(drawn.traces, model.strokes)
    and drawn.slants == model.slants
    and drawn.lengths == model.lengths
    and are_distinct(drawn.traces)
}

pub spec fn has_same_strokes(drawn: [Trace], model: [Folded]) -> Bool {
  0 < drawn.size
    and drawn.size == model.size
    and every at, stroke in model { stroke.source == drawn[at] }
}
