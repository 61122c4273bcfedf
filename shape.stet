// Compares the shapes of two whole characters.

import ./copies { Limits, is_far_worse }
import ./pairing { Estimate, Pair, Pairing, Score, Table, max_score }
import ./sketch { Sketch }
import ./slant { is_across, lies_across }
import ./trace { Feature, Trace, max_feature, measure, samples, x_row, y_row }

// A scale is a fixed-point number, with this many bits after the point.
const scale_bits = 12
const unit_scale = 1 << scale_bits

// Lining up may shrink or enlarge the drawing by at most this. A larger change would come from
// strokes that only matched by accident.
const max_rescale = 4

pub data Comparison {
  pairs: List<Pair>,
  score: Score,
  // Says which model strokes each drawn stroke may be read as.
  readings: Table,
}

// Returns the best pairing of the drawn strokes with the model's.
pub fn compare(drawn: Sketch, model: Sketch) -> Comparison {
  claim every pair in result.pairs { result.readings.allows(pair.drawn, pair.model) }
  claim is_fair(result.readings, distances(drawn, model), drawn, model)

  pair_up(distances(drawn, model), drawn, model)
}

// Returns the distances between the strokes of two characters, once they're lined up.
pub fn distances(drawn: Sketch, model: Sketch) -> Table {
  line_up(drawn.traces, model.traces).table
}

// Returns the score that `compare` gives, or none if that's below `min_score`. Most of a large set
// of models can be ruled out without pairing their strokes.
pub fn score_if_at_least(drawn: Sketch, model: Sketch, min_score: Int) -> Score? {
  if max_score(drawn.traces.size, model.traces.size) < min_score { return none }
  fit = line_up(drawn.traces, model.traces)
  if fit.estimate.max_score < min_score { return none }
  score = pair_up(fit.table, drawn, model).score
  if score >= min_score { score } else { none }
}

// Returns the best pairing in which no stroke lies across its partner, and no copy gives way to a
// far worse fit. That can only lower a score, so an estimate is still a limit on it, and the models
// that one rules out never need this.
fn pair_up(take table: Table, drawn: Sketch, model: Sketch) -> Comparison {
  require table.drawn_count == drawn.slants.size and table.model_count == model.slants.size
  claim every pair in result.pairs { result.readings.allows(pair.drawn, pair.model) }
  claim is_fair(result.readings, old table, drawn, model)

  table.rule_out((i, j, _) => lies_across(drawn.slants[i], model.slants[j]))
  limits = Limits.of(table)
  table.rule_out((i, _, distance) => distance > limits.drawn[i])

  // The first of two tracings may fit far worse than the second, and still be read as that stroke.
  // So the model strokes' limits only apply to choosing the pairs.
  readings = table
  table.rule_out((_, j, distance) => distance > limits.model[j])
  Pairing { pairs, score } = table.best_pairing()
  Comparison { pairs, score, readings }
}

// No stroke may be read as one that it lies across, or be misread.
pub spec fn is_fair(readings: Table, table: Table, drawn: Sketch, model: Sketch) -> Bool {
  every i, slant in drawn.slants {
    every j, proper in model.slants {
      if readings.allows(i, j) {
        not is_across(slant, proper) and not is_misread(table, drawn, model, i, j)
      }
    }
  }
}

// Drawn stroke `i` lies on some model stroke, and fits model stroke `j` far worse.
pub spec fn is_misread(table: Table, drawn: Sketch, model: Sketch, i: Size, j: Size) -> Bool {
  any other, proper in model.slants {
    not is_across(drawn.slants[i], proper) and is_far_worse(table.at(i, j), table.at(i, other))
  }
}

type Fit { table: Table, estimate: Estimate }

fn Fit.of(drawn: [Trace], model: [Trace]) -> Fit {
  table = Table {
    drawn_count: drawn.size,
    model_count: model.size,
    distances: measure(drawn, model),
  }

  Fit { estimate: table.estimate(), table }
}

// A missing or extra stroke changes the center and size of the ink, which puts every other stroke
// out of place. So this also tries the drawing with its clearest matches laid over their models.
fn line_up(drawn: [Trace], model: [Trace]) -> Fit {
  centered = Fit.of(drawn, model)
  anchors = centered.estimate.anchors
  if anchors.is_empty() { return centered }
  anchored = Fit.of(lay_over(drawn, model, anchors), model)
  if anchored.estimate.max_score > centered.estimate.max_score { anchored } else { centered }
}

// Moves and scales the drawing, so that its anchors have the same center and size as the model's.
simd fn lay_over(drawn: [Trace], model: [Trace], anchors: [Pair]) -> List<Trace> {
  var from = Moments {}, to = Moments {}
  for anchor in anchors {
    from.add(drawn[anchor.drawn])
    to.add(model[anchor.model])
  }

  ratio = if from.variance() > 0.0 { (to.variance() / from.variance()).sqrt() } else { 1.0 }
  (min_scale, max_scale) = (unit_scale / max_rescale, unit_scale * max_rescale)
  scale = i32((ratio * F64(unit_scale)).to_int_clamped(min_scale, max_scale))
  var moved = copy drawn
  for edit trace in moved {
    move_row(edit trace, x_row, from.center(from.x), scale, to.center(to.x))
    move_row(edit trace, y_row, from.center(from.y), scale, to.center(to.y))
  }

  moved
}

// As in a sketch, ink that leaves the frame stops at its edge.
inline fn move_row(edit trace: Trace, row: Int, from: Feature, scale: i32, to: Feature) {
  for k in 0..samples {
    position = ((i32(trace[row + k] - from) * scale) >> scale_bits) + i32(to)
    trace[row + k] = i16(position.clamp(-max_feature, max_feature))
  }
}

// Sums over the positions of some samples.
type Moments { count: Int = 0, x: Int = 0, y: Int = 0, squares: Int = 0 }

inline fn Moments.add(edit self, trace: Trace) {
  var x: i32 = 0, y: i32 = 0, squares: i32 = 0
  for k in 0..samples {
    (sample_x, sample_y) = (i32(trace[x_row + k]), i32(trace[y_row + k]))
    x += sample_x
    y += sample_y
    squares += sample_x * sample_x + sample_y * sample_y
  }

  self = Moments { count: @count + samples, x: @x + x, y: @y + y, squares: @squares + squares }
}

fn Moments.center(self, sum: Int) -> Feature { i16(sum / @count) }

fn Moments.variance(self) -> F64 {
  count = F64(@count)
  F64(@squares) / count - (F64(@x) / count).powi(2) - (F64(@y) / count).powi(2)
}
