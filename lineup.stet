// Lays a drawing over a model, by moving and scaling it, and measures the two stroke by stroke.

part proofs/lineup

import ./band { Band, Folded, holds, is_cell, measure }
import ./drawing { Drawing, Model, has_same_strokes, is_exact_copy, max_plausible_strokes }
import ./overlay { Moments, Overlay, Scale, unit_scale }
import ./pairing { Estimate, Pair, Score, Table, perfect_score, too_far }
import ./slant { could_run_along }
import ./trace { Trace, only_a_repeat_is_at_no_distance, plain_either_way }

// Returns the distances between the strokes of two characters, once they're lined up.
pub fn distances(drawn: Drawing, model: Model) -> Table {
  claim is_plain_once_lined_up(result, drawn.traces, model.strokes)
  claim if is_exact_copy(drawn, model) { is_plain_as_they_lie(result, drawn.traces, model.strokes) }

  line_up(drawn, model).table
}

// The table has the plain distance from each drawn stroke to each model stroke. Nothing in a spare
// lane could be taken for a stroke that's near.
pub spec fn is_plain(table: Table, drawn: [Trace], model: [Folded]) -> Bool {
  opaque

  table.drawn_count == drawn.size
    and table.model_count == model.size
    and table.cells.size == (drawn.size + 15) / 16 * model.size
    and every i in 0..(drawn.size + 15) / 16 * 16 {
      every j, stroke in model {
        if i < drawn.size {
          table.at(i, j) == plain_either_way(drawn[i], stroke.source)
        } else {
          table.at(i, j) >= too_far
        }
      }
    }
}

pub spec fn is_plain_as_they_lie(table: Table, drawn: [Trace], model: [Folded]) -> Bool {
  is_plain(table, drawn, model) and table.scale == 4096
}

// The same, for the drawn strokes as they lie or once they've all been moved in one way.
pub spec fn is_plain_once_lined_up(table: Table, drawn: [Trace], model: [Folded]) -> Bool {
  opaque

  is_plain_as_they_lie(table, drawn, model) or any overlay: Overlay {
    is_plain(table, drawn.map(trace => overlay.plain_moved(trace)), model)
      and table.scale == overlay.scale
  }
}

pub type Fit { pub readonly table: Table, pub readonly estimate: Estimate }

fn Fit.of(
  bands: [Band],
  drawn_count: Size,
  drawn: ProofOnly<List<Trace>>,
  scale: Scale,
  model: [Folded],
) -> Fit {
  proved require holds(bands, drawn) and drawn.size == drawn_count
  claim is_plain(result.table, drawn, model) and result.table.scale == scale
  claim result.table.scores_at_most(result.estimate.max_score)

  table = Table { drawn_count, model_count: model.size, cells: measure(bands, model), scale }
  prove every i in 0..bands.size * 16 {
    every j, stroke in model {
      is_cell(table.cells[i / 16 * model.size + j], bands[i / 16], stroke)
    }
  }

  Fit { estimate: table.estimate(), table }
}

// A missing or extra stroke changes the center and size of the ink, which puts every other stroke
// out of place. So this also tries the drawing with its clearest matches laid over their models,
// then by each of its `guesses`, and then without its longest stroke.
//
// `Screen.passes` has to try the same overlays. If one is added or changed here alone, the screen
// will rule out models that are likely, and no proof will notice.
pub simd fn line_up(drawn: Drawing, model: Model) -> Fit {
  claim is_plain_once_lined_up(result.table, drawn.traces, model.strokes)
  claim result.table.scores_at_most(result.estimate.max_score)

  // An exact copy isn't moved.
  claim if has_same_strokes(drawn.traces, model.strokes) {
    is_plain_as_they_lie(result.table, drawn.traces, model.strokes)
  }

  var best =
    Fit.of(drawn.bands, drawn.traces.size, proof_only(drawn.traces), unit_scale, model.strokes)
  proof if has_same_strokes(drawn.traces, model.strokes) {
    a_copy_could_score_1000(best.table, drawn.traces, model.strokes, best.estimate.max_score)
  }

  if not best.estimate.anchors.is_empty() {
    fit = Fit.moved(drawn, overlay_by(best.estimate.anchors, drawn, model), model.strokes)
    if fit.estimate.max_score > best.estimate.max_score { best = take fit }
  }

  for guess in guesses(drawn, model) {
    fit = Fit.moved(drawn, overlay_by([guess], drawn, model), model.strokes)
    if fit.estimate.max_score > best.estimate.max_score { best = take fit }
  }

  Fit.without_longest(drawn, model, best.estimate) else best
}

// The longest stroke counts most toward the ink's center, so turning it can put exact copies of the
// others so far out of place that they're read as each other. Returns the fit that lays just those
// over the model's, or none unless it shows that this is what went wrong with the `best` so far.
inline fn Fit.without_longest(drawn: Drawing, model: Model, best: Estimate) -> Fit? {
  claim if result is some(fit) {
    is_plain_once_lined_up(fit.table, drawn.traces, model.strokes)
      and fit.table.scores_at_most(fit.estimate.max_score)
      and best.max_score < fit.estimate.max_score
  }

  exact_score = score_without_one(drawn, model)
  if best.max_score >= exact_score { return none }

  fit = Fit.moved(drawn, overlay_without_longest(drawn, model), model.strokes)
  score = fit.estimate.max_score
  are_exact_copies = exact_score - max_rounding_loss < score <= exact_score
  if not are_exact_copies or score <= best.max_score { return none }

  were_misread = fit.estimate.anchors.any(pair => not best.anchors.has(pair))
  if were_misread { fit } else { none }
}

// Exact copies lose less than this, once they've been resampled and moved.
const max_rounding_loss = 5

// Returns the score for copying all but one of three or more strokes, or 0 if the numbers of
// strokes differ. With only two, the one that's left would fit anywhere.
pub inline fn score_without_one(drawn: Drawing, model: Model) -> Score {
  count = model.strokes.size
  if 3 <= count and drawn.traces.size == count { perfect_score * (count - 1) / count } else { 0 }
}

// Lays all but the longest drawn stroke over all but the model's longest.
pub inline fn overlay_without_longest(drawn: Drawing, model: Model) -> Overlay {
  var from = Moments {}, to = Moments {}
  (i, j) =
    (drawn.lengths.find_max_by(length => length), model.lengths.find_max_by(length => length))
  for at, stroke in model.strokes {
    if i != at { from.add(drawn.sums(at)) }
    if j != at { to.add(stroke.sums) }
  }

  Overlay.of(from, to)
}

inline fn Fit.moved(drawn: Drawing, overlay: Overlay, model: [Folded]) -> Fit {
  claim is_plain_once_lined_up(result.table, drawn.traces, model)
  claim result.table.scores_at_most(result.estimate.max_score)

  spec moved = drawn.traces.map(trace => overlay.plain_moved(trace))
  Fit.of(overlay.moved(drawn.bands), drawn.traces.size, proof_only(moved), overlay.scale, model)
}

pub inline fn overlay_by(pairs: [Pair], drawn: Drawing, model: Model) -> Overlay {
  var from = Moments {}, to = Moments {}
  for pair in pairs {
    from.add(drawn.sums(pair.drawn))
    to.add(model.strokes[pair.model].sums)
  }

  Overlay.of(from, to)
}

// Returns pairs to line up by, one at a time, when the numbers of strokes differ. The frame may
// then be so far off that the clearest matches are wrong. Each has the longest stroke of the
// character that has fewer, and a stroke of the other that runs the same way.
pub inline fn guesses(drawn: Drawing, model: Model) -> List<Pair> {
  (drawn_count, model_count) = (drawn.traces.size, model.strokes.size)
  var pairs = List<Pair>()
  if max(drawn_count, model_count) > max_plausible_strokes { return pairs }
  if drawn_count < model_count and drawn.lengths.find_max_by(length => length) is some(i) {
    for j, slant in model.slants {
      if could_run_along(drawn.slants[i], slant) { pairs.push(Pair { drawn: i, model: j }) }
    }
  }

  if model_count < drawn_count and model.lengths.find_max_by(length => length) is some(j) {
    for i, slant in drawn.slants {
      if could_run_along(slant, model.slants[j]) { pairs.push(Pair { drawn: i, model: j }) }
    }
  }

  pairs
}
