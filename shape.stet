// Compares the shapes of two whole characters.

part proofs/shape

import ./band { Band, Folded, Sums, bands_of, holds, is_cell, lanes, measure }
import ./copies { Limits, is_clear_copy, is_far_worse, is_tight }
import ./drift { drifted_pairs }
import ./overlay { Moments, Overlay, Scale, unit_scale }
import ./pairing {
  Estimate, Pair, Pairing, Score, Table, max_score, no_pairing_beats_the_counts, perfect_score,
  too_far,
}
import ./sketch { Sketch }
import ./slant { Slant, could_run_along, is_across, lies_across, slant_code }
import ./stub { Length, is_stub, length_of, min_length }
import ./trace {
  Trace, are_distinct, max_feature, only_a_repeat_is_at_no_distance, plain_either_way,
}
import ./tracings { are_separate, is_gone_over, lies_on_another, second_tracings }

// An attempt's sketch, with its strokes in bands too.
pub type Drawing {
  pub readonly traces: List<Trace>,
  pub readonly slants: List<Slant?>,
  pub readonly lengths: List<Length>,
  pub readonly bands: List<Band>,
} where slants.size == traces.size and lengths.size == traces.size
  claim holds(@bands, @traces)

pub simd fn Drawing.of(take sketch: Sketch) -> Drawing {
  claim result.traces == (old sketch).traces and result.slants == (old sketch).slants
  claim result.lengths == result.traces.map(trace => length_of(trace))

  Sketch { traces, slants } = take sketch
  Drawing {
    bands: bands_of(traces),
    lengths: traces.map(trace => length_of(trace)),
    traces,
    slants,
  }
}

pub fn Drawing.sums(self, at: Size) -> Sums { @bands[at / lanes].sums(at % lanes) }

// Returns a stroke's length once it's lined up. In the drawing's own frame, a far slip of the pen
// makes every other stroke short.
pub inline fn Drawing.length(self, at: Size, scale: Scale) -> i32 {
  i32(@lengths[at]) * scale / unit_scale
}

// A model's sketch, with its strokes folded.
pub data Model {
  strokes: List<Folded>,
  slants: List<Slant?>,
  lengths: List<Length>,
  // A stroke that lining up has pushed against the edge of the frame might be paired with one of
  // these. The quick limits on a score don't allow for that, so they pass such a model.
  is_near_edge: Bool,
} where slants.size == strokes.size and lengths.size == strokes.size

pub simd fn Model.of(sketch: Sketch) -> Model {
  claim result.strokes.map(stroke => stroke.source) == sketch.traces
    and result.slants == sketch.slants
  claim result.lengths == sketch.traces.map(trace => length_of(trace))

  Model {
    strokes: sketch.traces.map(trace => Folded.of(trace)),
    slants: sketch.slants,
    lengths: sketch.traces.map(trace => length_of(trace)),
    is_near_edge: sketch.traces.any(trace => is_near_edge(trace)),
  }
}

inline fn is_near_edge(trace: Trace) -> Bool {
  var farthest: u16 = 0
  for position in trace.positions { farthest = max(farthest, position.abs()) }
  (max_feature - Int(farthest)).pow(2) < too_far
}

pub data Comparison {
  pairs: List<Pair>,
  score: Score,
  // Says which model strokes each drawn stroke may be read as.
  readings: Table,
  // The pairs that the rule for copies gave way for.
  drifted: List<Pair>,
  // The drawn strokes that were left out for going over another.
  again: List<Size>,
}

// Returns the best pairing of the drawn strokes with the model's.
pub fn compare(drawn: Drawing, model: Model) -> Comparison {
  claim every pair in result.pairs { result.readings.allows(pair.drawn, pair.model) }
  claim is_fair(result, distances(drawn, model), drawn, model)
  claim result.is_scored_by(distances(drawn, model))
  claim result.readings.scale == distances(drawn, model).scale
  claim pairs_the_copies(result, distances(drawn, model), drawn, model)
  claim are_separate(result.pairs, drawn, model, result.readings.scale)
  claim every i in result.again { lies_on_another(i, drawn) }
  claim if is_perfect(distances(drawn, model), drawn, model) {
    result.drifted.is_empty() and result.again.is_empty()
  }

  pair_up(distances(drawn, model), drawn, model)
}

// Returns the distances between the strokes of two characters, once they're lined up.
pub fn distances(drawn: Drawing, model: Model) -> Table {
  claim is_plain_once_lined_up(result, drawn.traces, model.strokes)
  claim if is_exact_copy(drawn, model) { is_plain_as_they_lie(result, drawn.traces, model.strokes) }

  line_up(drawn, model).table
}

// The table has the plain distance from each drawn stroke to each model stroke. Nothing in a spare
// lane could be taken for a stroke that's near.
pub spec fn is_plain(table: Table, drawn: [Trace], model: [Folded]) -> Bool {
  opaque

  table.drawn_count == drawn.size
    and table.model_count == model.size
    and table.cells.size == (drawn.size + 15) / 16 * model.size
    and every i in 0..(drawn.size + 15) / 16 * 16 {
      every j, stroke in model {
        if i < drawn.size {
          table.at(i, j) == plain_either_way(drawn[i], stroke.source)
        } else {
          table.at(i, j) >= too_far
        }
      }
    }
}

pub spec fn is_plain_as_they_lie(table: Table, drawn: [Trace], model: [Folded]) -> Bool {
  is_plain(table, drawn, model) and table.scale == 4096
}

// The same, for the drawn strokes as they lie or once they've all been moved in one way.
pub spec fn is_plain_once_lined_up(table: Table, drawn: [Trace], model: [Folded]) -> Bool {
  opaque

  is_plain_as_they_lie(table, drawn, model) or any overlay: Overlay {
    is_plain(table, drawn.map(trace => overlay.plain_moved(trace)), model)
      and table.scale == overlay.scale
  }
}

// A model's score, with no shortcuts. It's optional so that a proof can read it as none for a call
// that wouldn't return.
pub fn full_score(drawn: Drawing, model: Model) -> Score? { compare(drawn, model).score }

// Returns the score that `compare` gives, or none if that's below `min_score`. Most of a large set
// of models can be ruled out without pairing their strokes.
pub fn score_if_at_least(drawn: Drawing, model: Model, min_score: Int) -> Score? {
  claim if result is some(score) { full_score(drawn, model) == score and score >= min_score }
  claim if result is none and full_score(drawn, model) is some(score) { score < min_score }

  proof if distances(drawn, model) returns table { no_pairing_beats_the_counts(table) }
  if max_score(drawn.traces.size, model.strokes.size) < min_score { return none }
  fit = line_up(drawn, model)
  if fit.estimate.max_score < min_score { return none }
  score = pair_up(fit.table, drawn, model).score
  if score >= min_score { score } else { none }
}

// Returns the best pairing in which no stroke is unlike its partner, no copy gives way to a far
// worse fit unless it has drifted, and no two strokes are tracings of one. That can only lower a
// score, so an estimate is still a limit on it, and the models that one rules out never need this.
simd fn pair_up(take table: Table, drawn: Drawing, model: Model) -> Comparison {
  require table.drawn_count == drawn.slants.size and table.model_count == model.slants.size
  claim every pair in result.pairs { result.readings.allows(pair.drawn, pair.model) }
  claim is_fair(result, old table, drawn, model)
  claim result.is_scored_by(old table)
  claim result.readings.scale == old table.scale
  claim pairs_the_copies(result, old table, drawn, model)
  claim are_separate(result.pairs, drawn, model, result.readings.scale)
  claim every i in result.again { lies_on_another(i, drawn) }
  claim if is_perfect(old table, drawn, model) {
    result.drifted.is_empty() and result.again.is_empty()
  }

  scale = table.scale
  table.rule_out(
    i => slant_code(drawn.slants[i]),
    j => slant_code(model.slants[j]),
    (a, b, _) => lies_across(a, b),
  )
  table.rule_out(
    i => drawn.length(i, scale),
    j => i32(min_length(model.lengths[j])),
    (length, least, _) => length < least,
  )
  prove every i, _ in drawn.slants {
    every j, _ in model.slants {
      if is_sole_copy(old table, drawn, model, i, j) { is_clear_copy(table, i, j) }
    }
  }

  var again = List<Size>()
  loop {
    invariant every i in again { lies_on_another(i, drawn) }
    invariant if is_perfect(old table, drawn, model) { again.is_empty() }

    var found = pair_copies(table, [], again)
    drifted = drifted_pairs(found.pairs, again, table, drawn, model)

    // In an exact copy, each stroke has its own model stroke at once, so nothing is tried again.
    prove if is_perfect(old table, drawn, model) {
      every i in 0..table.drawn_count { is_clear_copy(table, i, i) }
    }

    prove if is_perfect(old table, drawn, model) {
      is_diagonal(found.pairs, table.drawn_count) and drifted.is_empty()
    }

    if not drifted.is_empty() { found = pair_copies(table, drifted, again) }
    prove every pair in found.pairs {
      table.distance(pair.drawn, pair.model) == (old table).distance(pair.drawn, pair.model)
    }

    more = second_tracings(found.pairs, table, drawn, model)
    if more.is_empty() { return found }
    again.append(more)
  }
}

// Returns the best pairing that keeps to the rule for copies, except where strokes have `drifted`,
// and leaves out those that were drawn `again`.
simd fn pair_copies(take table: Table, drifted: [Pair], again: [Size]) -> Comparison {
  claim result.drifted == drifted and result.again == again
  claim every pair in result.pairs { result.readings.allows(pair.drawn, pair.model) }
  claim (old table).is_pairing(result.pairs) and result.score == (old table).score_of(result.pairs)
  claim result.readings.scale == old table.scale
  claim every i in 0..old table.drawn_count {
    every j in 0..old table.model_count {
      if result.readings.allows(i, j) {
        (old table).allows(i, j)
          and (has_drifted(i, drifted) or is_tight((old table).at(i, j), old table, i))
      }
    }
  }

  claim every i in 0..old table.drawn_count {
    every j in 0..old table.model_count {
      if is_clear_copy(old table, i, j) and not is_exempt(i, j, drifted, again) {
        result.pairs.has(Pair { drawn: i, model: j })
      }
    }
  }

  var limits = Limits.of(table)
  limits.widen_for(drifted, table)
  table.rule_out(i => limits.drawn[i], _ => 0, (limit, _, distance) => distance > limit)

  // The first of two tracings may fit far worse than the second, and still be read as that stroke.
  // So the rest only applies to choosing the pairs.
  readings = table
  table.rule_out(
    i => i32(again.has(i)),
    j => limits.model[j],
    (is_again, limit, distance) => (is_again == 1) | (distance > limit),
  )

  prove every i in 0..table.drawn_count {
    every j in 0..table.model_count {
      if is_clear_copy(old table, i, j) and not is_exempt(i, j, drifted, again) {
        table.allows_only(i, j)
      }
    }
  }

  Pairing { pairs, score } = table.best_pairing()
  prove every pair in pairs {
    table.distance(pair.drawn, pair.model) == (old table).distance(pair.drawn, pair.model)
  }

  Comparison { pairs, score, readings, drifted, again }
}

pub spec fn has_drifted(i: Int, drifted: [Pair]) -> Bool {
  any pair in drifted { pair.drawn == i }
}

// Drawn stroke `i` has drifted or goes over another, or model stroke `j` is for one that drifted.
pub spec fn is_exempt(i: Size, j: Size, drifted: [Pair], again: [Size]) -> Bool {
  again.has(i) or any pair in drifted { pair.drawn == i or pair.model == j }
}

// The score is that of the pairs, and no stroke counts toward it twice.
pub spec fn Comparison.is_scored_by(self, table: Table) -> Bool {
  opaque

  table.is_pairing(@pairs) and @score == table.score_of(@pairs)
}

pub spec fn pairs_the_copies(
  found: Comparison,
  table: Table,
  drawn: Drawing,
  model: Model,
) -> Bool {
  opaque

  every i, _ in drawn.slants {
    every j, _ in model.slants {
      if is_sole_copy(table, drawn, model, i, j)
          and not is_exempt(i, j, found.drifted, found.again) {
        found.pairs.has(Pair { drawn: i, model: j })
      }
    }
  }
}

// Drawn stroke `i` lies across model stroke `j`, or is a stub of it.
pub spec fn is_unlike(table: Table, drawn: Drawing, model: Model, i: Size, j: Size) -> Bool {
  is_across(drawn.slants[i], model.slants[j])
    or is_stub(drawn.length(i, table.scale), model.lengths[j])
}

// Drawn stroke `i` lies on model stroke `j`, and isn't unlike it. Any other partner for either of
// them is unlike it, or fits far worse.
pub spec fn is_sole_copy(table: Table, drawn: Drawing, model: Model, i: Size, j: Size) -> Bool {
  opaque

  near = table.at(i, j)
  0 <= near <= 15_000
    and not is_unlike(table, drawn, model, i, j)
    and (every other, _ in model.slants {
      other == j
        or is_unlike(table, drawn, model, i, other)
        or is_far_worse(table.at(i, other), near)
    })
    and every other, _ in drawn.slants {
      other == i
        or is_unlike(table, drawn, model, other, j)
        or is_far_worse(table.at(other, j), near)
    }
}

pub spec fn is_exact_copy(drawn: Drawing, model: Model) -> Bool {
  has_same_strokes(drawn.traces, model.strokes)
    and drawn.slants == model.slants
    and drawn.lengths == model.lengths
    and are_distinct(drawn.traces)
}

spec fn has_same_strokes(drawn: [Trace], model: [Folded]) -> Bool {
  0 < drawn.size
    and drawn.size == model.size
    and every at, stroke in model { stroke.source == drawn[at] }
}

// No stroke may be read as one that it's unlike, or be misread unless it has drifted.
pub spec fn is_fair(found: Comparison, table: Table, drawn: Drawing, model: Model) -> Bool {
  every i, _ in drawn.slants {
    every j, _ in model.slants {
      if found.readings.allows(i, j) {
        not is_unlike(table, drawn, model, i, j)
          and (has_drifted(i, found.drifted) or not is_misread(table, drawn, model, i, j))
      }
    }
  }
}

// Drawn stroke `i` lies on some model stroke, and fits model stroke `j` far worse.
pub spec fn is_misread(table: Table, drawn: Drawing, model: Model, i: Size, j: Size) -> Bool {
  opaque

  any other, _ in model.slants {
    not is_unlike(table, drawn, model, i, other)
      and is_far_worse(table.at(i, j), table.at(i, other))
  }
}

type Fit { table: Table, estimate: Estimate }

fn Fit.of(
  bands: [Band],
  drawn_count: Size,
  drawn: ProofOnly<List<Trace>>,
  scale: Scale,
  model: [Folded],
) -> Fit {
  proved require holds(bands, drawn) and drawn.size == drawn_count
  claim is_plain(result.table, drawn, model) and result.table.scale == scale
  claim result.table.scores_at_most(result.estimate.max_score)

  table = Table { drawn_count, model_count: model.size, cells: measure(bands, model), scale }
  prove every i in 0..bands.size * 16 {
    every j, stroke in model {
      is_cell(table.cells[i / 16 * model.size + j], bands[i / 16], stroke)
    }
  }

  Fit { estimate: table.estimate(), table }
}

// A missing or extra stroke changes the center and size of the ink, which puts every other stroke
// out of place. So this also tries the drawing with its clearest matches laid over their models,
// then by each of its `guesses`, and then without its longest stroke.
simd fn line_up(drawn: Drawing, model: Model) -> Fit {
  claim is_plain_once_lined_up(result.table, drawn.traces, model.strokes)
  claim result.table.scores_at_most(result.estimate.max_score)

  // An exact copy isn't moved.
  claim if has_same_strokes(drawn.traces, model.strokes) {
    is_plain_as_they_lie(result.table, drawn.traces, model.strokes)
  }

  var best =
    Fit.of(drawn.bands, drawn.traces.size, proof_only(drawn.traces), unit_scale, model.strokes)
  proof if has_same_strokes(drawn.traces, model.strokes) {
    a_copy_could_score_1000(best.table, drawn.traces, model.strokes, best.estimate.max_score)
  }

  if not best.estimate.anchors.is_empty() {
    fit = Fit.moved(drawn, overlay_by(best.estimate.anchors, drawn, model), model.strokes)
    if fit.estimate.max_score > best.estimate.max_score { best = take fit }
  }

  for guess in guesses(drawn, model) {
    fit = Fit.moved(drawn, overlay_by([guess], drawn, model), model.strokes)
    if fit.estimate.max_score > best.estimate.max_score { best = take fit }
  }

  // This is only kept if the rest are exact copies, which score just that, and were misread.
  most = score_without_one(drawn, model)
  if best.estimate.max_score < most {
    fit = Fit.moved(drawn, overlay_without_longest(drawn, model), model.strokes)
    is_exact =
      max(best.estimate.max_score, most - max_rounding_loss) < fit.estimate.max_score <= most
    if is_exact and not fit.estimate.anchors.all(pair => best.estimate.anchors.has(pair)) {
      best = take fit
    }
  }

  best
}

// Exact copies lose less than this, once they've been resampled and moved.
const max_rounding_loss = 5

// Returns the score for copying all but one of three or more strokes, or 0 if the numbers of
// strokes differ. With only two, the one that's left would fit anywhere.
pub inline fn score_without_one(drawn: Drawing, model: Model) -> Score {
  count = model.strokes.size
  if 3 <= count and drawn.traces.size == count { perfect_score * (count - 1) / count } else { 0 }
}

// The longest stroke counts most toward the ink's center, so turning it can put all the others so
// far out of place that their clearest matches are wrong.
pub inline fn overlay_without_longest(drawn: Drawing, model: Model) -> Overlay {
  var from = Moments {}, to = Moments {}
  (i, j) =
    (drawn.lengths.find_max_by(length => length), model.lengths.find_max_by(length => length))
  for at, stroke in model.strokes {
    if i != at { from.add(drawn.sums(at)) }
    if j != at { to.add(stroke.sums) }
  }

  Overlay.of(from, to)
}

inline fn Fit.moved(drawn: Drawing, overlay: Overlay, model: [Folded]) -> Fit {
  claim is_plain_once_lined_up(result.table, drawn.traces, model)
  claim result.table.scores_at_most(result.estimate.max_score)

  spec moved = drawn.traces.map(trace => overlay.plain_moved(trace))
  Fit.of(overlay.moved(drawn.bands), drawn.traces.size, proof_only(moved), overlay.scale, model)
}

pub inline fn overlay_by(pairs: [Pair], drawn: Drawing, model: Model) -> Overlay {
  var from = Moments {}, to = Moments {}
  for pair in pairs {
    from.add(drawn.sums(pair.drawn))
    to.add(model.strokes[pair.model].sums)
  }

  Overlay.of(from, to)
}

// No character has this many strokes, and the time for guesses grows with the cube of the number.
pub const max_guessed_strokes = 100

// Returns pairs to line up by, one at a time, when the numbers of strokes differ. The frame may
// then be so far off that the clearest matches are wrong. Each has the longest stroke of the
// character that has fewer, and a stroke of the other that runs the same way.
pub inline fn guesses(drawn: Drawing, model: Model) -> List<Pair> {
  (drawn_count, model_count) = (drawn.traces.size, model.strokes.size)
  var pairs = List<Pair>()
  if max(drawn_count, model_count) > max_guessed_strokes { return pairs }
  if drawn_count < model_count and drawn.lengths.find_max_by(length => length) is some(i) {
    for j, slant in model.slants {
      if could_run_along(drawn.slants[i], slant) { pairs.push(Pair { drawn: i, model: j }) }
    }
  }

  if model_count < drawn_count and model.lengths.find_max_by(length => length) is some(j) {
    for i, slant in drawn.slants {
      if could_run_along(slant, model.slants[j]) { pairs.push(Pair { drawn: i, model: j }) }
    }
  }

  pairs
}
