// Compares the shapes of two whole characters, by pairing their strokes once they're lined up.

part proofs/shape

import ./copies { Limits, is_clear_copy, is_far_worse, is_tight }
import ./drawing { Drawing, Model, has_same_strokes, is_exact_copy }
import ./drift { drifted_pairs }
import ./lineup { distances, exact_pairs_score_1000, is_plain, line_up }
import ./pairing { Pair, Pairing, Score, Table, max_score, no_pairing_beats_the_counts }
import ./slant { is_across, lies_across, slant_code }
import ./stub { is_stub, min_length }
import ./tracings { are_separate, lies_on_another, second_tracings }

pub data Comparison {
  pairs: List<Pair>,
  score: Score,
  // The distances once the drawing is lined up, with each pair that isn't allowed ruled out.
  allowed: Table,
  // The pairs that the rule for copies gave way for.
  drifted: List<Pair>,
  // The drawn strokes that were left out for going over another.
  again: List<Size>,
}

// Returns the best pairing of the drawn strokes with the model's.
pub fn compare(drawn: Drawing, model: Model) -> Comparison {
  claim every pair in result.pairs { result.allowed.allows(pair.drawn, pair.model) }
  claim is_fair(result, distances(drawn, model), drawn, model)
  claim result.is_scored_by(distances(drawn, model))
  claim result.allowed.scale == distances(drawn, model).scale
  claim pairs_the_copies(result, distances(drawn, model), drawn, model)
  claim are_separate(result.pairs, drawn, model, result.allowed.scale)
  claim every i in result.again { lies_on_another(i, drawn) }
  claim if is_perfect(distances(drawn, model), drawn, model) {
    result.drifted.is_empty() and result.again.is_empty()
  }

  pair_up(distances(drawn, model), drawn, model)
}

// A model's score, with no shortcuts. It's optional so that a proof can read it as none for a call
// that wouldn't return.
pub fn full_score(drawn: Drawing, model: Model) -> Score? { compare(drawn, model).score }

// Returns the score that `compare` gives, or none if that's below `min_score`. Most of a large set
// of models can be ruled out without pairing their strokes.
pub fn score_if_at_least(drawn: Drawing, model: Model, min_score: Int) -> Score? {
  claim if result is some(score) { full_score(drawn, model) == score and score >= min_score }
  claim if result is none and full_score(drawn, model) is some(score) { score < min_score }

  proof if distances(drawn, model) returns table { no_pairing_beats_the_counts(table) }
  if max_score(drawn.traces.size, model.strokes.size) < min_score { return none }
  fit = line_up(drawn, model)
  if fit.estimate.max_score < min_score { return none }
  score = pair_up(fit.table, drawn, model).score
  if score >= min_score { score } else { none }
}

// Returns the best pairing in which no stroke is unlike its partner, no copy gives way to a far
// worse fit unless it has drifted, and no two strokes are tracings of one. That can only lower a
// score, so an estimate is still a limit on it, and the models that one rules out never need this.
simd fn pair_up(take table: Table, drawn: Drawing, model: Model) -> Comparison {
  require table.drawn_count == drawn.slants.size and table.model_count == model.slants.size
  claim every pair in result.pairs { result.allowed.allows(pair.drawn, pair.model) }
  claim is_fair(result, old table, drawn, model)
  claim result.is_scored_by(old table)
  claim result.allowed.scale == old table.scale
  claim pairs_the_copies(result, old table, drawn, model)
  claim are_separate(result.pairs, drawn, model, result.allowed.scale)
  claim every i in result.again { lies_on_another(i, drawn) }
  claim if is_perfect(old table, drawn, model) {
    result.drifted.is_empty() and result.again.is_empty()
  }

  scale = table.scale
  table.rule_out(
    i => slant_code(drawn.slants[i]),
    j => slant_code(model.slants[j]),
    (a, b, _) => lies_across(a, b),
  )
  table.rule_out(
    i => drawn.length(i, scale),
    j => i32(min_length(model.lengths[j])),
    (length, least, _) => length < least,
  )
  prove every i, _ in drawn.slants {
    every j, _ in model.slants {
      if is_sole_copy(old table, drawn, model, i, j) { is_clear_copy(table, i, j) }
    }
  }

  var again = List<Size>()
  loop {
    invariant every i in again { lies_on_another(i, drawn) }
    invariant if is_perfect(old table, drawn, model) { again.is_empty() }

    var found = pair_copies(table, [], again)
    drifted = drifted_pairs(found.pairs, again, table, drawn, model)

    // In an exact copy, each stroke has its own model stroke at once, so nothing is tried again.
    prove if is_perfect(old table, drawn, model) {
      every i in 0..table.drawn_count { is_clear_copy(table, i, i) }
    }

    prove if is_perfect(old table, drawn, model) {
      is_diagonal(found.pairs, table.drawn_count) and drifted.is_empty()
    }

    if not drifted.is_empty() { found = pair_copies(table, drifted, again) }
    prove every pair in found.pairs {
      table.distance(pair.drawn, pair.model) == (old table).distance(pair.drawn, pair.model)
    }

    more = second_tracings(found.pairs, table, drawn, model)
    if more.is_empty() { return found }
    again.append(more)
  }
}

// Returns the best pairing that keeps to the rule for copies, except where strokes have `drifted`,
// and leaves out those that were drawn `again`.
simd fn pair_copies(take table: Table, drifted: [Pair], again: [Size]) -> Comparison {
  claim result.drifted == drifted and result.again == again
  claim every pair in result.pairs { result.allowed.allows(pair.drawn, pair.model) }
  claim (old table).is_pairing(result.pairs) and result.score == (old table).score_of(result.pairs)
  claim result.allowed.scale == old table.scale
  claim every i in 0..old table.drawn_count {
    every j in 0..old table.model_count {
      if result.allowed.allows(i, j) {
        (old table).allows(i, j)
          and (has_drifted(i, drifted) or is_tight((old table).at(i, j), old table, i))
      }
    }
  }

  claim every i in 0..old table.drawn_count {
    every j in 0..old table.model_count {
      if is_clear_copy(old table, i, j) and not is_exempt(i, j, drifted, again) {
        result.pairs.has(Pair { drawn: i, model: j })
      }
    }
  }

  var limits = Limits.of(table)
  limits.widen_for(drifted, table)
  table.rule_out(i => limits.drawn[i], _ => 0, (limit, _, distance) => distance > limit)

  // The first of two tracings may fit far worse than the second, and still be read as that stroke.
  // So the rest only applies to choosing the pairs.
  allowed = table
  table.rule_out(
    i => i32(again.has(i)),
    j => limits.model[j],
    (is_again, limit, distance) => (is_again == 1) | (distance > limit),
  )

  prove every i in 0..table.drawn_count {
    every j in 0..table.model_count {
      if is_clear_copy(old table, i, j) and not is_exempt(i, j, drifted, again) {
        table.allows_only(i, j)
      }
    }
  }

  Pairing { pairs, score } = table.best_pairing()
  prove every pair in pairs {
    table.distance(pair.drawn, pair.model) == (old table).distance(pair.drawn, pair.model)
  }

  Comparison { pairs, score, allowed, drifted, again }
}

pub spec fn has_drifted(i: Int, drifted: [Pair]) -> Bool {
  any pair in drifted { pair.drawn == i }
}

// Drawn stroke `i` has drifted or goes over another, or model stroke `j` is for one that drifted.
pub spec fn is_exempt(i: Size, j: Size, drifted: [Pair], again: [Size]) -> Bool {
  again.has(i) or any pair in drifted { pair.drawn == i or pair.model == j }
}

// The score is that of the pairs, and no stroke counts toward it twice.
pub spec fn Comparison.is_scored_by(self, table: Table) -> Bool {
  opaque

  table.is_pairing(@pairs) and @score == table.score_of(@pairs)
}

pub spec fn pairs_the_copies(
  found: Comparison,
  table: Table,
  drawn: Drawing,
  model: Model,
) -> Bool {
  opaque

  every i, _ in drawn.slants {
    every j, _ in model.slants {
      if is_sole_copy(table, drawn, model, i, j)
          and not is_exempt(i, j, found.drifted, found.again) {
        found.pairs.has(Pair { drawn: i, model: j })
      }
    }
  }
}

// Drawn stroke `i` lies across model stroke `j`, or is a stub of it.
pub spec fn is_unlike(table: Table, drawn: Drawing, model: Model, i: Size, j: Size) -> Bool {
  is_across(drawn.slants[i], model.slants[j])
    or is_stub(drawn.length(i, table.scale), model.lengths[j])
}

// Drawn stroke `i` lies on model stroke `j`, and isn't unlike it. Any other partner for either of
// them is unlike it, or fits far worse.
pub spec fn is_sole_copy(table: Table, drawn: Drawing, model: Model, i: Size, j: Size) -> Bool {
  opaque

  near = table.at(i, j)
  0 <= near <= 15_000
    and not is_unlike(table, drawn, model, i, j)
    and (every other, _ in model.slants {
      other == j
        or is_unlike(table, drawn, model, i, other)
        or is_far_worse(table.at(i, other), near)
    })
    and every other, _ in drawn.slants {
      other == i
        or is_unlike(table, drawn, model, other, j)
        or is_far_worse(table.at(other, j), near)
    }
}

// No stroke may be read as one that it's unlike, or be misread unless it has drifted.
pub spec fn is_fair(found: Comparison, table: Table, drawn: Drawing, model: Model) -> Bool {
  every i, _ in drawn.slants {
    every j, _ in model.slants {
      if found.allowed.allows(i, j) {
        not is_unlike(table, drawn, model, i, j)
          and (has_drifted(i, found.drifted) or not is_misread(table, drawn, model, i, j))
      }
    }
  }
}

// Drawn stroke `i` lies on some model stroke, and fits model stroke `j` far worse.
pub spec fn is_misread(table: Table, drawn: Drawing, model: Model, i: Size, j: Size) -> Bool {
  opaque

  any other, _ in model.slants {
    not is_unlike(table, drawn, model, i, other)
      and is_far_worse(table.at(i, j), table.at(i, other))
  }
}
