// Tells a stroke that's gone over from two strokes that are close together.

import ./drawing { Drawing, Model }
import ./ink { Origin }
import ./overlay { Scale, unit_scale }
import ./pairing { Pair, Table, is_one_to_one }
import ./trace { either_way, plain_either_way }

// Strokes count as two unless their model strokes are over this many times as far apart. A fixed
// limit would either miss a shaky second tracing, or merge the bars of a crowded character.
const max_crowding = 4

// Returns the drawn strokes that go over a paired one, if that's standing for two model strokes.
// The tracing that fits best is the one that's spared.
pub simd fn second_tracings(
  pairs: [Pair],
  table: Table,
  drawn: Drawing,
  model: Model,
) -> List<Size> {
  proved require is_one_to_one(pairs)
  claim result.is_empty() == are_separate(pairs, drawn, model, table.scale)
  claim every i in result { lies_on_another(i, drawn) }

  var kept = List<Pair>(), again = List<Size>()
  best_first = pairs.sorted_by(each => table.at(each.drawn, each.model))
  for done, pair in best_first {
    // So a pair that goes over a kept one has another drawn stroke.
    invariant every each in kept { best_first[..done].has(each) and pairs.has(each) }
    invariant are_separate(kept, drawn, model, table.scale)
    invariant if again.is_empty() {
      kept == best_first[..done]
    } else {
      not are_separate(pairs, drawn, model, table.scale)
    }

    invariant every i in again { lies_on_another(i, drawn) }

    proof no_pair_goes_over_itself(pair, drawn, model, table.scale)
    first = kept.first_where(other => goes_over(pair, other, drawn, model, table.scale)) else {
      kept.push(pair)
      continue
    }

    // Any more tracings would only take this one's place in turn.
    again.push(pair.drawn)
    prove pairs.has(first) and pairs.has(pair)
    for spare in 0..table.drawn_count {
      if goes_over(Pair { ..pair, drawn: spare }, first, drawn, model, table.scale)
          and not pairs.any(other => other.drawn == spare) {
        again.push(spare)
      }
    }
  }

  again
}

// Puts the first tracing of each paired stroke in its place. If a learner goes over a stroke again,
// the second tracing is the extra one, even if it fits the model better.
pub simd fn first_tracings(
  pairs: [Pair],
  allowed: Table,
  origins: [Origin],
  drawn: Drawing,
  model: Model,
) -> List<Pair> {
  proved require is_one_to_one(pairs) and origins.size == drawn.traces.size
  claim are_stand_ins(result, pairs, allowed, origins, drawn) and is_one_to_one(result)
  claim if are_separate(pairs, drawn, model, allowed.scale) {
    are_separate(result, drawn, model, allowed.scale)
  }

  var chosen = copy pairs
  spares = List<Size>
    .filled_by(origins.size, at => at)
    .filter(at => not pairs.any(pair => pair.drawn == at))
  for done, pair in pairs {
    invariant are_stand_ins(chosen, pairs, allowed, origins, drawn) and is_one_to_one(chosen)

    // This is why a stand-in has to be free.
    invariant if are_separate(pairs, drawn, model, allowed.scale) {
      are_separate(chosen, drawn, model, allowed.scale)
    }

    earlier = spares.filter(at => {
      origins[at].index < origins[pair.drawn].index
        and allowed.allows(at, pair.model)
        and drawn.lies_on(at, pair.drawn)
        and is_free(Pair { ..pair, drawn: at }, chosen, drawn, model, allowed.scale)
    })

    first = earlier.min_by(at => origins[at].index) else continue
    chosen[done] = Pair { ..pair, drawn: first }
    proof no_pair_goes_over_itself(chosen[done], drawn, model, allowed.scale)
  }

  chosen
}

// Returns whether a pair's drawn stroke isn't among those `chosen`, and doesn't go over any. In a
// crowded character, a stroke that lies on one may be a tracing of its neighbor.
inline fn is_free(pair: Pair, chosen: [Pair], drawn: Drawing, model: Model, scale: Scale) -> Bool {
  claim if result {
    every other in chosen {
      other.drawn != pair.drawn
        and not is_gone_over(pair, other, drawn, model, scale)
        and not is_gone_over(other, pair, drawn, model, scale)
    }
  }

  not chosen.any(other => other.drawn == pair.drawn or goes_over(pair, other, drawn, model, scale))
}

inline fn goes_over(a: Pair, b: Pair, drawn: Drawing, model: Model, scale: Scale) -> Bool {
  claim result == is_gone_over(a, b, drawn, model, scale)
  claim result == is_gone_over(b, a, drawn, model, scale)

  if not drawn.lies_on(a.drawn, b.drawn) { return false }
  apart = either_way(drawn.traces[a.drawn], drawn.traces[b.drawn])
  proper = either_way(model.strokes[a.model].trace(), model.strokes[b.model].trace())
  apart * (max_crowding * Int(scale)).pow(2) < proper * unit_scale * unit_scale
}

// The drawn strokes of two pairs lie on each other, and once they're lined up, they're under a
// quarter as far apart as their model strokes. Distances are squares.
pub spec fn is_gone_over(a: Pair, b: Pair, drawn: Drawing, model: Model, scale: Scale) -> Bool {
  opaque

  if max(a.drawn, b.drawn) >= drawn.traces.size or max(a.model, b.model) >= model.strokes.size {
    return false
  }

  apart = plain_either_way(drawn.traces[a.drawn], drawn.traces[b.drawn])
  proper = plain_either_way(model.strokes[a.model].source, model.strokes[b.model].source)
  apart <= 15_000 and 16 * apart * scale * scale < proper * 4096 * 4096
}

pub spec fn are_separate(pairs: [Pair], drawn: Drawing, model: Model, scale: Scale) -> Bool {
  every a in pairs {
    every b in pairs { not is_gone_over(a, b, drawn, model, scale) }
  }
}

// Each of the `chosen` is its pair, or has an earlier tracing that's allowed and wasn't paired.
pub spec fn are_stand_ins(
  chosen: [Pair],
  pairs: [Pair],
  allowed: Table,
  origins: [Origin],
  drawn: Drawing,
) -> Bool {
  chosen.size == pairs.size and every at, pair in chosen {
    pair == pairs[at]
      or (pair.model == pairs[at].model
        and is_earlier_tracing(pair.drawn, pairs[at].drawn, origins, drawn)
        and allowed.allows(pair.drawn, pair.model)
        and every other in pairs { other.drawn != pair.drawn })
  }
}

pub spec fn is_earlier_tracing(first: Int, second: Int, origins: [Origin], drawn: Drawing) -> Bool {
  origins.size == drawn.traces.size
    and 0 <= first < origins.size
    and 0 <= second < origins.size
    and origins[first].index < origins[second].index
    and plain_either_way(drawn.traces[first], drawn.traces[second]) <= 15_000
}

pub spec fn lies_on_another(i: Size, drawn: Drawing) -> Bool {
  i < drawn.traces.size and any other, trace in drawn.traces {
    other != i and plain_either_way(drawn.traces[i], trace) <= 15_000
  }
}

proof fn no_pair_goes_over_itself(pair: Pair, drawn: Drawing, model: Model, scale: Scale) {
  claim not is_gone_over(pair, pair, drawn, model, scale)
}
