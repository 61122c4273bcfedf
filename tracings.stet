// Tells a stroke that's gone over from two strokes that are close together.

import ./drawing { Drawing, Model }
import ./overlay { Scale, unit_scale }
import ./pairing { Pair, Table, is_one_to_one }
import ./trace { either_way, max_lying_on_distance, plain_either_way }

// Strokes count as two unless their model strokes are over this many times as far apart. A fixed
// limit would either miss a shaky second tracing, or merge the bars of a crowded character.
const max_crowding = 4

// Returns the drawn strokes that go over a paired one, if that's standing for two model strokes.
// The tracing that fits best is the one that's spared.
pub simd fn second_tracings(
  pairs: [Pair],
  table: Table,
  drawn: Drawing,
  model: Model,
) -> List<Size> {
  proved require is_one_to_one(pairs)
  claim result.is_empty() == are_separate(pairs, drawn, model, table.scale)
  claim every i in result { lies_on_another(i, drawn) }

  var kept = List<Pair>(), again = List<Size>()
  best_first = pairs.sorted_by(each => table.at(each.drawn, each.model))
  prove is_one_to_one(best_first)
  for done, pair in best_first {
    // So a pair that goes over a kept one has another drawn stroke.
    invariant every each in kept { best_first[..done].has(each) and pairs.has(each) }
    invariant are_separate(kept, drawn, model, table.scale)
    invariant if again.is_empty() {
      kept == best_first[..done]
    } else {
      not are_separate(pairs, drawn, model, table.scale)
    }

    invariant every i in again { lies_on_another(i, drawn) }

    proof no_pair_goes_over_itself(pair, drawn, model, table.scale)
    first = kept.first_where(other => goes_over(pair, other, drawn, model, table.scale)) else {
      kept.push(pair)
      continue
    }

    // Any more tracings would only take this one's place in turn.
    again.push(pair.drawn)
    prove pairs.has(first) and pairs.has(pair)
    for spare in 0..table.drawn_count {
      if goes_over(Pair { ..pair, drawn: spare }, first, drawn, model, table.scale)
          and not pairs.any(other => other.drawn == spare) {
        again.push(spare)
      }
    }
  }

  again
}

pub inline fn goes_over(a: Pair, b: Pair, drawn: Drawing, model: Model, scale: Scale) -> Bool {
  claim result == is_gone_over(a, b, drawn, model, scale)
  claim result == is_gone_over(b, a, drawn, model, scale)

  apart = either_way(drawn.traces[a.drawn], drawn.traces[b.drawn])
  if apart > max_lying_on_distance { return false }
  proper = either_way(model.strokes[a.model].trace(), model.strokes[b.model].trace())
  apart * (max_crowding * Int(scale)).pow(2) < proper * unit_scale * unit_scale
}

// The drawn strokes of two pairs lie on each other, and once they're lined up, they're under a
// quarter as far apart as their model strokes. Distances are squares.
pub spec fn is_gone_over(a: Pair, b: Pair, drawn: Drawing, model: Model, scale: Scale) -> Bool {
  opaque

  if max(a.drawn, b.drawn) >= drawn.traces.size or max(a.model, b.model) >= model.strokes.size {
    return false
  }

  apart = plain_either_way(drawn.traces[a.drawn], drawn.traces[b.drawn])
  proper = plain_either_way(model.strokes[a.model].source, model.strokes[b.model].source)
  apart <= 15_000 and 16 * apart * scale * scale < proper * 4096 * 4096
}

pub spec fn are_separate(pairs: [Pair], drawn: Drawing, model: Model, scale: Scale) -> Bool {
  every a in pairs {
    every b in pairs { not is_gone_over(a, b, drawn, model, scale) }
  }
}

pub spec fn lies_on_another(i: Size, drawn: Drawing) -> Bool {
  i < drawn.traces.size and any other, trace in drawn.traces {
    other != i and plain_either_way(drawn.traces[i], trace) <= 15_000
  }
}

pub proof fn no_pair_goes_over_itself(pair: Pair, drawn: Drawing, model: Model, scale: Scale) {
  claim not is_gone_over(pair, pair, drawn, model, scale)
}
