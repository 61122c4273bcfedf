// Turns the pairs that were scored into links between the strokes as they were really drawn.

part of strokecoach

// A stroke is only called reversed if it's this much closer to its model when it's turned, so a tap
// or a very short stroke, which has no real direction, never is.
const min_reversal_gain = 80_000

// Brings order and direction back. Returns a link for each model stroke, in the teacher's order.
simd fn link(drawn: Attempt, model: Character, comparison: Comparison) -> List<Link?> {
  proved require every pair in comparison.pairs {
    comparison.readings.allows(pair.drawn, pair.model)
  }

  claim result.size == model.origins.size
  claim links_only(comparison.readings, drawn, model, result)

  Comparison { pairs, readings, .. } = comparison
  var links = List<Link?>.filled(model.origins.size, none)
  var unpaired = List
    .filled_by(drawn.shape.traces.size, at => at)
    .filter(at => not pairs.any(pair => pair.drawn == at))
  for pair in pairs {
    others = unpaired.filter(at => readings.allows(at, pair.model))
    first = drawn.first_tracing(pair.drawn, others)
    unpaired.retain(at => at != first)

    // The gain is of turning the arranged stroke, and the pen may have gone the other way.
    (stroke, proper) = (drawn.shape.traces[first], model.shape.strokes[pair.model].trace())
    gain = distance(stroke, proper) - distance(turned(stroke), proper)
    is_same_way = drawn.origins[first].is_turned == model.origins[pair.model].is_turned
    links[model.origins[pair.model].index] = Link {
      drawn: drawn.origins[first].index,
      is_reversed: (if is_same_way { gain } else { -gain }) >= min_reversal_gain,
    }
  }

  links
}

spec fn links_only(readings: Table, drawn: Attempt, model: Character, links: [Link?]) -> Bool {
  links.size == model.origins.size and every i, stroke in drawn.origins {
    every j, proper in model.origins {
      if links[proper.index]?.drawn == stroke.index { readings.allows(i, j) }
    }
  }
}

// Returns the earliest of a stroke and the unpaired ones that lie on it. If a learner goes over a
// stroke again, the second tracing is the extra one, even if it fits the model better.
fn Attempt.first_tracing(self, paired: Size, unpaired: [Int]) -> Size {
  claim result == paired or unpaired.has(result)

  var first = paired
  for other in unpaired {
    (a, b) = (@shape.traces[other], @shape.traces[paired])
    is_on_it = min(distance(a, b), distance(turned(a), b)) <= max_overlap_distance
    if is_on_it and @origins[other].index < @origins[first].index { first = other }
  }

  first
}
