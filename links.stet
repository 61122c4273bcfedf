// Turns the pairs that were scored into links between the strokes as they were really drawn.

part of strokecoach

// A stroke is only called reversed if it's this much closer to its model when it's turned, so a tap
// or a very short stroke, which has no real direction, never is.
const min_reversal_gain = 80_000

fn Attempt.feedback(self, model: Character, comparison: Comparison) -> Feedback {
  proved require can_link(self, model, comparison)
  claim result.accounts_for(@origins.size, model.origins.size)
  claim is_in_order_without(result.partners, result.out_of_order)
  claim if is_in_order_without(result.partners, []) { result.out_of_order.size == 0 }
  claim reports(result, comparison.pairs, self, model)
  claim (result.missing.size + result.extra.size > 0)
    == (comparison.pairs.size < max(@origins.size, model.origins.size))
  claim names_the_flaws(result, comparison.allowed.scale, self, model)
  claim if are_separate(comparison.pairs, @shape, model.shape, comparison.allowed.scale) {
    reads_each_once(result, comparison.allowed.scale, self, model)
  }

  claim every i, stroke in @origins {
    every j, proper in model.origins {
      if result.partners[stroke.index] == proper.index { comparison.allowed.allows(i, j) }
    }
  }

  pairs = first_tracings(comparison.pairs, comparison.allowed, @origins, @shape, model.shape)
  links = @links(model, pairs, comparison)
  proof links_stand_for_the_pairs(links, pairs, self, model, comparison)
  faults = feedback_for(links, @origins.size)
  prove every at, each in links {
    if each is some(made) { faults.partners[made.drawn] == at }
  }

  prove (faults.missing.size + faults.extra.size > 0)
      == (comparison.pairs.size < max(@origins.size, model.origins.size)) by {
    unpaired_strokes_are_reported(faults, comparison, self, model)
  }

  faults
}

// Brings order and direction back. Returns a link for each model stroke, in the teacher's order.
fn Attempt.links(self, model: Character, pairs: [Pair], comparison: Comparison) -> List<Link?> {
  proved require is_one_to_one(pairs)
  claim are_links_of(result, pairs, self, model, comparison)

  var links = List<Link?>.filled(model.origins.size, none)
  for done, pair in pairs {
    invariant are_links_of(links, pairs[..done], self, model, comparison)

    (i, j) = (pair.drawn, pair.model)
    links[model.origins[j].index] = Link {
      drawn: @origins[i].index,
      is_reversed: @is_reversed(i, model, j),
      is_ring: @forms[i].is_ring,
      flaw: @flaw(i, model, j, comparison),
    }
  }

  links
}

simd fn Attempt.is_reversed(self, i: Size, model: Character, j: Size) -> Bool {
  claim result == @goes_backward(i, model, j)

  // The gain is of turning the arranged stroke, and the pen may have gone the other way.
  (stroke, proper) = (@shape.traces[i], model.shape.strokes[j].trace())
  gain = distance(stroke, proper) - distance(turned(stroke), proper)
  is_same_way = @origins[i].is_turned == model.origins[j].is_turned
  proof turning_reads_backward(stroke, proper)
  (if is_same_way { gain } else { -gain }) >= min_reversal_gain
}

// With strokes missing or extra, lining up can go so wrong that an exact copy seems to have a flaw.
fn Attempt.flaw(self, i: Size, model: Character, j: Size, comparison: Comparison) -> Flaw? {
  claim @is_listed_flaw(result, i, model, j, comparison)

  length = @shape.length(i, comparison.allowed.scale)
  flaw = try flaw_of(length, @forms[i].bend, model.shape.lengths[j], model.forms[j].bend)
  has_unpaired = comparison.pairs.size < max(@forms.size, model.forms.size)
  if has_unpaired and @is_excused(i, model) { none } else { flaw }
}

fn Attempt.is_excused(self, i: Size, model: Character) -> Bool {
  max(@forms.size, model.forms.size) <= max_plausible_strokes
    and could_be_exact(@forms[i], @forms, model.forms)
}

// The feedback is about these pairs. A model stroke is missing exactly if it's in none of them.
// Otherwise its partner stands for the stroke that it's paired with, and is listed as reversed
// exactly if it goes backward.
spec fn reports(faults: Feedback, pairs: [Pair], drawn: Attempt, model: Character) -> Bool {
  opaque

  faults.partners.size == drawn.origins.size
    and (every j, proper in model.origins {
      faults.missing.has(proper.index) == every pair in pairs { pair.model != j }
    })
    and (every i, stroke in drawn.origins {
      every j, proper in model.origins {
        if faults.partners[stroke.index] == proper.index {
          drawn.stands_for(i, j, pairs)
            and faults.reversed.has(stroke.index) == drawn.goes_backward(i, model, j)
        }
      }
    })
    and every stroke in faults.reversed {
      stroke < faults.partners.size and faults.partners[stroke] is not none
    }
}

// Stroke `i` is paired with model stroke `j`, or is an earlier, unpaired tracing of the one that
// is.
spec fn Attempt.stands_for(self, i: Int, j: Int, pairs: [Pair]) -> Bool {
  opaque

  any pair in pairs {
    pair.model == j
      and (pair.drawn == i
        or (is_earlier_tracing(i, pair.drawn, @origins, @shape)
          and every other in pairs { other.drawn != i }))
  }
}

// Stroke `i` is read as model stroke `j`, or is extra because an earlier tracing of it is.
spec fn Attempt.keeps_its_model(
  self,
  i: Size,
  model: Character,
  j: Size,
  faults: Feedback,
) -> Bool {
  opaque

  if i >= @origins.size or j >= model.origins.size or faults.partners.size != @origins.size {
    return false
  }

  (partner, proper) = (faults.partners[@origins[i].index], model.origins[j].index)
  partner == proper
    or (partner is none and any first, stroke in @origins {
      is_earlier_tracing(first, i, @origins, @shape) and faults.partners[stroke.index] == proper
    })
}

// No two paired strokes are tracings of one.
spec fn reads_each_once(faults: Feedback, scale: Scale, drawn: Attempt, model: Character) -> Bool {
  opaque

  every a: Pair, b: Pair {
    if lists_pair(faults, a, drawn, model) and lists_pair(faults, b, drawn, model) {
      not is_gone_over(a, b, drawn.shape, model.shape, scale)
    }
  }
}

spec fn lists_pair(faults: Feedback, pair: Pair, drawn: Attempt, model: Character) -> Bool {
  drawn.origins.get(pair.drawn) is some(stroke)
    and model.origins.get(pair.model) is some(proper)
    and stroke.index < faults.partners.size
    and faults.partners[stroke.index] == proper.index
}

// As the two pens really went, stroke `i` would be clearly nearer to model stroke `j` if it were
// turned.
spec fn Attempt.goes_backward(self, i: Int, model: Character, j: Int) -> Bool {
  opaque

  if not (0 <= i < @origins.size and 0 <= j < model.origins.size) { return false }
  (stroke, proper) = (@shape.traces[i], model.shape.strokes[j].source)
  (forward, backward) = (plain_forward(stroke, proper, 32), plain_backward(stroke, proper, 32))
  if @origins[i].is_turned == model.origins[j].is_turned {
    backward + 80_000 <= forward
  } else {
    forward + 80_000 <= backward
  }
}

// Each paired stroke is given its flaw, unless strokes are missing or extra and it's excused.
spec fn names_the_flaws(faults: Feedback, scale: Scale, drawn: Attempt, model: Character) -> Bool {
  opaque

  faults.lists_its_flaws()
    and faults.partners.size == drawn.origins.size
    and every i, stroke in drawn.origins {
      every j, proper in model.origins {
        if faults.partners[stroke.index] == proper.index {
          flaw = drawn.flaw_against(i, model, j, scale)
          is_excused = flaw is not none
            and faults.missing.size + faults.extra.size > 0
            and drawn.is_excused(i, model)
          faults.flaws[stroke.index] == if is_excused { none } else { flaw }
        }
      }
    }
}

// What's wrong with stroke `i` as model stroke `j`, once the drawing is lined up at this scale.
spec fn Attempt.flaw_against(self, i: Size, model: Character, j: Size, scale: Scale) -> Flaw? {
  if i >= @forms.size or j >= model.forms.size { return none }
  plain_flaw(@shape.length(i, scale), @forms[i].bend, model.shape.lengths[j], model.forms[j].bend)
}
