// Why the links, and the feedback that's made of them, are about the pairs that were scored.

part of strokecoach

spec fn can_link(drawn: Attempt, model: Character, comparison: Comparison) -> Bool {
  is_one_to_one(comparison.pairs) and every pair in comparison.pairs {
    pair.drawn < drawn.origins.size
      and pair.model < model.origins.size
      and comparison.allowed.allows(pair.drawn, pair.model)
  }
}

// Each pair has its link, and no other model stroke has one.
spec fn are_links_of(
  links: [Link?],
  pairs: [Pair],
  drawn: Attempt,
  model: Character,
  comparison: Comparison,
) -> Bool {
  links_each(pairs, model, links) and every pair in pairs {
    is_linked(pair, drawn, model, links)
      and links[model.origins[pair.model].index] is some(made)
      and made.is_reversed == drawn.goes_backward(pair.drawn, model, pair.model)
      and drawn.is_listed_flaw(made.flaw, pair.drawn, model, pair.model, comparison)
  }
}

spec fn links_only(allowed: Table, drawn: Attempt, model: Character, links: [Link?]) -> Bool {
  links.size == model.origins.size and every i, stroke in drawn.origins {
    every j, proper in model.origins {
      if links[proper.index]?.drawn == stroke.index { allowed.allows(i, j) }
    }
  }
}

spec fn links_each(pairs: [Pair], model: Character, links: [Link?]) -> Bool {
  links.size == model.origins.size and every j, proper in model.origins {
    (links[proper.index] is none) == every pair in pairs { pair.model != j }
  }
}

spec fn links_rightly(pairs: [Pair], drawn: Attempt, model: Character, links: [Link?]) -> Bool {
  links.size == model.origins.size and every i, stroke in drawn.origins {
    every j, proper in model.origins {
      if links[proper.index] is some(made) and made.drawn == stroke.index {
        drawn.stands_for(i, j, pairs) and made.is_reversed == drawn.goes_backward(i, model, j)
      }
    }
  }
}

spec fn links_flaws(
  comparison: Comparison,
  drawn: Attempt,
  model: Character,
  links: [Link?],
) -> Bool {
  links.size == model.origins.size and every i, stroke in drawn.origins {
    every j, proper in model.origins {
      if links[proper.index] is some(made) and made.drawn == stroke.index {
        drawn.is_listed_flaw(made.flaw, i, model, j, comparison)
      }
    }
  }
}

spec fn Attempt.is_listed_flaw(
  self,
  listed: Flaw?,
  i: Size,
  model: Character,
  j: Size,
  comparison: Comparison,
) -> Bool {
  flaw = @flaw_against(i, model, j, comparison.allowed.scale)
  has_unpaired = comparison.pairs.size < max(@forms.size, model.forms.size)
  listed == if flaw is not none and has_unpaired and @is_excused(i, model) { none } else { flaw }
}

spec fn links_once(drawn: Attempt, links: [Link?]) -> Bool {
  every at, each in links {
    if each is some(made) {
      made.drawn < drawn.origins.size
        and every earlier in 0..at { links[earlier]?.drawn != made.drawn }
    }
  }
}

spec fn links_separately(scale: Scale, drawn: Attempt, model: Character, links: [Link?]) -> Bool {
  every a: Pair, b: Pair {
    if is_linked(a, drawn, model, links) and is_linked(b, drawn, model, links) {
      not is_gone_over(a, b, drawn.shape, model.shape, scale)
    }
  }
}

spec fn is_linked(pair: Pair, drawn: Attempt, model: Character, links: [Link?]) -> Bool {
  links.size == model.origins.size
    and pair.drawn < drawn.origins.size
    and pair.model < model.origins.size
    and links[model.origins[pair.model].index]?.drawn == drawn.origins[pair.drawn].index
}

proof fn links_stand_for_the_pairs(
  links: [Link?],
  chosen: [Pair],
  drawn: Attempt,
  model: Character,
  comparison: Comparison,
) {
  spec scale = comparison.allowed.scale

  require can_link(drawn, model, comparison), is_one_to_one(chosen)
  require are_stand_ins(chosen, comparison.pairs, comparison.allowed, drawn.origins, drawn.shape)
  require are_links_of(links, chosen, drawn, model, comparison)

  claim links_only(comparison.allowed, drawn, model, links)
  claim links_each(comparison.pairs, model, links)
  claim links_rightly(comparison.pairs, drawn, model, links)
  claim links_flaws(comparison, drawn, model, links)
  claim links_once(drawn, links)
  claim if are_separate(chosen, drawn.shape, model.shape, scale) {
    links_separately(scale, drawn, model, links)
  }

  every_stroke_has_a_place(model.origins)
}

proof fn a_pair_is_reported(
  faults: Feedback,
  pairs: [Pair],
  drawn: Attempt,
  model: Character,
  pair: Pair,
) {
  require is_one_to_one(pairs),
    pairs.has(pair),
    pair.drawn < drawn.origins.size,
    pair.model < model.origins.size
  require faults.accounts_for(drawn.origins.size, model.origins.size),
    reports(faults, pairs, drawn, model)
  claim drawn.keeps_its_model(pair.drawn, model, pair.model, faults)

  every_stroke_has_a_place(drawn.origins)
  every_stroke_has_a_place(model.origins)
  (own, proper) = (drawn.origins[pair.drawn].index, model.origins[pair.model].index)
  prove every other in pairs { (other.drawn == pair.drawn) == (other.model == pair.model) }
  prove faults.partners.has(proper)
  prove any stroke in drawn.origins { faults.partners[stroke.index] == proper }

  prove every j, other in model.origins {
    if faults.partners[own] == other.index { j == pair.model }
  }
}

proof fn unpaired_strokes_are_reported(
  faults: Feedback,
  comparison: Comparison,
  drawn: Attempt,
  model: Character,
) {
  spec pairs = comparison.pairs

  require can_link(drawn, model, comparison), reports(faults, comparison.pairs, drawn, model)
  require faults.accounts_for(drawn.origins.size, model.origins.size)

  claim (faults.missing.size + faults.extra.size > 0)
    == (pairs.size < max(drawn.origins.size, model.origins.size))

  every_stroke_has_a_place(model.origins)
  pigeonhole_in_range(pairs, pair => Int(pair.model), 0, model.origins.size)
  if faults.missing.size > 0 {
    prove any proper in model.origins { proper.index == faults.missing[0] }
  } else {
    pigeonhole(range_list(0, model.origins.size), j => j, pairs.map(pair => Int(pair.model)))
    numbers = faults.partners.map(partner => Int(partner else model.origins.size))
    if faults.extra.size == 0 {
      pigeonhole_in_range(numbers, number => number, 0, model.origins.size)
    } else {
      prove numbers[faults.extra[0]] == model.origins.size
      pigeonhole(range_list(0, model.origins.size + 1), j => j, numbers)
    }
  }
}

proof fn own_pairs_have_no_faults(
  faults: Feedback,
  pairs: [Pair],
  drawn: Attempt,
  model: Character,
) {
  require drawn.origins == model.origins, is_exact_copy(drawn.shape, model.shape)
  require every pair in pairs { pair.drawn == pair.model }
  require every i, _ in drawn.origins { pairs.has(Pair { drawn: i, model: i }) }
  require faults.accounts_for(drawn.origins.size, drawn.origins.size),
    reports(faults, pairs, drawn, model)
  claim is_in_order_without(faults.partners, [])
  claim every at, partner in faults.partners { partner == at }
  claim faults.missing.size == 0 and faults.extra.size == 0 and faults.reversed.size == 0

  every_stroke_has_a_place(drawn.origins)
  prove every proper in model.origins { not faults.missing.has(proper.index) }
  prove every i, stroke in drawn.origins {
    every j, proper in model.origins {
      if faults.partners[stroke.index] == proper.index { i == j }
    }
  }

  prove every stroke in drawn.origins { faults.partners.has(stroke.index) }
  prove every stroke in drawn.origins { faults.partners[stroke.index] == stroke.index }
  prove every at, partner in faults.partners { partner == at }
  prove every i, trace in drawn.shape.traces { not drawn.goes_backward(i, model, i) } by {
    prove plain_forward(trace, trace, 32) == 0
  }

  prove every stroke in drawn.origins { not faults.reversed.has(stroke.index) }
  prove every at, _ in faults.partners {
    not faults.reversed.has(at) and not faults.missing.has(at) and not faults.extra.has(at)
  }

  has_its_first(faults.missing)
  has_its_first(faults.extra)
  has_its_first(faults.reversed)
}

proof fn own_pairs_have_no_flaws(faults: Feedback, drawn: Attempt, model: Character) {
  require drawn.origins == model.origins, drawn.forms == model.forms
  require drawn.shape.lengths == model.shape.lengths
  require every at, partner in faults.partners { partner == at }
  require names_the_flaws(faults, 4096, drawn, model)
  claim faults.misshapen.size == 0

  every_stroke_has_a_place(drawn.origins)
  prove every at, _ in faults.partners { not faults.misshapen.has(at) }
  has_its_first(faults.misshapen)
}

proof fn has_its_first(strokes: [Size]) {
  claim if strokes.size > 0 { strokes.has(strokes[0]) }
}

proof fn every_stroke_has_a_place(all: [Origin]) {
  require is_each_once(all)
  claim every index in 0..all.size {
    any origin in all { origin.index == index }
  }

  pigeonhole_in_range(all, origin => Int(origin.index), 0, all.size)
}

proof fn no_fault_means_no_flaw(faults: Feedback, scale: Scale, drawn: Attempt, model: Character) {
  claim if faults.is_faultless() and names_the_flaws(faults, scale, drawn, model) {
    every i, stroke in drawn.origins {
      every j, proper in model.origins {
        if faults.partners[stroke.index] == proper.index {
          drawn.flaw_against(i, model, j, scale) is none
        }
      }
    }
  }
}
