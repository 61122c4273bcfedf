// What `link` needs, and what holds of its links as it makes them.

part of strokecoach

spec fn can_link(drawn: Attempt, model: Character, comparison: Comparison) -> Bool {
  is_one_to_one(comparison.pairs) and every pair in comparison.pairs {
    pair.drawn < drawn.origins.size
      and pair.model < model.origins.size
      and comparison.readings.allows(pair.drawn, pair.model)
  }
}

spec fn links_only(readings: Table, drawn: Attempt, model: Character, links: [Link?]) -> Bool {
  links.size == model.origins.size and every i, stroke in drawn.origins {
    every j, proper in model.origins {
      if links[proper.index]?.drawn == stroke.index { readings.allows(i, j) }
    }
  }
}

spec fn links_each(pairs: [Pair], model: Character, links: [Link?]) -> Bool {
  links.size == model.origins.size and every j, proper in model.origins {
    (links[proper.index] is none) == every pair in pairs { pair.model != j }
  }
}

spec fn links_rightly(pairs: [Pair], drawn: Attempt, model: Character, links: [Link?]) -> Bool {
  links.size == model.origins.size and every i, stroke in drawn.origins {
    every j, proper in model.origins {
      if links[proper.index] is some(made) and made.drawn == stroke.index {
        drawn.stands_for(i, j, pairs) and made.is_reversed == drawn.goes_backward(i, model, j)
      }
    }
  }
}

spec fn links_once(drawn: Attempt, links: [Link?]) -> Bool {
  every at, each in links {
    if each is some(made) {
      made.drawn < drawn.origins.size
        and every earlier in 0..at { links[earlier]?.drawn != made.drawn }
    }
  }
}

spec fn is_unlinked(drawn: Attempt, at: Int, links: [Link?]) -> Bool {
  0 <= at < drawn.origins.size and every each in links { each?.drawn != drawn.origins[at].index }
}
