// Decides which characters to name, from their shape scores.

import ./pairing { Score }

// Unless some character scores this much, the attempt isn't read as any.
pub const min_readable_score = 600

// A character is likely if it's within this of the best score.
pub const likely_margin = 100

// A character that's within this of the best score ties with it.
pub const tie_margin = 20

pub data Candidate { name: Text, score: Score }

pub type Reading =
  | unreadable
  | clear(Text)
  // Two or more names. A coach lists them by slips, fewest first, and then as the candidates are.
  // Each stroke that would be called reversed or out of order for a character is a slip, or two.
  | near_tie(List<Text>)

pub data Recognition {
  reading: Reading,
  // The likely characters, with the best first. Equal scores are in order of their names.
  candidates: List<Candidate>,
}

// Returns whether the attempt was read as this character, alone or in a near tie.
pub fn Reading.names(self, name: Str) -> Bool {
  match self {
    :unreadable => false
    :clear(only) => only == name
    :near_tie(names) => names.any(tied => tied == name)
  }
}

pub spec fn Reading.names_before(self, name: Text, other: Text) -> Bool {
  opaque

  self is :near_tie(names) and any later in 0..names.size {
    names[later] == other and any earlier in 0..later { names[earlier] == name }
  }
}

pub spec fn Reading.is_same_but_for_order(self, other: Reading) -> Bool {
  if self is :near_tie(names) and other is :near_tie(others) {
    is_permutation(names, others)
  } else {
    self == other
  }
}

// Only the order of a near tie's names may differ.
pub spec fn Recognition.is_same_but_for_order(self, other: Recognition) -> Bool {
  @candidates == other.candidates and @reading.is_same_but_for_order(other.reading)
}

// A near tie's names are in the candidates' order here, since slips are counted later.
pub fn rank(scored: [Candidate]) -> Recognition {
  claim (result.reading is :unreadable) == scored.all(each => each.score < 600)

  // Near ties name every character in them, and nothing else is named.
  claim if result.reading is not :unreadable {
    every each in scored {
      if is_near_best(each, scored) { result.reading.names(each.name) }
    }
  }

  claim every name: Text {
    if result.reading.names(name) {
      any each in scored { each.name == name and is_near_best(each, scored) }
    }
  }

  claim if result.reading is :near_tie(names) { names.size >= 2 }
  claim every each in result.candidates { scored.has(each) }
  claim every each in scored {
    result.candidates.has(each)
      == (result.reading is not :unreadable
        and every other in scored { other.score <= each.score + 100 })
  }

  best = scored.max_by(each => each.score)?.score else 0
  if best < min_readable_score { return Recognition { reading: :unreadable, candidates: [] } }

  candidates = scored
    .filter(each => each.score >= best - likely_margin)
    .sorted_by(each => (-each.score, each.name[..]))
  tied = candidates.filter(each => each.score >= best - tie_margin).map(each => each.name)
  Recognition {
    reading: if tied.size == 1 { :clear(tied[0]) } else { :near_tie(tied) },
    candidates,
  }
}

spec fn is_near_best(candidate: Candidate, scored: [Candidate]) -> Bool {
  every other in scored { other.score <= candidate.score + 20 }
}
