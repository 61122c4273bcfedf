// Terms and lemmas for the proofs about pairing.

part of pairing

// Only the first `count` drawn strokes have chosen, and none of them has passed up a free model
// stroke.
spec fn Table.is_settled(self, choices: [u32?], count: Int) -> Bool {
  @are_allowed(choices)
    and @leaves_no_pair(choices, count)
    and every i, choice in choices { i < count or choice is none }
}

spec fn Table.are_allowed(self, choices: [u32?]) -> Bool {
  every i, choice in choices {
    if choice is some(j) {
      j < @model_count and @allows(i, j) and every earlier in 0..i { choices[earlier] != choice }
    }
  }
}

spec fn Table.leaves_no_pair(self, choices: [u32?], count: Int) -> Bool {
  every i, choice in choices {
    every j in 0..@model_count {
      if i < count and choice is none and @allows(i, j) { is_chosen(j, choices) }
    }
  }
}

spec fn is_chosen(model: Int, choices: [u32?]) -> Bool {
  any choice in choices { choice is some(j) and j == model }
}

spec fn marks_taken(is_taken: [Bool], choices: [u32?]) -> Bool {
  every j, mark in is_taken { mark == is_chosen(j, choices) }
}
