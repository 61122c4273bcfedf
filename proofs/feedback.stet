// Why no stroke is blamed when they're all in order: the best chain is then all of them.

part of feedback

// The worth of all the paired strokes from `first` on.
spec fn worth_from(partners: [Size?], first: Int) -> Int {
  decreases partners.size - first
  claim result >= 0

  if not (0 <= first < partners.size) { return 0 }
  rest = worth_from(partners, first + 1)
  model = partners[first] else return rest
  rest + partners.size + if first == model { 2 } else { 1 }
}

proof fn longest_chain_has_all(partners: [Size?], chains: [Int], most: Int, first: Int) {
  require chains.size == partners.size, 0 <= first <= partners.size
  require every at, chain in chains {
    chain == if partners[at] is none { 0 } else { worth_from(partners, at) }
  }

  require most >= 0, every chain in chains { chain <= most }
  decreases partners.size - first
  claim worth_from(partners, first) <= most
  claim every at in first..chains.size { chains[at] <= worth_from(partners, first) }

  if first < partners.size { longest_chain_has_all(partners, chains, most, first + 1) }
}
