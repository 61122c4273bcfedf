// Terms and lemmas for the proofs about pairing.

part of pairing

// Only the first `count` drawn strokes have chosen, and none of them has passed up a free model
// stroke.
spec fn Table.is_settled(self, choices: [u32?], count: Int) -> Bool {
  @are_allowed(choices)
    and @leaves_no_pair(choices, count)
    and every i, choice in choices { i < count or choice is none }
}

spec fn Table.are_allowed(self, choices: [u32?]) -> Bool {
  every i, choice in choices {
    if choice is some(j) {
      j < @model_count and @allows(i, j) and every earlier in 0..i { choices[earlier] != choice }
    }
  }
}

spec fn Table.leaves_no_pair(self, choices: [u32?], count: Int) -> Bool {
  every i, choice in choices {
    every j in 0..@model_count {
      if i < count and choice is none and @allows(i, j) { is_chosen(j, choices) }
    }
  }
}

spec fn is_chosen(model: Int, choices: [u32?]) -> Bool {
  any choice in choices { choice is some(j) and j == model }
}

spec fn marks_taken(is_taken: [Bool], choices: [u32?]) -> Bool {
  every j, mark in is_taken { mark == is_chosen(j, choices) }
}

// Item `i` is at most `too_far`, and no model stroke is nearer than that to drawn stroke `i`.
spec fn Table.are_below_rows(self, limits: [Int]) -> Bool {
  every i, least in limits {
    least <= too_far and every j in 0..@model_count { i < @drawn_count and least <= @at(i, j) }
  }
}

// The same for one model stroke, and the first `count` drawn strokes.
pub spec fn Table.is_below_column(self, least: Int, j: Size, count: Int) -> Bool {
  least <= too_far and every i in 0..min(count, @drawn_count) { least <= @at(i, j) }
}

spec fn shortfall(distances: [Int]) -> Int { distances.sum(distance => 200_000 - distance) }

// A pair's strokes are at least as far apart as each is from its nearest, and no stroke counts
// twice.
proof fn no_pairing_beats_the_nearest(table: Table, rows: [Int], columns: [Int]) {
  require rows.size == table.drawn_count, table.are_below_rows(rows)
  require columns.size == table.model_count
  require every j, least in columns { table.is_below_column(least, j, table.drawn_count) }

  spec most = min(shortfall(rows), shortfall(columns))
  claim table.scores_at_most(most / (100 * max(table.drawn_count + table.model_count, 1)))

  prove every pairs: List<Pair> {
    if table.is_pairing(pairs) { table.closeness_of(pairs) <= most }
  } by {
    closeness_is_limited(table, pairs, rows, columns)
  }
}

proof fn closeness_is_limited(table: Table, pairs: [Pair], rows: [Int], columns: [Int]) {
  require is_one_to_one(pairs),
    every least in rows { least <= too_far },
    every least in columns { least <= too_far }
  require every pair in pairs {
    pair.drawn < rows.size
      and pair.model < columns.size
      and max(rows[pair.drawn], columns[pair.model]) <= table.distance(pair.drawn, pair.model)
  }

  decreases pairs.size
  claim table.closeness_of(pairs) <= min(shortfall(rows), shortfall(columns))

  if pairs.last() is some(last) {
    closeness_is_limited(
      table,
      pairs[..pairs.size - 1],
      rows.with_item_at(last.drawn, 200_000),
      columns.with_item_at(last.model, 200_000),
    )
  }
}

// Distances aren't negative, so the numbers of strokes alone put a limit on a score.
pub proof fn no_pairing_beats_the_counts(table: Table) {
  require every i in 0..table.drawn_count {
    every j in 0..table.model_count { table.at(i, j) >= 0 }
  }

  claim if max_score(table.drawn_count, table.model_count) returns limit {
    table.scores_at_most(limit)
  }

  rows = range_list(0, table.drawn_count).map(_ => 0)
  columns = range_list(0, table.model_count).map(_ => 0)
  no_pairing_beats_the_nearest(table, rows, columns)
}
