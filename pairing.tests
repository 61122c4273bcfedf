import random

fn table_of(rows: [List<i32>]) -> Table { in_bands(rows.size, rows[0].size, rows.flatten()) }

fn in_bands(drawn_count: Size, model_count: Size, distances: [i32]) -> Table {
  var cells = List.filled(drawn_count.ceil_div(lanes) * model_count, [too_far; lanes])
  for at, distance in distances {
    (drawn, model) = (at / model_count, at % model_count)
    cells[drawn / lanes * model_count + model][drawn % lanes] = distance
  }

  Table { drawn_count, model_count, cells }
}

// Few values, so that there are many ties, and some on each side of the limit.
fn any_table(seed: u32) -> Table {
  var rng = random.new(seed)
  values: List<i32> = [0, 1, 50_000, 120_000, 199_999, 200_000, 200_001, 9_000_000]
  (drawn_count, model_count) = (rng.below(6), rng.below(6))
  distances = List.filled_by(drawn_count * model_count, _ => values[rng.below(values.size)])
  in_bands(drawn_count, model_count, distances)
}

// Tries every way to pair the drawn strokes from this one on.
fn plain_closeness(table: Table, drawn: Size, taken: List<Int>) -> Int {
  if drawn == table.drawn_count { return 0 }
  var best = plain_closeness(table, drawn + 1, taken)
  for model in 0..table.model_count {
    if taken.has(model) { continue }
    earned = 200_000 - Int(table.at(drawn, model))
    best = max(best, earned + plain_closeness(table, drawn + 1, taken + [model]))
  }

  best
}

test "the nearest pair gives way if that's better for the whole character" {
  pairing = table_of([[0, 10_000], [10_000, 900_000]]).best_pairing()
  expect pairing.pairs == [Pair { drawn: 0, model: 1 }, Pair { drawn: 1, model: 0 }]
  expect pairing.score == 950
}

test "strokes that are too far apart stay unpaired" {
  expect table_of([[199_999]]).best_pairing().pairs.size == 1
  expect table_of([[200_000]]).best_pairing() == Pairing { pairs: [], score: 0 }
}

test "a missing stroke costs the same as an extra one" {
  expect table_of([[0, 0]]).best_pairing().score == 666
  expect table_of([[0], [0]]).best_pairing().score == 666
}

test "no stroke is used twice, and no other pairing is closer" (seed: u32) {
  table = any_table(seed)
  Pairing { pairs, score } = table.best_pairing()
  expect Set.of(pairs.map(pair => pair.drawn)).size == pairs.size
  expect Set.of(pairs.map(pair => pair.model)).size == pairs.size

  best = plain_closeness(table, 0, [])
  expect pairs.sum(pair => 200_000 - Int(table.at(pair.drawn, pair.model))) == best
  expect score == best / (100 * max(table.drawn_count + table.model_count, 1))
}

fn is_accepted(choices: [u32?]) -> Bool {
  table_of([[10, 20], [30, 200_000]]).check_settled(choices)
}

test is_accepted {
  [1, 0]    => true
  [0, none] => true
  [0, 0]    => false
  [0, 1]    => false
  [1, none] => false
}

test "no pairing beats the quick limits on its score" (seed: u32) {
  table = any_table(seed)
  limit = table.estimate().max_score
  expect table.best_pairing().score <= limit <= max_score(table.drawn_count, table.model_count)
}

test "anchors are strokes that are each other's nearest" {
  table = table_of([[10, 20, 900_000], [30, 40, 900_000], [900_000, 900_000, 200_000]])
  expect table.estimate().anchors == [Pair { drawn: 0, model: 0 }]
}
