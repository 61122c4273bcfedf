// Why an exact copy isn't moved: as it lies, it could score 1000.

part of lineup

proof fn a_copy_could_score_1000(table: Table, drawn: [Trace], model: [Folded], limit: Int) {
  require has_same_strokes(drawn, model), is_plain(table, drawn, model), table.scores_at_most(limit)
  claim limit >= 1000

  pairs = diagonal(table.drawn_count)
  prove every i, trace in drawn { table.at(i, i) == 0 } by {
    only_a_repeat_is_at_no_distance(trace, trace)
  }

  exact_pairs_score_1000(table, pairs)
}

spec fn diagonal(count: Size) -> List<Pair> {
  claim result.size == count and every at, pair in result { pair.drawn == at and pair.model == at }

  if count == 0 {
    []
  } else {
    diagonal(count - 1) + [Pair { drawn: count - 1, model: count - 1 }]
  }
}

pub proof fn exact_pairs_score_1000(table: Table, pairs: [Pair]) {
  require 0 < table.drawn_count <= pairs.size, table.model_count == table.drawn_count
  require every pair in pairs { table.distance(pair.drawn, pair.model) == 0 }
  claim table.score_of(pairs) >= 1000
}
