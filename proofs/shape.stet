// Why an exact copy is paired stroke for stroke with its model, and scores 1000.

part of shape

pub proof fn an_exact_copy_is_perfect(drawn: Drawing, model: Model) {
  require is_exact_copy(drawn, model)
  claim if compare(drawn, model) returns found {
    found.score == 1000
      and (every pair in found.pairs { pair.drawn == pair.model })
      and every i, _ in drawn.traces { found.pairs.has(Pair { drawn: i, model: i }) }
  }

  if compare(drawn, model) returns found {
    table = distances(drawn, model)
    prove is_plain(table, drawn.traces, model.strokes)
    prove every i, _ in drawn.traces {
      every j, _ in drawn.traces { table.at(i, j) >= 0 and (table.at(i, j) == 0) == (i == j) }
    }

    prove every i, _ in drawn.traces { is_sole_copy(table, drawn, model, i, i) }
    prove is_perfect(table, drawn, model)
    prove every i, _ in drawn.traces { found.pairs.has(Pair { drawn: i, model: i }) }
    prove every pair in found.pairs { pair.drawn == pair.model }
    pigeonhole(range_list(0, drawn.traces.size), i => i, found.pairs.map(pair => Int(pair.drawn)))
    exact_pairs_score_1000(table, found.pairs)
  }
}

// This is the table of an exact copy.
pub spec fn is_perfect(table: Table, drawn: Drawing, model: Model) -> Bool {
  opaque

  has_same_strokes(drawn.traces, model.strokes)
    and table.scale == 4096
    and (every i, _ in drawn.traces {
      table.distance(i, i) == 0 and is_sole_copy(table, drawn, model, i, i)
    })
    and every i, _ in drawn.traces {
      every j, _ in drawn.traces { table.distance(i, j) >= 0 }
    }
}

spec fn is_diagonal(pairs: [Pair], count: Size) -> Bool {
  (every i in 0..count { pairs.has(Pair { drawn: i, model: i }) })
    and every pair in pairs { pair.drawn == pair.model }
}
