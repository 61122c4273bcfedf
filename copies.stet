// Keeps a stroke that copies a model stroke from being parted from it.
//
// Any pair adds more to a score than none. So without these limits, a stroke that can't have its
// own model would take its neighbor's, and push the neighbor onto one that it hardly fits.

import ./band { lanes }
import ./pairing { Choices, Pair, Table, too_far }
import ./trace { max_lying_on_distance }

// How far each stroke of the two characters may be from its partner.
pub data Limits { drawn: List<i32>, model: List<i32> }

// A drawn stroke copies its nearest model stroke if it lies on it, or if no other is nearer to it.
// Neither may then have a partner that fits far worse.
pub simd fn Limits.of(table: Table) -> Limits {
  claim result.drawn.size == table.drawn_count and result.model.size == table.model_count
  claim every i, limit in result.drawn { is_tight(limit, table, i) }
  claim result.single_out_copies(table, table.drawn_count)

  nearest_drawn = table.nearest_drawn()
  var limits = Limits {
    drawn: List.filled(table.drawn_count, too_far),
    model: List.filled(table.model_count, too_far),
  }

  for band in 0..table.band_count() {
    invariant limits.single_out_copies(table, band * lanes)

    Choices { distances, models } = table.choices(band)
    for lane in 0..min(lanes, table.drawn_count - band * lanes) {
      invariant limits.single_out_copies(table, band * lanes + lane)

      (distance, model) = (distances[lane], models[lane])
      if distance == too_far { continue }
      if distance <= max_lying_on_distance or distance == nearest_drawn[model] {
        limits.drawn[band * lanes + lane] = limit_for(distance)
        limits.model[model] = min(limits.model[model], limit_for(distance))
      }
    }
  }

  limits
}

// Gives way just far enough to allow these pairs.
pub fn Limits.widen_for(edit self, pairs: [Pair], table: Table) {
  claim @drawn.size == old @drawn.size and @model.size == old @model.size
  claim every i, limit in old @drawn {
    @drawn[i] == limit or any pair in pairs { pair.drawn == i }
  }

  claim every j, limit in old @model {
    @model[j] == limit or any pair in pairs { pair.model == j }
  }

  for pair in pairs {
    distance = table.at(pair.drawn, pair.model)
    @drawn[pair.drawn] = max(@drawn[pair.drawn], distance)
    @model[pair.model] = max(@model[pair.model], distance)
  }
}

// Distances are squares, so this is five times as far, or about a twelfth of the character
// farther. The first holds an exact copy however crowded the character is. The second is loose
// enough that level bars keep their order when a shaky hand leaves one nearer to the next's model.
fn limit_for(distance: i32) -> i32 { min(25 * distance, 2 * (distance + max_lying_on_distance)) }

// Nothing within the limit is far worse than a model stroke that drawn stroke `i` lies on.
pub spec fn is_tight(limit: Int, table: Table, i: Size) -> Bool {
  every j in 0..table.model_count { not is_far_worse(limit, table.at(i, j)) }
}

// Each clear copy among the first `count` drawn strokes sets its own limit and its model's.
pub spec fn Limits.single_out_copies(self, table: Table, count: Int) -> Bool {
  every i, drawn_limit in @drawn {
    every j, model_limit in @model {
      if is_clear_copy(table, i, j) {
        distance = table.at(i, j)
        if i < count {
          drawn_limit == model_limit and model_limit == min(25 * distance, 2 * distance + 30_000)
        } else {
          model_limit >= min(25 * distance, 2 * distance + 30_000)
        }
      }
    }
  }
}

// Drawn stroke `i` lies on model stroke `j`, and any other partner for either fits far worse.
pub spec fn is_clear_copy(table: Table, i: Size, j: Size) -> Bool {
  opaque

  near = table.at(i, j)
  0 <= near <= 15_000
    and (every other in 0..table.model_count {
      other == j or is_far_worse(table.at(i, other), near)
    })
    and every other in 0..table.drawn_count { other == i or is_far_worse(table.at(other, j), near) }
}

pub spec fn is_far_worse(distance: Int, near: Int) -> Bool {
  near <= 15_000 and (distance > 25 * near or distance > 2 * near + 30_000)
}
