// Pairs drawn strokes with model strokes, given the distances between them, and scores the result.

import graph

// Strokes this far apart are never paired. It's about what a stroke gets for being a third of the
// character out of place.
pub const too_far: u32 = 200_000

pub const perfect_score = 1000

pub type Score = Int where 0 <= it <= perfect_score

// The distances from `trace.measure`, with a row for each drawn stroke.
pub data Table { drawn_count: Size, model_count: Size, distances: List<u32> }

pub data Pair { drawn: Size, model: Size }
pub data Pairing { pairs: List<Pair>, score: Score }

// Returns the pairs that give the highest score. Taking the nearest pair first wouldn't, since one
// stroke could take its neighbor's model and leave the neighbor with nothing.
pub fn Table.best_pairing(self) -> Pairing {
  claim every pair in result.pairs {
    pair.drawn < @drawn_count and pair.model < @model_count and @allows(pair.drawn, pair.model)
  }

  // A pair that's too far apart costs the same as leaving both of its strokes unpaired.
  costs = @distances.map(distance => min(distance, too_far))
  var pairs = List<Pair>(), closeness = 0
  for drawn, choice in graph.min_cost_assignment(@drawn_count, @model_count, costs) {
    model = choice else continue
    distance = @row(drawn)[model]
    if distance < too_far {
      pairs.push(Pair { drawn, model })
      closeness += too_far - distance
    }
  }

  Pairing { pairs, score: score_for(closeness, @drawn_count, @model_count) }
}

// Each stroke's nearest partner, which takes far less work to find than the best pairing.
pub data Estimate {
  // The strokes that are each other's nearest.
  anchors: List<Pair>,
  // No pairing scores more than this.
  max_score: Score,
}

pub fn Table.estimate(self) -> Estimate {
  nearest_drawn = @nearest_drawn()
  var anchors = List<Pair>(), drawn_closeness = 0
  anchors.reserve(@drawn_count)
  for drawn in 0..@drawn_count {
    var nearest = too_far, nearest_model: Size = 0
    for model, distance in @row(drawn) {
      nearest_model = if distance < nearest { model } else { nearest_model }
      nearest = min(nearest, distance)
    }

    drawn_closeness += too_far - nearest
    if nearest < too_far and nearest == nearest_drawn[nearest_model] {
      anchors.push(Pair { drawn, model: nearest_model })
    }
  }

  model_closeness = nearest_drawn.sum(distance => Int(too_far - distance))
  closeness = min(drawn_closeness, model_closeness)
  Estimate { anchors, max_score: score_for(closeness, @drawn_count, @model_count) }
}

// Returns the distance from each model stroke to the nearest drawn one, or at most `too_far`.
pub fn Table.nearest_drawn(self) -> List<u32> {
  var nearest = List.filled(@model_count, too_far)
  for drawn in 0..@drawn_count {
    for model, distance in @row(drawn) { nearest[model] = min(nearest[model], distance) }
  }

  nearest
}

// Returns the most that characters with these numbers of strokes could score.
pub fn max_score(drawn_count: Size, model_count: Size) -> Score {
  score_for(min(drawn_count, model_count) * Int(too_far), drawn_count, model_count)
}

// Rules out each pair of a drawn stroke and a model stroke that `is_barred`, given their distance.
pub fn Table.rule_out(edit self, is_barred: pure fn(Size, Size, u32) -> Bool) {
  claim @drawn_count == old @drawn_count and @model_count == old @model_count
  claim every i in 0..@drawn_count {
    every j in 0..@model_count {
      @at(i, j) == if is_barred(i, j, (old self).at(i, j)) { too_far } else { (old self).at(i, j) }
    }
  }

  for drawn in 0..@drawn_count {
    invariant every k in drawn * @model_count..@distances.size {
      @distances[k] == (old @distances)[k]
    }

    for model in 0..@model_count {
      at = drawn * @model_count + model
      if is_barred(drawn, model, @distances[at]) { @distances[at] = too_far }
    }
  }
}

pub fn Table.allows(self, drawn: Size, model: Size) -> Bool { @at(drawn, model) < too_far }

pub fn Table.at(self, drawn: Size, model: Size) -> u32 { @distances[drawn * @model_count + model] }

pub fn Table.row(self, drawn: Size) -> [u32] {
  @distances[drawn * @model_count..(drawn + 1) * @model_count]
}

// The score is the mean over the strokes of both characters. A stroke earns everything if it lies
// on its partner, and nothing if it has none.
fn score_for(closeness: Int, drawn_count: Size, model_count: Size) -> Score {
  if closeness == 0 { return 0 }
  2 * closeness * perfect_score / (Int(too_far) * (drawn_count + model_count))
}
