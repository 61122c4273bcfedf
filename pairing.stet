// Pairs drawn strokes with model strokes, given the distances between them, and scores the result.

part proofs/pairing

import graph
import ./band { Lanes, lanes }
import ./overlay { Scale, unit_scale }

// Strokes this far apart are never paired. It's about what a stroke gets for being a third of the
// character out of place.
pub const too_far: i32 = 200_000

pub const perfect_score = 1000

pub type Score = Int where 0 <= it <= perfect_score

// The distances from `band.measure`. Spare lanes are never nearer than `too_far`.
pub data Table {
  drawn_count: Size,
  model_count: Size,
  cells: List<Lanes>,
  // What the drawing was scaled by, before it was measured.
  scale: Scale = unit_scale,
}

pub data Pair { drawn: Size, model: Size }
pub data Pairing { pairs: List<Pair>, score: Score }

// Returns the pairs that give the highest score. Taking the nearest pair first wouldn't, since one
// stroke could take its neighbor's model and leave the neighbor with nothing.
pub fn Table.best_pairing(self) -> Pairing {
  claim every pair in result.pairs {
    pair.drawn < @drawn_count and pair.model < @model_count and @allows(pair.drawn, pair.model)
  }

  claim @is_full_pairing(result.pairs)
  claim every i in 0..@drawn_count {
    every j in 0..@model_count {
      if @allows_only(i, j) { result.pairs.has(Pair { drawn: i, model: j }) }
    }
  }

  claim result.score == @score_of(result.pairs)

  choices = @undisputed_choices() else @best_choices()
  var pairs = List<Pair>(), closeness = 0
  pairs.reserve(min(@drawn_count, @model_count))
  for drawn, choice in choices {
    invariant closeness == @closeness_of(pairs)
    invariant every pair in pairs {
      pair.drawn < drawn and choices[pair.drawn] is some(j) and j == pair.model
    }

    invariant every i in 0..drawn {
      if choices[i] is some(j) { pairs.has(Pair { drawn: i, model: j }) }
    }

    invariant is_one_to_one(pairs)

    model = choice else continue
    pairs.push(Pair { drawn, model })
    closeness += too_far - @at(drawn, model)
  }

  Pairing { pairs, score: score_for(closeness, @drawn_count, @model_count) }
}

// No stroke is in two pairs, and no two strokes that could be paired are both left out.
pub spec fn Table.is_full_pairing(self, pairs: [Pair]) -> Bool {
  is_one_to_one(pairs) and every i in 0..@drawn_count {
    every j in 0..@model_count {
      if @allows(i, j) {
        any pair in pairs { pair.drawn == i or pair.model == j }
      }
    }
  }
}

// These two strokes may be paired with each other, and with nothing else.
pub spec fn Table.allows_only(self, drawn: Size, model: Size) -> Bool {
  opaque

  (every j in 0..@model_count { @allows(drawn, j) == (j == model) })
    and every i in 0..@drawn_count { @allows(i, model) == (i == drawn) }
}

pub spec fn Table.is_pairing(self, pairs: [Pair]) -> Bool {
  is_one_to_one(pairs)
    and every pair in pairs { pair.drawn < @drawn_count and pair.model < @model_count }
}

pub spec fn Table.scores_at_most(self, limit: Int) -> Bool {
  opaque

  every pairs: List<Pair> {
    if @is_pairing(pairs) { @score_of(pairs) <= limit }
  }
}

pub spec fn is_one_to_one(pairs: [Pair]) -> Bool {
  every at, pair in pairs {
    every earlier in 0..at {
      pairs[earlier].drawn != pair.drawn and pairs[earlier].model != pair.model
    }
  }
}

// Both strokes of a pair earn 1000, less a point for each 200 of their distance. The score is the
// mean over all the strokes.
pub spec fn Table.score_of(self, pairs: [Pair]) -> Int {
  @closeness_of(pairs) / (100 * max(@drawn_count + @model_count, 1))
}

pub spec fn Table.closeness_of(self, pairs: [Pair]) -> Int {
  pairs.sum(pair => 200_000 - @distance(pair.drawn, pair.model))
}

// This is `at`, with a value for strokes outside the table too, as a sum in a claim needs.
pub spec fn Table.distance(self, drawn: Int, model: Int) -> Int {
  opaque

  cell = @cells.get(drawn / 16 * @model_count + model) else return 200_000
  cell.get(drawn % 16) else 200_000
}

// Returns each drawn stroke's nearest model stroke, unless there's a tie or two want the same one.
// No other pairing is then as good.
simd fn Table.undisputed_choices(self) -> List<u32?>? {
  claim if result is some(found) {
    found.size == @drawn_count and @is_settled(found, found.size)
  }

  var choices = List<u32?>.filled(@drawn_count, none), is_taken = List.filled(@model_count, false)
  for band in 0..@band_count() {
    invariant @is_settled(choices, band * lanes) and marks_taken(is_taken, choices)

    Choices { distances, models } = @choices(band)
    var ties = [i32(0); lanes]
    for cell in @band(band) {
      for lane in 0..lanes { ties[lane] += i32(cell[lane] == distances[lane]) }
    }

    for lane in 0..min(lanes, @drawn_count - band * lanes) {
      invariant @is_settled(choices, band * lanes + lane) and marks_taken(is_taken, choices)

      if distances[lane] == too_far { continue }
      if ties[lane] > 1 or is_taken[models[lane]] { return none }
      is_taken[models[lane]] = true
      choices[band * lanes + lane] = models[lane]
    }
  }

  choices
}

fn Table.best_choices(self) -> List<u32?> {
  claim result.size == @drawn_count and @is_settled(result, result.size)

  // A pair that's too far apart costs the same as leaving both of its strokes unpaired.
  var costs = List<u32>()
  costs.reserve(@drawn_count * @model_count)
  for drawn in 0..@drawn_count {
    for cell in @band(drawn / lanes) { costs.push(u32(min(cell[drawn % lanes], too_far))) }
  }

  var choices = graph.min_cost_assignment(@drawn_count, @model_count, costs)
  for drawn, edit choice in choices {
    if choice is some(model) and not @allows(drawn, model) { choice = none }
  }

  // The solver claims nothing about its answer, so what the proofs need of it is checked.
  if not @check_settled(choices) { panic("a cheapest assignment leaves no pair to add") }
  choices
}

fn Table.check_settled(self, choices: [u32?]) -> Bool {
  claim if result { @is_settled(choices, choices.size) }

  var is_taken = List.filled(@model_count, false)
  for drawn, choice in choices {
    invariant @are_allowed(choices[..drawn]) and marks_taken(is_taken, choices[..drawn])

    model = choice else continue
    if is_taken[model] or not @allows(drawn, model) { return false }
    is_taken[model] = true
  }

  for drawn, choice in choices {
    invariant @leaves_no_pair(choices, drawn)

    if choice is not none { continue }
    for model in 0..@model_count {
      if @allows(drawn, model) and not is_taken[model] { return false }
    }
  }

  true
}

// The first of the nearest model strokes to each stroke of a band, at a distance of at most
// `too_far`.
pub data Choices { distances: Lanes, models: [u32; lanes] }

pub inline fn Table.choices(self, band: Size) -> Choices {
  require band < @band_count()
  claim every lane in 0..lanes {
    @is_nearest(band * lanes + lane, result.models[lane], result.distances[lane])
  }

  Choices.of(@band(band))
}

pub spec fn Table.is_nearest(self, drawn: Size, model: Size, distance: Int) -> Bool {
  (every j in 0..@model_count { distance <= @at(drawn, j) })
    and distance <= too_far
    and (distance == too_far or (model < @model_count and @at(drawn, model) == distance))
}

inline fn Choices.of(cells: [Lanes]) -> Choices {
  claim every lane in 0..lanes {
    every cell in cells { result.distances[lane] <= cell[lane] }
  }

  claim every lane, distance in result.distances {
    model = result.models[lane]
    distance == too_far
      or (distance < too_far and model < cells.size and cells[model][lane] == distance)
  }

  Choices.by(cells, cell => cell)
}

pub inline fn Choices.by<T>(items: [T], cell_of: fn(T) -> Lanes) -> Choices {
  var distances = [too_far; lanes], models = [u32(0); lanes]
  for at, item in items {
    (cell, model) = (cell_of(item), u32(at))
    for lane in 0..lanes {
      models[lane] = if cell[lane] < distances[lane] { model } else { models[lane] }
      distances[lane] = min(distances[lane], cell[lane])
    }
  }

  Choices { distances, models }
}

// Each stroke's nearest partner, which takes far less work to find than the best pairing.
pub data Estimate {
  // The strokes that are each other's nearest.
  anchors: List<Pair>,
  // No pairing scores more than this.
  max_score: Score,
}

pub simd fn Table.estimate(self) -> Estimate {
  claim @scores_at_most(result.max_score)

  nearest_drawn = @nearest_drawn()
  var anchors = List.filled(@drawn_count, Pair { drawn: 0, model: 0 }), count: Size = 0
  var drawn_closeness = 0
  spec var nearest_model = List<Int>()
  for band in 0..@band_count() {
    invariant nearest_model.size == min(band * lanes, @drawn_count)
    invariant @are_below_rows(nearest_model) and drawn_closeness == shortfall(nearest_model)

    Choices { distances, models } = @choices(band)
    for lane in 0..min(lanes, @drawn_count - band * lanes) {
      invariant nearest_model.size == band * lanes + lane
      invariant @are_below_rows(nearest_model) and drawn_closeness == shortfall(nearest_model)

      (nearest, model) = (distances[lane], models[lane])
      spec nearest_model.push(nearest)
      drawn_closeness += too_far - nearest
      anchors[count] = Pair { drawn: band * lanes + lane, model }
      if nearest < too_far { count += Int(nearest == nearest_drawn[model]) }
    }
  }

  anchors.truncate(count)
  model_closeness = nearest_drawn.sum(distance => Int(too_far - distance))
  closeness = min(drawn_closeness, model_closeness)
  spec columns = nearest_drawn.map(distance => Int(distance))
  prove model_closeness == shortfall(columns)
  proof no_pairing_beats_the_nearest(self, nearest_model, columns)
  Estimate { anchors, max_score: score_for(closeness, @drawn_count, @model_count) }
}

// Returns the distance from each model stroke to the nearest drawn one, or at most `too_far`.
pub simd fn Table.nearest_drawn(self) -> List<i32> {
  claim result.size == @model_count
  claim every j, least in result { @is_below_column(least, j, @drawn_count) }

  var nearest = List.filled(@model_count, too_far)
  for band in 0..@band_count() {
    for model, cell in @band(band) {
      invariant every j, least in nearest {
        @is_below_column(least, j, if j < model { (band + 1) * lanes } else { band * lanes })
      }

      // A cell is this band's part of the model stroke's column.
      prove every i in band * lanes..(band + 1) * lanes { @at(i, model) == cell[i % lanes] }
      var least = nearest[model]
      for lane in 0..lanes {
        invariant least <= nearest[model] and every done in 0..lane { least <= cell[done] }

        least = min(least, cell[lane])
      }

      nearest[model] = least
    }
  }

  nearest
}

// Returns the most that characters with these numbers of strokes could score.
pub fn max_score(drawn_count: Size, model_count: Size) -> Score {
  score_for(min(drawn_count, model_count) * Int(too_far), drawn_count, model_count)
}

// Returns the least that the pairs' distances must fall short of `too_far` by, in all, for a score.
pub fn min_closeness(score: Int, drawn_count: Size, model_count: Size) -> Int {
  score * (drawn_count + model_count) * (Int(too_far) / (2 * perfect_score))
}

// Rules out each pair that `is_barred`, given the drawn stroke's key, the model stroke's, and
// their distance.
pub inline fn Table.rule_out<Key: Plain>(
  edit self,
  drawn_key: pure fn(Size) -> Key,
  model_key: pure fn(Size) -> Key,
  is_barred: pure fn(Key, Key, i32) -> Bool,
) {
  claim @drawn_count == old @drawn_count and @model_count == old @model_count
  claim every i in 0..@drawn_count {
    every j in 0..@model_count {
      was = (old self).at(i, j)
      @at(i, j) == if is_barred(drawn_key(i), model_key(j), was) { too_far } else { was }
    }
  }

  for band in 0..@band_count() {
    invariant every k in band * @model_count..@cells.size { @cells[k] == (old @cells)[k] }
    invariant every i in 0..min(band * lanes, @drawn_count) {
      every j in 0..@model_count {
        was = (old self).at(i, j)
        @at(i, j) == if is_barred(drawn_key(i), model_key(j), was) { too_far } else { was }
      }
    }

    var keys = [drawn_key(band * lanes); lanes]
    for lane in 1..min(lanes, @drawn_count - band * lanes) {
      invariant every done in 0..lane { identical(keys[done], drawn_key(band * lanes + done)) }

      keys[lane] = drawn_key(band * lanes + lane)
    }

    rule_out_band(
      edit @cells[band * @model_count..(band + 1) * @model_count],
      keys,
      model_key,
      is_barred,
    )
  }
}

inline fn rule_out_band<Key: Plain>(
  edit cells: [Lanes],
  keys: [Key; lanes],
  model_key: pure fn(Size) -> Key,
  is_barred: pure fn(Key, Key, i32) -> Bool,
) {
  claim every j, was in old cells {
    every lane in 0..lanes {
      cells[j][lane]
        == if is_barred(keys[lane], model_key(j), was[lane]) { too_far } else { was[lane] }
    }
  }

  for model, edit cell in cells {
    key = model_key(model)
    cell = ruled_out(cell, keys, key, is_barred)
  }
}

inline fn ruled_out<Key: Plain>(
  cell: Lanes,
  keys: [Key; lanes],
  key: Key,
  is_barred: pure fn(Key, Key, i32) -> Bool,
) -> Lanes {
  claim every lane in 0..lanes {
    result[lane] == if is_barred(keys[lane], key, cell[lane]) { too_far } else { cell[lane] }
  }

  var out = [i32(0); lanes]
  for lane in 0..lanes {
    out[lane] = if is_barred(keys[lane], key, cell[lane]) { too_far } else { cell[lane] }
  }

  out
}

pub fn Table.allows(self, drawn: Size, model: Size) -> Bool { @at(drawn, model) < too_far }

pub fn Table.at(self, drawn: Size, model: Size) -> i32 {
  claim result == @distance(drawn, model)

  @cells[drawn / lanes * @model_count + model][drawn % lanes]
}

pub fn Table.band_count(self) -> Size { @drawn_count.ceil_div(lanes) }

pub fn Table.band(self, band: Size) -> [Lanes] {
  @cells[band * @model_count..(band + 1) * @model_count]
}

// The score is the mean over the strokes of both characters. A stroke earns everything if it lies
// on its partner, and nothing if it has none.
fn score_for(closeness: Int, drawn_count: Size, model_count: Size) -> Score {
  claim result == closeness / (100 * max(drawn_count + model_count, 1))

  if closeness == 0 { return 0 }
  2 * closeness * perfect_score / (Int(too_far) * (drawn_count + model_count))
}
