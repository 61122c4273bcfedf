import random
import ./demo/characters
import ./demo/learner { handwrite }
import ./generated { altered, any_odd_character, any_family }
import ./helpers { any_trace, features, squares_apart }
import ./ink { Point }
import ./layout { Place }
import ./lineup { distances }
import ./shape { compare }
import ./sketch { Sketch, sketch }
import ./trace { turned }

fn sieve_of(models: [Sketch]) -> Sieve {
  var sieve = Sieve.new()
  for model in models { sieve.add(Model.of(model), model.traces) }
  sieve
}

fn Sieve.passed(self, drawn: Drawing, min_score: Int) -> List<Int> {
  hopes = @sift(drawn, min_score, (_, _) => min_score)
  hopes.filter(hope => hope.max_score >= F32(min_score)).map(hope => Int(hope.number))
}

// Returns the models that aren't passed at the very score that they get.
fn lost(attempt: Sketch, models: [Sketch]) -> List<Int> {
  (drawn, sieve) = (Drawing.of(attempt), sieve_of(models))
  List.filled_by(models.size, at => at).filter(at => {
    score = compare(drawn, Model.of(models[at])).score
    score >= min_sifted_score and not sieve.passed(drawn, score).has(at)
  })
}

test "no look-alike is lost" (seed: u32) {
  var rng = random.new(seed)
  family = any_family(6, edit rng)
  attempt = altered(family[rng.below(family.size)], edit rng)
  expect lost(sketch(attempt), family.map(each => sketch(each))) == []
}

test "any traces are passed for themselves" (traces: Sketch, other: Sketch) {
  expect lost(traces, [other, traces]) == []
}

test "no model is lost from a full block, or the one after it" {
  var rng = random.new(1)
  sample = characters.all()[20].1
  models = List.filled_by(each(64, 65, 130), _ => sketch(handwrite(sample, 4.0, edit rng)))
  expect lost(sketch(sample), models) == []
}

test "only the look-alike of a sample is passed with it" {
  models = characters.all().map(((_, strokes)) => sketch(strokes))
  passed = sieve_of(models).passed(Drawing.of(models[24]), 900)
  expect passed.map(at => characters.all()[at].0) == ["体", "休"]
}

// A limit is nearly always well above the score, so whole characters seldom show that one step of
// the reasoning is a little off. The tests below take the steps one by one.

// What a sieve keeps of its only model, and what it makes of a drawing.
type Sifting { drawn: Drawing, model: Model, sieve: Sieve, block: Block, query: Query }

fn Sifting.of(attempt: Sketch, proper: Sketch) -> Sifting? {
  (drawn, sieve) = (Drawing.of(attempt), sieve_of([proper]))
  if not sieve.unsifted.is_empty() or attempt.traces.size > max_sifted_strokes { return none }
  (block, query) = (sieve.shelves[proper.traces.size][0], Query.of(drawn, sieve.classes))
  Sifting { drawn, model: Model.of(proper), sieve, block, query }
}

fn any_look_alikes(seed: u32) -> (Sketch, Sketch) {
  var rng = random.new(seed)
  if rng.chance(0.5) {
    character = any_odd_character(edit rng)
    return (sketch(altered(character, edit rng)), sketch(character))
  }

  // Lining up can't undo shifts of single strokes, and they leave the headings alone.
  sample = characters.all()[rng.below(32)].1
  shifted = sample.map(stroke => {
    (dx, dy) = (i32(rng.below(25)), i32(rng.below(25)))
    stroke.map(p => Point { x: p.x + dx, y: p.y + dy })
  })

  (sketch(shifted), sketch(sample))
}

// These two are the lookups for drawn stroke `i` and model stroke `j`, as distances.
fn Sifting.heading(self, i: Int, j: Int) -> F64 {
  (tables, codes) = (@query.tables[i], @block.codes[j])
  1250.0 * F64(min(Int(tables.course[codes.course[0]]) + tables.bend[codes.bend[0]], 255)) / 1.5
}

fn Sifting.place(self, i: Int, j: Int) -> F64 {
  (tables, codes) = (@query.tables[i], @block.codes[j])
  1250.0 * F64(Int(tables.x[codes.x[0]]) + tables.y[codes.y[0]] + tables.reach[codes.reach[0]])
}

// The squared distance from a place to model stroke `j`'s point on the grid.
fn Sifting.gap(self, place: Place, j: Int) -> F64 {
  Place { x, y, reach } = @block.codes[j].first_place()
  (F64(x) - F64(place.x)).powi(2)
    + (F64(y) - F64(place.y)).powi(2)
    + (F64(reach) - F64(place.reach)).powi(2)
}

fn Codes.first_place(self) -> Place {
  Place {
    x: 25.0 * (F32(@x[0]) - 31.5),
    y: 25.0 * (F32(@y[0]) - 31.5),
    reach: 12.5 * F32(@reach[0]),
  }
}

test "a lookup is never more than the distance that it stands for" (seed: u32) {
  (attempt, proper) = any_look_alikes(seed)
  sifting = Sifting.of(attempt, proper) else return
  places = Layout.of(List.filled_by(attempt.traces.size, i => sifting.drawn.sums(i))).places
  for i, trace in attempt.traces {
    (forward, backward) = (features(trace), features(turned(trace)))
    for j, other in proper.traces {
      // An F32 is good to a few parts in ten million.
      expect sifting.place(i, j) <= 1.000001 * sifting.gap(places[i], j)
      if attempt.slants[i] is some(a)
          and proper.slants[j] is some(b)
          and 60 < (Int(a) - b).abs() < 120 {
        continue
      }

      headings = features(other)
      expect sifting.heading(i, j) <= F64(
        min(
          squares_apart(forward[32..], headings[32..]),
          squares_apart(backward[32..], headings[32..]),
        )
      )
    }
  }
}

// Adds up the `count` least of the distances from each row to its nearest column.
fn least_total(count: Int, rows: Int, columns: Int, distance: fn(Int, Int) -> F64) -> F64 {
  nearest = List.filled_by(rows, row => {
    var least = 255.0 * 1250.0
    for column in 0..columns { least = min(least, distance(row, column)) }
    least
  })

  var sum = 0.0
  for each in nearest.sorted_by(each => each)[..count] { sum += each }
  sum
}

// The most closeness that this many pairs could have, by the reasoning at the top of sieve.stet.
// It's worked out in F64, and allows for nothing but the grid and a half in each of 32 positions.
fn Sifting.plain_limit(self, pairs: Int) -> F64 {
  (rows, columns, count) = (@query.tables.size, @block.codes.size, F64(pairs))
  headings = least_total(pairs, rows, columns, (i, j) => @heading(i, j))
  joint = max(
    least_total(pairs, rows, columns, (i, j) => 1.5 * @heading(i, j) + @place(i, j)),
    least_total(pairs, columns, rows, (j, i) => 1.5 * @heading(i, j) + @place(i, j)),
  )

  laid_out = Layout.of(@model.strokes.map(stroke => stroke.sums))
  var snapping = 0.0
  for j, place in laid_out.places { snapping += @gap(place, j) }
  rounding = F64(laid_out.size) * snapping.sqrt() + (F64(columns) * 32.0 * 0.25).sqrt()

  (a, b) = (@query.spreads[rows - pairs], @block.spreads[columns - pairs].of(0))
  excess = max((joint - 1.5 * headings) / count - F64(max_misfit(a, b)), 0.0)
  skew = min(excess / (2.0 * F64(a.high)), F64(b.low))
  apart = min(skew * (2.0 * F64(b.low) - skew) * F64(laid_out.size).powi(2), excess / 1.5)
  200_000.0 * count - headings - max((count * apart).sqrt() - rounding, 0.0).powi(2)
}

test "the pairs that are scored are no closer than the plain limit" (seed: u32) {
  (attempt, proper) = any_look_alikes(seed)
  sifting = Sifting.of(attempt, proper) else return
  (found, table) = (compare(sifting.drawn, sifting.model), distances(sifting.drawn, sifting.model))
  if 3 * found.pairs.size < max(table.drawn_count, table.model_count) { return }
  closeness = found.pairs.sum(pair => 200_000 - Int(table.at(pair.drawn, pair.model)))
  expect F64(closeness) <= sifting.plain_limit(found.pairs.size)
}

// Returns how far the sieve's limit on the score is above the plain one, if that reaches 500.
fn margin(seed: u32) -> F64? {
  (attempt, proper) = any_look_alikes(seed)
  sifting = try Sifting.of(attempt, proper)
  (rows, columns) = (attempt.traces.size, proper.traces.size)
  var limit = 0.0
  for pairs in (rows + columns).ceil_div(4)..min(rows, columns) + 1 {
    limit = max(limit, sifting.plain_limit(pairs) / F64(100 * (rows + columns)))
  }

  if limit < 500.0 { return none }
  F64(sifting.sieve.sift(sifting.drawn, 500, (_, _) => 500).first()?.max_score else 0.0) - limit
}

test "rounding never puts the sieve's limit below the plain one" (seed: u32) {
  if margin(seed) is some(points) { expect points >= 0.0 }
}

// These don't depend on how many inputs a run tries.
test "the sieve's limit is just above the plain one, for 200 look-alikes" {
  margins = List.filled_by(200, seed => u32(seed)).filter_map(seed => margin(seed))
  expect margins.size >= 150
  for points in margins { expect 0.0 <= points <= 1.5 }
}

test "a model's spreads are rounded outward" (seed: u32) {
  (attempt, proper) = any_look_alikes(seed)
  block = Sifting.of(attempt, proper)?.block else return
  places = block.codes.map(codes => codes.first_place())
  for at, exact in spreads(places, places.size.ceil_div(3)) {
    kept = block.spreads[at].of(0)
    expect kept.shift >= exact.shift and kept.low <= exact.low
    expect kept.high >= exact.high and kept.lopsided_high >= exact.lopsided_high
  }
}

test "no model is lost for its number of strokes, up to the most that are sifted and beyond" {
  var rng = random.new(1)
  traces = List.filled_by(34, _ => any_trace(edit rng, 200))
  models =
    List.filled_by(34, at => Sketch { traces: traces[..at + 1], slants: List.filled(at + 1, none) })
  expect lost(models[each(1, 2, 11, 16, 17, 31, 32, 33) - 1], models) == []
}

test "a model with ink near the edge of the frame is passed for any drawing" {
  models = [
    sketch(characters.strokes("0,50 100,50 / 50,0 50,100")),
    sketch(characters.strokes("0,50 100,50 / 50,0 50,100 / 220,50")),
  ]
  expect sieve_of(models).passed(Drawing.of(sketch(characters.all()[20].1)), 1000) == [1]
}
