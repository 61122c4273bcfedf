// Finds like strokes that lie side by side, and are out of place together.
//
// One of them may land on its neighbor's model stroke, and the rule for copies would hold it there.
// But how they stand to each other still shows which is which, however the drawing is lined up.

import ./band { Sums }
import ./drawing { Drawing, Model, max_plausible_strokes }
import ./overlay { Scale, unit_scale }
import ./pairing { Pair, Table, too_far }
import ./trace { Trace, either_way, max_close_distance, samples }

// Returns the pairs that would put such strokes back in their own places. `pairs` are those that
// the rule for copies gives, and `table` is from before that rule. `again` are second tracings.
pub fn drifted_pairs(
  pairs: [Pair],
  again: [Size],
  table: Table,
  drawn: Drawing,
  model: Model,
) -> List<Pair> {
  claim if are_all_nearest(pairs, table) { result.is_empty() }

  var found = List<Pair>()
  if max(table.drawn_count, table.model_count) > max_plausible_strokes { return found }

  var seating = Seating.of(pairs, table, drawn, model), runs = List<List<Pair>>()
  for i in 0..table.drawn_count {
    invariant if are_all_nearest(pairs, table) { runs.is_empty() }

    if again.has(i) { continue }
    distance = seating.distance(i)
    for held in pairs {
      if table.at(i, held.model) >= distance { continue }
      run = seating.run_from(Pair { drawn: i, model: held.model }) else continue
      if seating.gain(run) > 0 { runs.push(run) }
    }
  }

  runs.sort_by(run => -seating.gain(run))
  for run in runs {
    if not run.any(a => found.any(b => a.drawn == b.drawn or a.model == b.model)) {
      found.extend(run)
    }
  }

  found + found.flat_map(pair => seating.other_tracings(pair))
}

// Each drawn stroke is paired, and is no nearer to the partner of any other.
pub spec fn are_all_nearest(pairs: [Pair], table: Table) -> Bool {
  (every i in 0..table.drawn_count {
    any pair in pairs { pair.drawn == i }
  })
    and every pair in pairs {
      every other in pairs {
        table.distance(pair.drawn, pair.model) <= table.distance(pair.drawn, other.model)
      }
    }
}

// Each stroke's partner under the rule for copies.
type Seating {
  table: read Table,
  drawn: read Drawing,
  model: read Model,
  partners: List<Size?>,
  holders: List<Size?>,
}

fn Seating.of(pairs: [Pair], table: Table, drawn: Drawing, model: Model) -> Seating {
  claim result.table == table and result.partners.size == table.drawn_count
  claim every i, partner in result.partners {
    match partner {
      some(j) => pairs.has(Pair { drawn: i, model: j })
      none => every pair in pairs { pair.drawn != i }
    }
  }

  var partners = List<Size?>.filled(table.drawn_count, none)
  var holders = List<Size?>.filled(table.model_count, none)
  for pair in pairs {
    (partners[pair.drawn], holders[pair.model]) = (pair.model, pair.drawn)
  }

  Seating { table, drawn, model, partners, holders }
}

fn Seating.distance(self, drawn: Size) -> Int {
  if @partners[drawn] is some(model) { @table.at(drawn, model) } else { too_far }
}

fn Seating.gain(self, run: [Pair]) -> Int {
  run.sum(pair => @distance(pair.drawn) - @table.at(pair.drawn, pair.model))
}

// Makes a pair, and moves each stroke that it displaces on to the next model stroke, until one is
// free. Returns none unless all of them are in step.
fn Seating.run_from(self, first: Pair) -> List<Pair>? {
  var run: List<Pair> = [first], last = first
  while @holders[last.model] is some(drawn) and drawn != first.drawn {
    var steps = List<(Int, Pair)>()
    for model in 0..@table.model_count {
      next = Pair { drawn, model }
      if not @table.allows(drawn, model) or run.any(pair => pair.model == model) { continue }
      if misstep(last, next, @drawn, @model, @table.scale) is some(off) { steps.push((off, next)) }
    }

    last = (try steps.min_by(step => step.0)).1
    run.push(last)
  }

  run
}

// If a stroke that has drifted is gone over, any of its tracings may be the first.
fn Seating.other_tracings(self, pair: Pair) -> List<Pair> {
  List.filled_by(@partners.size, drawn => Pair { ..pair, drawn }).filter(other => {
    other != pair and @partners[other.drawn] is none and @drawn.lies_on(other.drawn, pair.drawn)
  })
}

// Returns how far out of place one drawn stroke would be if the other were moved into its own, or
// none unless the two pairs are in step. That takes like strokes, and a misstep that's close, and
// less than the gap between the drawn strokes or between the model's.
fn misstep(a: Pair, b: Pair, drawn: Drawing, model: Model, scale: Scale) -> Int? {
  (first, second) = (model.strokes[a.model], model.strokes[b.model])
  gap = Offset.between(drawn.sums(a.drawn), drawn.sums(b.drawn))
  lined_up = Offset { x: gap.x * scale / unit_scale, y: gap.y * scale / unit_scale }
  proper = Offset.between(first.sums, second.sums)
  off = Offset { x: lined_up.x - proper.x, y: lined_up.y - proper.y }.distance()
  if off > max_close_distance or off >= min(lined_up.distance(), proper.distance()) { return none }

  is_alike = are_alike(drawn.traces[a.drawn], drawn.traces[b.drawn], gap)
    and are_alike(first.trace(), second.trace(), proper)
  if is_alike { off } else { none }
}

// One would fit the other closely if it were moved across the gap between them.
simd fn are_alike(a: Trace, b: Trace, gap: Offset) -> Bool {
  either_way(a, b) - gap.distance() <= max_close_distance
}

// The way from one stroke's center to another's, times the number of samples.
type Offset { x: Int, y: Int }

fn Offset.between(from: Sums, to: Sums) -> Offset {
  Offset { x: Int(to.x) - from.x, y: Int(to.y) - from.y }
}

// Returns the distance that a stroke gets for being this far out of place.
fn Offset.distance(self) -> Int { (@x * @x + @y * @y) / samples }
