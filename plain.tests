// The plain version of the coach, whose answers the tuned one has to match exactly. It scores every
// model in full, and shares no code or constant with the parts that it checks. It doesn't look for
// a recut, but judges the one that the tuned coach found.

import graph
import math { tau }
import ./feedback { Feedback, Link, feedback_for }
import ./form { Bend, Flaw }
import ./ink { Point, Stroke }
import ./ranking { Candidate, Recognition, rank }
import ./recut { Cut, Join, Recut }
import ./review { Review, judge }

const samples = 16
const too_far = 200_000

// Every x, every y, and then the two parts of every heading.
pub type Trace = [Int; 64]

// An arranged stroke, with its number and direction as it was drawn.
pub data Mark {
  trace: Trace,
  slant: Int?,
  bend: Bend,
  is_ring: Bool,
  corners: (Spot, Spot),
  index: Size,
  is_turned: Bool,
}

// A row of distances for each drawn stroke.
type Table = List<List<Int>>

// A drawn stroke and a model stroke.
type Pair = (Int, Int)

pub fn recognize(models: Map<Text, List<Mark>>, attempt: [Stroke]) -> Recognition {
  drawn = marks(attempt)
  found = rank(models.map((name, model) => Candidate { name, score: compare(drawn, model).score }))
  :near_tie(names) = found.reading else return found
  slips = Map.of(names, name => (name, slip_count(drawn, models[name])))
  Recognition { ..found, reading: :near_tie(names.sorted_by(name => slips[name])) }
}

fn slip_count(drawn: [Mark], model: [Mark]) -> Int {
  faults = feedback_for(link(drawn, model, compare(drawn, model)), drawn.size)
  drawn.sum(mark => Int(faults.reversed.has(mark.index)) + Int(faults.out_of_order.has(mark.index)))
}

pub fn review_of(
  models: Map<Text, List<Mark>>,
  target: Str,
  attempt: [Stroke],
  found: Recut?,
) -> Review {
  (drawn, model) = (marks(attempt), models[target])
  comparison = compare(drawn, model)
  faults = feedback_for(link(drawn, model, comparison), attempt.size)
  recognition = recognize(models, attempt)
  is_in_doubt = faults.missing.size + faults.extra.size + faults.misshapen.size > 0
    or comparison.pairs.any(((i, j)) => comparison.allowed[i][j] > 40_000)
  recut = if found is some(offer) and is_in_doubt {
    judged(models, target, drawn, offer)
  } else {
    none
  }

  verdict = judge(target, recognition.reading, comparison.score, faults, recut is not none)
  Review { target, verdict, score: comparison.score, feedback: faults, recognition, recut }
}

// Takes an offer's strokes and where they came from, and works out the rest if it counts.
fn judged(models: Map<Text, List<Mark>>, target: Str, drawn: [Mark], offer: Recut) -> Recut? {
  (divided, model) = (marks(offer.strokes), models[target])
  comparison = compare(divided, model)
  reading = recognize(models, offer.strokes).reading
  beats_all = models.all((name, other) => {
    comparison.score > compare(drawn, other).score + if name == target { 0 } else { 20 }
  })

  if not (beats_all and reading.names(target)) { return none }
  (links, sources) = (link(divided, model, comparison), sources_of(offer, drawn.size))
  faults = feedback_for(links, divided.size)
  var made = Map<Size, List<Size>>(), kept = List<Link?>.filled(model.size, none)
  for i, mark in divided {
    (source, is_changed) = sources[mark.index]
    if is_changed {
      partner = try faults.partners[mark.index]
      j = try model.find_where(proper => proper.index == partner)
      if comparison.allowed[i][j] > 40_000 or faults.flaws[mark.index] is not none { return none }
      made.get_or_insert(source, []).push(partner)
    } else if faults.partners[mark.index] is some(partner) {
      kept[partner] = links[partner].map(each => Link { ..each, drawn: source })
    }
  }

  Recut {
    strokes: offer.strokes,
    score: comparison.score,
    reading,
    cuts: offer.cuts.map(cut => Cut { ..cut, models: made[cut.drawn].sorted() }),
    joins: offer.joins.map(join => Join { ..join, model: made[join.drawn[0]][0] }),
    feedback: Feedback {
      ..feedback_for(kept, drawn.size),
      missing: faults.missing,
      extra: faults.extra.map(at => sources[at].0),
    },
  }
}

// Returns the first drawn stroke that went into each of a recut's, and whether it was changed.
pub fn sources_of(recut: Recut, drawn_count: Size) -> List<(Size, Bool)> {
  var sources = List<(Size, Bool)>()
  for drawn in 0..drawn_count {
    if recut.cuts.first_where(each => each.drawn == drawn) is some(cut) {
      sources.grow_by(cut.models.size, (drawn, true))
    } else if recut.joins.first_where(each => each.drawn.has(drawn)) is some(join) {
      if join.drawn.min() == drawn { sources.push((drawn, true)) }
    } else {
      sources.push((drawn, false))
    }
  }

  sources
}

fn link(drawn: [Mark], model: [Mark], comparison: Comparison) -> List<Link?> {
  Comparison { pairs, allowed, scale, .. } = comparison
  var links = List<Link?>.filled(model.size, none)
  var unpaired = List.filled_by(drawn.size, at => at).filter(at => pairs.all(pair => pair.0 != at))
  may_excuse = pairs.size < max(drawn.size, model.size) <= 100
  var chosen = copy pairs
  for done, (i, j) in pairs {
    var first = i
    for other in unpaired {
      is_on_it =
        allowed[other][j] < too_far and either_way(drawn[other].trace, drawn[i].trace) <= 15_000
      if not is_on_it or drawn[other].index > drawn[first].index { continue }
      if not chosen.any(pair => is_one_stroke((other, j), pair, drawn, model, scale)) {
        first = other
      }
    }

    chosen[done] = (first, j)
    unpaired.retain(at => at != first)
    (stroke, proper) = (drawn[first].as_drawn(), model[j].as_drawn())
    gain = distance(stroke, proper) - distance(turned(stroke), proper)
    flaw = flaw_of(drawn[first], model[j], scale)
    links[model[j].index] = Link {
      drawn: drawn[first].index,
      is_reversed: gain >= 80_000,
      is_ring: drawn[first].is_ring,
      flaw: if flaw is not none and may_excuse and could_be_exact(drawn[first], drawn, model) {
        none
      } else {
        flaw
      },
    }
  }

  links
}

fn flaw_of(drawn: Mark, model: Mark, scale: Int) -> Flaw? {
  length = drawn.length() * scale / 4096
  if length <= 76 { return none }
  if length > 3 * model.length() { return :too_long }
  if drawn.bend == :straight and model.bend == :bent { return :too_straight }
  if drawn.bend == :bent and model.bend == :straight { :too_bent } else { none }
}

fn could_be_exact(stroke: Mark, drawn: [Mark], model: [Mark]) -> Bool {
  model.filter(proper => lands(stroke, proper, stroke, proper, 32.0)).any(proper => {
    2 * drawn.count(other => model.any(its => lands(other, its, stroke, proper, 4.0))) >= drawn.size
  })
}

// Laying `from` over `to` puts `drawn` on `model`, to within one of this many `parts` of its
// length.
fn lands(drawn: Mark, model: Mark, from: Mark, to: Mark, parts: F64) -> Bool {
  scale = (to.diagonal().square() / from.diagonal().square()).sqrt()
  shift = to.middle().minus(from.middle().times(scale))
  ends = [(drawn.corners.0, model.corners.0), (drawn.corners.1, model.corners.1)]
  drawn.bend == model.bend and ends.all(((corner, proper)) => {
    off = corner.times(scale).plus(shift).minus(proper)
    max(off.x.abs(), off.y.abs()) * parts < model.diagonal().square().sqrt()
  })
}

fn Mark.diagonal(self) -> Spot { @corners.1.minus(@corners.0) }
fn Mark.middle(self) -> Spot { @corners.0.toward(@corners.1, 0.5) }

fn Mark.as_drawn(self) -> Trace {
  if @is_turned { turned(@trace) } else { @trace }
}

fn Mark.length(self) -> Int {
  (xs, ys) = (@trace[..16].sorted(), @trace[16..32].sorted())
  ((xs[15] - xs[0]).pow(2) + (ys[15] - ys[0]).pow(2)).isqrt()
}

pub data Comparison { pairs: List<(Int, Int)>, score: Int, allowed: List<List<Int>>, scale: Int }

pub fn compare(drawn: [Mark], model: [Mark]) -> Comparison {
  fit = line_up(drawn, model)
  var table = copy fit.table
  rule_out(edit table, (i, j, _) => {
    drawn[i].slant is some(a) and model[j].slant is some(b) and 60 < (a - b).abs() < 120
  })

  lengths = drawn.map(mark => mark.length() * fit.scale / 4096)
  model_lengths = model.map(mark => mark.length())
  rule_out(edit table, (i, j, _) => model_lengths[j] > 76 and 4 * lengths[i] < model_lengths[j])

  var drawn_limits = List.filled(drawn.size, too_far)
  var model_limits = List.filled(model.size, too_far)
  for i, row in table {
    j = row.find_min_by(each => each) else continue
    if row[j] <= 15_000 or row[j] == nearest_to(table, j) {
      drawn_limits[i] = min(25 * row[j], 2 * row[j] + 30_000)
      model_limits[j] = min(model_limits[j], drawn_limits[i])
    }
  }

  var again = List<Int>()
  loop {
    held = pair_within(drawn_limits, model_limits, again, table, fit.scale).pairs
    var wide_drawn = copy drawn_limits, wide_model = copy model_limits
    for (i, j) in drifted(held, again, table, drawn, model, fit.scale) {
      wide_drawn[i] = max(wide_drawn[i], table[i][j])
      wide_model[j] = max(wide_model[j], table[i][j])
    }

    found = pair_within(wide_drawn, wide_model, again, table, fit.scale)
    more = second_tracings(found.pairs, table, drawn, model, fit.scale)
    if more.is_empty() { return found }
    again.append(more)
  }
}

fn pair_within(
  drawn_limits: [Int],
  model_limits: [Int],
  again: [Int],
  take table: Table,
  scale: Int,
) -> Comparison {
  rule_out(edit table, (i, _, each) => each > drawn_limits[i])
  allowed = table
  rule_out(edit table, (i, j, each) => each > model_limits[j] or again.has(i))

  costs = table.flatten().map(each => u32(min(each, too_far)))
  var pairs = List<Pair>()
  for i, choice in graph.min_cost_assignment(table.size, model_limits.size, costs) {
    if choice is some(j) and table[i][j] < too_far { pairs.push((i, Int(j))) }
  }

  closeness = pairs.sum(((i, j)) => too_far - table[i][j])
  Comparison { pairs, score: score_for(closeness, table.size + model_limits.size), allowed, scale }
}

fn drifted(
  held: [Pair],
  again: [Int],
  table: Table,
  drawn: [Mark],
  model: [Mark],
  scale: Int,
) -> List<Pair> {
  var now = List.filled(drawn.size, too_far), runs = List<(Int, List<Pair>)>()
  for (i, j) in held { now[i] = table[i][j] }
  for first in 0..drawn.size {
    for (_, wanted) in held {
      if again.has(first) or table[first][wanted] >= now[first] { continue }
      run = completed([(first, wanted)], held, table, drawn, model, scale) else continue
      runs.push((run.sum(((i, j)) => table[i][j] - now[i]), run))
    }
  }

  var found = List<Pair>()
  for (loss, run) in runs.sorted_by(each => each.0) {
    if loss < 0 and run.all(a => found.all(b => a.0 != b.0 and a.1 != b.1)) { found.extend(run) }
  }

  found.flat_map(((i, j)) => {
    List.filled_by(drawn.size, other => (other, j)).filter(((other, _)) => {
      other == i
        or (now[other] == too_far and either_way(drawn[other].trace, drawn[i].trace) <= 15_000)
    })
  })
}

fn completed(
  run: [Pair],
  held: [Pair],
  table: Table,
  drawn: [Mark],
  model: [Mark],
  scale: Int,
) -> List<Pair>? {
  (i, j) = run[run.size - 1]
  next = held.first_where(pair => pair.1 == j and pair.0 != run[0].0)?.0 else return run
  steps = List.filled_by(model.size, k => k).filter_map(k => {
    if table[next][k] >= too_far or run.any(pair => pair.1 == k) { return none }
    (x, y) = try way_if_alike(drawn[i], drawn[next])
    (proper_x, proper_y) = try way_if_alike(model[j], model[k])
    (right, down) = (x * scale / 4096, y * scale / 4096)
    off = shift(right - proper_x, down - proper_y)
    if off <= 40_000 and off < shift(right, down) and off < shift(proper_x, proper_y) {
      some((off, k))
    } else {
      none
    }
  })

  completed(run + [(next, (try steps.min()).1)], held, table, drawn, model, scale)
}

// The way from one center to the other, in sixteenths.
fn way_if_alike(a: Mark, b: Mark) -> (Int, Int)? {
  (x, y) = (total([b.trace], 0) - total([a.trace], 0), total([b.trace], 16) - total([a.trace], 16))
  if either_way(a.trace, b.trace) - shift(x, y) <= 40_000 { (x, y) } else { none }
}

fn shift(x: Int, y: Int) -> Int { (x * x + y * y) / 16 }

fn second_tracings(
  pairs: [Pair],
  table: Table,
  drawn: [Mark],
  model: [Mark],
  scale: Int,
) -> List<Int> {
  best_first = pairs.sorted_by(((i, j)) => table[i][j])
  var again = List<Int>()
  for at, (i, j) in best_first {
    first = best_first[..at].first_where(other => {
      not again.has(other.0) and is_one_stroke((i, j), other, drawn, model, scale)
    }) else continue

    for other in 0..drawn.size {
      is_free = other == i or pairs.all(pair => pair.0 != other)
      if is_free and is_one_stroke((other, j), first, drawn, model, scale) { again.push(other) }
    }
  }

  again
}

fn is_one_stroke(a: Pair, b: Pair, drawn: [Mark], model: [Mark], scale: Int) -> Bool {
  apart = either_way(drawn[a.0].trace, drawn[b.0].trace)
  apart <= 15_000
    and 16 * apart * scale * scale < either_way(model[a.1].trace, model[b.1].trace) * 4096 * 4096
}

fn rule_out(edit table: Table, is_barred: fn(Int, Int, Int) -> Bool) {
  for i, edit row in table {
    for j, edit each in row {
      if is_barred(i, j, each) { each = too_far }
    }
  }
}

fn nearest_to(table: Table, j: Int) -> Int {
  var nearest = too_far
  for row in table { nearest = min(nearest, row[j]) }
  nearest
}

fn score_for(closeness: Int, stroke_count: Int) -> Int { closeness / (100 * max(stroke_count, 1)) }

// The distances, and what the drawing was scaled by, in 4096ths.
type Fit { table: Table, scale: Int }

fn line_up(drawn_marks: [Mark], model_marks: [Mark]) -> Fit {
  (drawn, model) = (drawn_marks.map(mark => mark.trace), model_marks.map(mark => mark.trace))
  var best = Fit { table: measure(drawn, model), scale: 4096 }
  var tries: List<List<(Int, Int)>> = [anchors_of(best.table)]
  for guess in guesses(drawn_marks, model_marks) { tries.push([guess]) }
  for pairs in tries {
    if pairs.is_empty() { continue }
    fit = lay_over(drawn, model, pairs.map(pair => drawn[pair.0]), pairs.map(pair => model[pair.1]))
    if estimate(fit.table, model.size) > estimate(best.table, model.size) { best = take fit }
  }

  if drawn.size != model.size or model.size < 3 { return best }
  fit = lay_over(drawn, model, all_but_longest(drawn_marks), all_but_longest(model_marks))
  (score, exact) = (estimate(fit.table, model.size), 1000 * (model.size - 1) / model.size)
  is_news = anchors_of(fit.table).any(pair => not anchors_of(best.table).has(pair))
  if is_news and exact - 5 < score <= exact and score > estimate(best.table, model.size) {
    fit
  } else {
    best
  }
}

fn anchors_of(table: Table) -> List<Pair> {
  var anchors = List<Pair>()
  for i, row in table {
    j = row.find_min_by(each => each) else continue
    if row[j] < too_far and row[j] == nearest_to(table, j) { anchors.push((i, j)) }
  }

  anchors
}

fn all_but_longest(take character: List<Mark>) -> List<Trace> {
  _ = character.remove(character.find_max_by(mark => mark.length()) else return [])
  character.map(mark => mark.trace)
}

fn guesses(drawn: [Mark], model: [Mark]) -> List<(Int, Int)> {
  if drawn.size == model.size or drawn.size > 100 or model.size > 100 { return [] }
  if drawn.size > model.size { return guesses(model, drawn).map(((j, i)) => (i, j)) }
  i = drawn.find_max_by(mark => mark.length()) else return []
  List.filled_by(model.size, j => (i, j)).filter(((_, j)) => {
    not (drawn[i].slant is some(a) and model[j].slant is some(b) and 30 < (a - b).abs() < 150)
  })
}

fn estimate(table: Table, model_count: Size) -> Int {
  by_drawn = table.sum(row => too_far - min(row.min() else too_far, too_far))
  by_model = List.filled_by(model_count, j => too_far - nearest_to(table, j)).sum()
  score_for(min(by_drawn, by_model), table.size + model_count)
}

fn lay_over(take drawn: List<Trace>, model: [Trace], from: [Trace], to: [Trace]) -> Fit {
  ratio = if variance(from) > 0.0 { (variance(to) / variance(from)).sqrt() } else { 1.0 }
  scale = (ratio * 4096.0).to_int_clamped(1024, 16_384)
  for row in [0, 16] {
    (start, end) = (total(from, row) / (samples * from.size), total(to, row) / (samples * to.size))
    for edit trace in drawn {
      for k in row..row + samples {
        trace[k] = ((((trace[k] - start) * scale) >> 12) + end).clamp(-1023, 1023)
      }
    }
  }

  Fit { table: measure(drawn, model), scale }
}

fn total(traces: [Trace], row: Int) -> Int { traces.sum(trace => trace[row..row + samples].sum()) }

fn variance(traces: [Trace]) -> F64 {
  count = F64(samples * traces.size)
  squares = F64(traces.sum(trace => trace[..32].sum(each => each * each)))
  squares / count
    - (F64(total(traces, 0)) / count).powi(2)
    - (F64(total(traces, 16)) / count).powi(2)
}

fn measure(drawn: [Trace], model: [Trace]) -> Table {
  drawn.map(a => {
    backward = turned(a)
    model.map(b => min(distance(a, b), distance(backward, b)))
  })
}

fn either_way(a: Trace, b: Trace) -> Int { measure([a], [b])[0][0] }

fn distance(a: Trace, b: Trace) -> Int {
  var sum = 0
  for k in 0..64 { sum += (a[k] - b[k]) * (a[k] - b[k]) }
  sum
}

fn turned(trace: Trace) -> Trace {
  var out = [0; 64]
  for k in 0..64 {
    out[k] = trace[k / 16 * 16 + 15 - k % 16] * if k < 32 { 1 } else { -1 }
  }

  out
}

pub fn marks(strokes: [Stroke]) -> List<Mark> {
  keys = strokes.map(stroke => if stroke.reversed() < stroke { stroke.reversed() } else { stroke })
  order = List.filled_by(strokes.size, index => index).sorted_by(index => keys[index][..])
  widest = strokes.map(stroke => span(stroke)).max() else return []
  outlines = order.map(index => {
    path = without_rests(keys[index], widest / 32.0)
    if path.size > 2 and ring_turn(keys[index]) is some(turn) { return around(keys[index], turn) }
    resample(path)
  })

  frame = frame_of(outlines)
  List.filled_by(order.size, at => Mark {
    trace: trace_of(outlines[at], frame),
    slant: slant_of(outlines[at], frame),
    bend: bend_of(keys[order[at]]),
    is_ring: ring_turn(keys[order[at]]) is not none,
    corners: corners(strokes[order[at]]),
    index: order[at],
    is_turned: keys[order[at]] != strokes[order[at]],
  })
}

pub data Spot { x: F64, y: F64 }

type Outline { spots: [Spot; samples], length: F64 }
type Frame { center: Spot, scale: F64 }

fn to_feature(value: F64) -> Int { value.round().to_int_clamped(-1023, 1023) }

fn Spot.of(point: Point) -> Spot { Spot { x: F64(point.x), y: F64(point.y) } }

fn Spot.distance(self, other: Spot) -> F64 {
  (dx, dy) = (other.x - @x, other.y - @y)
  (dx * dx + dy * dy).sqrt()
}

fn Spot.toward(self, other: Spot, share: F64) -> Spot {
  Spot { x: @x + (other.x - @x) * share, y: @y + (other.y - @y) * share }
}

fn Spot.times(self, scale: F64) -> Spot { Spot { x: @x * scale, y: @y * scale } }
fn Spot.plus(self, other: Spot) -> Spot { Spot { x: @x + other.x, y: @y + other.y } }
fn Spot.minus(self, other: Spot) -> Spot { Spot { x: @x - other.x, y: @y - other.y } }
fn Spot.dot(self, other: Spot) -> F64 { @x * other.x + @y * other.y }
fn Spot.cross(self, other: Spot) -> F64 { @x * other.y - @y * other.x }
fn Spot.square(self) -> F64 { @dot(self) }

fn corners(stroke: Stroke) -> (Spot, Spot) {
  var low = stroke[0], high = stroke[0]
  for point in stroke {
    (low.x, low.y) = (min(low.x, point.x), min(low.y, point.y))
    (high.x, high.y) = (max(high.x, point.x), max(high.y, point.y))
  }

  (Spot.of(low), Spot.of(high))
}

fn span(stroke: Stroke) -> F64 {
  (low, high) = corners(stroke)
  max(high.x - low.x, high.y - low.y)
}

// This compares squares, which are exact on the small grids that give ties.
fn bend_of(stroke: Stroke) -> Bend {
  (start, end) = (Spot.of(stroke[0]), Spot.of(stroke[stroke.size - 1]))
  line = end.minus(start)
  strays = stroke.map(point => {
    (from_start, from_end) = (Spot.of(point).minus(start), Spot.of(point).minus(end))
    if from_start.dot(line) <= 0.0 { return from_start.square() }
    if from_end.dot(line) >= 0.0 { return from_end.square() }
    from_start.cross(line).powi(2) / line.square()
  })

  (low, high) = corners(stroke)
  if strays.all(stray => 100.0 * stray < high.minus(low).square()) { return :straight }
  if strays.any(stray => 9.0 * stray > high.minus(low).square()) { :bent } else { :curved }
}

fn without_rests(stroke: Stroke, min_step: F64) -> List<Spot> {
  var path: List<Spot> = [Spot.of(stroke[0])]
  for point in stroke {
    spot = Spot.of(point)
    if path[path.size - 1].distance(spot) > min_step { path.push(spot) }
  }

  path.push(Spot.of(stroke[stroke.size - 1]))
  path
}

fn resample(path: [Spot]) -> Outline {
  var length = 0.0
  for at in 1..path.size { length += path[at - 1].distance(path[at]) }

  var spots = [path[path.size - 1]; samples], next = 0, walked = 0.0
  for at in 1..path.size {
    step = path[at - 1].distance(path[at])
    while next < samples - 1 {
      remaining = length * F64(next) / F64(samples - 1) - walked
      if remaining >= step { break }
      spots[next] = path[at - 1].toward(path[at], remaining / step)
      next += 1
    }

    walked += step
  }

  Outline { spots, length }
}

fn middle_of(stroke: Stroke) -> Spot {
  (low, high) = corners(stroke)
  low.toward(high, 0.5)
}

// Each step of a stroke and the one that closes it, as seen from its middle.
fn edges(stroke: Stroke) -> List<(Spot, Spot)> {
  middle = middle_of(stroke)
  spots = (stroke.last_items(1) + stroke).map(point => Spot.of(point).minus(middle))
  List.filled_by(stroke.size, at => (spots[at], spots[at + 1]))
}

// This is 1 for a clockwise ring, -1 for the other way, and none for any other stroke.
fn ring_turn(stroke: Stroke) -> Int? {
  ((low, high), all) = (corners(stroke), edges(stroke))
  var area = 0.0
  for (a, b) in all { area += a.cross(b) / 2.0 }
  turn = all.count(((a, b)) => a.x > 0.0 and b.x <= 0.0 and a.cross(b) > 0.0)
    - all.count(((a, b)) => a.x <= 0.0 and b.x > 0.0 and a.cross(b) < 0.0)
  (box, gap) = (high.minus(low), all[0].0.minus(all[0].1))
  is_closed = Spot { x: gap.x / box.x, y: gap.y / box.y }.square() <= 0.6 * 0.6
  if is_closed and box.square() < 5.0 * area.abs() and turn.abs() == 1 { turn } else { none }
}

fn around(stroke: Stroke, turn: Int) -> Outline {
  (middle, all) = (middle_of(stroke), edges(stroke))
  var spots = [middle; samples], length = 0.0
  for k in 0..samples {
    angle = tau * F64((turn * k).floor_mod(15)) / 15.0
    spoke = Spot { x: -angle.sin(), y: angle.cos() }
    var reach = 0.0
    for (a, b) in all {
      (before, after) = (a.cross(spoke), b.cross(spoke))
      if (before > 0.0) == (after > 0.0) { continue }
      reach = max(reach, (a.dot(spoke) * after - b.dot(spoke) * before) / (after - before))
    }

    spots[k] = middle.plus(spoke.times(reach))
    if k > 0 { length += spots[k - 1].distance(spots[k]) }
  }

  Outline { spots, length }
}

fn frame_of(outlines: [Outline]) -> Frame {
  is_all_taps = outlines.all(outline => outline.length == 0.0)
  weights = outlines.map(outline => if is_all_taps { 1.0 } else { outline.length })
  center = Spot {
    x: mean(outlines, weights, spot => spot.x),
    y: mean(outlines, weights, spot => spot.y),
  }

  spread = mean(outlines, weights, spot => spot.distance(center).powi(2)).sqrt()
  Frame { center, scale: if spread > 0.0 { 128.0 / spread } else { 1.0 } }
}

fn mean(outlines: [Outline], weights: [F64], value: fn(Spot) -> F64) -> F64 {
  var total = 0.0, total_weight = 0.0
  for at, outline in outlines {
    for spot in outline.spots { total += weights[at] * value(spot) }
    total_weight += weights[at] * F64(samples)
  }

  total / total_weight
}

fn trace_of(outline: Outline, frame: Frame) -> Trace {
  strength = 72.0 * min(outline.length * frame.scale / 40.0, 1.0)
  var trace: Trace = [0; 4 * samples]
  for k, spot in outline.spots {
    trace[k] = to_feature((spot.x - frame.center.x) * frame.scale)
    trace[16 + k] = to_feature((spot.y - frame.center.y) * frame.scale)

    behind = outline.spots[max(k - 2, 0)]
    ahead = outline.spots[min(k + 2, samples - 1)]
    chord = behind.distance(ahead)
    if chord > 0.0 {
      trace[32 + k] = to_feature((ahead.x - behind.x) / chord * strength)
      trace[48 + k] = to_feature((ahead.y - behind.y) / chord * strength)
    }
  }

  trace
}

fn slant_of(outline: Outline, frame: Frame) -> Int? {
  var center = Spot { x: 0.0, y: 0.0 }
  for spot in outline.spots {
    center.x += spot.x / F64(samples)
    center.y += spot.y / F64(samples)
  }

  var xx = 0.0, xy = 0.0, yy = 0.0
  for spot in outline.spots {
    (x, y) = (spot.x - center.x, spot.y - center.y)
    xx += x * x
    xy += x * y
    yy += y * y
  }

  angle = (2.0 * xy).atan2(xx - yy) / 2.0
  (cos, sin) = (angle.cos(), angle.sin())
  (length, width) = (outline.extent(cos, sin), outline.extent(-sin, cos))
  if length * frame.scale < 8.0 or length < 1.5 * width { return none }

  degrees = angle.to_degrees().round().to_int() else panic("an angle is finite")
  degrees.floor_mod(180)
}

fn Outline.extent(self, x: F64, y: F64) -> F64 {
  var low = F64.infinity(), high = -F64.infinity()
  for spot in @spots {
    along = spot.x * x + spot.y * y
    (low, high) = (min(low, along), max(high, along))
  }

  high - low
}
