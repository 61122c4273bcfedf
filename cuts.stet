// Finds the ways to cut a drawn stroke that runs model strokes together.

import ./change { Change, Piece, Source, is_clearly_better }
import ./page { Page }
import ./route { Route }
import ./stencil { End, Stencil, Zone, vacant }
import ./stroke_set { StrokeSet, set_of }
import ./trace { max_close_distance }
import ./walk { Walk }

// How many ways of cutting a stroke up to one knot are followed at once.
const beam_width = 8

// Bits of a zigzag can each be just close enough to the strokes of a crowded character. So a cut's
// pieces have to do better on average, and each end where the pen doesn't turn counts as distance.
const max_mean_cost = 20_000
const mid_line_cost = 8_000

// A part of a route that fits a slot, and how much better that is than what the slot has now.
type Stretch { from: Size, to: Size, model: Size, distance: Int, cost: Int, gain: Int }

// Stretches that follow each other from the start of a route.
type Chain { stretches: List<Stretch> = [], models: StrokeSet = 0, gain: Int = 0 }

// Returns the cuts whose pieces fit closely, and clearly better than the whole stroke fits any
// slot.
pub fn cuts_for(page: Page, stencil: Stencil, drawn: Size) -> List<Change> {
  walks = page.walks[drawn].to_cut
  var cuts = walks.flat_map(walk => {
    fitting_chains(walk.route, stencil, drawn).filter_map(chain => chain.as_cut_of(walk, drawn))
  })

  if not cuts.is_empty() and walks.first_where(walk => walk.is_lap) is some(lap) {
    sides = stencil.sides_of(lap.route)
    for edit cut in cuts { cut.sides = sides }
  }

  cuts
}

// The pieces go on from the stroke's own start. Returns none if one of them would have no ink.
fn Chain.as_cut_of(self, walk: Walk, drawn: Size) -> Change? {
  first = @stretches.count(each => walk.is_before_start((each.from + each.to) / 2))
  var pieces = List<Piece>()
  for each in @stretches[first..] + @stretches[..first] {
    pieces.push(Piece { model: each.model, line: try walk.line(each.from, each.to) })
  }

  Change {
    sources: [Source { drawn, is_turned: walk.is_turned }],
    pieces,
    total_distance: @distance(),
  }
}

fn Chain.distance(self) -> Int { @stretches.sum(each => each.distance) }

fn fitting_chains(route: Route, stencil: Stencil, drawn: Size) -> List<Chain> {
  whole = stencil.nearest_distance(drawn)
  var stretches = List<Stretch>()
  for model, holder in stencil.holders {
    rival = if holder == drawn { vacant } else { stencil.held_distance(model) }
    stretches.append(stretches_for(route, stencil, model, rival, min(whole, max_close_distance)))
  }

  chains_along(route, stretches).filter(chain => {
    count = chain.stretches.size
    count >= 2
      and is_clearly_better(chain.distance() / count, whole)
      and chain.stretches.sum(each => each.cost) <= max_mean_cost * count
  })
}

// Returns the stretches that are within `limit` of a slot, and nearer than its `rival` is.
fn stretches_for(
  route: Route,
  stencil: Stencil,
  model: Size,
  rival: Int,
  limit: Int,
) -> List<Stretch> {
  (slot, zone) = (stencil.slots[model], stencil.zone(model, min(rival, limit)))
  if not (zone.reaches(route.bounds, :first) and zone.reaches(route.bounds, :last)) { return [] }
  firsts = stops_near(route, zone, :first)
  if firsts.is_empty() { return [] }

  var stretches = List<Stretch>()
  for last in stops_near(route, zone, :last) {
    for first in firsts {
      (from, to) = (min(first, last), max(first, last))
      length = route.length(from, to) * stencil.frame.scale
      if from == to or not (slot.min_length() <= length <= slot.max_length()) { continue }
      if slot.is_ring and (first > last or not route.comes_back(from, to)) { continue }
      distance = stencil.distance(route.corners(from, to), model)
      if distance <= limit and distance < rival {
        cost = distance + mid_line_cost * [from, to].count(at => not route.knots[at].is_corner)
        stretches.push(Stretch { from, to, model, distance, cost, gain: rival - cost })
      }
    }
  }

  // In a crowded character, the chains that take a slot too early would fill the beam.
  best = stretches.map(each => each.distance).min() else return []
  stretches.filter(each => each.distance <= 3 * best + max_close_distance / 2)
}

// Returns the knots where a slot's end could be: corners near it, and where the pen passes nearest.
fn stops_near(route: Route, zone: Zone, end: End) -> List<Size> {
  var stops = List<Size>()
  for at, knot in route.knots {
    offset = zone.offset(knot.point, end) else continue
    is_stop = knot.is_corner or [at - 1, at + 1].all(beside => {
      next = route.knots[beside]
      not (zone.offset(next.point, end) is some(its) and (its < offset or next.is_corner))
    })

    if is_stop { stops.push(at) }
  }

  stops
}

// Returns the best chains that reach the end of a route, leaving out only direct ways between their
// stretches.
fn chains_along(route: Route, stretches: [Stretch]) -> List<Chain> {
  var ending_at = Map<Size, List<Chain>>()
  for stretch in stretches.sorted_by(each => each.from) {
    var best = ending_at.swap_remove(stretch.to) else []
    if stretch.from == 0 { offer(Chain {}, stretch, edit best) }
    for end, chains in ending_at {
      if end > stretch.from or not route.is_direct(end, stretch.from) { continue }
      for chain in chains { offer(chain, stretch, edit best) }
    }

    if not best.is_empty() { ending_at[stretch.to] = best }
  }

  ending_at.swap_remove(route.last()) else []
}

// Adds a stretch to a chain, and keeps that if it's among the best, and the best for its slots.
fn offer(chain: Chain, stretch: Stretch, edit best: List<Chain>) {
  (models, gain) = (chain.models | set_of([stretch.model]), chain.gain + stretch.gain)
  if models == chain.models { return }
  place = best.partition_point(other => other.gain >= gain)
  if place == beam_width or best[..place].any(other => other.models == models) { return }
  best.retain(other => other.models != models)
  best.insert(place, Chain { stretches: chain.stretches + [stretch], models, gain })
  best.truncate(beam_width)
}
