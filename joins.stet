// Finds drawn strokes that make one model stroke end to end.

import ./change { Change, Piece, Source, is_clearly_better }
import ./ink { Stroke }
import ./page { Page }
import ./route { Route, gap }
import ./sketch { radius }
import ./stencil { Stencil }
import ./stub { length_of }
import ./trace { max_close_distance }
import ./walk { Line, Walk }

// The longest gap and overlap that are small.
const max_gap = 0.45 * radius
const max_overlap = 0.6 * radius

// A stroke that's shorter than this is taken for a tap, which may tremble.
const min_part_length = radius / 10.0

// A stroke that's over this share of a slot's length may be all of it, with a stray at its end.
const min_whole_share = 0.8

// What it's worth, as a distance, that a join leaves one stroke fewer to be extra.
const bonus_per_stroke = 8_000

// How many unfinished joins are followed at once.
const beam_width = 8

// A stroke that's joined, from the knot where it stops going over the one before.
type Part { drawn: Size, walk: Size, from: Size }

// A stroke that could be joined, and how far it goes from the slot.
type Fragment { drawn: Size, walk: Size, deviation: F64 }

// Strokes that follow on from each other, and the sum of their gaps and deviations. Lengths are in
// the stencil's frame.
type Chain { parts: List<Part>, length: F64, error: F64 }

// Returns the joins that fit a slot closely, and clearly better than a stroke that may be all of
// it.
pub fn joins_for(page: Page, stencil: Stencil, model: Size) -> List<Change> {
  (zone, scale) = (stencil.zone(model, stencil.held_distance(model)), stencil.frame.scale)
  var fragments = List<Fragment>(), joins = List<Change>()
  for drawn, trace in stencil.traces {
    deviation = zone.deviation(trace) else continue
    if F64(length_of(trace)) < min_part_length or stencil.belongs_elsewhere(drawn, model) {
      continue
    }

    for walk in 0..page.walks[drawn].to_join.size {
      fragments.push(Fragment { drawn, walk, deviation })
    }
  }

  var chains = fragments.filter_map(first => {
    route = page.walks[first.drawn].to_join[first.walk].route
    _ = try zone.offset(route.knots[0].point, :first)
    length = route.length(0, route.last()) * scale
    Chain {
      parts: [Part { drawn: first.drawn, walk: first.walk, from: 0 }],
      length,
      error: first.deviation,
    }
  })

  while not chains.is_empty() {
    chains =
      chains.flat_map(chain => fragments.filter_map(next => chain.followed_by(next, page, scale)))
    chains.retain(chain => chain.length <= stencil.slots[model].max_length())
    chains.sort_by(chain => chain.error)
    chains.truncate(beam_width)
    joins.append(chains.filter_map(chain => {
      _ = try zone.offset(chain.last_route(page).end(), :last)
      chain.as_join(page, stencil, model)
    }))
  }

  joins
}

fn Chain.followed_by(self, fragment: Fragment, page: Page, scale: F64) -> Chain? {
  Fragment { drawn, walk, deviation } = fragment
  (before, next) = (@last_route(page), page.walks[drawn].to_join[walk].route)
  if gap(before.end(), next.knots[0].point) * scale > max_gap + max_overlap { return none }
  if @parts.any(part => part.drawn == drawn) { return none }

  from = next.resumes_after(before.end())
  (overlap, rest) = (next.length(0, from) * scale, next.length(from, next.last()) * scale)
  space = gap(before.end(), next.knots[from].point) * scale
  if space > max_gap or overlap > max_overlap { return none }

  // A stroke that's over two thirds overlap only goes over the other.
  if overlap > 2.0 * rest or 1.5 * overlap > before.length(0, before.last()) * scale { return none }
  Chain {
    parts: @parts + [Part { drawn, walk, from }],
    length: @length + rest,
    error: @error + space + deviation,
  }
}

fn Chain.as_join(self, page: Page, stencil: Stencil, model: Size) -> Change? {
  var corners = Stroke(), ink = Stroke()
  for part in @parts {
    route = part.walk_on(page).route
    corners.append(route.corners(part.from, route.last()))
    ink.append(route.ink(part.from, route.last()))
  }

  distance = stencil.distance(corners, model)
  if distance > max_close_distance { return none }
  for drawn, trace in stencil.traces {
    is_rival = stencil.holders[model] == drawn or @parts.any(part => part.drawn == drawn)
    is_whole = F64(length_of(trace)) > min_whole_share * F64(length_of(stencil.slots[model].trace))
    if is_rival
        and is_whole
        and not is_clearly_better(distance, stencil.whole_distance(drawn, model)) {
      return none
    }
  }

  // A flick earns nothing, so it's only joined if that makes the fit better.
  lengths = @parts.map(part => length_of(stencil.traces[part.drawn]))
  main_count = lengths.count(length => lengths.all(other => other <= 4 * length))
  Change {
    sources: @parts.map(part => Source {
      drawn: part.drawn,
      is_turned: part.walk_on(page).is_turned,
    }),
    pieces: [Piece { model, line: Line.of(ink) }],
    total_distance: distance,
    bonus: bonus_per_stroke * (main_count - 1),
  }
}

fn Chain.last_route(self, page: Page) -> read Route { @parts[@parts.size - 1].walk_on(page).route }

fn Part.walk_on(self, page: Page) -> read Walk { page.walks[@drawn].to_join[@walk] }
