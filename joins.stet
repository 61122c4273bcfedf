// Finds drawn strokes that make one model stroke end to end.

import ./ink { Stroke }
import ./route { Route, gap }
import ./sketch { radius }
import ./stencil { Change, Page, Piece, Source, Stencil, is_clearly_better, max_close_distance }
import ./stub { length_of }

// The longest gap or overlap that's small.
const max_gap = 0.45 * radius

// A stroke that's shorter than this is taken for a tap, which may tremble.
const min_part_length = radius / 10.0

// A stroke that's over this share of a slot's length may be all of it, with a stray at its end.
const min_whole_share = 0.8

// What it's worth, as a distance, that a join leaves one stroke fewer to be extra.
const bonus_per_stroke = 8_000

// How many unfinished joins are followed at once.
const beam_width = 8

// A stroke that's joined, from the knot where it stops going over the one before.
type Part { source: Source, from: Size }

// Strokes that follow on from each other. The lengths are in the stencil's frame.
type Chain { parts: List<Part>, length: F64, gaps: F64 }

// Returns the joins that fit a slot closely, and clearly better than a stroke that may be all of
// it.
pub fn joins_for(page: Page, stencil: Stencil, model: Size) -> List<Change> {
  zone = stencil.zone(model, stencil.held_distance(model))
  var sources = List<Source>(), joins = List<Change>()
  for drawn, trace in stencil.traces {
    if zone.holds(trace)
        and not stencil.belongs_elsewhere(drawn, model)
        and F64(length_of(trace)) >= min_part_length
        and page.routes[drawn] is not none
        and page.turned_routes[drawn] is not none {
      sources.extend([Source { drawn, is_turned: false }, Source { drawn, is_turned: true }])
    }
  }

  var chains = sources.filter_map(source => {
    route = route_of(page, source)
    _ = try zone.offset(route.knots[0].point, :first)
    length = route.length(0, route.last()) * stencil.frame.scale
    Chain { parts: [Part { source, from: 0 }], length, gaps: 0.0 }
  })

  while not chains.is_empty() {
    chains = chains
      .flat_map(
        chain => sources.filter_map(next => chain.followed_by(next, page, stencil.frame.scale))
      )
      .filter(chain => chain.length <= stencil.slots[model].max_length())
    chains.sort_by(chain => chain.gaps)
    chains.truncate(beam_width)
    joins.append(chains.filter_map(chain => {
      _ = try zone.offset(chain.last_route(page).end(), :last)
      chain.as_join(page, stencil, model)
    }))
  }

  joins
}

fn Chain.followed_by(self, source: Source, page: Page, scale: F64) -> Chain? {
  if @parts.any(part => part.source.drawn == source.drawn) { return none }
  (before, next) = (@last_route(page), route_of(page, source))
  end = before.end()
  if gap(end, next.knots[0].point) * scale > 2.0 * max_gap { return none }
  from = next.resumes_after(end)
  (overlap, rest) = (next.length(0, from) * scale, next.length(from, next.last()) * scale)
  space = gap(end, next.knots[from].point) * scale
  if space > max_gap or overlap > max_gap { return none }

  // A stroke that's mostly overlap only goes over the other.
  if overlap > rest or 2.0 * overlap > before.length(0, before.last()) * scale { return none }
  Chain { parts: @parts + [Part { source, from }], length: @length + rest, gaps: @gaps + space }
}

fn Chain.as_join(self, page: Page, stencil: Stencil, model: Size) -> Change? {
  var corners = Stroke(), ink = Stroke()
  for part in @parts {
    route = route_of(page, part.source)
    corners.append(route.corners(part.from, route.last()))
    ink.append(route.ink(part.from, route.last()))
  }

  distance = stencil.distance(corners, model)
  if distance > max_close_distance { return none }
  for drawn, trace in stencil.traces {
    is_rival = stencil.holders[model] == drawn or @parts.any(part => part.source.drawn == drawn)
    is_whole = F64(length_of(trace)) > min_whole_share * F64(length_of(stencil.slots[model].trace))
    if is_rival
        and is_whole
        and not is_clearly_better(distance, stencil.whole_distance(drawn, model)) {
      return none
    }
  }

  // A flick earns nothing, so it's only joined if that makes the fit better.
  lengths = @parts.map(part => length_of(stencil.traces[part.source.drawn]))
  main_count = lengths.count(length => lengths.all(other => other <= 4 * length))
  Change {
    sources: @parts.map(part => part.source),
    pieces: [Piece { model, ink }],
    total_distance: distance,
    bonus: bonus_per_stroke * (main_count - 1),
  }
}

fn Chain.last_route(self, page: Page) -> read Route {
  route_of(page, @parts[@parts.size - 1].source)
}

fn route_of(page: Page, source: Source) -> read Route {
  routes = if source.is_turned { page.turned_routes[..] } else { page.routes[..] }
  routes[source.drawn] else panic("a source has a route")
}
