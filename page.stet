// A learner's ink, made ready to be cut and joined.

import ./circuit { Circuit }
import ./ink { Bounds, Stroke }
import ./route { Route }
import ./sketch { Frame, Outline, frame_of, outlines_of, radius }
import ./trace { samples }

// An attempt's arranged strokes, and what's known of them wherever the model is laid.
pub data Page {
  outlines: List<Outline>,
  frame: Frame,
  // Each stroke's route from its start. A scribble has none, and nor has a shut ring.
  routes: List<Route?>,
  // The ways that each could be followed in a join: from either end, or a shut ring's every corner.
  walks: List<List<Walk>>,
  circuits: List<Circuit?>,
}

pub data Walk { route: Route, is_turned: Bool }

pub simd fn Page.of(strokes: [Stroke], model_count: Size) -> Page {
  require strokes.all(stroke => not stroke.is_empty())

  outlines = outlines_of(strokes)
  frame = frame_of(outlines)

  // The radius comes from samples, which can miss nearly all of a zigzag.
  widest = strokes.map(stroke => Bounds.of(stroke).longer_side()).max() else 0
  step = max(radius / 16.0 / frame.scale, F64(widest) / 64.0)

  // That's a corner at every sample of every model stroke, and as many on the ways between them.
  max_corners = 2 * samples * model_count
  var page = Page { outlines, frame, routes: [], walks: [], circuits: [] }
  for stroke in strokes {
    route = Route.of(stroke, step, max_corners)
    circuit = if route is some(open) { Circuit.of(stroke, open, step, max_corners) } else { none }
    if circuit is some(ring) and ring.is_shut {
      page.routes.push(none)
      page.walks.push(
        ring.laps.flat_map(lap => both_ways(lap.own_ink(), lap.is_turned, step, max_corners))
      )
    } else {
      page.routes.push(route)
      page.walks.push(both_ways(stroke, false, step, max_corners))
    }

    page.circuits.push(circuit)
  }

  page
}

fn both_ways(ink: Stroke, is_turned: Bool, step: F64, max_corners: Size) -> List<Walk> {
  forward = Route.of(ink, step, max_corners) else return []
  backward = Route.of(ink.reversed(), step, max_corners) else return []
  [Walk { route: forward, is_turned }, Walk { route: backward, is_turned: not is_turned }]
}
