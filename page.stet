// A learner's ink, made ready to be cut and joined.

import ./circuit { Circuit }
import ./ink { Bounds, Stroke }
import ./route { Route }
import ./sketch { Frame, Outline, frame_of, outlines_of, radius }
import ./trace { samples }
import ./walk { Walk }

// An attempt's arranged strokes, and what's known of them wherever the model is laid.
pub data Page { outlines: List<Outline>, frame: Frame, walks: List<Walks> }

// The ways that one stroke may be followed. circuit.stet says how they depend on its kind.
pub data Walks { to_cut: List<Walk>, to_join: List<Walk> }

pub simd fn Page.of(strokes: [Stroke], model_count: Size) -> Page {
  require strokes.all(stroke => not stroke.is_empty())

  outlines = outlines_of(strokes)
  frame = frame_of(outlines)

  // The radius comes from samples, which can miss nearly all of a zigzag.
  widest = strokes.map(stroke => Bounds.of(stroke).longer_side()).max() else 0
  step = max(radius / 16.0 / frame.scale, F64(widest) / 64.0)

  // That's a corner at every sample of every model stroke, and as many on the ways between them.
  max_corners = 2 * samples * model_count
  Page { outlines, frame, walks: strokes.map(stroke => Walks.of(stroke, step, max_corners)) }
}

fn Walks.of(stroke: Stroke, step: F64, max_corners: Size) -> Walks {
  // A scribble has too many corners to be cut or joined.
  route = Route.of(stroke, step, max_corners) else return Walks { to_cut: [], to_join: [] }
  circuit =
    Circuit.of(stroke, route, step, max_corners) else return Walks.from_ends(route, max_corners)

  Circuit { laps, is_shut, is_open_oval } = take circuit
  var walks = if is_shut {
    Walks { to_cut: [], to_join: laps.flat_map(lap => opened(lap, step, max_corners)) }
  } else {
    Walks.from_ends(route, max_corners)
  }

  if is_open_oval { walks.to_cut.clear() } else { walks.to_cut.append(laps) }
  walks
}

// A cut's pieces may go either way, so one walk is enough for those.
fn Walks.from_ends(take route: Route, max_corners: Size) -> Walks {
  Walks { to_join: both_ways(route, false, max_corners), to_cut: [Walk.along(route, false)] }
}

// Returns the walks from both ends of a lap's own ink, as if the pen had begun at its corner.
fn opened(lap: Walk, step: F64, max_corners: Size) -> List<Walk> {
  line = lap.line(0, lap.route.last()) else panic("a lap has ink")
  route = Route.of(line.own_ink(), step, max_corners) else return []
  both_ways(route, lap.is_turned, max_corners)
}

fn both_ways(take forward: Route, is_turned: Bool, max_corners: Size) -> List<Walk> {
  backward = forward.reversed(max_corners) else return []
  [Walk.along(forward, is_turned), Walk.along(backward, not is_turned)]
}
