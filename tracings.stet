// Tells a stroke that's gone over from two strokes that are close together.

import ./overlay { Scale }
import ./pairing { Pair }
import ./shape { Drawing, Model }
import ./trace { plain_either_way }

// The drawn strokes of two pairs lie on each other, and once they're lined up, they're under a
// third as far apart as their model strokes. Distances are squares.
pub spec fn is_gone_over(a: Pair, b: Pair, drawn: Drawing, model: Model, scale: Scale) -> Bool {
  opaque

  if max(a.drawn, b.drawn) >= drawn.traces.size or max(a.model, b.model) >= model.strokes.size {
    return false
  }

  apart = plain_either_way(drawn.traces[a.drawn], drawn.traces[b.drawn])
  proper = plain_either_way(model.strokes[a.model].source, model.strokes[b.model].source)
  apart <= 15_000 and 9 * apart * scale * scale < proper * 4096 * 4096
}

pub spec fn are_separate(pairs: [Pair], drawn: Drawing, model: Model, scale: Scale) -> Bool {
  every a in pairs {
    every b in pairs { not is_gone_over(a, b, drawn, model, scale) }
  }
}
