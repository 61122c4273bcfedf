// A simulated learner, for trying the package without a pen.

import random
import strokecoach { Point, Stroke }

// Copies a character that's on a grid of 100 by 100, as a touch screen would report it: anywhere,
// at any size, a little tilted and stretched, and with a shaking hand. `wobble` is how far each
// stroke and each of its corners typically strays, in the grid's units.
pub fn handwrite(model: [Stroke], wobble: F64, edit rng: random.Rng) -> List<Stroke> {
  size = 3.0 + 5.0 * rng.float()
  (width, tilt) = (1.0 + 0.06 * rng.normal(), 0.04 * rng.normal())
  (left, top) = (500.0 * rng.float(), 500.0 * rng.float())
  model.map(stroke => {
    (shift_x, shift_y) = (wobble * rng.normal(), wobble * rng.normal())
    corners = stroke.map(point => {
      x = F64(point.x) + shift_x + wobble * rng.normal()
      y = F64(point.y) + shift_y + wobble * rng.normal()
      (left + size * (width * x - tilt * y), top + size * (y + tilt * x))
    })

    follow(corners, edit rng)
  })
}

// Moves the pen through the corners, at a different speed between each two.
fn follow(corners: [(F64, F64)], edit rng: random.Rng) -> Stroke {
  var stroke: Stroke = [pixel(corners[0].0, corners[0].1, edit rng)]
  for at in 1..corners.size {
    (from, to, steps) = (corners[at - 1], corners[at], rng.between(3, 20))
    for step in 1..=steps {
      share = F64(step) / F64(steps)
      (x, y) = (from.0 + (to.0 - from.0) * share, from.1 + (to.1 - from.1) * share)
      stroke.push(pixel(x, y, edit rng))
    }
  }

  stroke
}

fn pixel(x: F64, y: F64, edit rng: random.Rng) -> Point {
  Point {
    x: i32((x + rng.normal()).to_int_clamped(-100_000, 100_000)),
    y: i32((y + rng.normal()).to_int_clamped(-100_000, 100_000)),
  }
}
