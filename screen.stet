// Rules a model out in about a third of the time that lining up takes.
//
// Lining up keeps the better of two tables. This works out the first, and so the overlay, exactly.
// Moving and scaling a drawing changes its products with a model in a simple way, so the second
// table follows from the first one's terms, apart from rounding.

import ./band { Band, Folded, Lanes, Terms, lanes }
import ./overlay { Moments, Overlay }
import ./pairing { Choices, min_closeness, too_far }
import ./shape { Drawing, Model }
import ./trace { samples }

// Rounding moves each of a stroke's 32 positions by up to a half, which changes a distance of
// `too_far` by under 2,560. The rest is for the floats, whose terms are all below 2^31.
const rounding_allowance = 4000

// A larger table isn't screened, since its terms would take four times its memory.
const max_cells = 1024

// Scratch space, which is reused from one model to the next.
pub type Screen { terms: List<Terms> = [], cells: List<Lanes> = [] }

pub fn Screen.new() -> Screen { Screen {} }

// Returns false only if the model's score is below `min_score`.
pub simd fn Screen.passes(edit self, drawn: Drawing, model: Model, min_score: Int) -> Bool {
  (bands, strokes, count) = (drawn.bands, model.strokes, model.strokes.size)
  needed = min_closeness(min_score, drawn.traces.size, count)
  if min(drawn.traces.size, count) * Int(too_far) < needed { return false }
  if model.is_near_edge or not (0 < bands.size * count <= max_cells) { return true }

  @terms.grow_to(bands.size * count, Terms {})
  @cells.grow_to(bands.size * count, [0; lanes])
  for at, band in bands {
    edit terms = @terms[at * count..][..count]
    edit cells = @cells[at * count..][..count]
    band.multiply(strokes, edit terms)
    for j, stroke in strokes { cells[j] = band.distances(stroke, terms[j]) }
  }

  var from = Moments {}, to = Moments {}, centered = 0
  for at, band in bands {
    Choices { distances, models } = Choices.of(@cells[at * count..][..count])
    var near: u32 = 0, anchors: u32 = 0
    for lane in 0..lanes {
      near |= if distances[lane] < too_far { u32(1) << lane } else { 0 }
    }

    for lane in 0..min(lanes, drawn.traces.size - at * lanes) {
      var nearer: u32 = 0
      for other in 0..bands.size {
        cell = @cells[other * count + models[lane]]
        for k in 0..lanes {
          nearer |= if cell[k] < distances[lane] { u32(1) << k } else { 0 }
        }
      }

      anchors |= u32(nearer == 0) << lane
    }

    centered += closeness_of(distances)
    anchors &= near
    while anchors != 0 {
      lane = anchors.trailing_zeros()
      from.add(band.sums(lane))
      to.add(strokes[models[lane]].sums)
      anchors &= anchors - 1
    }
  }

  if centered >= needed { return true }
  if from.count == 0 { return false }

  overlay = Overlay.of(from, to)
  var anchored = 0
  for at, band in bands {
    anchored += closeness_of(nearest_after(overlay, band, strokes, @terms[at * count..][..count]))
  }

  anchored >= needed
}

inline fn closeness_of(distances: Lanes) -> Int {
  var total = 0
  for lane in 0..lanes { total += distances[lane] }
  lanes * Int(too_far) - total
}

// Returns no more than the distance from each moved stroke to its nearest model stroke.
inline fn nearest_after(overlay: Overlay, band: Band, model: [Folded], terms: [Terms]) -> Lanes {
  require terms.size == model.size

  (scale, x, y) = overlay.unrounded()
  var least = [F32.infinity(); lanes]
  for j, stroke in model {
    own = F32(stroke.sums.squares) - 2.0 * (x * F32(stroke.sums.x) + y * F32(stroke.sums.y))
    for lane in 0..lanes {
      odd = F32(terms[j].odd[lane])
      forward = odd.mul_add(-scale, F32(terms[j].forward[lane]))
      backward = odd.mul_add(scale, F32(terms[j].backward[lane]))
      total = F32(terms[j].even[lane]).mul_add(-scale, own)
        + if forward < backward { forward } else { backward }
      least[lane] = if total < least[lane] { total } else { least[lane] }
    }
  }

  shared = F32(samples) * (x * x + y * y) - F32(rounding_allowance)
  var nearest = [i32(0); lanes]
  for lane in 0..lanes {
    shift = 2.0 * (x * F32(band.x[lane]) + y * F32(band.y[lane]))
    own = scale * (scale * F32(band.squares[lane]) + shift)
    nearest[lane] = i32((least[lane] + own + shared).to_int_clamped(0, too_far))
  }

  nearest
}
