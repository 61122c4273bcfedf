// Rules a model out in about a third of the time that lining up takes.
//
// Lining up keeps the better of two tables. This works out the first, and so the overlay, exactly.
// Moving and scaling a drawing changes its products with a model in a simple way, so the second
// table follows from the first one's terms, apart from rounding.

import masks
import ./band { Band, Folded, Lanes, Sums, Terms, lanes }
import ./overlay { Moments, Overlay, unit_scale }
import ./pairing { Choices, min_closeness, too_far }
import ./shape { Drawing, Model }
import ./trace { samples }

// Rounding moves each of a stroke's 32 positions by up to a half, which changes a distance of
// `too_far` by under 2,560. The rest is for the floats, whose terms are all below 2^31.
const rounding_allowance = 4000

// A larger table isn't screened, since its terms would take three times its memory.
const max_cells = 1024

// Scratch space, which is reused from one model to the next.
pub type Screen { terms: List<Terms> = [] }

pub fn Screen.new() -> Screen { Screen {} }

// Returns false only if the model's score is below `min_score`. Meanwhile it fetches the `next`
// model's strokes, since a whole syllabus doesn't fit in the cache.
pub simd fn Screen.passes(
  edit self,
  drawn: Drawing,
  model: Model,
  min_score: Int,
  next: [Folded] = [],
) -> Bool {
  (bands, strokes, count) = (drawn.bands, model.strokes, model.strokes.size)
  needed = min_closeness(min_score, drawn.traces.size, count)
  if min(drawn.traces.size, count) * Int(too_far) < needed { return false }
  if model.is_near_edge or not (0 < bands.size * count <= max_cells) { return true }

  @terms.grow_to(bands.size * count, Terms {})
  for at, band in bands {
    for j, edit terms in @terms[at * count..][..count] {
      if j < next.size { next[j].prefetch() }
      terms = band.terms(strokes[j])
    }
  }

  var from = Moments {}, to = Moments {}, centered = 0
  for at, band in bands {
    Choices { distances, models } =
      Choices.by(@terms[at * count..][..count], terms => terms.distances)
    centered += closeness_of(distances)

    // A stroke isn't an anchor if another is nearer to its model stroke.
    used = min(lanes, drawn.traces.size - at * lanes)
    var weights: [Weight; lanes] = [0; lanes]
    for lane in 0..lanes { weights[lane] = i32(distances[lane] < too_far) }
    for other in 0..bands.size {
      terms = @terms[other * count..][..count]
      for lane in 0..used {
        cell = terms[models[lane]].distances
        weights[lane] &= i32(masks.bitmask_x16(k => cell[k] < distances[lane]) == 0)
      }
    }

    from.add_all(moments_of(weights, lanes, lane => band.sums(lane)))
    to.add_all(moments_of(weights, used, lane => strokes[models[lane]].sums))
  }

  if centered >= needed { return true }
  if from.count == 0 { return false }

  overlay = Overlay.of(from, to)
  var anchored = 0
  for at, band in bands {
    anchored += closeness_of(nearest_after(overlay, band, strokes, @terms[at * count..][..count]))
  }

  anchored >= needed
}

// Multiplying by this takes the place of a branch that couldn't be predicted.
type Weight = i32 where 0 <= it <= 1

inline fn moments_of(weights: [Weight; lanes], used: Int, sums_of: fn(Int) -> Sums) -> Moments {
  require used <= lanes

  var count: i32 = 0, x: i32 = 0, y: i32 = 0, squares: i32 = 0
  for lane in 0..used {
    (weight, sums) = (weights[lane], sums_of(lane))
    count += weight
    x += weight * i32(sums.x)
    y += weight * i32(sums.y)
    squares += weight * sums.squares
  }

  Moments { count: samples * count, x, y, squares }
}

inline fn closeness_of(distances: Lanes) -> Int {
  var total = 0
  for lane in 0..lanes { total += distances[lane] }
  lanes * Int(too_far) - total
}

// Returns no more than the distance from each moved stroke to its nearest model stroke.
inline fn nearest_after(overlay: Overlay, band: Band, model: [Folded], terms: [Terms]) -> Lanes {
  require terms.size == model.size

  (fixed_x, fixed_y) = overlay.shift()
  (scale, x, y) = (in_ones(overlay.scale), in_ones(fixed_x), in_ones(fixed_y))
  var least = [F32.infinity(); lanes]
  for j, stroke in model {
    shift = (fixed_x * stroke.sums.x + fixed_y * stroke.sums.y).floor_div(unit_scale / 2)
    own = F32(stroke.sums.squares - shift)
    for lane in 0..lanes {
      total = F32(terms[j].products[lane]).mul_add(-scale, own) + F32(terms[j].headings[lane])
      least[lane] = if total < least[lane] { total } else { least[lane] }
    }
  }

  shared = F32(samples) * (x * x + y * y) - F32(rounding_allowance)
  var nearest = [i32(0); lanes]
  for lane in 0..lanes {
    shift = 2.0 * (x * F32(band.x[lane]) + y * F32(band.y[lane]))
    own = scale * (scale * F32(band.squares[lane]) + shift)
    nearest[lane] = i32((least[lane] + own + shared).to_int_clamped(0, too_far))
  }

  nearest
}

inline fn in_ones(fixed: Int) -> F32 { F32(fixed) / F32(unit_scale) }
