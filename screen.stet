// Rules a model out in a fraction of the time that lining up takes.
//
// Lining up keeps the best of several tables. This works out the first, and the overlays, exactly.
// Moving and scaling a drawing changes its products with a model in a simple way, so the other
// tables follow from the first one's terms, apart from rounding. It has to try every overlay that
// `line_up` does.

import masks
import ./band { Band, Folded, Lanes, Sums, Terms, lanes }
import ./drawing { Drawing, Model }
import ./layout { smaller }
import ./lineup { guesses, overlay_by, overlay_without_longest, score_without_one }
import ./overlay { Moments, Overlay, unit_scale }
import ./pairing { Choices, min_closeness, too_far }
import ./trace { samples }

// Rounding moves each of a stroke's 32 positions by up to a half, which takes less than d / 64 +
// 512 off a distance d. The rest of the allowance is for the floats, whose terms are below 2^32.
const sure_share = F32(63.0 / 64.0)
const rounding_allowance = F32(1700)

type Floats = [F32; lanes]

// A larger table isn't screened, since its terms would take three times its memory.
const max_cells = 1024

// Scratch space, which is reused from one model to the next.
pub type Screen { terms: List<Terms> = [] }

pub fn Screen.new() -> Screen { Screen {} }

// Returns false only if the model's score is below `min_score`. Meanwhile it fetches the `next`
// model's strokes, since a whole syllabus doesn't fit in the cache.
pub simd fn Screen.passes(
  edit self,
  drawn: Drawing,
  model: Model,
  min_score: Int,
  next: [Folded] = [],
) -> Bool {
  (bands, strokes, count) = (drawn.bands, model.strokes, model.strokes.size)
  needed = min_closeness(min_score, drawn.traces.size, count)
  if min(drawn.traces.size, count) * Int(too_far) < needed { return false }
  if model.is_near_edge or not (0 < bands.size * count <= max_cells) { return true }

  @terms.grow_to(bands.size * count, Terms {})
  for at, band in bands {
    for j, edit terms in @terms[at * count..][..count] {
      if j < next.size { next[j].prefetch() }
      terms = band.terms(strokes[j])
    }
  }

  var from = Moments {}, to = Moments {}, centered = 0
  for at, band in bands {
    Choices { distances, models } =
      Choices.by(@terms[at * count..][..count], terms => terms.distances)
    centered += closeness_of(distances)

    // A stroke isn't an anchor if another is nearer to its model stroke.
    used = min(lanes, drawn.traces.size - at * lanes)
    var weights: [Weight; lanes] = [0; lanes]
    for lane in 0..lanes { weights[lane] = i32(distances[lane] < too_far) }
    for other in 0..bands.size {
      terms = @terms[other * count..][..count]
      for lane in 0..used {
        cell = terms[models[lane]].distances
        weights[lane] &= i32(masks.bitmask_x16(k => cell[k] < distances[lane]) == 0)
      }
    }

    from.add_all(moments_of(weights, lanes, lane => band.sums(lane)))
    to.add_all(moments_of(weights, used, lane => strokes[models[lane]].sums))
  }

  is_close = centered >= needed
    and could_be_close(bands.size, count, needed, (at, j) => as_they_lie(@terms[at * count + j]))
  if is_close { return true }

  if from.count > 0 and @could_be_close_after(Overlay.of(from, to), bands, strokes, needed) {
    return true
  }

  for guess in guesses(drawn, model) {
    if @could_be_close_after(overlay_by([guess], drawn, model), bands, strokes, needed) {
      return true
    }
  }

  most = score_without_one(drawn, model)
  most > 0
    and most >= min_score
    and @could_be_close_after(overlay_without_longest(drawn, model), bands, strokes, needed)
}

inline fn Screen.could_be_close_after(
  self,
  overlay: Overlay,
  bands: [Band],
  model: [Folded],
  needed: Int,
) -> Bool {
  could_be_close(bands.size, model.size, needed, (at, j) => {
    distances_after(overlay, bands[at], model[j].sums, @terms[at * model.size + j])
  })
}

// Multiplying by this takes the place of a branch that couldn't be predicted.
type Weight = i32 where 0 <= it <= 1

inline fn moments_of(weights: [Weight; lanes], used: Int, sums_of: fn(Int) -> Sums) -> Moments {
  require used <= lanes

  var count: i32 = 0, x: i32 = 0, y: i32 = 0, squares: i32 = 0
  for lane in 0..used {
    (weight, sums) = (weights[lane], sums_of(lane))
    count += weight
    x += weight * i32(sums.x)
    y += weight * i32(sums.y)
    squares += weight * sums.squares
  }

  Moments { count: samples * count, x, y, squares }
}

inline fn closeness_of(distances: Lanes) -> Int {
  var total = 0
  for lane in 0..lanes { total += distances[lane] }
  lanes * Int(too_far) - total
}

// Returns whether strokes could be as close as is `needed`, if each were paired with its nearest.
// `distances` is given a band's number and a model stroke's.
inline fn could_be_close(
  band_count: Size,
  model_count: Size,
  needed: Int,
  distances: fn(Size, Size) -> Floats,
) -> Bool {
  var by_drawn = 0
  for at in 0..band_count {
    var least = [F32(too_far); lanes], nearest = [i32(0); lanes]
    for j in 0..model_count {
      cell = distances(at, j)
      for lane in 0..lanes { least[lane] = smaller(cell[lane], least[lane]) }
    }

    for lane in 0..lanes { nearest[lane] = i32(least[lane].to_int_clamped(0, too_far)) }
    by_drawn += closeness_of(nearest)
  }

  // The model's side takes longer, and is seldom needed.
  if by_drawn < needed { return false }
  var by_model = 0
  for j in 0..model_count {
    var nearest = too_far
    for at in 0..band_count {
      cell = distances(at, j)
      for lane in 0..lanes {
        nearest = min(nearest, i32(cell[lane].to_int_clamped(0, too_far)))
      }
    }

    by_model += too_far - nearest
  }

  by_model >= needed
}

inline fn as_they_lie(terms: Terms) -> Floats {
  var distances = [F32(0); lanes]
  for lane in 0..lanes { distances[lane] = F32(terms.distances[lane]) }
  distances
}

// Returns no more than the distances from a band to a model stroke, once the band has been moved.
inline fn distances_after(overlay: Overlay, band: Band, stroke: Sums, terms: Terms) -> Floats {
  (fixed_x, fixed_y) = overlay.shift()
  (scale, x, y) = (in_ones(overlay.scale), in_ones(fixed_x), in_ones(fixed_y))
  model_part =
    F32(stroke.squares - (fixed_x * stroke.x + fixed_y * stroke.y).floor_div(unit_scale / 2))
  var distances = [F32(0); lanes]
  for lane in 0..lanes {
    shift = 2.0 * (x * F32(band.x[lane]) + y * F32(band.y[lane]))
    drawn_part = scale * (scale * F32(band.squares[lane]) + shift) + F32(samples) * (x * x + y * y)
    rest = F32(terms.products[lane]).mul_add(-scale, model_part) + F32(terms.headings[lane])
    distances[lane] = rest.mul_add(sure_share, drawn_part * sure_share - rounding_allowance)
  }

  distances
}

inline fn in_ones(fixed: Int) -> F32 { F32(fixed) / F32(unit_scale) }
