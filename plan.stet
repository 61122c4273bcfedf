// Chooses which strokes to cut and join. This only proposes them, and lifts.stet decides.

import ./band { Folded }
import ./change { Change }
import ./cuts { cuts_for }
import ./ink { Bounds, Point, Stroke }
import ./joins { joins_for }
import ./overlay { Moments, Overlay, unit_scale }
import ./page { Page }
import ./pairing { Pair }
import ./sketch { Frame, radius, trace_of }
import ./stencil { Slot, Stencil, vacant }
import ./stroke_set { StrokeSet, max_recut_strokes, set_of }
import ./trace { Trace, max_close_distance }

// How many of the first frames are corrected by the strokes that fitted in them, and tried again.
const refit_count = 2

// Frames that put the ink this near to the same place aren't both tried.
const min_frame_shift = radius / 16.0

// Returns changes that share no stroke. `pairs` are those that the strokes have as drawn.
pub fn propose(strokes: [Stroke], slots: [Slot], pairs: [Pair]) -> List<Change> {
  require not strokes.is_empty() and not slots.is_empty()
  require strokes.all(stroke => not stroke.is_empty())
  require max(strokes.size, slots.size) <= max_recut_strokes

  page = Page.of(strokes, slots.size)
  var plans = List<Plan>()
  add_plans(page, slots, first_frames(strokes, page, slots, pairs), edit plans)
  add_plans(page, slots, plans.first_items(refit_count).map(plan => plan.refitted), edit plans)

  // A frame that's a little off can make a good stroke seem to need a change.
  best = plans[0]
  if best.changes.is_empty() { [] } else { Plan.of(page, slots, best.refitted).changes }
}

// Tries each frame that's new, and puts the best plan first.
fn add_plans(page: Page, slots: [Slot], frames: [Frame], edit plans: List<Plan>) {
  for frame in frames {
    if not plans.any(plan => is_near(plan.frame, frame)) { plans.push(Plan.of(page, slots, frame)) }
  }

  plans.sort_by(plan => plan.misfit)
}

// The best changes in one frame, and the distance of all the slots once they're made.
type Plan { frame: Frame, changes: List<Change>, misfit: Int, refitted: Frame }

fn Plan.of(page: Page, slots: [Slot], frame: Frame) -> Plan {
  stencil = Stencil.of(page, slots, frame)
  var offers = List<Change>(), misfit = 0
  for drawn in 0..page.walks.size { offers.append(cuts_for(page, stencil, drawn)) }
  for model in 0..slots.size {
    offers.append(joins_for(page, stencil, model))
    misfit += stencil.held_distance(model)
  }

  choice = best_choice(offers, stencil)
  changes = choice.offers.map(at => offers[at])
  var fits = changes.flat_map(
    change => change.pieces.map(piece => (stencil.trace(piece.line.points), piece.model))
  )
  for model, holder in stencil.holders {
    drawn = holder else continue
    is_kept = (choice.drawn & set_of([drawn])) == 0 and (choice.models & set_of([model])) == 0
    if is_kept and stencil.held_distance(model) <= max_close_distance {
      fits.push((stencil.traces[drawn], model))
    }
  }

  // A bonus mustn't make up for a frame that fits worse. But any part of a lone stroke may fit it
  // as well as the whole does, and then there's nothing else to go by.
  if slots.size > 1 { misfit += changes.sum(change => change.bonus) }
  Plan { frame, changes, misfit: misfit - choice.gain, refitted: refitted(frame, fits, slots) }
}

// Some of the changes on offer, the strokes that they use, and the distance that they save.
type Choice { offers: List<Size> = [], drawn: StrokeSet = 0, models: StrokeSet = 0, gain: Int = 0 }

// Tries each offer in place of those that it clashes with, for as long as that gains anything.
fn best_choice(offers: [Change], stencil: Stencil) -> Choice {
  singles = List.filled_by(offers.size, at => Choice {
    offers: [at],
    drawn: set_of(offers[at].sources.map(source => source.drawn)),
    models: set_of(offers[at].pieces.map(piece => piece.model)),
    gain: gain_of(offers[at], stencil),
  })

  ranked = singles.filter(each => each.gain > 0).sorted_by(each => -each.gain)
  var best = Choice {}
  loop {
    gain_before = best.gain
    for single in ranked {
      var choice = copy single
      for at in best.offers { choice.add_if_free(singles[at]) }
      for other in ranked { choice.add_if_free(other) }
      if choice.gain > best.gain { best = choice }
    }

    if best.gain == gain_before { return best }
  }
}

inline fn Choice.add_if_free(edit self, other: Choice) {
  if ((@drawn & other.drawn) | (@models & other.models)) != 0 { return }
  @offers.extend(other.offers)
  @drawn |= other.drawn
  @models |= other.models
  @gain += other.gain
}

// A change gives up the slots that its strokes held, and takes its pieces' from any other stroke.
fn gain_of(change: Change, stencil: Stencil) -> Int {
  var gain = change.bonus - change.total_distance
  for model, holder in stencil.holders {
    if change.pieces.any(piece => piece.model == model) {
      gain += stencil.held_distance(model)
    } else if change.sources.any(source => holder == source.drawn) {
      gain -= vacant - stencil.held_distance(model)
    }
  }

  gain
}

// The pen's ways between strokes upset the ink's own frame and its pairs, but not the box around
// it. A stray or a missing stroke does upset the box, so that's also tried without each stroke.
fn first_frames(strokes: [Stroke], page: Page, slots: [Slot], pairs: [Pair]) -> List<Frame> {
  fits = pairs.map(pair => (trace_of(page.outlines[pair.drawn], page.frame), pair.model))

  // The first of two near frames is the one that's tried. So the boxes are sorted, since a closed
  // stroke's place among the arranged ones depends on where it was begun.
  boxes = strokes.map(stroke => Bounds.of(stroke))
  drawn_boxes = boxes_around(boxes.sorted_by(box => (box.left, box.top, box.right, box.bottom)))
  model_boxes = boxes_around(slots.map(slot => slot.bounds))
  var frames: List<Frame> = [refitted(page.frame, fits, slots), page.frame]
  frames.append(drawn_boxes.filter_map(box => box_to_box(box, model_boxes[0])))
  frames.append(model_boxes.filter_map(box => box_to_box(drawn_boxes[0], box)))
  frames
}

// Returns the box around all the strokes, and then around all but each one.
fn boxes_around(strokes: [Bounds]) -> List<Bounds> {
  corners = strokes.flat_map(box => {
    [Point { x: box.left, y: box.top }, Point { x: box.right, y: box.bottom }]
  })

  var boxes: List<Bounds> = [Bounds.of(corners)]
  if strokes.size == 1 { return boxes }
  for at in 0..strokes.size {
    boxes.push(Bounds.of(corners[..2 * at] + corners[2 * at + 2..]))
  }

  boxes
}

fn box_to_box(from: Bounds, to: Bounds) -> Frame? {
  if from.longer_side() == 0 or to.longer_side() == 0 { return none }
  scale = (to.squared_length() / from.squared_length()).sqrt()
  ((from_x, from_y), (to_x, to_y)) = (from.middle(), to.middle())
  Frame { x: from_x - to_x / scale, y: from_y - to_y / scale, scale }
}

// Returns the frame in which these traces have the same center and size as their slots.
fn refitted(frame: Frame, fits: [(Trace, Size)], slots: [Slot]) -> Frame {
  if fits.is_empty() { return frame }
  var from = Moments {}, to = Moments {}
  for (trace, model) in fits {
    from.add(Folded.of(trace).sums)
    to.add(Folded.of(slots[model].trace).sums)
  }

  overlay = Overlay.of(from, to)
  scale = frame.scale * F64(overlay.scale) / F64(unit_scale)
  Frame {
    x: frame.x + F64(overlay.from_x) / frame.scale - F64(overlay.to_x) / scale,
    y: frame.y + F64(overlay.from_y) / frame.scale - F64(overlay.to_y) / scale,
    scale,
  }
}

fn is_near(a: Frame, b: Frame) -> Bool {
  shift = ((a.x - b.x).powi(2) + (a.y - b.y).powi(2)).sqrt() * a.scale
  shift + (b.scale / a.scale - 1.0).abs() * radius < min_frame_shift
}
