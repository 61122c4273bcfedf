// The rules that every recut keeps, tried on odd characters that are badly divided.

import random
import strokecoach { Coach, Point, Stroke }
import ../generated { any_family, badly_lifted, in_any_way }
import ../plain { sources_of }

// Returns a coach that knows some look-alikes, one of their names, and an attempt at that one.
fn any_lesson(edit rng: random.Rng) -> (Coach, Text, List<Stroke>)? {
  var coach = Coach.new(), taught = List<(Text, List<Stroke>)>()
  for at, character in any_family(rng.between(1, 3), edit rng) {
    model = character.last_items(12)
    coach.teach("{at}", model) catch :repeated_stroke(_, _) { continue }
    taught.push(("{at}", model))
  }

  (target, model) = try rng.choice(taught)
  (coach, target, badly_lifted(model, edit rng))
}

test "a recut is the learner's own ink, and gets its score and reading if it's handed in" (
  seed: u32,
) {
  var rng = random.new(seed)
  (coach, target, attempt) = any_lesson(edit rng) else return
  recut = coach.review(target, attempt).recut else return
  again = coach.review(target, recut.strokes)
  expect again.score == recut.score and again.recognition.reading == recut.reading

  sources = sources_of(recut, attempt.size)
  expect sources.size == recut.strokes.size
  for run in List.filled_by(sources.size, at => at).chunks_by(at => sources[at]) {
    ((drawn, is_changed), made) = (sources[run[0]], run.map(at => recut.strokes[at]))
    if not is_changed {
      expect made == [attempt[drawn]]
    } else if recut.joins.first_where(each => each.drawn.has(drawn)) is some(join) {
      expect added_steps(made, join.drawn.map(at => attempt[at])).size < join.drawn.size
    } else {
      // A closed stroke's gap may be bridged, from one of its ends.
      (added, ends) =
        (added_steps(made, [attempt[drawn]]), [attempt[drawn].first(), attempt[drawn].last()])
      expect added.size <= 1 and added.all(((a, b)) => ends.has(a) or ends.has(b))
    }
  }
}

type Step = (Point, Point)

fn steps_of(strokes: [Stroke]) -> List<Step> {
  strokes.flat_map(stroke => {
    List.filled_by(
      stroke.size - 1,
      at => (min(stroke[at], stroke[at + 1]), max(stroke[at], stroke[at + 1])),
    )
  })
}

// Returns the steps that aren't along the ink, or are along a part that another step has used. A
// new end is rounded to the grid, so it may be up to a unit off.
fn added_steps(made: [Stroke], ink: [Stroke]) -> List<Step> {
  var unused = steps_of(ink), partial = List<Step>(), added = List<Step>()
  for step in steps_of(made) {
    if unused.find(step) is some(at) { _ = unused.swap_remove(at) } else { partial.push(step) }
  }

  for (a, b) in partial.sorted_by(((a, b)) => -gap(a, b)) {
    if unused.find_where(step => is_on(a, step) and is_on(b, step)) is some(at) {
      (start, end) = unused.swap_remove(at)
      (near, far) = if gap(start, a) < gap(start, b) { (a, b) } else { (b, a) }
      unused.append([(start, near), (far, end)])
    } else {
      added.push((a, b))
    }
  }

  added
}

fn is_on(point: Point, step: Step) -> Bool {
  (x, y) = (F64(point.x) - F64(step.0.x), F64(point.y) - F64(step.0.y))
  (dx, dy) = (F64(step.1.x) - F64(step.0.x), F64(step.1.y) - F64(step.0.y))
  share = ((x * dx + y * dy) / max(dx * dx + dy * dy, 1.0)).clamp(0.0, 1.0)
  (x - share * dx).hypot(y - share * dy) <= 1.0
}

fn gap(a: Point, b: Point) -> F64 { (F64(a.x) - F64(b.x)).hypot(F64(a.y) - F64(b.y)) }

test "order and direction change neither whether there's a recut, nor its score" (seed: u32) {
  var rng = random.new(seed)
  (coach, target, attempt) = any_lesson(edit rng) else return
  expect coach.review(target, attempt).recut?.score
    == coach.review(target, in_any_way(attempt, edit rng)).recut?.score
}

test "an attempt that had a recut has none once it's taught as another character" (seed: u32) {
  var rng = random.new(seed)
  (known, target, attempt) = any_lesson(edit rng) else return
  var coach = known
  coach.teach("other", attempt) catch :repeated_stroke(_, _) { return }
  expect coach.review(target, attempt).recut is none
  expect coach.review("other", attempt).recut is none
}
