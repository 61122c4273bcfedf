// Runs the built package on as many models as there are everyday kanji, and on outsize attempts.
// It prints the times, and panics if an answer is wrong. It reviews an attempt at every twentieth
// model, or at every one if its argument is `all`, which is slow in a build that isn't optimized.

import random
import strokecoach { Coach, Point, Stroke }
import ../bench/wrong_lifts { Kind, WrongLift, is_named }
import ../demo/characters { placed }
import ../demo/learner { handwrite }

const model_count = 2136

// Makes a character as most kanji are made, with a part on the left and two on the right.
fn compound(left: [Stroke], top: [Stroke], bottom: [Stroke]) -> List<Stroke> {
  placed(left, 0, 0, 40, 100) + placed(top, 40, 0, 60, 50) + placed(bottom, 40, 50, 60, 50)
}

fn scribble(stroke_count: Size, point_count: Size, edit rng: random.Rng) -> List<Stroke> {
  List.filled_by(stroke_count, _ => {
    List.filled_by(point_count, _ => Point { x: i32(rng.below(1000)), y: i32(rng.below(1000)) })
  })
}

// Returns ten rows of ten level strokes.
fn dashes(length: i32) -> List<Stroke> {
  List.filled_by(100, at => {
    (x, y) = (i32(at % 10 * 100), i32(at / 10 * 100))
    [Point { x: x - length / 2, y }, Point { x: x + length / 2, y }]
  })
}

// Returns the same part of each of some slanting strokes, which are 100 high and ten to a row.
fn slashes(count: Size, from: i32, to: i32) -> List<Stroke> {
  List.filled_by(count, at => {
    [from, to].map(down => Point { x: i32(at % 10 * 100) + down / 2, y: i32(at / 10 * 150) + down })
  })
}

// Returns the same line, with this many points for each step, on a grid that's as much finer.
fn filled_in(stroke: Stroke, count: i32) -> Stroke {
  List.filled_by((stroke.size - 1) * count + 1, step => {
    (from, to) = (stroke[step / count], stroke[min(step / count + 1, stroke.size - 1)])
    share = i32(step % count)
    Point {
      x: count * from.x + (to.x - from.x) * share,
      y: count * from.y + (to.y - from.y) * share,
    }
  })
}

fn review_wrong_lifts(take coach: Coach, models: [List<Stroke>], edit rng: random.Rng) {
  for kind in Kind.all {
    var named = 0
    start = Clock.monotonic()
    for number in 0..20 {
      wrong = WrongLift.of(kind, models[number], edit rng)
      if is_named(coach, "{number}", wrong, 0.5, edit rng) { named += 1 }
    }

    if named < 18 { panic("too few wrong lifts were named") }
    Console.print("{kind.about}: {(Clock.monotonic() - start) / 20}")
  }

  coach.teach("slashes", slashes(100, 0, 100))
  coach.teach("half", slashes(50, 0, 100))
  halves = slashes(50, 0, 50) + slashes(50, 50, 100)
  outsize: List<(Text, Text, List<Stroke>, Size?)> = [
    ("a cut of a million points", "0", [filled_in(models[0].flatten(), 30_000)], models[0].size),
    ("a cut into 100 strokes", "slashes", [slashes(100, 0, 100).flatten()], 100),
    ("100 strokes to join", "half", halves, 50),
    ("one stroke too many to recut", "half", halves + characters.strokes("0,0"), none),
  ]

  for (about, target, attempt, stroke_count) in outsize {
    start = Clock.monotonic()
    if coach.review(target, attempt).recut?.strokes.size != stroke_count {
      panic("{about} went wrong")
    }

    Console.print("{about}: {Clock.monotonic() - start}")
  }
}

// Each stroke that's drawn is drawn `times` over, and every other one is left out.
fn review_tracings(stroke_count: Size, times: Size) {
  var coach = Coach.new()
  model = slashes(stroke_count, 0, 100)
  coach.teach("slashes", model)
  half = List.filled_by(stroke_count / 2, at => model[2 * at])

  start = Clock.monotonic()
  if coach.review("slashes", List.filled(times, half).flatten()).feedback.missing.size
      != half.size {
    panic("a stroke that was gone over stood for two")
  }

  Console.print("{half.size} strokes drawn {times} times: {Clock.monotonic() - start}")
}

fn cut_a_long_box() {
  var coach = Coach.new()
  coach.teach("box", characters.strokes("20,26 25,80 / 21,28 80,26 75,78 / 26,74 76,72"))
  box = filled_in(characters.strokes("50,26 80,26 76,74 25,76 20,26 50,26")[0], 200_000)

  start = Clock.monotonic()
  if coach.review("box", [box]).recut?.strokes.size != 3 { panic("a box wasn't cut") }
  Console.print("a box of {box.size} points: {Clock.monotonic() - start}")
}

// Every model is the same ink, and only the last goes the learner's way.
fn name_a_tie(twin_count: Size, attempt: [Stroke]) {
  var coach = Coach.new()
  backward = attempt.reversed().map(stroke => stroke.reversed())
  for number in 1..twin_count { coach.teach("{number}", backward) }
  coach.teach("last", attempt)

  start = Clock.monotonic()
  reading = coach.recognize(attempt).reading
  Console.print("a tie of {twin_count} with {attempt.size} strokes: {Clock.monotonic() - start}")
  :near_tie(names) = reading else panic("twins didn't tie")
  if names.size != twin_count or names[0] != "last" { panic("a tie was misnamed") }
  if coach.review("1", attempt).recognition.reading != reading { panic("a review changed a tie") }
}

fn main() {
  var rng = random.new(1)
  parts = characters.all().map(((_, strokes)) => strokes).filter(part => part.size <= 10)
  models = List.filled_by(model_count, _ => {
    picks = rng.sample(parts, 3)
    compound(picks[0], picks[1], picks[2])
  })

  var coach = Coach.new(), start = Clock.monotonic()
  for number, model in models { coach.teach("{number}", model) }
  stroke_count = models.sum(model => model.size)
  Console.print(
    "taught {model_count} models of {stroke_count} strokes: {Clock.monotonic() - start}"
  )

  is_every_model = Env.args().any(arg => arg == "all")
  var spent = 0s, review_count = 0
  for number, model in models {
    if not is_every_model and number % 20 != 0 { continue }
    var attempt = handwrite(model, 1.0, edit rng)
    rng.shuffle(edit attempt)
    start = Clock.monotonic()
    review = coach.review("{number}", attempt)
    spent += Clock.monotonic() - start
    review_count += 1
    if not review.recognition.reading.names("{number}") { panic("model {number} was misread") }
  }

  Console.print("the mean of {review_count} reviews: {spent / review_count}")

  review_wrong_lifts(coach, models, edit rng)
  cut_a_long_box()
  for (strokes, times) in [(20, 1000), (100, 2), (600, 2)] { review_tracings(strokes, times) }

  for (strokes, points) in [(12, 100_000), (100, 300), (10_000, 2)] {
    attempt = scribble(strokes, points, edit rng)
    start = Clock.monotonic()
    review = coach.review("0", attempt)
    if review.verdict != :unreadable { panic("a scribble was read") }
    Console.print("{strokes} strokes of {points} points: {Clock.monotonic() - start}")
  }

  // A square ring of a million points, which the learner begins at the opposite corner.
  side: i32 = 250_000
  steps = List.filled_by(side, step => i32(step))
  out = steps.map(x => Point { x, y: 0 }) + steps.map(y => Point { x: side, y })
  back = out.map(p => Point { x: side - p.x, y: side - p.y })
  start = Clock.monotonic()
  coach.teach("ring", [out + back])
  if coach.review("ring", [back + out]).verdict != :correct { panic("a ring was corrected") }
  Console.print("a ring of {2 * out.size} points, and its copy: {Clock.monotonic() - start}")

  // As many strokes as can be excused, all of them too long, with the last one left out.
  start = Clock.monotonic()
  coach.teach("dots", dashes(4))
  if coach.review("dots", dashes(300)[..99]).feedback.misshapen.size != 99 {
    panic("a dash passed for a dot")
  }

  Console.print("99 misshapen strokes: {Clock.monotonic() - start}")

  huge = scribble(2000, 4, edit rng)
  start = Clock.monotonic()
  coach.teach("huge", huge)
  if coach.review("huge", huge).verdict != :correct { panic("an exact copy was corrected") }
  Console.print("a model of {huge.size} strokes, and its copy: {Clock.monotonic() - start}")

  name_a_tie(model_count, models[0])
  name_a_tie(2, huge)
}
