import cores
import random
import ./bench/class
import ./demo/characters { strokes }
import ./demo/learner { handwrite }
import ./generated {
  Bar, altered, any_attempt, any_bar, any_family, any_oval, any_tiled_character, badly_lifted,
  in_any_way,
}
import ./helpers { begun_at, enlarged }
import ./plain
import ./ward { all_models, model_of, redrawn, review_of, ward_coach }

// Forgets the order of a near tie's names, which depends on the way that the pen went.
fn by_name(found: Recognition) -> Recognition {
  :near_tie(names) = found.reading else return found
  Recognition { ..found, reading: :near_tie(names.sorted()) }
}

test "a shaky copy of each sample is read as that character" {
  coach = ward_coach()
  var rng = random.new(2)
  for (name, model) in characters.all() {
    reading = coach.recognize(handwrite(model, 1.5, edit rng)).reading
    if name == "力" or name == "カ" {
      expect reading is :near_tie(names) and names.sorted() == ["カ", "力"]
    } else {
      expect reading == :clear(name)
    }
  }
}

test "ordinary shaky writing is passed, dots and all" {
  coach = ward_coach()
  var rng = random.new(4)
  name = each("心", "病", "薬", "診", "護")
  reviews = List.filled_by(50, _ => coach.review(name, handwrite(model_of(name), 2.0, edit rng)))

  // Once, the hand puts both bars of 薬's box within 2 of each other, which is going over one.
  gone_over: List<Text> = ["Stroke 8 of the model is missing.", "Your stroke 8 is extra."]
  expect reviews.filter(found => found.verdict != :correct).map(found => found.feedback.advice())
    == List.filled(if name == "薬" { 1 } else { 0 }, gone_over)
}

test "a shaky ring is passed, whichever corner it's begun at" {
  coach = ward_coach()
  var rng = random.new(8), attempt = model_of("パ")
  start = each(0..8)
  attempt[2] = begun_at(attempt[2], start)
  for _ in 0..10 {
    expect coach.review("パ", handwrite(attempt, 1.0, edit rng)).verdict == :correct
  }
}

test "a look-alike is listed as likely" {
  candidates = ward_coach().recognize(model_of("未")).candidates
  expect candidates.map(each => each.name) == ["未", "末"] and candidates[0].score == 1000
}

test "a blank page, a tap and a zigzag aren't read as anything" {
  attempt = each(List<Stroke>(), strokes("5,5"), strokes("0,0 9,90 20,0 30,90 40,0 50,90"))
  expect ward_coach().recognize(attempt).reading == :unreadable
}

test "ruling models out early gives the same answer as scoring them all" (seed: u32) {
  coach = ward_coach()
  var rng = random.new(seed)
  attempt = any_attempt(edit rng)
  drawn = Drawing.of(sketch_of(attempt))
  scored = coach.models.map((name, model) => {
    Candidate { name, score: shape.compare(drawn, model.shape).score }
  })

  expect by_name(coach.recognize(attempt)) == by_name(rank(scored))
}

test "the order and direction of strokes don't change what's recognized" (seed: u32) {
  coach = ward_coach()
  var rng = random.new(seed)
  attempt = any_attempt(edit rng)
  expect by_name(coach.recognize(in_any_way(attempt, edit rng)))
    == by_name(coach.recognize(attempt))
}

test "an exact copy of any model scores 1000, and has nothing to correct" (model: List<Stroke>) {
  var coach = Coach.new()
  coach.teach("a", model) catch _ { return }
  found = coach.review("a", model)
  expect found.score == 1000 and found.verdict == :correct
}

test "whichever strokes of a sample are swapped or reversed, that's what is reported" {
  coach = ward_coach()
  var rng = random.new(3)
  for (name, model) in characters.all() {
    var order: List<Size> = List.filled_by(model.size, at => at)
    rng.shuffle(edit order)
    backward: List<Size> = order.filter(_ => rng.chance(0.3)).sorted()
    var attempt = handwrite(order.map(at => model[at]), 1.5, edit rng)
    for at in backward { attempt[at].reverse() }

    found = coach.review(name, attempt)
    expect found.feedback.partners == order.map(at => some(at))
    expect found.feedback.reversed == backward
    expect (found.verdict == :wrong_order) == not order.is_sorted()
  }
}

test "reordering changes no score, nor what's missing" (seed: u32) {
  coach = ward_coach()
  var rng = random.new(seed)
  attempt = any_attempt(edit rng)
  reordered = in_any_way(attempt, edit rng)
  target = coach.recognize(attempt).candidates.first()?.name else "病"
  (first, second) = (coach.review(target, attempt), coach.review(target, reordered))
  expect first.score == second.score and by_name(first.recognition) == by_name(second.recognition)
  expect first.recognition == coach.recognize(attempt)
  expect first.recognition.candidates.all(each => each.name != target or each.score == first.score)
  expect first.feedback.missing == second.feedback.missing
  expect first.feedback.extra.size == second.feedback.extra.size
}

test "going over a stroke again makes the second tracing extra, even if it's the better one" {
  attempt = strokes("10,49 90,47 / 50,10 50,92 / 90,44 10,46")
  expect ward_coach().review("十", attempt).feedback.advice() == ["Your stroke 3 is extra."]
}

test "a first tracing that lies across its model is the extra one" {
  attempt = redrawn("病", 4, "14,37 11,39") + strokes("12,38")
  found = ward_coach().review("病", attempt).feedback
  expect found.extra == [3] and found.partners[10] == 3
}

// Reviews a sample's strokes, drawn in the given order.
fn advice_for(target: Str, drawn: Str, order: [Size]) -> List<Text> {
  model = model_of(drawn)
  ward_coach().review(target, order.map(at => model[at])).advice()
}

test "the wrong order isn't mistaken for the wrong character, or the other way around" {
  expect advice_for("右", "右", [0, 1, 2, 3, 4]) == ["This is 右, written correctly."]
  expect advice_for("右", "右", [1, 0, 2, 3, 4]) == [
    "This is 右, drawn in the wrong order.",
    "Your stroke 2 is out of order. It is stroke 1 of the model.",
  ]

  expect advice_for("土", "士", [0, 1, 2]) == ["This looks like 士, not 土."]
  expect advice_for("心", "力", [0, 1]) == ["This looks like 力 or カ, not 心."]
}

test "missing and extra strokes are named" {
  expect advice_for("病", "病", [0, 1, 2, 4, 5, 6, 7, 8, 9])
    == ["This is close to 病, but check which strokes it has.", "Stroke 4 of the model is missing."]

  expect advice_for("水", "水", [0, 1, 2, 3, 1])[1..] == ["Your stroke 5 is extra."]
  expect advice_for("体", "休", [0, 1, 2, 3, 4, 5])
    == ["This looks like 休, not 体.", "Stroke 7 of the model is missing."]
}

test "a character that's left unfinished is only told what's still to come" {
  (name, count) = each(("手", 2), ("三", 2), ("薬", 11), ("薬", 12), ("護", 14), ("護", 16))
  model = model_of(name)
  expect ward_coach().review(name, model[..count]).feedback.advice()
    == List.filled_by(model.size - count, at => "Stroke {count + at + 1} of the model is missing.")
}

test "a stray stroke beside a character of two strokes is its only fault" {
  model = strokes("28,16 28,60 / 72,12 70,58 42,92")
  expect review_of(model, model + strokes("11,61 10,25")).feedback.advice()
    == ["Your stroke 3 is extra."]
}

test "a near tie names both characters, whatever the verdict" {
  expect advice_for("カ", "カ", [0, 1])
    == ["The strokes are right for カ.", "It could be read as カ or 力."]
  expect advice_for("カ", "力", [1, 0])[..2]
    == ["This is カ, drawn in the wrong order.", "It could be read as 力 or カ."]
}

test "a blank page lacks every stroke" {
  found = ward_coach().review("三", [])
  expect found.score == 0 and found.feedback.missing == [0, 1, 2]
  expect found.advice() == ["This can't be read as 三."]
}

test "a backward stroke is reported, but a tap in place of a dot isn't" {
  coach = ward_coach()
  expect coach.review("一", strokes("90,50 10,50")).advice() == [
    "This is 一, but check which way the strokes go.",
    "Your stroke 1 is reversed. Start from its other end.",
  ]

  var attempt = model_of("病")
  attempt[3] = strokes(each("12,38", "13,39 12,38"))[0]
  expect coach.review("病", attempt).verdict == :correct
}

test "a crooked character isn't passed just because nothing else is closer" {
  expect ward_coach().review("十", strokes("10,70 90,25 / 60,10 30,92")).advice()
    == ["This is close to 十, but follow the model's shape more closely."]
}

test "a crooked character in the wrong order is called misshapen, and told of its order too" {
  found = ward_coach().review("十", strokes("60,10 30,92 / 10,70 90,25"))
  expect found.verdict == :misshapen and found.feedback.out_of_order == [1]
}

test "bad models and attempts are refused" {
  var coach = Coach.new()
  coach.teach("一", model_of("一"))
  expect coach.teach("一", model_of("二")) fails :already_taught("一")
  expect coach.teach("a", []) fails :empty_model
  expect coach.teach("a", strokes("0,0 9,0 / ")) fails :empty_stroke(1)
  expect coach.teach("a", strokes("0,0 9,0 / 0,5 9,5 / 9,0 0,0")) fails :repeated_stroke(0, 2)
  expect coach.recognize(strokes(" / 0,0 9,0")) fails :empty_stroke(0)
  expect coach.review("一", strokes("0,0 9,0 / ")) fails :empty_stroke(1)
  expect coach.review("二", model_of("二")) fails :not_taught("二")
  expect coach.models.size == 1
}

fn message(problem: Problem) -> Text { "{problem}" }

test message {
  :empty_stroke(0)       => "stroke 1 has no points"
  :empty_model           => "a model needs at least one stroke"
  :repeated_stroke(0, 2) => "strokes 1 and 3 of the model are the same"
  :already_taught("一")  => "there's already a model for 一"
  :not_taught("二")      => "there's no model for 二"
}

test "a stroke that lies across its model is one missing stroke and one extra" {
  (name, number, path) = each(
    ("薬", 7, "50,35 50,55"),
    ("病", 4, "18,34 6,41"),
    ("病", 4, "6,41 18,34"),
    ("病", 10, "75,62 62,75"),
    ("心", 3, "60,22 44,34"),
  )

  found = ward_coach().review(name, redrawn(name, number, path))
  expect found.verdict == :wrong_strokes
  expect found.feedback.advice()
    == ["Stroke {number} of the model is missing.", "Your stroke {number} is extra."]
}

test "a stroke lies across its model whenever it was drawn" {
  coach = ward_coach()
  attempt = redrawn("病", 4, "18,34 6,41")
  (forward, backward) = (coach.review("病", attempt), coach.review("病", attempt.reversed()))
  expect backward.score == forward.score and backward.recognition == forward.recognition
  expect backward.feedback.missing == [3] and backward.feedback.extra == [6]
  expect backward.feedback.out_of_order.size == 8 and backward.feedback.reversed.is_empty()
}

test "a stroke that's a little off, a tap and a tiny dot don't lie across their models" {
  (number, path) = each((10, "60,65 77,72"), (4, "12,38"), (4, "13,37 12,38"))
  expect ward_coach().review("病", redrawn("病", number, path)).advice()
    == ["This is 病, written correctly."]
}

test "a dot that's drawn from its other end is only reversed" {
  found = ward_coach().review("病", redrawn("病", 4, "16,44 9,32"))
  expect found.score == 1000 and found.verdict == :wrong_direction
  expect found.feedback.advice() == ["Your stroke 4 is reversed. Start from its other end."]
}

test "a stray tap doesn't turn one character into another" {
  expect ward_coach().review("体", model_of("休") + strokes("62,74")).advice() == [
    "This looks like 休, not 体.",
    "Stroke 7 of the model is missing.",
    "Your stroke 7 is extra.",
  ]
}

test "a tap or a flick in place of a bar is one missing stroke and one extra" {
  (name, number, path) = each(
    ("目", 3, "50,38"),
    ("目", 3, "48,38 52,38"),
    ("目", 3, "51,38 49,38"),
    ("目", 3, "30,38 35,38"),
    ("休", 2, "22,64"),
    ("薬", 7, "50,45"),
    ("護", 8, "68,13"),
  )

  expect ward_coach().review(name, redrawn(name, number, path)).feedback.advice()
    == ["Stroke {number} of the model is missing.", "Your stroke {number} is extra."]
}

test "a far slip of the pen shrinks the other strokes, but doesn't make stubs of them" {
  (name, path) = each(("目", "398,-369 408,-387"), ("病", "448,497 433,514"))
  model = model_of(name)
  expect ward_coach().review(name, model + strokes(path)).feedback.advice()
    == ["Your stroke {model.size + 1} is extra."]
}

test "no stroke of any length, in any character, is paired with one that it lies across" (
  seed: u32,
) {
  var rng = random.new(seed)
  (rest, bar) = (any_tiled_character(edit rng), any_bar(4000, edit rng))
  across = bar.turned_by(rng.between(63, 117) + 180 * rng.below(2))

  // The learner may go there and back, or go over it again at a better slant.
  drawn = if rng.chance(0.3) { across + [across[0]] } else { across }
  again = [bar.turned_by(rng.between(0, 57))].filter(_ => rng.chance(0.5))
  found = review_of([bar.turned_by(0)] + rest, [drawn] + rest + again)
  expect found.feedback.partners[0] != 0 and found.verdict != :correct
}

// The bar may fall on another stroke, and then either can stand for either.
test "a short stroke that's up to 30 degrees off is paired, in any character" (seed: u32) {
  var rng = random.new(seed)
  (rest, bar) = (any_tiled_character(edit rng), any_bar(1500, edit rng))
  found = review_of([bar.turned_by(0)] + rest, [bar.turned_by(rng.between(-30, 30))] + rest)
  expect found.feedback.missing.is_empty() and found.feedback.extra.is_empty()
}

// A character on this grid has a radius of about 3000.
test "no tap, flick or scribble passes for a long stroke, wherever it is along it" (seed: u32) {
  var rng = random.new(seed)
  rest = any_tiled_character(edit rng)
  bar = Bar { ..any_bar(400, edit rng), length: rng.between(3500, 6000) }.turned_by(0)
  share = i32(rng.between(0, 100))
  (x, y) =
    (bar[0].x + (bar[1].x - bar[0].x) * share / 100, bar[0].y + (bar[1].y - bar[0].y) * share / 100)

  reach = rng.between(0, 150)
  stub = List.filled_by(rng.between(1, 30), _ => {
    Point { x: x + i32(rng.between(-reach, reach)), y: y + i32(rng.between(-reach, reach)) }
  })

  found = review_of([bar] + rest, [stub] + rest)
  expect found.feedback.partners[0] != 0 and found.verdict != :correct
}

test "a stroke of a sample that stops halfway is still paired, in a character of many strokes" {
  for (_, model) in all_models().filter(((_, sample)) => sample.size >= 7) {
    for at, stroke in model {
      [from, to] = stroke else continue
      var attempt = copy model
      attempt[at] = [from, Point { x: (from.x + to.x) / 2, y: (from.y + to.y) / 2 }]
      expect review_of(model, attempt).feedback.partners[at] == at
    }
  }
}

test "no straight stroke of a sample is paired with its model after a quarter turn" {
  coach = ward_coach()
  var count = 0
  for (name, sample) in characters.all() {
    // Twice the size, so that a stroke's middle is on the grid.
    model = enlarged(sample, 2)
    for at, stroke in model {
      [from, to] = stroke else continue
      (x, y) = ((from.x + to.x) / 2, (from.y + to.y) / 2)
      across = stroke.map(p => Point { x: x - (p.y - y), y: y + (p.x - x) })
      for turned_stroke in [across, across.reversed()] {
        var attempt = copy model
        attempt[at] = turned_stroke
        found = coach.review(name, attempt)
        expect found.feedback.partners[at] != at
        expect found.verdict is :wrong_strokes | :wrong_character | :unreadable
        count += 1
      }
    }
  }

  expect count == 174
}

test "a wrong dot is one missing stroke and one extra, and its neighbor isn't blamed" {
  (name, number, path) =
    each(("診", 1, "24,8 16,16"), ("護", 11, "38,26 54,42"), ("護", 13, "65,24 74,29"))

  found = ward_coach().review(name, redrawn(name, number, path))
  expect found.verdict == :wrong_strokes
  expect found.feedback.advice()
    == ["Stroke {number} of the model is missing.", "Your stroke {number} is extra."]
}

test "a wrong dot isn't passed for being drawn after its neighbor, from its other end" {
  coach = ward_coach()
  var attempt = redrawn("診", 1, "16,16 24,8")
  attempt.swap(0, 1)
  found = coach.review("診", attempt)
  expect found.verdict == :wrong_strokes
  expect found.feedback.advice() == ["Stroke 1 of the model is missing.", "Your stroke 2 is extra."]

  in_order = coach.review("診", redrawn("診", 1, "24,8 16,16"))
  expect found.score == in_order.score and found.recognition == in_order.recognition
}

test "a wrong dot's neighbor isn't blamed for being a little off" {
  var attempt = redrawn("診", 1, "24,8 16,16")
  attempt[1] = strokes("5,25 37,24")[0]
  found = ward_coach().review("診", attempt)
  expect found.verdict == :wrong_strokes
  expect found.feedback.advice() == ["Stroke 1 of the model is missing.", "Your stroke 1 is extra."]
}

test "strokes that really are swapped are named, with or without a wrong dot" {
  coach = ward_coach()
  var attempt = redrawn("診", 1, "24,8 16,16")
  attempt.swap(10, 11)
  found = coach.review("診", attempt)
  expect found.verdict == :wrong_strokes
  expect found.feedback.advice() == [
    "Stroke 1 of the model is missing.",
    "Your stroke 1 is extra.",
    "Your stroke 12 is out of order. It is stroke 11 of the model.",
  ]

  attempt = model_of("診")
  attempt.swap(0, 1)
  swapped = coach.review("診", attempt)
  expect swapped.score == 1000 and swapped.verdict == :wrong_order
  expect swapped.feedback.advice()
    == ["Your stroke 2 is out of order. It is stroke 1 of the model."]
}

test "a slanted dot that's drawn level or upright is passed" {
  attempt = redrawn("診", 1, each("14,12 26,12", "20,6 20,18"))
  expect ward_coach().review("診", attempt).verdict == :correct
}

// Returns a stroke that's turned about the middle of the box around it.
fn turned_in_place(stroke: Stroke, degrees: Int) -> Stroke {
  (xs, ys) = (stroke.map(p => p.x).sorted(), stroke.map(p => p.y).sorted())
  (x, y) = ((xs[0] + xs[xs.size - 1]) / 2, (ys[0] + ys[ys.size - 1]) / 2)
  angle = F64(degrees).to_radians()
  stroke.map(p => {
    (dx, dy) = (F64(p.x - x), F64(p.y - y))
    right = (dx * angle.cos() - dy * angle.sin()).to_int() else panic("a stroke is finite")
    down = (dx * angle.sin() + dy * angle.cos()).to_int() else panic("a stroke is finite")
    Point { x: i32(x + right), y: i32(y + down) }
  })
}

// Turns one stroke of an exact copy, and returns the others that are blamed. That leaves out one
// that's only called extra because the turned stroke was drawn first, and lies on it.
fn blamed_for_turning(model: [Stroke], wrong: Size, degrees: Int) -> List<Int> {
  var attempt = copy model
  attempt[wrong] = turned_in_place(model[wrong], degrees)
  found = review_of(model, attempt).feedback
  traces = sketch(attempt).traces
  List.filled_by(model.size, at => at).filter(at => {
    is_own = found.partners[at] == at and not found.reversed.has(at)
    is_retracing = found.extra.has(at)
      and wrong < at
      and found.partners[wrong] == at
      and min(distance(traces[wrong], traces[at]), distance(turned(traces[wrong]), traces[at]))
        <= 15_000
    at != wrong and not is_own and not is_retracing
  })
}

test "no slant of one stroke gets an exact copy blamed, in any character" (seed: u32) {
  var rng = random.new(seed)
  model = any_tiled_character(edit rng)
  expect blamed_for_turning(model, rng.below(model.size), rng.below(360)) == []
}

// Turning the only long stroke moves the ink's center most, and small like strokes with it.
test "no slant of a lone long stroke gets the dots beside it read as each other" (seed: u32) {
  var rng = random.new(seed)
  long_ones = all_models().flat_map(((_, model)) => model).filter(stroke => {
    stroke.size > 2 and ink.Bounds.of(stroke).longer_side() >= 50
  })

  (x, y, gap) = (rng.between(50, 90), rng.between(0, 40), rng.between(9, 18))
  dots = strokes("{x},{y} {x + 6},{y + 11} / {x + gap},{y - 4} {x + gap + 6},{y + 7}")
  model = enlarged(rng.sample(long_ones, 1) + dots, 90)
  for degrees in 15..360 by 15 { expect blamed_for_turning(model, 0, degrees) == [] }
}

test "no slant of any stroke of a sample gets an exact copy blamed" {
  (_, sample) = all_models()[each(0..all_models().size)]
  model = enlarged(sample, 90)
  for wrong in 0..model.size {
    for degrees in 5..180 by 5 { expect blamed_for_turning(model, wrong, degrees) == [] }
  }
}

// A single stroke could be any that's like it, so at least two are drawn.
test "if half or more of any character is copied exactly, the rest is all that's blamed" (
  seed: u32,
) {
  var rng = random.new(seed)
  model = any_tiled_character(edit rng)
  var order: List<Size> = List.filled_by(model.size, at => at)
  if rng.chance(0.5) { rng.shuffle(edit order) }
  count = rng.between(min(max(model.size.ceil_div(2), 2), model.size), model.size)
  kept = order[..count].sorted()
  found = review_of(model, kept.map(at => model[at])).feedback
  expect found.partners == kept.map(at => some(at))
  expect found.reversed.is_empty() and found.out_of_order.is_empty()
}

// A stray moves the frame most in a character of a few strokes, so every sample is tried too.
test "a stray stroke in or near an exact copy of any character is all that's blamed" (seed: u32) {
  var rng = random.new(seed)
  var models = characters.all().map(((_, sample)) => enlarged(sample, 90))
  models.push(any_tiled_character(edit rng))
  for model in models.filter(character => character.size >= 2) {
    (x, y) = (rng.between(-3000, 12_000), rng.between(-3000, 12_000))
    stray = Bar { ..any_bar(6000, edit rng), x, y }.turned_by(0)
    expect review_of(model, model + [stray]).feedback.advice()
      == ["Your stroke {model.size + 1} is extra."]
  }
}

test "a wrong dot gets no other stroke of shaky writing blamed" {
  (name, number, path) =
    each(("診", 1, "24,8 16,16"), ("護", 11, "38,26 54,42"), ("護", 13, "65,24 74,29"))

  (model, attempt) = (model_of(name), redrawn(name, number, path))
  var rng = random.new(5)
  for _ in 0..100 {
    found = review_of(model, handwrite(attempt, 1.5, edit rng)).feedback
    for at, partner in found.partners { expect partner == at or at == number - 1 }
  }
}

test "a stroke that's drawn twice doesn't stand in for one that was left out" {
  model = model_of("護")
  for twice in 0..model.size {
    for skipped in 0..model.size {
      if skipped == twice { continue }
      var attempt = copy model
      attempt[skipped] = model[twice]
      found = review_of(model, attempt).feedback
      expect found.missing == [skipped] and found.extra == [max(twice, skipped)]
    }
  }
}

test "a second tracing of one bar isn't taken for a first tracing of the next" {
  // Stroke 16 is drawn twice, and stroke 17 is close to it.
  var attempt = redrawn("護", 17, "49,47 86,46")
  attempt.insert(16, strokes("49,41 87,40")[0])
  expect ward_coach().review("護", attempt).feedback.advice() == ["Your stroke 17 is extra."]
}

test "level bars that have drifted nearer to each other's models are still passed" {
  var attempt = model_of("護")
  drift: i32 = each(-6, -5, 5, 6)
  for at in [13, 15, 16, 17] {
    for edit point in attempt[at] { point.y += drift }
  }

  expect ward_coach().review("護", attempt).verdict == :correct
}

// Reviews a stroke that's drawn upward, where the model's goes down. They're in a square whose
// radius is about 1170.
fn is_called_reversed(length: Size, model_length: Size) -> Bool {
  square = strokes("0,0 2000,0 / 2000,0 2000,2000 / 0,2000 2000,2000 / 0,0 0,2000")
  proper = strokes("1000,{1000 - model_length / 2} 1000,{1000 + model_length / 2}")
  drawn = strokes("1000,{1000 + length / 2} 1000,{1000 - length / 2}")
  review_of(proper + square, drawn + square).feedback.reversed == [0]
}

test is_called_reversed {
  170, 170 => false
  180, 180 => true
  80, 370  => false
  90, 370  => true
}

test "one badly shaped stroke makes a character misshapen, and leaves its score alone" {
  (name, number, path, score, fault) = each(
    ("右", 4, "36,58 76,90", 892, "should bend"),
    ("薬", 6, "39,33 61,57", 978, "should bend"),
    ("病", 4, "0,16 25,60", 984, "is too long"),
    ("薬", 13, "9,76 50,40 91,74", 975, "should be straighter"),
  )

  found = ward_coach().review(name, redrawn(name, number, path))
  expect found.score == score and found.verdict == :misshapen
  expect found.feedback.misshapen == [number - 1]
  expect found.advice() == [
    "This is close to {name}, but follow the model's shape more closely.",
    "Your stroke {number} {fault}.",
  ]
}

test "a misshapen stroke is named along with the other faults" {
  coach = ward_coach()
  var attempt = redrawn("薬", 6, "39,33 61,57")
  unfinished = coach.review("薬", attempt[..15])
  expect unfinished.verdict == :wrong_strokes
  expect unfinished.advice()[1..]
    == ["Stroke 16 of the model is missing.", "Your stroke 6 should bend."]

  attempt.swap(4, 5)
  swapped = coach.review("薬", attempt)
  expect swapped.verdict == :misshapen
  expect swapped.advice()[1..]
    == ["Your stroke 5 should bend.", "Your stroke 6 is out of order. It is stroke 5 of the model."]
}

test "a rounded corner, a straight sweep, a lost hook and a rough dot are all passed" {
  (name, number, path) = each(
    ("右", 4, "36,58 68,56 76,59 79,67 76,90"),
    ("木", 3, "48,35 9,80"),
    ("病", 8, "41,53 84,51 84,93"),
    ("病", 4, "12,38"),
    ("病", 4, "9,32 16,44 10,33"),
    ("病", 4, "6,26 20,50"),
  )

  expect ward_coach().review(name, redrawn(name, number, path)).advice()
    == ["This is {name}, written correctly."]
}

// Returns a bar that's bent at its middle, by about a right angle.
fn Bar.bent(self, edit rng: random.Rng) -> Stroke {
  ends = @turned_by(0)
  corner = Bar { ..self, length: @length * rng.between(80, 100) / 100 }.turned_by(90)[0]
  [ends[0], corner, ends[1]]
}

// Returns a model stroke, a badly shaped copy of it, and what a teacher would say of that.
fn any_bad_shape(edit rng: random.Rng) -> (Stroke, Stroke, Text) {
  bar = Bar { ..any_bar(400, edit rng), length: rng.between(3500, 5000) }
  dot = Bar { ..bar, length: bar.length / rng.between(5, 9) }
  match rng.below(3) {
    0 => (dot.turned_by(0), bar.turned_by(0), "is too long")
    1 => (bar.bent(edit rng), bar.turned_by(0), "should bend")
    else => (bar.turned_by(0), bar.bent(edit rng), "should be straighter")
  }
}

// It may be too far from its model to be paired, or fall on another stroke and be read as that.
test "no badly shaped stroke passes, in any character, whenever it's drawn" (seed: u32) {
  var rng = random.new(seed)
  (rest, (proper, drawn, fault)) = (any_tiled_character(edit rng), any_bad_shape(edit rng))
  at = rng.between(0, rest.size)
  found = review_of(rest[..at] + [proper] + rest[at..], rest[..at] + [drawn] + rest[at..])
  expect found.verdict != :correct
  if found.feedback.partners[at] == at {
    expect found.verdict is :misshapen | :wrong_strokes | :unreadable
    expect found.feedback.advice().has("Your stroke {at + 1} {fault}.")
  }
}

test "a badly shaped stroke that's extra is only called extra" {
  attempt = model_of("薬") + strokes("39,33 61,57")
  expect ward_coach().review("薬", attempt).feedback.advice() == ["Your stroke 17 is extra."]
}

test "an exact copy isn't misshapen when lining up has gone wrong" {
  (sun, middle) = (model_of("日"), model_of("中"))
  dotted = strokes("48,0 52,4") + sun
  (model, attempt) = each(
    (dotted, copy dotted[..1]),
    (sun, sun[..1] + strokes("-9,89 19,91")),
    (middle, middle + strokes("-395,-461 -728,-700")),
  )

  expect review_of(model, attempt).feedback.misshapen == []
}

test "a misshapen stroke is still listed in an unfinished character, or beside a stray" {
  (name, number, path) =
    each(("口", 2, "21,28 75,78"), ("右", 4, "36,58 76,90"), ("病", 4, "-1,14 27,62"))

  whole = redrawn(name, number, path)
  expect ward_coach().review(name, whole[1..]).feedback.misshapen == [number - 2]
  expect ward_coach().review(name, whole + strokes("90,96 99,99")).feedback.misshapen
    == [number - 1]
}

// A stray may take the place of the only stroke that's left out, and then it's judged as that one.
test "no exact copy is misshapen, however little is drawn and wherever a stray is" (seed: u32) {
  var rng = random.new(seed)
  for model in rng.sample(class.syllabus(80, edit rng), 20) {
    count = rng.between(1, if rng.chance(0.5) { min(3, model.size) } else { model.size })
    kept = rng.sample(List.filled_by(model.size, at => at), count).sorted()
    reach = [0, 500, 4000][rng.below(3)]
    (x, y) = (rng.between(-reach, 1000 + reach), rng.between(-reach, 1000 + reach))
    stray = Bar { x, y, length: rng.between(0, reach), degrees: rng.below(360) }.turned_by(0)
    drawn = kept.map(at => model[at]) + [stray].filter(_ => rng.chance(0.7))

    attempt = enlarged(drawn, i32(rng.between(1, 3)), right: 70, down: -40)
    found = review_of(model, attempt).feedback
    if count < model.size and found.missing.is_empty() { continue }
    expect found.misshapen.filter(at => at < count) == []
  }
}

const ring_from_the_top = "84,12 90,14 92,20 90,26 84,28 78,26 76,20 78,14 84,12"

test "a ring that's begun at the top is correct, if it's closed, left open or overshot" {
  path = each(
    ring_from_the_top,
    "84,12 90,14 92,20 90,26 84,28 78,26 76,20 78,14 81,13",
    "84,12 90,14 92,20 90,26 84,28 78,26 76,20 78,14 84,12 87,13",
  )

  found = ward_coach().review("パ", redrawn("パ", 3, path))
  expect found.recognition.reading == :clear("パ") and found.verdict == :correct
}

test "a ring that goes round the other way is only reversed" {
  coach = ward_coach()
  var attempt = redrawn("パ", 3, ring_from_the_top)
  forward = coach.review("パ", attempt)
  attempt[2].reverse()
  backward = coach.review("パ", attempt)
  expect backward.score == forward.score and backward.recognition == forward.recognition
  expect backward.verdict == :wrong_direction
  expect backward.advice()[1..] == ["Your stroke 3 is reversed. Go round the other way."]
}

test "a teacher's ring may begin at the top too" {
  var coach = Coach.new()
  for (name, model) in all_models() {
    coach.teach(name, if name == "パ" { redrawn("パ", 3, ring_from_the_top) } else { model })
  }

  expect coach.review("パ", model_of("パ")).advice() == ["This is パ, written correctly."]
}

// A whole turn, or up to a tenth more or less.
fn about_a_turn(edit rng: random.Rng) -> F64 {
  [0.9, 1.0, 1.1, 0.9 + 0.2 * rng.float()][rng.below(4)]
}

test "wherever two rings begin, going round the other way is the only fault" (seed: u32) {
  var rng = random.new(seed)
  rest = if rng.chance(0.2) { List<Stroke>() } else { any_tiled_character(edit rng) }
  (oval, way) = (any_oval(edit rng), if rng.chance(0.5) { 1.0 } else { -1.0 })
  model = [oval.drawn(way * about_a_turn(edit rng), edit rng)] + rest
  ring = oval.drawn(way * about_a_turn(edit rng), edit rng)
  expect review_of(model, [ring] + rest).verdict == :correct
  expect review_of(model, [ring.reversed()] + rest).advice() == [
    "This is a, but check which way the strokes go.",
    "Your stroke 1 is reversed. Go round the other way.",
  ]
}

test "where a ring begins changes no verdict or fault, whatever else is wrong" (seed: u32) {
  var rng = random.new(seed)
  (rest, oval) = (any_tiled_character(edit rng), any_oval(edit rng))
  model = rest + [oval.drawn(1.0, edit rng)].filter(_ => rng.chance(0.8))
  others = altered(rest, edit rng)
  ring = oval.drawn(if rng.chance(0.5) { 1.0 } else { -1.0 }, edit rng)
  start = rng.between(1, ring.size - 2)
  first = review_of(model, others + [ring])
  second = review_of(model, others + [begun_at(ring, start)])
  expect first.verdict == second.verdict and first.feedback == second.feedback
}

test "a stroke that's out of order but has its proper number is told where to go" {
  expect advice_for("右", "右", [3, 4, 2, 0, 1]) == [
    "This is 右, drawn in the wrong order.",
    "Your stroke 3 is out of order. It should come before your stroke 1.",
    "Your stroke 4 is out of order. It is stroke 1 of the model.",
    "Your stroke 5 is out of order. It is stroke 2 of the model.",
  ]

  model = model_of("病")
  attempt = strokes("90,8 / 95,30") + [model[2], model[0], model[1]] + model[3..]
  expect ward_coach().review("病", attempt).advice() == [
    "This is close to 病, but check which strokes it has.",
    "Your stroke 1 is extra.",
    "Your stroke 2 is extra.",
    "Your stroke 3 is out of order. It should come after your stroke 5.",
  ]
}

// Teaches the tuned coach and the plain one, leaving out models that have a stroke twice.
fn both_coaches(models: [List<Stroke>]) -> (Coach, Map<Text, List<plain.Mark>>) {
  var coach = Coach.new(), marks = Map<Text, List<plain.Mark>>()
  for at, model in models {
    coach.teach("{at}", model) catch :repeated_stroke(_, _) { continue }
    marks["{at}"] = plain.marks(model)
  }

  (coach, marks)
}

test "a class's practice gets the plain version's answers" {
  var rng = random.new(each(1..4))
  models = class.syllabus(250, edit rng)
  (coach, marks) = both_coaches(models)
  for _ in 0..15 {
    target = rng.below(models.size)
    attempt = class.attempt(models, target, edit rng)
    found = coach.review("{target}", attempt)
    expected = plain.review_of(marks, "{target}", attempt, found.recut)
    expect found == expected
    expect coach.recognize(attempt) == expected.recognition
  }
}

test "odd characters and their look-alikes get the plain version's answers" (seed: u32) {
  var rng = random.new(seed)
  models = any_family(rng.between(4, 16), edit rng)
  (coach, marks) = both_coaches(models)
  target = rng.choice(marks.keys()) else return
  attempt = altered(models[rng.below(models.size)], edit rng)
  found = coach.review(target, attempt)
  expected = plain.review_of(marks, target, attempt, found.recut)
  expect found == expected
  expect coach.recognize(attempt) == expected.recognition
}

test "a recut among look-alikes counts, and says just what the plain version does" (seed: u32) {
  var rng = random.new(seed)
  models = any_family(rng.between(1, 5), edit rng).map(model => copy model.first_items(12))
  (coach, marks) = both_coaches(models)
  target = rng.choice(marks.keys()) else return
  attempt = badly_lifted(models[rng.below(models.size)], edit rng)
  found = coach.review(target, attempt)
  expect found == plain.review_of(marks, target, attempt, found.recut)
}

test "a model below 600 can be likely, even if it's met before the first readable one" {
  whole = model_of("護")
  evens = List.filled_by(10, at => whole[2 * at])
  (coach, marks) = both_coaches([evens[..3] + evens[4..6] + evens[7..], evens])
  found = coach.recognize(whole)
  expect found == plain.recognize(marks, whole)
  expect found.candidates.map(each => each.score >= 600) == [true, false]
}

test "a crowd of near twins is named just as the plain version names it" {
  var rng = random.new(6)
  sample = model_of(each("一", "十", "心"))
  (coach, marks) = both_coaches(List.filled_by(150, _ => handwrite(sample, 3.0, edit rng)))
  for _ in 0..5 {
    attempt = handwrite(sample, 3.0, edit rng)
    expected = plain.recognize(marks, attempt)
    expect expected.reading is :near_tie(_)
    expect coach.recognize(attempt) == expected
    expect coach.review("149", attempt).recognition == expected
  }
}

test "callers that share a coach get the answers that they would alone" {
  coach = ward_coach()
  var rng = random.new(7)
  attempts = List.filled_by(4, _ => any_attempt(edit rng))
  expect cores.map(attempts, attempt => coach.review("病", attempt))
    == attempts.map(attempt => coach.review("病", attempt))
}

test "a recut's rival is found at just its score, even if the attempt is unreadable" {
  (whole, count) = (model_of("薬"), each(3..=8))
  (coach, marks) = both_coaches([model_of("一"), whole])
  drawn = Attempt.of(whole[..count]).shape
  recognition = coach.recognize(whole[..count])
  score = plain.compare(plain.marks(whole[..count]), marks["1"]).score
  expect (recognition.reading == :unreadable) == (count < 7)
  expect coach.has_rival(0, drawn, recognition, score)
  expect not coach.has_rival(0, drawn, recognition, score + 1)
}
