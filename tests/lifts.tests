// Recuts, as a caller sees them.

import random
import strokecoach { Coach, Point, Review, Stroke }
import ../bench/wrong_lifts { Kind, WrongLift, is_named }
import ../demo/characters { strokes }
import ../demo/learner { handwrite }
import ../helpers { begun_at, enlarged }
import ../ward { model_of, redrawn, sample_coach, some_kana }

// Returns the advice after its first sentence.
fn lift_advice(found: Review) -> List<Text> {
  expect found.verdict == :wrong_lifts
  expect found.advice()[0] == "This is close to {found.target}, but check where you lift the pen."
  found.advice()[1..]
}

fn lift(drawn: Int, models: Str) -> Text {
  "Your stroke {drawn} runs strokes {models} of the model together. Lift the pen between them."
}

fn keep(drawn: Str, model: Int) -> Text {
  "Your strokes {drawn} make stroke {model} of the model. Keep the pen down."
}

test "a corner in two strokes is joined, and the review's own answers are about them as drawn" {
  found = sample_coach().review("日", redrawn("日", 2, "29,16 72,14 / 72,14 72,88"))
  expect lift_advice(found) == [keep("2 and 3", 2)]
  expect found.recut is some(recut)
    and recut.strokes.size == 4
    and recut.score == 1000
    and recut.reading == :clear("日")
  expect found.score == 685 and found.recognition.reading == :near_tie(["三", "日", "左"])
  expect found.feedback.advice() == ["Your stroke 2 is extra.", "Your stroke 3 should bend."]
}

test "strokes are joined in any order and direction, over gaps, and at a hook" {
  (name, first, last, path, drawn, model) = each(
    ("口", 1, 3, "20,26 25,80 / 75,78 80,26 / 26,74 76,72 / 21,28 80,26", "2 and 4", 2),
    ("十", 2, 2, "50,10 50,34 / 50,37 50,62 / 50,65 50,92", "2, 3 and 4", 2),
    ("水", 1, 1, "50,8 50,90 / 50,90 39,83", "1 and 2", 1),
    ("一", 1, 1, "10,52 54,50 / 48,50 90,49", "1 and 2", 1),
  )

  found = sample_coach().review(name, redrawn(name, first, path, last))
  expect lift_advice(found) == [keep(drawn, model)]
}

test "a recut's near tie is named" {
  attempt = redrawn("力", 1, "18,35 80,32 / 80,32 76,66 66,90 54,82")
  expect lift_advice(sample_coach().review("力", attempt))
    == ["It could be read as 力 or カ.", keep("1 and 2", 1)]
}

test "a stroke that's left out, a tap and a stroke that's gone over aren't recut" {
  (name, attempt, fault) = each(
    ("日", copy model_of("日")[..3], "Stroke 4 of the model is missing."),
    ("日", model_of("日") + strokes("72,88"), "Your stroke 5 is extra."),
    ("木", model_of("木") + [model_of("木")[1]], "Your stroke 5 is extra."),
  )

  found = sample_coach().review(name, attempt)
  expect found.recut is none and found.verdict == :wrong_strokes and found.advice().last() == fault
}

test "an exact copy of a sample is never recut, whichever was asked for" {
  coach = sample_coach()
  for (_, model) in characters.all() {
    for (target, _) in characters.all() { expect coach.review(target, model).recut is none }
  }

  expect coach.review("目", model_of("日")).verdict == :wrong_character
  expect coach.review("日", model_of("目")).verdict == :wrong_character
}

const two_in_one = "25,30 75,28 10,74 90,72"

test "bars in one stroke are cut from either end, though their own score is 0" {
  (name, path, models) = each(
    ("二", two_in_one[..], "1 and 2"),
    ("三", "22,22 78,20 28,50 72,48 10,82 90,80", "1, 2 and 3"),
  )
  stroke = strokes(path)[0]
  found = sample_coach().review(name, [each(stroke, stroke.reversed())])
  expect lift_advice(found) == [lift(1, models)]
  expect found.score == 0 and found.recognition.reading == :unreadable
}

test "a recut's strokes leave out the pen's way between them" {
  expect sample_coach().review("二", strokes(two_in_one)).recut?.strokes == model_of("二")
}

test "a stroke is cut among others, with or without a way between its pieces" {
  (name, first, last, path, models) = each(
    ("体", 6, 7, "64,35 76,59 94,76 48,74 77,73", "6 and 7"),
    ("口", 1, 3, "20,26 25,76 76,72 / 21,28 80,26 75,78", "1 and 3"),
  )

  found = sample_coach().review(name, redrawn(name, first, path, last))
  expect lift_advice(found) == [lift(first, models)]
}

test "a cut and a join are named among the other faults, by the strokes as drawn" {
  model = model_of("病")
  attempt = model[1..3]
    + strokes("9,32 16,44 6,65 25,54")
    + [model[5].reversed(), model[6]]
    + strokes("41,53 84,51 / 84,51 84,93 75,87")
    + [model[9], model[8]]
  expect lift_advice(sample_coach().review("病", attempt)) == [
    "Stroke 1 of the model is missing.",
    lift(3, "4 and 5"),
    "Your stroke 4 is reversed. Start from its other end.",
    keep("6 and 7", 8),
    "Your stroke 8 is out of order. It is stroke 10 of the model.",
  ]
}

test "two wrong lifts are named, though they leave as many strokes as the model has" {
  coach = sample_coach()
  attempt =
    redrawn("薬", 3, "66,5 63,24 52,23 46,32 / 38,32 39,58 / 39,33 62,32 / 62,32 61,57", last: 6)
  expect lift_advice(coach.review("薬", attempt)) == [lift(3, "3 and 4"), keep("5 and 6", 6)]

  other = redrawn("薬", 6, "39,33 62,32 / 62,32 61,57 / 40,45 60,44 40,56 60,55", last: 8)
  expect lift_advice(coach.review("薬", other)) == [keep("6 and 7", 6), lift(8, "7 and 8")]
}

test "whichever two strokes are run together and whichever other is broken, there's a recut" {
  coach = sample_coach()
  (name, model) = characters.all()[each(0..32)]
  var rng = random.new(4)
  for first in 0..model.size - 1 {
    run_on = model[..first] + [model[first] + model[first + 1]] + model[first + 2..]
    for at, stroke in run_on {
      if at == first { continue }
      attempt = run_on[..at] + wrong_lifts.halves(stroke, edit rng) + run_on[at + 1..]
      expect coach.review(name, attempt).verdict == :wrong_lifts
    }
  }
}

test "a stroke that's only misshapen isn't recut" {
  found = sample_coach().review("薬", redrawn("薬", 6, "39,33 61,57"))
  expect found.recut is none and found.advice()[1..] == ["Your stroke 6 should bend."]
}

test "strokes aren't joined if their join would be misshapen" {
  found = sample_coach(some_kana).review("上", redrawn("上", 2, "47,44 61,31 / 61,31 78,42"))
  expect found.recut is none and found.verdict == :wrong_strokes
  expect found.advice()[1..] == ["Your stroke 2 is extra."]
}

test "a join is named beside a voicing mark that's out of place, whose dots keep their places" {
  coach = sample_coach(some_kana)
  var attempt = redrawn("ガ", 1, "19,35 79,32 / 79,32 76,66 67,88 55,82")[..3]
    + strokes("88,6 94,17 / 98,2 104,13")
  expect lift_advice(coach.review("ガ", attempt)) == [keep("1 and 2", 1)]

  attempt.swap(3, 4)
  expect lift_advice(coach.review("ガ", attempt))
    == [keep("1 and 2", 1), "Your stroke 5 is out of order. It is stroke 3 of the model."]
}

test "a dot that's gone over doesn't pass for the next one in a recut" {
  attempt = strokes("36,30 28,60 / 28,60 10,82 / 58,28 74,54 88,82 / 72,16 78,28 / 72,16 78,28")
  expect lift_advice(sample_coach(some_kana).review("バ", attempt))
    == ["Stroke 4 of the model is missing.", keep("1 and 2", 1), "Your stroke 5 is extra."]
}

test "a scribble isn't cut into a character" {
  found =
    sample_coach().review("二", strokes("25,30 75,28 5,36 95,40 5,46 95,52 5,58 95,64 10,74 90,72"))
  expect found.recut is none and found.advice() == ["This can't be read as 二."]
}

test "ink that's another taught character isn't recut" {
  var coach = sample_coach()
  coach.teach("Z", strokes(two_in_one))
  found = coach.review("二", strokes(two_in_one))
  expect found.recut is none and found.advice() == ["This looks like Z, not 二."]
}

test "each sample in a single stroke is cut back into its model" {
  coach = sample_coach()
  for (name, model) in characters.all() {
    if model.size > 1 {
      expect coach.review(name, [model.flatten()]).recut?.strokes == model
    }
  }
}

test "a box in one stroke is cut, wherever it's begun" {
  (name, first, path, models) = each(
    ("口", 1, "20,26 25,76 76,74 80,26 20,26", "1, 2 and 3"),
    ("口", 1, "50,26 80,26 76,74 25,76 20,26 50,26", "1, 2 and 3"),
    ("右", 3, "35,57 38,89 76,88 79,56 36,58", "3, 4 and 5"),
  )

  found = sample_coach().review(name, redrawn(name, first, path, last: first + 2))
  expect lift_advice(found) == [lift(first, models)] and found.recognition.reading == :unreadable
}

test "a rounded box is cut from each of its points, going either way round" {
  box = strokes("30,26 23,29 20,36 20,66 23,73 30,76 70,76 77,73 80,66 80,36 77,29 70,26 30,26")[0]
  forward = begun_at(box, each(0..12))
  found = sample_coach(some_kana).review("口", [each(forward, forward.reversed())])
  expect lift_advice(found) == [lift(1, "1, 2 and 3")]
}

// Goes `count` steps round a box that has ten to a side, on a grid of 1000.
fn round_a_box(corners: Stroke, start: Size, count: Size) -> Stroke {
  List.filled_by(count + 1, step => {
    (side, share) = ((start + step) / 10, i32((start + step) % 10))
    (from, to) = (corners[side % 4], corners[(side + 1) % 4])
    Point { x: 10 * from.x + (to.x - from.x) * share, y: 10 * from.y + (to.y - from.y) * share }
  })
}

// With much more than a fifth of a side left out at a corner, that piece wouldn't fit closely.
test "where a box begins doesn't change the advice, if it's closed, left open or overshot" {
  coach = sample_coach()
  (name, path, models) = each(
    ("口", "20,26 25,76 76,74 80,26", "1, 2 and 3"),
    ("日", "28,15 28,86 72,85 72,14 / 29,50 71,48", "1, 2 and 4"),
    ("中", "17,32 22,61 78,59 83,31 / 50,8 50,94", "1, 2 and 3"),
    ("右", "35,57 38,89 76,88 79,56 / 48,8 35,44 9,74 / 12,31 89,28", "3, 4 and 5"),
  )

  (drawn, count) = (strokes(path), each(38, 40, 44))
  rest = enlarged(drawn[1..], 10)
  for start in 0..40 {
    found = coach.review(name, [round_a_box(drawn[0], start, count)] + rest)
    expect lift_advice(found) == [lift(1, models)]
  }
}

test "a crowded character in a single stroke is cut back into its model" {
  model = strokes(
    "10,23 90,22 / 7,63 43,62 / 25,49 25,96 / 24,64 16,78 4,89 / 26,64 34,78 46,87 / 77,47 78,54"
      + " / 63,56 94,54 / 64,56 63,79 56,95 / 54,62 58,69 / 53,80 62,74 / 69,64 93,63 / 70,73 70,96"
      + " / 70,74 92,73 92,96 87,92 / 80,64 79,78 73,87 / 81,79 87,86"
  )

  var coach = Coach.new()
  coach.teach("a", model)
  recut = coach.review("a", [model.flatten()]).recut else panic("there's no recut")

  // The pen hardly turns at 62,74, so the ink doesn't show just where that stroke ends.
  expect recut.strokes[..9] == model[..9] and recut.strokes[10..] == model[10..]
  expect recut.feedback.missing.is_empty()
}

test "a stray that carries on from an exact copy isn't joined to it" {
  (name, path) = each(("人", "92,87 102,91"), ("入", "10,87 -4,99"), ("一", "90,49 98,53"))
  expect sample_coach().review(name, model_of(name) + strokes(path)).recut is none
}

test "no zigzag is cut into a crowded character" (seed: u32) {
  var rng = random.new(seed)
  count = rng.between(8, 24)
  zigzag = List.filled_by(count, k => Point {
    x: i32(10 + k % 2 * 70 + rng.below(15)),
    y: i32(10 + 80 * k / count),
  })

  expect sample_coach().review(each("薬", "病"), [zigzag]).recut is none
}

test "many strokes are cut at once" {
  model = model_of("薬")
  attempt = List.filled_by(8, at => model[2 * at] + model[2 * at + 1])
  expect lift_advice(sample_coach().review("薬", attempt))
    == List.filled_by(8, at => lift(at + 1, "{2 * at + 1} and {2 * at + 2}"))
}

test "a pen that skips in every stroke has them all joined" {
  attempt = strokes(
    "14,34 30,34 / 32,33 49,33 / 51,33 67,33 / 69,32 86,32 / 50,8 50,28 / 50,30 50,50 / 50,52 50,72"
      + " / 50,74 50,94 / 48,35 41,47 / 40,49 33,60 / 31,62 9,80 / 52,35 60,47 / 61,49 68,60 / 70,61 92,78"
  )

  expect lift_advice(sample_coach().review("木", attempt)) == [
    keep("1, 2, 3 and 4", 1),
    keep("5, 6, 7 and 8", 2),
    keep("9, 10 and 11", 3),
    keep("12, 13 and 14", 4),
  ]
}

test "one wrong lift in shaky writing is named at least nine times in ten" {
  (coach, kind) = (sample_coach(), each(Kind.all))
  var rng = random.new(2), named = 0, tried = 0
  for (name, model) in characters.all() {
    if model.size < kind.min_strokes { continue }
    for _ in 0..8 {
      wrong = WrongLift.of(kind, model, edit rng)
      if is_named(coach, name, wrong, 1.5, edit rng) { named += 1 }
      tried += 1
    }
  }

  expect 10 * named >= 9 * tried
}

test "a stroke that's left out, gone over or stray in shaky writing isn't recut" {
  coach = sample_coach()
  var rng = random.new(3)
  for (name, model) in characters.all() {
    for at in 0..model.size {
      stray = List.filled_by(2, _ => Point { x: i32(rng.below(100)), y: i32(rng.below(100)) })
      for meant in [model[..at] + model[at + 1..], model + [model[at]], model + [stray]] {
        expect coach.review(name, handwrite(meant, 1.5, edit rng)).recut is none
      }
    }
  }
}

test "a lone stroke is joined from any number of dashes" {
  count = each(2..=8)
  dashes: List<Stroke> = List.filled_by(count, at => {
    (left, right) = (i32(at * 800 / count), i32((at + 1) * 800 / count - 20))
    [Point { x: left, y: 520 - left / 25 }, Point { x: right, y: 520 - right / 25 }]
  })

  expect sample_coach().review("一", dashes).recut is some(recut)
    and recut.strokes.size == 1
    and recut.joins[0].drawn.size == count
}

test "a recut counts exactly if it scores over 20 more than the attempt does for another" {
  attempt = strokes("250,300 750,280 100,740 900,720")
  var leads = Set<Int>()
  for shift in 0..150 {
    var coach = Coach.new()
    coach.teach("二", model_of("二"))
    coach.teach("Z", strokes("250,300 {750 + shift},280 100,740 900,720"))
    lead = 1000 - coach.review("Z", attempt).score
    expect (coach.review("二", attempt).recut is not none) == (lead > 20)
    leads.add(lead)
  }

  expect leads.has(20) and leads.has(21)
}

test "a tap in the gap isn't joined" {
  attempt = redrawn("十", 2, "50,10 50,48 / 50,51 / 50,54 50,92")
  expect lift_advice(sample_coach().review("十", attempt))
    == [keep("2 and 4", 2), "Your stroke 3 is extra."]
}

test "halves aren't joined if the whole stroke is there too, whichever came first" {
  (whole, halves) = ("50,10 50,92", "50,10 50,50 / 50,50 50,92")
  attempt = redrawn("十", 2, each("{whole} / {halves}", "{halves} / {whole}"))
  expect sample_coach().review("十", attempt).recut is none
}

test "a model's ring is joined from arcs, and cut from the stroke before, wherever it's begun" {
  legs = strokes("36,30 28,60 10,82 / 58,28 74,54 88,82")
  ring = strokes("82,30 77,29 73,25 72,20 73,15 77,11 82,10 87,11 91,15 92,20 91,25 87,29")[0]
  var coach = Coach.new()
  coach.teach("パ", legs + [ring + [ring[0]]])

  start = each(0..12)
  round = ring[start..] + ring[..start + 1]
  expect lift_advice(coach.review("パ", legs + [round[..7], round[6..]])) == [keep("3 and 4", 3)]
  expect lift_advice(coach.review("パ", [legs[0], legs[1] + round])) == [lift(2, "2 and 3")]
}

test "a long scribble in the gap is neither cut nor joined" {
  scribble = List.filled_by(100, k => Point { x: i32(47 + k % 2 * 6), y: i32(48 + k / 20) })
  attempt = redrawn("十", 2, "50,10 50,48 / 50,54 50,92") + [scribble]
  expect lift_advice(sample_coach().review("十", attempt))
    == [keep("2 and 3", 2), "Your stroke 4 is extra."]
}
