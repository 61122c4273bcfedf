// Misshapen strokes, as a caller sees them.

import random
import strokecoach { Stroke }
import ../bench/class
import ../demo/characters { strokes }
import ../generated { Bar, any_bar, any_tiled_character }
import ../helpers { enlarged }
import ../ward { model_of, redrawn, review_of, ward_coach }

test "one badly shaped stroke makes a character misshapen, and leaves its score alone" {
  (name, number, path, score, fault) = each(
    ("右", 4, "36,58 76,90", 892, "should bend"),
    ("薬", 6, "39,33 61,57", 978, "should bend"),
    ("病", 4, "0,16 25,60", 984, "is too long"),
    ("薬", 13, "9,76 50,40 91,74", 975, "should be straighter"),
  )

  found = ward_coach().review(name, redrawn(name, number, path))
  expect found.score == score and found.verdict == :misshapen
  expect found.feedback.misshapen == [number - 1]
  expect found.advice() == [
    "This is close to {name}, but follow the model's shape more closely.",
    "Your stroke {number} {fault}.",
  ]
}

test "a misshapen stroke is named along with the other faults" {
  coach = ward_coach()
  var attempt = redrawn("薬", 6, "39,33 61,57")
  unfinished = coach.review("薬", attempt[..15])
  expect unfinished.verdict == :wrong_strokes
  expect unfinished.advice()[1..]
    == ["Stroke 16 of the model is missing.", "Your stroke 6 should bend."]

  attempt.swap(4, 5)
  swapped = coach.review("薬", attempt)
  expect swapped.verdict == :misshapen
  expect swapped.advice()[1..]
    == ["Your stroke 5 should bend.", "Your stroke 6 is out of order. It is stroke 5 of the model."]
}

test "a rounded corner, a straight sweep, a lost hook and a rough dot are all passed" {
  (name, number, path) = each(
    ("右", 4, "36,58 68,56 76,59 79,67 76,90"),
    ("木", 3, "48,35 9,80"),
    ("病", 8, "41,53 84,51 84,93"),
    ("病", 4, "12,38"),
    ("病", 4, "9,32 16,44 10,33"),
    ("病", 4, "6,26 20,50"),
  )

  expect ward_coach().review(name, redrawn(name, number, path)).advice()
    == ["This is {name}, written correctly."]
}

// Returns a bar that's bent at its middle, by about a right angle.
fn Bar.bent(self, edit rng: random.Rng) -> Stroke {
  ends = @turned_by(0)
  corner = Bar { ..self, length: @length * rng.between(80, 100) / 100 }.turned_by(90)[0]
  [ends[0], corner, ends[1]]
}

// Returns a model stroke, a badly shaped copy of it, and what a teacher would say of that.
fn any_bad_shape(edit rng: random.Rng) -> (Stroke, Stroke, Text) {
  bar = Bar { ..any_bar(400, edit rng), length: rng.between(3500, 5000) }
  dot = Bar { ..bar, length: bar.length / rng.between(5, 9) }
  match rng.below(3) {
    0 => (dot.turned_by(0), bar.turned_by(0), "is too long")
    1 => (bar.bent(edit rng), bar.turned_by(0), "should bend")
    else => (bar.turned_by(0), bar.bent(edit rng), "should be straighter")
  }
}

// It may be too far from its model to be paired, or fall on another stroke and be read as that.
test "no badly shaped stroke passes, in any character, whenever it's drawn" (seed: u32) {
  var rng = random.new(seed)
  (rest, (proper, drawn, fault)) = (any_tiled_character(edit rng), any_bad_shape(edit rng))
  at = rng.between(0, rest.size)
  found = review_of(rest[..at] + [proper] + rest[at..], rest[..at] + [drawn] + rest[at..])
  expect found.verdict != :correct
  if found.feedback.partners[at] == at {
    expect found.verdict is :misshapen | :wrong_strokes | :unreadable
    expect found.feedback.advice().has("Your stroke {at + 1} {fault}.")
  }
}

test "a badly shaped stroke that's extra is only called extra" {
  attempt = model_of("薬") + strokes("39,33 61,57")
  expect ward_coach().review("薬", attempt).feedback.advice() == ["Your stroke 17 is extra."]
}

test "an exact copy isn't misshapen when lining up has gone wrong" {
  (sun, middle) = (model_of("日"), model_of("中"))
  dotted = strokes("48,0 52,4") + sun
  (model, attempt) = each(
    (dotted, copy dotted[..1]),
    (sun, sun[..1] + strokes("-9,89 19,91")),
    (middle, middle + strokes("-395,-461 -728,-700")),
  )

  expect review_of(model, attempt).feedback.misshapen == []
}

test "a misshapen stroke is still listed in an unfinished character, or beside a stray" {
  (name, number, path) =
    each(("口", 2, "21,28 75,78"), ("右", 4, "36,58 76,90"), ("病", 4, "-1,14 27,62"))

  whole = redrawn(name, number, path)
  expect ward_coach().review(name, whole[1..]).feedback.misshapen == [number - 2]
  expect ward_coach().review(name, whole + strokes("90,96 99,99")).feedback.misshapen
    == [number - 1]
}

// A stray may take the place of the only stroke that's left out, and then it's judged as that one.
test "no exact copy is misshapen, however little is drawn and wherever a stray is" (seed: u32) {
  var rng = random.new(seed)
  for model in rng.sample(class.syllabus(80, edit rng), 20) {
    count = rng.between(1, if rng.chance(0.5) { min(3, model.size) } else { model.size })
    kept = rng.sample(List.filled_by(model.size, at => at), count).sorted()
    reach = [0, 500, 4000][rng.below(3)]
    (x, y) = (rng.between(-reach, 1000 + reach), rng.between(-reach, 1000 + reach))
    stray = Bar { x, y, length: rng.between(0, reach), degrees: rng.below(360) }.turned_by(0)
    drawn = kept.map(at => model[at]) + [stray].filter(_ => rng.chance(0.7))

    attempt = enlarged(drawn, i32(rng.between(1, 3)), right: 70, down: -40)
    found = review_of(model, attempt).feedback
    if count < model.size and found.missing.is_empty() { continue }
    expect found.misshapen.filter(at => at < count) == []
  }
}
