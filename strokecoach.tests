import cores
import random
import ./bench/class
import ./demo/characters { strokes }
import ./demo/learner { handwrite }
import ./generated {
  Bar, altered, any_attempt, any_bar, any_family, any_oval, any_tiled_character, badly_lifted,
  in_any_way,
}
import ./helpers { begun_at, enlarged }
import ./plain
import ./ward { advice_for, all_models, by_name, model_of, redrawn, review_of, ward_coach }

test "a shaky ring is passed, whichever corner it's begun at" {
  coach = ward_coach()
  var rng = random.new(8), attempt = model_of("パ")
  start = each(0..8)
  attempt[2] = begun_at(attempt[2], start)
  for _ in 0..10 {
    expect coach.review("パ", handwrite(attempt, 1.0, edit rng)).verdict == :correct
  }
}

test "ruling models out early gives the same answer as scoring them all" (seed: u32) {
  coach = ward_coach()
  var rng = random.new(seed)
  attempt = any_attempt(edit rng)
  drawn = Drawing.of(sketch_of(attempt))
  scored = coach.models.map((name, model) => {
    Candidate { name, score: shape.compare(drawn, model.shape).score }
  })

  expect by_name(coach.recognize(attempt)) == by_name(rank(scored))
}

test "going over a stroke again makes the second tracing extra, even if it's the better one" {
  attempt = strokes("10,49 90,47 / 50,10 50,92 / 90,44 10,46")
  expect ward_coach().review("十", attempt).feedback.advice() == ["Your stroke 3 is extra."]
}

test "a first tracing that lies across its model is the extra one" {
  attempt = redrawn("病", 4, "14,37 11,39") + strokes("12,38")
  found = ward_coach().review("病", attempt).feedback
  expect found.extra == [3] and found.partners[10] == 3
}

test "bad models and attempts are refused" {
  var coach = Coach.new()
  coach.teach("一", model_of("一"))
  expect coach.teach("一", model_of("二")) fails :already_taught("一")
  expect coach.teach("a", []) fails :empty_model
  expect coach.teach("a", strokes("0,0 9,0 / ")) fails :empty_stroke(1)
  expect coach.teach("a", strokes("0,0 9,0 / 0,5 9,5 / 9,0 0,0")) fails :repeated_stroke(0, 2)
  expect coach.recognize(strokes(" / 0,0 9,0")) fails :empty_stroke(0)
  expect coach.review("一", strokes("0,0 9,0 / ")) fails :empty_stroke(1)
  expect coach.review("二", model_of("二")) fails :not_taught("二")
  expect coach.models.size == 1
}

fn message(problem: Problem) -> Text { "{problem}" }

test message {
  :empty_stroke(0)       => "stroke 1 has no points"
  :empty_model           => "a model needs at least one stroke"
  :repeated_stroke(0, 2) => "strokes 1 and 3 of the model are the same"
  :already_taught("一")  => "there's already a model for 一"
  :not_taught("二")      => "there's no model for 二"
}

test "a stroke that's drawn twice doesn't stand in for one that was left out" {
  model = model_of("護")
  for twice in 0..model.size {
    for skipped in 0..model.size {
      if skipped == twice { continue }
      var attempt = copy model
      attempt[skipped] = model[twice]
      found = review_of(model, attempt).feedback
      expect found.missing == [skipped] and found.extra == [max(twice, skipped)]
    }
  }
}

test "a second tracing of one bar isn't taken for a first tracing of the next" {
  // Stroke 16 is drawn twice, and stroke 17 is close to it.
  var attempt = redrawn("護", 17, "49,47 86,46")
  attempt.insert(16, strokes("49,41 87,40")[0])
  expect ward_coach().review("護", attempt).feedback.advice() == ["Your stroke 17 is extra."]
}

test "level bars that have drifted nearer to each other's models are still passed" {
  var attempt = model_of("護")
  drift: i32 = each(-6, -5, 5, 6)
  for at in [13, 15, 16, 17] {
    for edit point in attempt[at] { point.y += drift }
  }

  expect ward_coach().review("護", attempt).verdict == :correct
}

test "one badly shaped stroke makes a character misshapen, and leaves its score alone" {
  (name, number, path, score, fault) = each(
    ("右", 4, "36,58 76,90", 892, "should bend"),
    ("薬", 6, "39,33 61,57", 978, "should bend"),
    ("病", 4, "0,16 25,60", 984, "is too long"),
    ("薬", 13, "9,76 50,40 91,74", 975, "should be straighter"),
  )

  found = ward_coach().review(name, redrawn(name, number, path))
  expect found.score == score and found.verdict == :misshapen
  expect found.feedback.misshapen == [number - 1]
  expect found.advice() == [
    "This is close to {name}, but follow the model's shape more closely.",
    "Your stroke {number} {fault}.",
  ]
}

test "a misshapen stroke is named along with the other faults" {
  coach = ward_coach()
  var attempt = redrawn("薬", 6, "39,33 61,57")
  unfinished = coach.review("薬", attempt[..15])
  expect unfinished.verdict == :wrong_strokes
  expect unfinished.advice()[1..]
    == ["Stroke 16 of the model is missing.", "Your stroke 6 should bend."]

  attempt.swap(4, 5)
  swapped = coach.review("薬", attempt)
  expect swapped.verdict == :misshapen
  expect swapped.advice()[1..]
    == ["Your stroke 5 should bend.", "Your stroke 6 is out of order. It is stroke 5 of the model."]
}

test "a rounded corner, a straight sweep, a lost hook and a rough dot are all passed" {
  (name, number, path) = each(
    ("右", 4, "36,58 68,56 76,59 79,67 76,90"),
    ("木", 3, "48,35 9,80"),
    ("病", 8, "41,53 84,51 84,93"),
    ("病", 4, "12,38"),
    ("病", 4, "9,32 16,44 10,33"),
    ("病", 4, "6,26 20,50"),
  )

  expect ward_coach().review(name, redrawn(name, number, path)).advice()
    == ["This is {name}, written correctly."]
}

// Returns a bar that's bent at its middle, by about a right angle.
fn Bar.bent(self, edit rng: random.Rng) -> Stroke {
  ends = @turned_by(0)
  corner = Bar { ..self, length: @length * rng.between(80, 100) / 100 }.turned_by(90)[0]
  [ends[0], corner, ends[1]]
}

// Returns a model stroke, a badly shaped copy of it, and what a teacher would say of that.
fn any_bad_shape(edit rng: random.Rng) -> (Stroke, Stroke, Text) {
  bar = Bar { ..any_bar(400, edit rng), length: rng.between(3500, 5000) }
  dot = Bar { ..bar, length: bar.length / rng.between(5, 9) }
  match rng.below(3) {
    0 => (dot.turned_by(0), bar.turned_by(0), "is too long")
    1 => (bar.bent(edit rng), bar.turned_by(0), "should bend")
    else => (bar.turned_by(0), bar.bent(edit rng), "should be straighter")
  }
}

// It may be too far from its model to be paired, or fall on another stroke and be read as that.
test "no badly shaped stroke passes, in any character, whenever it's drawn" (seed: u32) {
  var rng = random.new(seed)
  (rest, (proper, drawn, fault)) = (any_tiled_character(edit rng), any_bad_shape(edit rng))
  at = rng.between(0, rest.size)
  found = review_of(rest[..at] + [proper] + rest[at..], rest[..at] + [drawn] + rest[at..])
  expect found.verdict != :correct
  if found.feedback.partners[at] == at {
    expect found.verdict is :misshapen | :wrong_strokes | :unreadable
    expect found.feedback.advice().has("Your stroke {at + 1} {fault}.")
  }
}

test "a badly shaped stroke that's extra is only called extra" {
  attempt = model_of("薬") + strokes("39,33 61,57")
  expect ward_coach().review("薬", attempt).feedback.advice() == ["Your stroke 17 is extra."]
}

test "an exact copy isn't misshapen when lining up has gone wrong" {
  (sun, middle) = (model_of("日"), model_of("中"))
  dotted = strokes("48,0 52,4") + sun
  (model, attempt) = each(
    (dotted, copy dotted[..1]),
    (sun, sun[..1] + strokes("-9,89 19,91")),
    (middle, middle + strokes("-395,-461 -728,-700")),
  )

  expect review_of(model, attempt).feedback.misshapen == []
}

test "a misshapen stroke is still listed in an unfinished character, or beside a stray" {
  (name, number, path) =
    each(("口", 2, "21,28 75,78"), ("右", 4, "36,58 76,90"), ("病", 4, "-1,14 27,62"))

  whole = redrawn(name, number, path)
  expect ward_coach().review(name, whole[1..]).feedback.misshapen == [number - 2]
  expect ward_coach().review(name, whole + strokes("90,96 99,99")).feedback.misshapen
    == [number - 1]
}

// A stray may take the place of the only stroke that's left out, and then it's judged as that one.
test "no exact copy is misshapen, however little is drawn and wherever a stray is" (seed: u32) {
  var rng = random.new(seed)
  for model in rng.sample(class.syllabus(80, edit rng), 20) {
    count = rng.between(1, if rng.chance(0.5) { min(3, model.size) } else { model.size })
    kept = rng.sample(List.filled_by(model.size, at => at), count).sorted()
    reach = [0, 500, 4000][rng.below(3)]
    (x, y) = (rng.between(-reach, 1000 + reach), rng.between(-reach, 1000 + reach))
    stray = Bar { x, y, length: rng.between(0, reach), degrees: rng.below(360) }.turned_by(0)
    drawn = kept.map(at => model[at]) + [stray].filter(_ => rng.chance(0.7))

    attempt = enlarged(drawn, i32(rng.between(1, 3)), right: 70, down: -40)
    found = review_of(model, attempt).feedback
    if count < model.size and found.missing.is_empty() { continue }
    expect found.misshapen.filter(at => at < count) == []
  }
}

const ring_from_the_top = "84,12 90,14 92,20 90,26 84,28 78,26 76,20 78,14 84,12"

test "a ring that's begun at the top is correct, if it's closed, left open or overshot" {
  path = each(
    ring_from_the_top,
    "84,12 90,14 92,20 90,26 84,28 78,26 76,20 78,14 81,13",
    "84,12 90,14 92,20 90,26 84,28 78,26 76,20 78,14 84,12 87,13",
  )

  found = ward_coach().review("パ", redrawn("パ", 3, path))
  expect found.recognition.reading == :clear("パ") and found.verdict == :correct
}

test "a ring that goes round the other way is only reversed" {
  coach = ward_coach()
  var attempt = redrawn("パ", 3, ring_from_the_top)
  forward = coach.review("パ", attempt)
  attempt[2].reverse()
  backward = coach.review("パ", attempt)
  expect backward.score == forward.score and backward.recognition == forward.recognition
  expect backward.verdict == :wrong_direction
  expect backward.advice()[1..] == ["Your stroke 3 is reversed. Go round the other way."]
}

test "a teacher's ring may begin at the top too" {
  var coach = Coach.new()
  for (name, model) in all_models() {
    coach.teach(name, if name == "パ" { redrawn("パ", 3, ring_from_the_top) } else { model })
  }

  expect coach.review("パ", model_of("パ")).advice() == ["This is パ, written correctly."]
}

// A whole turn, or up to a tenth more or less.
fn about_a_turn(edit rng: random.Rng) -> F64 {
  [0.9, 1.0, 1.1, 0.9 + 0.2 * rng.float()][rng.below(4)]
}

test "wherever two rings begin, going round the other way is the only fault" (seed: u32) {
  var rng = random.new(seed)
  rest = if rng.chance(0.2) { List<Stroke>() } else { any_tiled_character(edit rng) }
  (oval, way) = (any_oval(edit rng), if rng.chance(0.5) { 1.0 } else { -1.0 })
  model = [oval.drawn(way * about_a_turn(edit rng), edit rng)] + rest
  ring = oval.drawn(way * about_a_turn(edit rng), edit rng)
  expect review_of(model, [ring] + rest).verdict == :correct
  expect review_of(model, [ring.reversed()] + rest).advice() == [
    "This is a, but check which way the strokes go.",
    "Your stroke 1 is reversed. Go round the other way.",
  ]
}

test "where a ring begins changes no verdict or fault, whatever else is wrong" (seed: u32) {
  var rng = random.new(seed)
  (rest, oval) = (any_tiled_character(edit rng), any_oval(edit rng))
  model = rest + [oval.drawn(1.0, edit rng)].filter(_ => rng.chance(0.8))
  others = altered(rest, edit rng)
  ring = oval.drawn(if rng.chance(0.5) { 1.0 } else { -1.0 }, edit rng)
  start = rng.between(1, ring.size - 2)
  first = review_of(model, others + [ring])
  second = review_of(model, others + [begun_at(ring, start)])
  expect first.verdict == second.verdict and first.feedback == second.feedback
}

// Teaches the tuned coach and the plain one, leaving out models that have a stroke twice.
fn both_coaches(models: [List<Stroke>]) -> (Coach, Map<Text, List<plain.Mark>>) {
  var coach = Coach.new(), marks = Map<Text, List<plain.Mark>>()
  for at, model in models {
    coach.teach("{at}", model) catch :repeated_stroke(_, _) { continue }
    marks["{at}"] = plain.marks(model)
  }

  (coach, marks)
}

test "a class's practice gets the plain version's answers" {
  var rng = random.new(each(1..4))
  models = class.syllabus(250, edit rng)
  (coach, marks) = both_coaches(models)
  for _ in 0..15 {
    target = rng.below(models.size)
    attempt = class.attempt(models, target, edit rng)
    found = coach.review("{target}", attempt)
    expected = plain.review_of(marks, "{target}", attempt, found.recut)
    expect found == expected
    expect coach.recognize(attempt) == expected.recognition
  }
}

test "odd characters and their look-alikes get the plain version's answers" (seed: u32) {
  var rng = random.new(seed)
  models = any_family(rng.between(4, 16), edit rng)
  (coach, marks) = both_coaches(models)
  target = rng.choice(marks.keys()) else return
  attempt = altered(models[rng.below(models.size)], edit rng)
  found = coach.review(target, attempt)
  expected = plain.review_of(marks, target, attempt, found.recut)
  expect found == expected
  expect coach.recognize(attempt) == expected.recognition
}

test "a recut among look-alikes counts, and says just what the plain version does" (seed: u32) {
  var rng = random.new(seed)
  models = any_family(rng.between(1, 5), edit rng).map(model => copy model.first_items(12))
  (coach, marks) = both_coaches(models)
  target = rng.choice(marks.keys()) else return
  attempt = badly_lifted(models[rng.below(models.size)], edit rng)
  found = coach.review(target, attempt)
  expect found == plain.review_of(marks, target, attempt, found.recut)
}

test "a model below 600 can be likely, even if it's met before the first readable one" {
  whole = model_of("護")
  evens = List.filled_by(10, at => whole[2 * at])
  (coach, marks) = both_coaches([evens[..3] + evens[4..6] + evens[7..], evens])
  found = coach.recognize(whole)
  expect found == plain.recognize(marks, whole)
  expect found.candidates.map(each => each.score >= 600) == [true, false]
}

test "a crowd of near twins is named just as the plain version names it" {
  var rng = random.new(6)
  sample = model_of(each("一", "十", "心"))
  (coach, marks) = both_coaches(List.filled_by(150, _ => handwrite(sample, 3.0, edit rng)))
  for _ in 0..5 {
    attempt = handwrite(sample, 3.0, edit rng)
    expected = plain.recognize(marks, attempt)
    expect expected.reading is :near_tie(_)
    expect coach.recognize(attempt) == expected
    expect coach.review("149", attempt).recognition == expected
  }
}

test "callers that share a coach get the answers that they would alone" {
  coach = ward_coach()
  var rng = random.new(7)
  attempts = List.filled_by(4, _ => any_attempt(edit rng))
  expect cores.map(attempts, attempt => coach.review("病", attempt))
    == attempts.map(attempt => coach.review("病", attempt))
}

test "a recut's rival is found at just its score, even if the attempt is unreadable" {
  (whole, count) = (model_of("薬"), each(3..=8))
  (coach, marks) = both_coaches([model_of("一"), whole])
  drawn = Attempt.of(whole[..count]).shape
  recognition = coach.recognize(whole[..count])
  score = plain.compare(plain.marks(whole[..count]), marks["1"]).score
  expect (recognition.reading == :unreadable) == (count < 7)
  expect coach.has_rival(0, drawn, recognition, score)
  expect not coach.has_rival(0, drawn, recognition, score + 1)
}
