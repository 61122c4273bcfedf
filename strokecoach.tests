// What a coach refuses, and that its shortcuts change no answer. The rules that a learner would
// notice are tested by subject, in tests/.

import cores
import random
import ./bench/class
import ./demo/characters { strokes }
import ./demo/learner { handwrite }
import ./generated { altered, any_attempt, any_family, badly_lifted }
import ./plain
import ./ward { by_name, model_of, ward_coach }

test "bad models and attempts are refused" {
  var coach = Coach.new()
  coach.teach("一", model_of("一"))
  expect coach.teach("一", model_of("二")) fails :already_taught("一")
  expect coach.teach("a", []) fails :empty_model
  expect coach.teach("a", strokes("0,0 9,0 / ")) fails :empty_stroke(1)
  expect coach.teach("a", strokes("0,0 9,0 / 0,5 9,5 / 9,0 0,0")) fails :repeated_stroke(0, 2)
  expect coach.recognize(strokes(" / 0,0 9,0")) fails :empty_stroke(0)
  expect coach.review("一", strokes("0,0 9,0 / ")) fails :empty_stroke(1)
  expect coach.review("二", model_of("二")) fails :not_taught("二")
  expect coach.models.size == 1
}

fn message(problem: Problem) -> Text { "{problem}" }

test message {
  :empty_stroke(0)       => "stroke 1 has no points"
  :empty_model           => "a model needs at least one stroke"
  :repeated_stroke(0, 2) => "strokes 1 and 3 of the model are the same"
  :already_taught("一")  => "there's already a model for 一"
  :not_taught("二")      => "there's no model for 二"
}

test "callers that share a coach get the answers that they would alone" {
  coach = ward_coach()
  var rng = random.new(7)
  attempts = List.filled_by(4, _ => any_attempt(edit rng))
  expect cores.map(attempts, attempt => coach.review("病", attempt))
    == attempts.map(attempt => coach.review("病", attempt))
}

test "ruling models out early gives the same answer as scoring them all" (seed: u32) {
  coach = ward_coach()
  var rng = random.new(seed)
  attempt = any_attempt(edit rng)
  drawn = Drawing.of(sketch_of(attempt))
  scored = coach.models.map((name, model) => {
    Candidate { name, score: shape.compare(drawn, model.shape).score }
  })

  expect by_name(coach.recognize(attempt)) == by_name(rank(scored))
}

// Teaches the tuned coach and the plain one, leaving out models that have a stroke twice.
fn both_coaches(models: [List<Stroke>]) -> (Coach, Map<Text, List<plain.Mark>>) {
  var coach = Coach.new(), marks = Map<Text, List<plain.Mark>>()
  for at, model in models {
    coach.teach("{at}", model) catch :repeated_stroke(_, _) { continue }
    marks["{at}"] = plain.marks(model)
  }

  (coach, marks)
}

test "a class's practice gets the plain version's answers" {
  var rng = random.new(each(1..4))
  models = class.syllabus(250, edit rng)
  (coach, marks) = both_coaches(models)
  for _ in 0..15 {
    target = rng.below(models.size)
    attempt = class.attempt(models, target, edit rng)
    found = coach.review("{target}", attempt)
    expected = plain.review_of(marks, "{target}", attempt, found.recut)
    expect found == expected
    expect coach.recognize(attempt) == expected.recognition
  }
}

test "odd characters and their look-alikes get the plain version's answers" (seed: u32) {
  var rng = random.new(seed)
  models = any_family(rng.between(4, 16), edit rng)
  (coach, marks) = both_coaches(models)
  target = rng.choice(marks.keys()) else return
  attempt = altered(models[rng.below(models.size)], edit rng)
  found = coach.review(target, attempt)
  expected = plain.review_of(marks, target, attempt, found.recut)
  expect found == expected
  expect coach.recognize(attempt) == expected.recognition
}

test "a recut among look-alikes counts, and says just what the plain version does" (seed: u32) {
  var rng = random.new(seed)
  models = any_family(rng.between(1, 5), edit rng).map(model => copy model.first_items(12))
  (coach, marks) = both_coaches(models)
  target = rng.choice(marks.keys()) else return
  attempt = badly_lifted(models[rng.below(models.size)], edit rng)
  found = coach.review(target, attempt)
  expect found == plain.review_of(marks, target, attempt, found.recut)
}

test "a model below 600 can be likely, even if it's met before the first readable one" {
  whole = model_of("護")
  evens = List.filled_by(10, at => whole[2 * at])
  (coach, marks) = both_coaches([evens[..3] + evens[4..6] + evens[7..], evens])
  found = coach.recognize(whole)
  expect found == plain.recognize(marks, whole)
  expect found.candidates.map(each => each.score >= 600) == [true, false]
}

test "a crowd of near twins is named just as the plain version names it" {
  var rng = random.new(6)
  sample = model_of(each("一", "十", "心"))
  (coach, marks) = both_coaches(List.filled_by(150, _ => handwrite(sample, 3.0, edit rng)))
  for _ in 0..5 {
    attempt = handwrite(sample, 3.0, edit rng)
    expected = plain.recognize(marks, attempt)
    expect expected.reading is :near_tie(_)
    expect coach.recognize(attempt) == expected
    expect coach.review("149", attempt).recognition == expected
  }
}

test "a recut's rival is found at just its score, even if the attempt is unreadable" {
  (whole, count) = (model_of("薬"), each(3..=8))
  (coach, marks) = both_coaches([model_of("一"), whole])
  drawn = Attempt.of(whole[..count]).shape
  recognition = coach.recognize(whole[..count])
  score = plain.compare(plain.marks(whole[..count]), marks["1"]).score
  expect (recognition.reading == :unreadable) == (count < 7)
  expect coach.has_rival(0, drawn, recognition, score)
  expect not coach.has_rival(0, drawn, recognition, score + 1)
}
