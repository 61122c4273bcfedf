import random
import ./demo/characters { strokes }
import ./demo/learner { handwrite }

fn ward_coach() -> Coach {
  var coach = Coach.new()
  for (name, model) in characters.all() { coach.teach(name, model) }
  coach
}

fn model_of(name: Str) -> List<Stroke> {
  characters.all().first_where(((each, _)) => each == name)?.1 else panic("no such sample")
}

// A shaky sample that may have lost some strokes, and gained some from another character.
fn any_attempt(edit rng: random.Rng) -> List<Stroke> {
  samples = characters.all()
  var drawn = samples[rng.below(samples.size)].1.filter(_ => rng.chance(0.9))
  drawn.append(samples[rng.below(samples.size)].1.filter(_ => rng.chance(0.1)))
  handwrite(drawn, 5.0 * rng.float(), edit rng)
}

fn scrambled(attempt: [Stroke], edit rng: random.Rng) -> List<Stroke> {
  var redrawn = attempt.map(stroke => if rng.chance(0.3) { stroke.reversed() } else { stroke })
  rng.shuffle(edit redrawn)
  redrawn
}

test "a shaky copy of each sample is read as that character" {
  coach = ward_coach()
  var rng = random.new(2)
  for (name, model) in characters.all() {
    reading = coach.recognize(handwrite(model, 1.5, edit rng)).reading
    if name == "力" or name == "カ" {
      expect reading is :near_tie(names) and names.sorted() == ["カ", "力"]
    } else {
      expect reading == :clear(name)
    }
  }
}

test "a look-alike is listed as likely" {
  candidates = ward_coach().recognize(model_of("未")).candidates
  expect candidates.map(each => each.name) == ["未", "末"] and candidates[0].score == 1000
}

test "a blank page, a tap and a zigzag aren't read as anything" {
  attempt = each(List<Stroke>(), strokes("5,5"), strokes("0,0 9,90 20,0 30,90 40,0 50,90"))
  expect ward_coach().recognize(attempt).reading == :unreadable
}

test "ruling models out early gives the same answer as scoring them all" (seed: u32) {
  coach = ward_coach()
  var rng = random.new(seed)
  attempt = any_attempt(edit rng)
  drawn = traces_of(attempt)
  scored = coach.models.map((name, model) => {
    Candidate { name, score: shape.compare(drawn, model.traces).score }
  })

  expect coach.recognize(attempt) == rank(scored)
}

test "the order and direction of strokes don't change what's recognized" (seed: u32) {
  coach = ward_coach()
  var rng = random.new(seed)
  attempt = any_attempt(edit rng)
  expect coach.recognize(scrambled(attempt, edit rng)) == coach.recognize(attempt)
}

test "bad models and attempts are refused" {
  var coach = Coach.new()
  coach.teach("一", model_of("一"))
  expect coach.teach("一", model_of("二")) fails :already_taught("一")
  expect coach.teach("a", []) fails :empty_model
  expect coach.teach("a", strokes("0,0 9,0 / ")) fails :empty_stroke(1)
  expect coach.teach("a", strokes("0,0 9,0 / 0,5 9,5 / 9,0 0,0")) fails :repeated_stroke(0, 2)
  expect coach.recognize(strokes(" / 0,0 9,0")) fails :empty_stroke(0)
  expect coach.models.size == 1
}

fn message(problem: Problem) -> Text { "{problem}" }

test message {
  :empty_stroke(0)       => "stroke 1 has no points"
  :empty_model           => "a model needs at least one stroke"
  :repeated_stroke(0, 2) => "strokes 1 and 3 of the model are the same"
  :already_taught("一")  => "there's already a model for 一"
}
