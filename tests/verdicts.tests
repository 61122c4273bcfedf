// What an attempt is read as, and whether it passes, as a caller sees it.

import random
import strokecoach { Coach, Stroke }
import ../demo/characters { strokes }
import ../demo/learner { handwrite }
import ../ward { advice_for, model_of, ward_coach }

test "a shaky copy of each sample is read as that character" {
  coach = ward_coach()
  var rng = random.new(2)
  for (name, model) in characters.all() {
    reading = coach.recognize(handwrite(model, 1.5, edit rng)).reading
    if name == "力" or name == "カ" {
      expect reading is :near_tie(names) and names.sorted() == ["カ", "力"]
    } else {
      expect reading == :clear(name)
    }
  }
}

test "a look-alike is listed as likely" {
  candidates = ward_coach().recognize(model_of("未")).candidates
  expect candidates.map(each => each.name) == ["未", "末"] and candidates[0].score == 1000
}

test "a blank page, a tap and a zigzag aren't read as anything" {
  attempt = each(List<Stroke>(), strokes("5,5"), strokes("0,0 9,90 20,0 30,90 40,0 50,90"))
  expect ward_coach().recognize(attempt).reading == :unreadable
}

test "a blank page lacks every stroke" {
  found = ward_coach().review("三", [])
  expect found.score == 0 and found.feedback.missing == [0, 1, 2]
  expect found.advice() == ["This can't be read as 三."]
}

test "an exact copy of any model scores 1000, and has nothing to correct" (model: List<Stroke>) {
  var coach = Coach.new()
  coach.teach("a", model) catch _ { return }
  found = coach.review("a", model)
  expect found.score == 1000 and found.verdict == :correct
}

test "very shaky writing is passed, dots and all, unless one bar lands on another" {
  coach = ward_coach()
  var rng = random.new(4)
  name = each("心", "病", "薬", "診", "護")
  reviews = List.filled_by(50, _ => coach.review(name, handwrite(model_of(name), 2.0, edit rng)))

  // Once, the hand puts both bars of 薬's box within 2 of each other, which is going over one.
  gone_over: List<Text> = ["Stroke 8 of the model is missing.", "Your stroke 8 is extra."]
  expect reviews.filter(found => found.verdict != :correct).map(found => found.feedback.advice())
    == List.filled(if name == "薬" { 1 } else { 0 }, gone_over)
}

test "a near tie names both characters, whatever the verdict" {
  expect advice_for("カ", "カ", [0, 1])
    == ["The strokes are right for カ.", "It could be read as カ or 力."]
  expect advice_for("カ", "力", [1, 0])[..2]
    == ["This is カ, drawn in the wrong order.", "It could be read as 力 or カ."]
}

test "a crooked character isn't passed just because nothing else is closer" {
  expect ward_coach().review("十", strokes("10,70 90,25 / 60,10 30,92")).advice()
    == ["This is close to 十, but follow the model's shape more closely."]
}

test "a crooked character in the wrong order is called misshapen, and told of its order too" {
  found = ward_coach().review("十", strokes("60,10 30,92 / 10,70 90,25"))
  expect found.verdict == :misshapen and found.feedback.out_of_order == [1]
}
