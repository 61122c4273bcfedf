// A short lesson. It teaches the sample models, and reviews a simulated learner's attempts.

import random
import strokecoach { Coach, Stroke }
import ./characters
import ./learner { handwrite }

fn main() {
  var coach = Coach.new(), models = Map<Text, List<Stroke>>()
  for (name, strokes) in characters.all() {
    coach.teach(name, strokes)
    models[name] = strokes
  }

  var rng = random.new(7)
  show(coach, "薬", "carefully", handwrite(models["薬"], 1.0, edit rng))

  var right = handwrite(models["右"], 1.5, edit rng)
  right.swap(0, 1)
  show(coach, "右", "starting with the level stroke, as in 左", right)

  var blood = handwrite(models["血"], 1.5, edit rng)
  blood[5].reverse()
  show(coach, "血", "with the base drawn from right to left", blood)

  var illness = handwrite(models["病"], 1.5, edit rng)
  _ = illness.remove(3)
  show(coach, "病", "without a dot", illness)

  var water = handwrite(models["水"], 1.5, edit rng)
  water.append(characters.strokes("900,40 905,48"))
  show(coach, "水", "with a slip of the pen", water)

  show(coach, "未", "with the long stroke on top", handwrite(models["末"], 1.5, edit rng))
  show(coach, "力", "which looks like a katakana", handwrite(models["力"], 1.5, edit rng))

  // The slant is halfway between ソ and ン, so only the way of the long stroke tells them apart.
  var kana = characters.strokes("20,23 38,42 / 83,26 62,62 26,86")
  show(coach, "ソ", "slanted like ン, but swept down", kana)
  kana[1].reverse()
  show(coach, "ン", "with the same ink, swept up", kana)

  box = characters.strokes("20,26 25,76 76,74 80,26 20,26")
  show(coach, "口", "as a box in one stroke", handwrite(box, 1.5, edit rng))

  sun = models["日"]
  halves: List<Stroke> = [sun[1][..2], sun[1][1..]]
  show(
    coach,
    "日",
    "lifting the pen at the corner",
    handwrite(sun[..1] + halves + sun[2..], 1.5, edit rng),
  )
}

fn show(coach: Coach, target: Str, how: Str, attempt: [Stroke]) {
  review = coach.review(target, attempt)
  Console.print("{target}, {how}: shape score {review.score}")
  for line in review.advice() { Console.print("  {line}") }
  if review.recut is some(recut) {
    Console.print("  Recut into {recut.strokes.size} strokes: shape score {recut.score}")
  }

  likely = review.recognition.candidates.map(each => "{each.name} {each.score}")
  Console.print("  Likely: {if likely.is_empty() { "none" } else { likely.join(", ") }}\n")
}
