// Like strokes that are out of place together, as a caller sees them.

import strokecoach { Point, Stroke }
import ../demo/characters { strokes }
import ../ward { model_of, redrawn, review_of, sample_coach, some_kana, ward_coach }

fn own_numbers(count: Size) -> List<Size?> { List.filled_by(count, at => at) }

fn moved(take attempt: List<Stroke>, which: [Int], right: Int, down: Int) -> List<Stroke> {
  for at in which {
    attempt[at] = attempt[at].map(p => Point { x: p.x + i32(right), y: p.y + i32(down) })
  }

  attempt
}

test "a voicing mark that's out of place is in order only if its left dot comes first" {
  coach = ward_coach()
  var attempt =
    model_of("ガ")[..2] + strokes(each("88,6 94,17 / 98,2 104,13", "65,17 71,28 / 75,13 81,24"))
  found = coach.review("ガ", attempt).feedback
  expect found.partners == own_numbers(4) and found.out_of_order == []

  attempt.swap(2, 3)
  swapped = coach.review("ガ", attempt)
  expect swapped.verdict != :correct
  expect swapped.advice()[1..] == ["Your stroke 4 is out of order. It is stroke 3 of the model."]
}

test "a dot that's out of place and drawn backward is only reversed" {
  attempt = redrawn("ガ", 3, "88,6 94,17 / 104,13 98,2", last: 4)
  found = sample_coach(some_kana).review("ガ", attempt)
  expect found.verdict == :wrong_direction
  expect found.advice()[1..] == ["Your stroke 4 is reversed. Start from its other end."]
}

test "the bars of a box that's drawn low keep their places" {
  attempt = moved(model_of("薬"), [3, 4, 5, 6, 7], 0, 12)
  expect ward_coach().review("薬", attempt).feedback.partners == own_numbers(16)
}

test "a turned stroke doesn't get two exact dots read as each other" {
  found = ward_coach().review("じ", redrawn("じ", 1, "16,72 72,74 92,66 94,48 74,24")).feedback
  expect found.partners == [none, 1, 2]
  expect found.advice() == ["Stroke 1 of the model is missing.", "Your stroke 1 is extra."]
}

test "nor does one that moves the ink's center so far that only one dot is near the model's" {
  dots = strokes("70,40 77,52 / 86,33 95,43")
  found = review_of(strokes("21,28 80,26 75,78") + dots, strokes("36,87 16,32 67,20") + dots)
  expect found.feedback.partners == [none, 1, 2]
}

// Moves some strokes of a sample together, to every place within `reach`.
fn expect_own_places(name: Str, which: [Int], reach: Int) {
  model = model_of(name)
  for right in -reach..=reach {
    for down in -reach..=reach {
      if right * right + down * down > reach * reach { continue }
      expect review_of(model, moved(model, which, right, down)).feedback.partners
        == own_numbers(model.size)
    }
  }
}

test "the dots of a voicing mark are never read as each other, whichever way it's out of place" {
  name = each("バ", "ガ", "じ", "が", "ぐ", "ド", "ブ")
  count = model_of(name).size
  expect_own_places(name, [count - 2, count - 1], 16)
}

test "two or more bars that are out of place together keep their places" {
  (name, which): (Str, List<Int>) =
    each(("薬", [6, 7]), ("薬", [3, 4, 5, 6, 7]), ("診", [2, 3]), ("護", [13, 15, 16, 17]))
  expect_own_places(name, which, 12)
}

test "a dot that's out of place and gone over is read by its first tracing" {
  attempt = model_of("ガ")[..2] + strokes("88,6 94,17 / 98,2 104,13")
  again = strokes(each("88,6 94,17", "87,7 93,18", "89,6 95,17", "97,2 103,13", "99,2 105,13"))
  expect ward_coach().review("ガ", attempt + again).feedback.advice() == ["Your stroke 5 is extra."]
}

test "a bar that's crowded against a copy doesn't push it into the place of one that was left out" {
  attempt = redrawn("薬", 8, each("40,41 60,40", "42,41 62,40"))
  expect ward_coach().review("薬", attempt).feedback.advice()
    == ["Stroke 8 of the model is missing.", "Your stroke 8 is extra."]
}

test "level bars that have drifted nearer to each other's models are still passed" {
  var attempt = model_of("護")
  drift: i32 = each(-6, -5, 5, 6)
  for at in [13, 15, 16, 17] {
    for edit point in attempt[at] { point.y += drift }
  }

  expect ward_coach().review("護", attempt).verdict == :correct
}
