// The order of a near tie's names, as a caller sees it.

import random
import strokecoach { Coach, Reading, Recognition, Stroke }
import ../demo/characters { strokes }
import ../demo/learner { handwrite }
import ../generated { altered, any_family, badly_lifted, in_any_way }
import ../ward { model_of, redrawn, sample_coach, some_kana }

fn likely(found: Recognition) -> Text {
  found.candidates.map(each => "{each.name} {each.score}").join(", ")
}

// These slant halfway between ソ and ン.
const swept_down = "20,23 38,42 / 83,26 62,62 26,86"
const swept_up = "20,23 38,42 / 26,86 62,62 83,26"

test "the way of the long stroke puts ソ or ン first, and leaves the likely characters alone" {
  (path, first, second) = each((swept_down, "ソ", "ン"), (swept_up, "ン", "ソ"))
  found = sample_coach().recognize(strokes(path))
  expect found.reading == :near_tie([first, second]) and likely(found) == "ン 950, ソ 948"
}

test "the advice has the same order, whichever character was asked for" {
  (coach, attempt) = (sample_coach(), strokes(swept_down))
  expect coach.review("ソ", attempt).advice()
    == ["The strokes are right for ソ.", "It could be read as ソ or ン."]

  expect coach.review("ン", attempt).verdict == :wrong_direction
  expect coach.review("ン", attempt).advice() == [
    "This is ン, but check which way the strokes go.",
    "It could be read as ソ or ン.",
    "Your stroke 2 is reversed. Start from its other end.",
  ]

  expect coach.review("十", attempt).advice() == ["This looks like ソ or ン, not 十."]
}

fn thousand_coach() -> Coach {
  var coach = sample_coach()
  coach.teach("千", strokes("72,10 50,19 24,24 / 10,50 90,47 / 50,20 50,94"))
  coach.teach("干", strokes("22,18 78,16 / 10,50 90,47 / 50,18 50,94"))
  coach
}

test "the way of the top stroke puts 千 or 干 first" {
  (top, first, second) = each(("75,13 23,21", "千", "干"), ("23,21 75,13", "干", "千"))
  found = thousand_coach().recognize(strokes("{top} / 10,50 90,47 / 50,19 50,94"))
  expect found.reading == :near_tie([first, second]) and likely(found) == "干 994, 千 993"
}

test "in shaky writing with a slant halfway between, the one that was meant is named first" {
  (meant, path) = each(
    ("ソ", swept_down[..]),
    ("ン", swept_up[..]),
    ("千", "75,13 23,21 / 10,50 90,47 / 50,19 50,94"),
    ("干", "23,21 75,13 / 10,50 90,47 / 50,19 50,94"),
  )

  coach = thousand_coach()
  var rng = random.new(1), tie_count = 0
  for _ in 0..100 {
    reading = coach.recognize(handwrite(strokes(path), 1.5, edit rng)).reading
    :near_tie(names) = reading else continue
    expect names[0] == meant
    tie_count += 1
  }

  expect tie_count >= 20
}

test "equal slips leave the higher score first" {
  coach = sample_coach()
  expect coach.recognize(model_of("力")).reading == :near_tie(["力", "カ"])
  expect coach.recognize(model_of("カ").reversed()).reading == :near_tie(["カ", "力"])
}

test "a slip doesn't turn a clear reading into a near tie" {
  var attempt = model_of("ソ")
  attempt[1].reverse()
  found = sample_coach().review("ソ", attempt)
  expect found.recognition.reading == :clear("ソ") and found.verdict == :wrong_direction
}

fn slips(coach: Coach, name: Str, attempt: [Stroke]) -> Int {
  faults = coach.review(name, attempt).feedback
  faults.reversed.size + faults.out_of_order.size
}

fn crosses_coach() -> Coach {
  var coach = sample_coach()
  coach.teach("plus", strokes("50,10 50,92 / 10,46 90,44"))
  coach.teach("cross", strokes("50,92 50,10 / 90,44 10,46"))
  coach
}

test "a stroke that's reversed and out of order is two slips, and a dead heat goes by name" {
  (path, expected) = each(
    ("10,46 90,44 / 50,10 50,92", "十 0, plus 1, cross 3"),
    ("50,10 50,92 / 10,46 90,44", "plus 0, 十 1, cross 2"),
    ("10,46 90,44 / 50,92 50,10", "十 1, cross 2, plus 2"),
  )

  (coach, attempt) = (crosses_coach(), strokes(path))
  found = coach.recognize(attempt)
  expect likely(found) == "cross 1000, plus 1000, 十 1000"
  expect found.reading is :near_tie(names)
    and names.map(name => "{name} {slips(coach, name, attempt)}").join(", ") == expected
}

test "extra strokes aren't slips" {
  (coach, attempt) = (sample_coach(), redrawn("日", 2, "29,16 72,14 / 72,14 72,88"))
  expect coach.recognize(attempt).reading == :near_tie(["三", "日", "左"])
  expect ["三", "日", "左"].map(name => slips(coach, name, attempt)) == [0, 0, 2]
}

test "a misshapen stroke isn't a slip" {
  var coach = sample_coach(some_kana), twin = redrawn("薬", 6, "39,33 61,57")
  twin[0] = strokes("28,14 104,12")[0]
  coach.teach("twin", twin)

  attempt = redrawn("薬", 6, "39,33 52,43 61,57")
  found = coach.recognize(attempt)
  expect found.reading == :near_tie(["薬", "twin"]) and likely(found) == "薬 985, twin 980"
  expect coach.review("薬", attempt).feedback.misshapen == [5]
  expect coach.review("twin", attempt).feedback.misshapen == []
}

test "a recut's near tie goes by the way of its cut or joined strokes, as if it were handed in" {
  (target, path, first, second) = each(
    ("ソ", "20,23 38,42 / 83,26 62,62 / 62,62 26,86", "ソ", "ン"),
    ("ン", "20,23 38,42 / 83,26 62,62 / 62,62 26,86", "ソ", "ン"),
    ("ソ", "20,23 38,42 / 26,86 62,62 / 62,62 83,26", "ン", "ソ"),
    ("ソ", "20,23 38,42 83,26 62,62 26,86", "ソ", "ン"),
    ("ソ", "20,23 38,42 26,86 62,62 83,26", "ン", "ソ"),
    ("ン", "20,23 38,42 26,86 62,62 83,26", "ン", "ソ"),
  )

  coach = sample_coach()
  found = coach.review(target, strokes(path))
  recut = found.recut else panic("there's no recut")
  expect recut.reading == :near_tie([first, second])
  expect recut.reading == coach.recognize(recut.strokes).reading
  expect found.advice()[1] == "It could be read as {first} or {second}."
  expect recut.feedback.reversed.is_empty()
}

// The slips and scores here come from asking for each character in turn.
fn expect_in_order(coach: Coach, reading: Reading, attempt: [Stroke]) {
  :near_tie(names) = reading else return
  expect names
    .map(name => (slips(coach, name, attempt), -coach.review(name, attempt).score, name))
    .is_sorted()
}

test "among odd twins, no name comes before one with fewer slips, whichever is asked for" (
  seed: u32,
) {
  var rng = random.new(seed), coach = Coach.new(), taught = List<Text>()
  family = any_family(2, edit rng).map(model => copy model.last_items(8))
  for at in 0..5 {
    coach.teach("{at}", in_any_way(family[at % 2], edit rng)) catch :repeated_stroke(_, _) {
      continue
    }

    taught.push("{at}")
  }

  attempt = if rng.chance(0.5) {
    altered(family[0], edit rng)
  } else {
    badly_lifted(family[0], edit rng)
  }

  reading = coach.recognize(attempt).reading
  expect_in_order(coach, reading, attempt)
  for target in taught {
    found = coach.review(target, attempt)
    expect found.recognition.reading == reading
    if found.recut is some(recut) { expect_in_order(coach, recut.reading, recut.strokes) }
  }
}
