// The samples and a few more characters, and a coach that knows them, for any test to use.

import ./demo/characters { strokes }
import ./strokecoach { Coach, Recognition, Review, Stroke }

// Two characters that have a dot close to a bar, and level bars close together.
const crowded_paths: List<(Text, Text)> = [
  (
    "診",
    "16,8 24,16 / 4,26 38,24 / 10,39 32,38 / 10,51 32,50 / 9,65 11,90 / 10,66 33,64 31,87"
      + " / 12,85 31,84 / 66,6 56,26 42,42 / 66,10 80,28 96,39 / 70,36 50,54 / 78,52 50,73"
      + " / 88,66 70,84 46,95",
  ),
  (
    "護",
    "16,8 24,16 / 4,26 36,24 / 10,39 30,38 / 10,51 30,50 / 9,65 11,90 / 10,66 31,64 29,87"
      + " / 12,85 29,84 / 42,14 94,12 / 56,4 57,22 / 78,4 76,22 / 52,24 40,44 / 48,35 48,63"
      + " / 72,22 67,31 / 49,32 90,31 / 68,32 68,60 / 49,41 86,40 / 49,50 86,49 / 49,60 92,59"
      + " / 46,69 83,68 66,86 40,96 / 52,73 70,87 95,95",
  ),
]

// Three that differ only in two dots or a ring.
const kana_paths: List<(Text, Text)> = [
  ("ハ", "36,30 28,60 10,82 / 58,28 74,54 88,82"),
  ("バ", "36,30 28,60 10,82 / 58,28 74,54 88,82 / 72,16 78,28 / 84,12 90,24"),
  (
    "パ",
    "36,30 28,60 10,82 / 58,28 74,54 88,82 / 84,28 78,26 76,20 78,14 84,12 90,14 92,20 90,26 84,28",
  ),
]

// These end with the two dots of a voicing mark, as バ does.
const voiced_paths: List<(Text, Text)> = [
  ("ガ", "19,35 79,32 76,66 67,88 55,82 / 49,10 45,46 35,70 16,88 / 76,12 82,23 / 86,8 92,19"),
  ("じ", "32,10 30,66 38,86 56,88 80,68 / 60,20 67,31 / 73,15 80,26"),
  (
    "が",
    "10,38 52,33 56,60 46,88 34,82 / 38,10 30,50 14,86 / 68,34 80,46 87,62 / 74,12 80,23"
      + " / 85,8 91,19",
  ),
  ("ぐ", "62,10 24,50 64,90 / 68,32 74,43 / 80,27 86,38"),
  ("ド", "36,8 36,92 / 38,42 74,60 / 62,16 68,27 / 74,12 80,23"),
  ("ブ", "14,26 74,24 62,62 28,88 / 76,10 82,21 / 87,6 93,17"),
]

const more_paths = crowded_paths + kana_paths + voiced_paths

// Kana for a coach to know beside the samples, if it shouldn't know all of those above.
pub const some_kana: List<Text> = ["ハ", "バ", "パ", "ガ", "じ"]

pub fn all_models() -> List<(Text, List<Stroke>)> {
  characters.all() + more_paths.map(((name, path)) => (name, strokes(path)))
}

pub fn model_of(name: Str) -> List<Stroke> {
  all_models().first_where(((each, _)) => each == name)?.1 else panic("no such sample")
}

// Returns a coach that knows the 32 samples, and the characters above that are named in `also`.
pub fn sample_coach(also: [Text] = []) -> Coach {
  var coach = Coach.new()
  for (name, model) in characters.all() { coach.teach(name, model) }
  for (name, path) in more_paths {
    if also.has(name) { coach.teach(name, strokes(path)) }
  }

  coach
}

pub fn ward_coach() -> Coach { sample_coach(more_paths.map(((name, _)) => name)) }

// Returns an exact copy of a model, with a path in place of stroke `first`, or of all the strokes
// from there to `last`. They're counted from 1, as in the advice.
pub fn redrawn(name: Str, first: Size, path: Str, last: Size? = none) -> List<Stroke> {
  model = model_of(name)
  model[..first - 1] + strokes(path) + model[last else first..]
}

// Reviews an attempt with a coach that knows nothing but this model, as "a".
pub fn review_of(model: [Stroke], attempt: [Stroke]) -> Review {
  var coach = Coach.new()
  coach.teach("a", model)
  coach.review("a", attempt)
}

// Reviews a sample's strokes, drawn in the given order.
pub fn advice_for(target: Str, drawn: Str, order: [Size]) -> List<Text> {
  model = model_of(drawn)
  ward_coach().review(target, order.map(at => model[at])).advice()
}

// Forgets the order of a near tie's names, which depends on the way that the pen went.
pub fn by_name(found: Recognition) -> Recognition {
  :near_tie(names) = found.reading else return found
  Recognition { ..found, reading: :near_tie(names.sorted()) }
}
