// Laws that compare two calls. This file is only here for its proofs.

import ./ink { Stroke, direction_is_forgotten, is_same_but_for_direction, order_is_forgotten }
import ./strokecoach { Coach, Review }

pub proof fn reordering_keeps_the_recognition(coach: Coach, a: [Stroke], b: [Stroke]) {
  require is_permutation(a, b)
  claim if coach.recognize(a) returns first and coach.recognize(b) returns second {
    first.is_same_but_for_order(second)
  }

  order_is_forgotten(a, b)
}

pub proof fn reordering_keeps_the_score(coach: Coach, target: Str, a: [Stroke], b: [Stroke]) {
  require is_permutation(a, b)
  claim if coach.review(target, a) returns first and coach.review(target, b) returns second {
    first.score == second.score
      and first.recognition.is_same_but_for_order(second.recognition)
      and first.recut?.score == second.recut?.score
  }

  order_is_forgotten(a, b)
}

pub proof fn reversing_keeps_the_recognition(coach: Coach, a: [Stroke], b: [Stroke]) {
  require is_same_but_for_direction(a, b)
  claim if coach.recognize(a) returns first and coach.recognize(b) returns second {
    first.is_same_but_for_order(second)
  }

  direction_is_forgotten(a, b)
}

pub proof fn reversing_keeps_the_score(coach: Coach, target: Str, a: [Stroke], b: [Stroke]) {
  require is_same_but_for_direction(a, b)
  claim if coach.review(target, a) returns first and coach.review(target, b) returns second {
    first.score == second.score
      and first.recognition.is_same_but_for_order(second.recognition)
      and first.recut?.score == second.recut?.score
  }

  direction_is_forgotten(a, b)
}

pub proof fn a_recut_can_be_handed_in(coach: Coach, target: Str, attempt: [Stroke]) {
  claim if coach.review(target, attempt) returns first
      and first.recut is some(recut)
      and coach.review(target, recut.strokes) returns second {
    second.score == recut.score and second.recognition.reading == recut.reading
  }
}

spec fn slips(review: Review) -> Int {
  review.feedback.reversed.size + review.feedback.out_of_order.size
}

// `a` has fewer slips than `b`, or as many and a higher score, or else its name comes no later.
spec fn is_likelier(a: Text, as_a: Review, b: Text, as_b: Review) -> Bool {
  if slips(as_a) != slips(as_b) { return slips(as_a) < slips(as_b) }
  if as_a.score != as_b.score { as_a.score > as_b.score } else { a <= b }
}

pub proof fn recognizing_names_the_likelier_first(
  coach: Coach,
  attempt: [Stroke],
  a: Text,
  b: Text,
) {
  claim if coach.recognize(attempt) returns found
      and coach.review(a, attempt) returns as_a
      and coach.review(b, attempt) returns as_b
      and found.reading.names_before(a, b) {
    is_likelier(a, as_a, b, as_b)
  }
}

pub proof fn reviewing_names_the_likelier_first(
  coach: Coach,
  target: Str,
  attempt: [Stroke],
  a: Text,
  b: Text,
) {
  claim if coach.review(target, attempt) returns found
      and coach.review(a, attempt) returns as_a
      and coach.review(b, attempt) returns as_b
      and found.recognition.reading.names_before(a, b) {
    is_likelier(a, as_a, b, as_b)
  }
}

pub proof fn a_review_keeps_the_recognized_order(
  coach: Coach,
  target: Str,
  attempt: [Stroke],
  a: Text,
  b: Text,
) {
  require a != b
  claim if coach.recognize(attempt) returns recognized
      and coach.review(target, attempt) returns reviewed {
    not (recognized.reading.names_before(a, b) and reviewed.recognition.reading.names_before(b, a))
  }
}
