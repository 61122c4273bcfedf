// Laws that compare two calls. This file is only here for its proofs.

import ./ink { Stroke, direction_is_forgotten, is_same_but_for_direction, order_is_forgotten }
import ./strokecoach { Coach }

pub proof fn reordering_keeps_the_recognition(coach: Coach, a: [Stroke], b: [Stroke]) {
  require is_permutation(a, b)
  claim if coach.recognize(a) returns first and coach.recognize(b) returns second {
    first.is_same_but_for_order(second)
  }

  order_is_forgotten(a, b)
}

pub proof fn reordering_keeps_the_score(coach: Coach, target: Str, a: [Stroke], b: [Stroke]) {
  require is_permutation(a, b)
  claim if coach.review(target, a) returns first and coach.review(target, b) returns second {
    first.score == second.score
      and first.recognition.is_same_but_for_order(second.recognition)
      and first.recut?.score == second.recut?.score
  }

  order_is_forgotten(a, b)
}

pub proof fn reversing_keeps_the_recognition(coach: Coach, a: [Stroke], b: [Stroke]) {
  require is_same_but_for_direction(a, b)
  claim if coach.recognize(a) returns first and coach.recognize(b) returns second {
    first.is_same_but_for_order(second)
  }

  direction_is_forgotten(a, b)
}

pub proof fn reversing_keeps_the_score(coach: Coach, target: Str, a: [Stroke], b: [Stroke]) {
  require is_same_but_for_direction(a, b)
  claim if coach.review(target, a) returns first and coach.review(target, b) returns second {
    first.score == second.score
      and first.recognition.is_same_but_for_order(second.recognition)
      and first.recut?.score == second.recut?.score
  }

  direction_is_forgotten(a, b)
}

pub proof fn a_recut_can_be_handed_in(coach: Coach, target: Str, attempt: [Stroke]) {
  claim if coach.review(target, attempt) returns first
      and first.recut is some(recut)
      and coach.review(target, recut.strokes) returns second {
    second.score == recut.score and second.recognition.reading == recut.reading
  }
}
