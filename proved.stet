// Laws that compare two calls. This file is only here for its proofs.

import ./ink { Stroke, order_is_forgotten }
import ./strokecoach { Coach }

pub proof fn reordering_keeps_the_recognition(coach: Coach, a: [Stroke], b: [Stroke]) {
  require is_permutation(a, b)
  claim if coach.recognize(a) returns first and coach.recognize(b) returns second {
    first == second
  }

  order_is_forgotten(a, b)
}

pub proof fn reordering_keeps_the_score(coach: Coach, target: Str, a: [Stroke], b: [Stroke]) {
  require is_permutation(a, b)
  claim if coach.review(target, a) returns first and coach.review(target, b) returns second {
    first.score == second.score and first.recognition == second.recognition
  }

  order_is_forgotten(a, b)
}
