// Why a review keeps the rules in promises.stet. Those that aren't here follow at once from the
// claims of the functions that `Coach.review` calls.

part of strokecoach

// The case's parts belong together, and its score and feedback are those of its comparison.
spec fn Case.reports_its_comparison(self) -> Bool {
  @coach.models.get(@target) is some(model)
    and identical(model, @model)
    and Attempt.of(@attempt) returns _
    and Attempt.of(@attempt) returns drawn
    and identical(drawn, @drawn)
    and shape.compare(@drawn.shape, @model.shape) returns _
    and identical(shape.compare(@drawn.shape, @model.shape), @own)
    and identical(distances(@drawn.shape, @model.shape), @table)
    and can_link(@drawn, @model, @own)
    and @drawn.feedback(@model, @own) returns _
    and identical(@drawn.feedback(@model, @own), @answer.feedback)
    and @answer.score == @own.score
}

proof fn pairs_keep_their_rules(case: Case) {
  require case.reports_its_comparison()
  claim keeps_the_rules_for_pairs(case)

  Case { answer, model, drawn, own, .. } = case
  prove every pair in own.pairs {
    drawn.keeps_its_model(pair.drawn, model, pair.model, answer.feedback)
  } by {
    a_pair_is_reported(answer.feedback, own.pairs, drawn, model, pair)
  }

  prove case.keeps_each_copy_with_its_model()
  prove case.never_pairs_unlike_strokes()
}

proof fn flaws_keep_their_rules(case: Case) {
  require case.reports_its_comparison()
  require gives_the_first_verdict_that_applies(case.target, case.answer)
  claim keeps_the_rules_for_flaws(case)

  no_fault_means_no_flaw(case.answer.feedback, case.table.scale, case.drawn, case.model)
}

proof fn verdicts_keep_their_rules(case: Case) {
  require case.reports_its_comparison()
  require gives_the_first_verdict_that_applies(case.target, case.answer)
  require never_passes_over_the_target(case.target, case.answer)
  require only_recuts_for_a_clear_gain(case.target, case.answer)
  claim never_corrects_an_exact_copy(case.coach, case.target, case.attempt, case.answer)
  claim never_mistakes_the_character(case.target, case.answer)

  Case { answer, model, drawn, own, .. } = case
  prove if case.coach.has_model(case.target, case.attempt) {
    answer.score == 1000 and answer.feedback.is_faultless()
  } by {
    an_exact_copy_is_perfect(drawn.shape, model.shape)
    own_pairs_have_no_faults(answer.feedback, own.pairs, drawn, model)
    own_pairs_have_no_flaws(answer.feedback, drawn, model)
  }
}

proof fn only_a_poor_fit_is_recut(case: Case) {
  require case.reports_its_comparison()
  require case.answer.recut is none or case.drawn.may_have_wrong_lifts(case.model, case.own)
  claim case.only_recuts_a_poor_fit()
}

// A model that was copied is a candidate at 1000, which no recut can lead.
proof fn no_exact_copy_is_recut(case: Case) {
  require case.reports_its_comparison(), case.names_the_best()
  require only_recuts_for_a_clear_gain(case.target, case.answer)
  require case.coach.models.position(case.target) == case.number
  require case.coach.is_true((case.number, case.answer.score), case.drawn.shape)
  claim case.never_recuts_an_exact_copy()

  Case { coach, attempt, answer, drawn, .. } = case
  prove every other in 0..coach.models.size {
    if coach.is_copied(other, attempt, drawn.shape) and case.loses_no_model() {
      coach.score(other, drawn.shape) == 1000 and any each in answer.recognition.candidates {
        each.name == coach.models.key_at(other) and each.score == 1000
      }
    }
  } by {
    a_copy_scores_1000(coach, other, attempt, drawn)
  }
}
