// What `Coach.review` claims, with a function for each rule. They're in order of subject: pairs,
// faults, readings, verdicts and recuts. A rule that says what the code does is followed by any
// that say what harm never comes of it.
//
// A new rule has to be added to one of the five lists below, or it isn't claimed.

part of strokecoach

// These need no `Case`. They're claimed apart from the rest, whose proofs assume that the code that
// they call returns.
spec fn keeps_the_rules_for_answers(
  coach: Coach,
  target: Str,
  attempt: [Stroke],
  answer: Review,
) -> Bool {
  accounts_for_every_stroke(coach, target, attempt, answer)
    and lists_enough_as_out_of_order(answer)
    and never_blames_the_right_order(answer)
    and orders_a_tie_by_slips(coach, target, attempt, answer)
    and never_passes_over_the_target(target, answer)
    and gives_the_first_verdict_that_applies(target, answer)
    and never_corrects_an_exact_copy(coach, target, attempt, answer)
    and never_passes_a_fault(target, answer)
    and never_mistakes_the_character(target, answer)
    and only_recuts_for_a_clear_gain(target, answer)
}

spec fn keeps_the_rules_for_pairs(found: Case?) -> Bool {
  found is some(case)
    and case.scores_the_pairs_that_it_reports()
    and case.keeps_each_copy_with_its_model()
    and case.never_pairs_unlike_strokes()
    and case.never_counts_a_stroke_twice()
}

spec fn keeps_the_rules_for_flaws(found: Case?) -> Bool {
  found is some(case) and case.lists_each_flaw() and case.never_passes_a_flaw()
}

spec fn keeps_the_rules_for_readings(found: Case?) -> Bool {
  found is some(case) and case.is_read_by_its_shape() and case.names_the_best()
}

spec fn keeps_the_rules_for_recuts(found: Case?) -> Bool {
  found is some(case)
    and case.only_recuts_a_poor_fit()
    and case.reads_a_recut_as_an_attempt()
    and case.recuts_by_shape_alone()
    and case.never_recuts_an_exact_copy()
}

// One review, with the working behind it.
type Case {
  coach: Coach,
  target: Text,
  attempt: List<Stroke>,
  answer: Review,
  // The target's number and model.
  number: Size,
  model: Character,
  drawn: Attempt,
  // The distances from the drawing to that model once it's lined up, and the pairs that are scored.
  table: Table,
  own: Comparison,
}

spec fn Case.of(coach: Coach, target: Str, attempt: [Stroke], answer: Review) -> Case? {
  if coach.models.position(target) is some(number)
      and coach.models.get(target) is some(model)
      and Attempt.of(attempt) returns drawn {
    table = distances(drawn.shape, model.shape)
    own = shape.compare(drawn.shape, model.shape)
    Case { coach, target, attempt, answer, number, model, drawn, table, own }
  } else {
    none
  }
}

// Pairs

spec fn accounts_for_every_stroke(
  coach: Coach,
  target: Str,
  attempt: [Stroke],
  answer: Review,
) -> Bool {
  coach.stroke_count(target) is some(count) and answer.feedback.accounts_for(attempt.size, count)
}

spec fn Case.scores_the_pairs_that_it_reports(self) -> Bool {
  @answer.score == @own.score
    and @own.is_scored_by(@table)
    and reports(@answer.feedback, @own.pairs, @drawn, @model)
}

// A copy that has no rival is read as its own model stroke, unless an earlier tracing is, or it's
// exempt.
spec fn Case.keeps_each_copy_with_its_model(self) -> Bool {
  every i, _ in @drawn.origins {
    every j, _ in @model.origins {
      if is_sole_copy(@table, @drawn.shape, @model.shape, i, j)
          and not is_exempt(i, j, @own.drifted, @own.again) {
        @drawn.keeps_its_model(i, @model, j, @answer.feedback)
      }
    }
  }
}

// No stroke is paired with one that it lies across or is a stub of, nor with one that it fits far
// worse than a model stroke that it lies on, unless it has drifted.
spec fn Case.never_pairs_unlike_strokes(self) -> Bool {
  every i, stroke in @drawn.origins {
    every j, proper in @model.origins {
      if @answer.feedback.partners[stroke.index] == proper.index {
        not is_across(@drawn.shape.slants[i], @model.shape.slants[j])
          and not is_stub(@drawn.shape.length(i, @table.scale), @model.shape.lengths[j])
          and (has_drifted(i, @own.drifted)
            or not is_misread(@table, @drawn.shape, @model.shape, i, j))
      }
    }
  }
}

// Two tracings of one stroke never stand for two model strokes.
spec fn Case.never_counts_a_stroke_twice(self) -> Bool {
  reads_each_once(@answer.feedback, @table.scale, @drawn, @model)
}

// Faults

spec fn lists_enough_as_out_of_order(answer: Review) -> Bool {
  is_in_order_without(answer.feedback.partners, answer.feedback.out_of_order)
}

spec fn never_blames_the_right_order(answer: Review) -> Bool {
  if is_in_order_without(answer.feedback.partners, []) { answer.feedback.out_of_order.size == 0 }
}

// A paired stroke is listed as misshapen exactly if it has a flaw, and isn't excused.
spec fn Case.lists_each_flaw(self) -> Bool {
  names_the_flaws(@answer.feedback, @table.scale, @drawn, @model)
}

// Nobody is passed with a misshapen stroke, whatever the feedback lists.
spec fn Case.never_passes_a_flaw(self) -> Bool {
  if @answer.verdict is :correct | :near_tie {
    every i, stroke in @drawn.origins {
      every j, proper in @model.origins {
        if @answer.feedback.partners[stroke.index] == proper.index {
          @drawn.flaw_against(i, @model, j, @table.scale) is none
        }
      }
    }
  }
}

// Readings

// The laws in proved.stet rely on the score and the recognition coming from the drawing alone.
spec fn Case.is_read_by_its_shape(self) -> Bool {
  Review { score, recognition, .. } = @answer
  @coach.gives(@number, @drawn, score, recognition.reading)
    and recognition.is_same_but_for_order(@coach.recognition(@drawn.shape, (@number, score)))
}

// Near ties name every character in them, unless the sieve or the screen has lost one.
spec fn Case.names_the_best(self) -> Bool {
  @coach.has_true_scores(@answer.recognition, @drawn.shape)
    and if @loses_no_model() { @coach.names_the_best(@answer.recognition, @drawn.shape) }
}

spec fn Case.loses_no_model(self) -> Bool {
  @coach.is_lossless(@coach.search(@drawn.shape, (@number, @answer.score)), @drawn.shape)
}

// Even if a model was lost, the target only gives way to one that really scores clearly more.
spec fn never_passes_over_the_target(target: Str, answer: Review) -> Bool {
  if answer.score >= 600 {
    answer.recognition.reading.names(target)
      or any other in answer.recognition.candidates { other.score > answer.score + 20 }
  }
}

// A near tie is in order of its characters' places, and the target's is what this review shows.
spec fn orders_a_tie_by_slips(
  coach: Coach,
  target: Str,
  attempt: [Stroke],
  answer: Review,
) -> Bool {
  if Attempt.of(attempt) returns drawn {
    coach.is_by_slips(answer.recognition.reading, drawn)
      and if coach.place_in_tie(target, drawn) returns place {
        place.slips == answer.feedback.reversed.size + answer.feedback.out_of_order.size
          and place.points_lost == 1000 - answer.score
      }
  }
}

// Verdicts

spec fn gives_the_first_verdict_that_applies(target: Str, answer: Review) -> Bool {
  answer.verdict.is_first_to_apply(
    target,
    answer.recognition.reading,
    answer.score,
    answer.feedback,
    answer.recut is not none,
  )
}

spec fn never_corrects_an_exact_copy(
  coach: Coach,
  target: Str,
  attempt: [Stroke],
  answer: Review,
) -> Bool {
  if coach.has_model(target, attempt) {
    answer.score == 1000
      and answer.feedback.is_faultless()
      and answer.verdict is :correct | :near_tie
  }
}

// Nobody is passed for another character, or with a fault in their strokes.
spec fn never_passes_a_fault(target: Str, answer: Review) -> Bool {
  if answer.verdict is :correct | :near_tie {
    answer.recognition.reading.names(target) and answer.feedback.is_faultless()
  }
}

// An attempt is the wrong character only if its shape is read as another, even once it's recut.
spec fn never_mistakes_the_character(target: Str, answer: Review) -> Bool {
  reading = answer.recut?.reading else answer.recognition.reading
  (answer.verdict is :wrong_character | :unreadable) != reading.names(target)
}

// Recuts

// There's only a recut if a stroke is missing, extra, misshapen or doesn't fit closely.
spec fn Case.only_recuts_a_poor_fit(self) -> Bool {
  if @answer.recut is not none {
    @answer.feedback.missing.size + @answer.feedback.extra.size > 0 or any pair in @own.pairs {
      @own.allowed.distance(pair.drawn, pair.model) > 40_000
        or @drawn.flaw_against(pair.drawn, @model, pair.model, @own.allowed.scale) is not none
    }
  }
}

spec fn only_recuts_for_a_clear_gain(target: Str, answer: Review) -> Bool {
  if answer.recut is some(found) {
    found.reading.names(target)
      and found.score > answer.score
      and leads_the_others(found.score, target, answer.recognition)
  }
}

spec fn Case.reads_a_recut_as_an_attempt(self) -> Bool {
  if @answer.recut is some(found) and Attempt.of(found.strokes) returns divided {
    @coach.gives(@number, divided, found.score, found.reading)
  }
}

// A recut's score comes from the arranged strokes alone, which the laws in proved.stet rely on.
spec fn Case.recuts_by_shape_alone(self) -> Bool {
  if not @drawn.may_have_wrong_lifts(@model, @own) { return @answer.recut is none }
  by_shape = @coach.recognition(@drawn.shape, (@number, @own.score))
  division = @coach.division(@number, arrange(@attempt), @drawn.shape, @own, by_shape)
  @answer.recut?.score == division?.score
}

// That's a copy of any model, unless the sieve or the screen has lost that one.
spec fn Case.never_recuts_an_exact_copy(self) -> Bool {
  if @loses_no_model() {
    every other in 0..@coach.models.size {
      if @coach.is_copied(other, @attempt, @drawn.shape) { @answer.recut is none }
    }
  }
}
