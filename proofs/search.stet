// What holds of a search as it goes.

part of strokecoach

spec fn Coach.is_true(self, scored: (Int, Score), drawn: Drawing) -> Bool {
  0 <= scored.0 < @models.size and scored.1 == @score(scored.0, drawn)
}

spec fn Coach.goes_on_from(self, before: Search, after: Search, drawn: Drawing) -> Bool {
  before.best <= after.best
    and (@is_lossless(before, drawn) or not @is_lossless(after, drawn))
    and (every each in before.scored { after.scored.has(each) })
    and every each in after.scored { before.scored.has(each) or @is_true(each, drawn) }
}

spec fn Coach.has_all_from(self, min_score: Int, scored: [(Int, Score)], drawn: Drawing) -> Bool {
  every number in 0..@models.size {
    @score(number, drawn) < min_score or is_scored(number, scored)
  }
}

spec fn is_scored(number: Int, scored: [(Int, Score)]) -> Bool {
  any each in scored { each.0 == number }
}

spec fn Coach.are_named(self, scored: [(Int, Score)], named: [Candidate]) -> Bool {
  named.size == scored.size and every at, (number, score) in scored {
    0 <= number < @models.size
      and named[at].name == @models.key_at(number)
      and named[at].score == score
  }
}

// The models that a search leaves out are too far below the best to change the ranking.
proof fn ranking_these_ranks_all(
  coach: Coach,
  drawn: Drawing,
  search: Search,
  named: [Candidate],
  found: Recognition,
) {
  require coach.are_named(search.scored, named),
    every each in search.scored { coach.is_true(each, drawn) }
  require coach.has_all_from(search.min_score(), search.scored, drawn)
  require rank(named) returns _, identical(rank(named), found)
  claim coach.names_the_best(found, drawn)

  best = coach.best_score(drawn, coach.models.size)

  // If any model is readable, the search has found the best one.
  prove search.best == best or (search.best < 600 and best < 600)
  prove every number in 0..coach.models.size {
    (name, score) = (coach.models.key_at(number), coach.score(number, drawn))
    found.reading.names(name) == (best >= 600 and score >= best - 20)
      and (any each in found.candidates { each.name == name })
        == (best >= 600 and score >= best - 100)
  } by {
    a_name_has_one_number(coach, number)
    one_name_is_ranked(named, search.best, coach.models.key_at(number), coach.score(number, drawn))
  }
}

proof fn a_name_has_one_number(coach: Coach, number: Int) {
  require 0 <= number < coach.models.size
  claim every other in 0..coach.models.size {
    other == number or coach.models.key_at(other) != coach.models.key_at(number)
  }
}

proof fn one_name_is_ranked(named: [Candidate], best: Int, name: Text, score: Int) {
  require every each in named {
    each.score <= best and (each.name != name or each.score == score)
  }

  require best == 0 or any each in named { each.score == best }
  require best < 600 or score < best - 100 or any each in named { each.name == name }
  claim if rank(named) returns found {
    found.reading.names(name) == (best >= 600 and score >= best - 20)
  }

  claim if rank(named) returns found {
    (any each in found.candidates { each.name == name }) == (best >= 600 and score >= best - 100)
  }
}

proof fn a_copy_scores_1000(coach: Coach, number: Int, attempt: [Stroke], drawn: Attempt) {
  require Attempt.of(attempt) returns made and identical(made, drawn)
  claim if coach.is_copied(number, attempt, drawn.shape) {
    coach.score(number, drawn.shape) == 1000
  }

  if coach.is_copied(number, attempt, drawn.shape) {
    an_exact_copy_is_perfect(drawn.shape, coach.models.value_at(number).shape)
  }
}
