// What holds of a search as it goes.

part of strokecoach

spec fn Coach.is_true(self, scored: (Int, Score), drawn: Drawing) -> Bool {
  0 <= scored.0 < @models.size and scored.1 == @score(scored.0, drawn)
}

spec fn Coach.goes_on_from(self, before: Search, after: Search, drawn: Drawing) -> Bool {
  before.best <= after.best
    and (@is_lossless(before, drawn) or not @is_lossless(after, drawn))
    and (every each in before.scored { after.scored.has(each) })
    and every each in after.scored { before.scored.has(each) or @is_true(each, drawn) }
}

spec fn Coach.has_all_from(self, min_score: Int, scored: [(Int, Score)], drawn: Drawing) -> Bool {
  every number in 0..@models.size {
    @score(number, drawn) < min_score or is_scored(number, scored)
  }
}

spec fn is_scored(number: Int, scored: [(Int, Score)]) -> Bool {
  any each in scored { each.0 == number }
}
