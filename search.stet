// Finds the models that could be likely characters, while scoring as few as it can.

part of strokecoach

// With fewer models than this, it's quicker to screen them all than to set the sieve up.
const min_sifted_models = 8

// `known` is the number and score of a model that has been compared already.
fn Coach.recognition(self, drawn: Drawing, known: (Int, Score)?) -> Recognition {
  proved require if known is some(first) { @is_true(first, drawn) }
  claim @has_true_scores(result, drawn)
  claim if @is_lossless(@search(drawn, known), drawn) { @names_the_best(result, drawn) }
  claim if known is some((number, score)) and score >= 600 {
    result.reading.names(@models.key_at(number))
      or any other in result.candidates { other.score > score + 20 }
  }

  search = @search(drawn, known)
  scored = search.scored.map(((number, score)) => Candidate { name: @models.key_at(number), score })
  prove @are_named(search.scored, scored)
  found = rank(scored)
  proof if @is_lossless(search, drawn) {
    ranking_these_ranks_all(self, drawn, search, scored, found)
  }

  found
}

// Scores every model that could be a likely character, and perhaps some others.
fn Coach.search(self, drawn: Drawing, known: (Int, Score)?) -> Search {
  claim if known is some(first) { result.scored.has(first) }
  claim every each in result.scored { known == each or @is_true(each, drawn) }
  claim if @is_lossless(result, drawn) { @has_all_from(result.min_score(), result.scored, drawn) }

  var search = Search { screen: Screen.new() }
  if known is some((number, score)) { search.record(number, score) }

  // Until something is readable, only a readable score matters. If the best is barely that, some
  // that were passed over may be likely after all.
  was_readable = search.best >= min_readable_score
  @sweep(drawn, edit search)
  if not was_readable and search.min_score() < min_readable_score { @sweep(drawn, edit search) }
  search
}

// Scores the models that could still be likely, and haven't been scored yet.
fn Coach.sweep(self, drawn: Drawing, edit search: Search) {
  claim @goes_on_from(old search, search, drawn)
  claim if @is_lossless(search, drawn) {
    @has_all_from(max((old search).min_score(), search.min_score()), search.scored, drawn)
  }

  var hopes = if @models.size < min_sifted_models {
    @sieve.everything()
  } else {
    @sieve.sift(drawn, search.min_score(), (number, guess) => {
      invariant @goes_on_from(old search, search, drawn)

      if guess > max(search.best, min_readable_score) and not search.has(number) {
        @consider(drawn, number, edit search)
      }

      search.min_score()
    })
  }

  spec wanted = max((old search).min_score(), search.min_score())
  search.sifted = proof_only(search.sifted + [(wanted, hopes)])
  hopes.retain(hope => hope.max_score >= F32(search.min_score()) and not search.has(hope.number))

  // Looking these up together lets their cache misses overlap.
  models = hopes.map(hope => @models.value_at(hope.number).shape.strokes[..])
  for at, hope in hopes {
    invariant @goes_on_from(old search, search, drawn)
    invariant if @is_lossless(search, drawn) {
      every number in 0..@models.size {
        score = @score(number, drawn)
        score < max((old search).min_score(), search.min_score())
          or is_scored(number, search.scored)
          or any later in at..hopes.size {
            hopes[later].number == number and allows_for(hopes[later], score)
          }
      }
    }

    next = models[min(at + 1, hopes.size - 1)]
    if hope.max_score >= F32(search.min_score()) {
      @consider(drawn, hope.number, edit search, next)
    }
  }
}

// The numbers and scores of the models that have been found so far.
type Search {
  scored: List<(Int, Score)> = [],
  best: Score = 0,
  screen: Screen,
  // What the sieve and the screen have answered, each with the score that it was asked about.
  sifted: ProofOnly<List<(Int, List<Hope>)>> = proof_only([]),
  screened_out: ProofOnly<List<(Int, Int)>> = proof_only([]),
}
  claim every each in @scored { each.1 <= @best }
  claim @best == 0 or any each in @scored { each.1 == @best }

fn Search.min_score(self) -> Int {
  if @best >= min_readable_score { @best - likely_margin } else { min_readable_score }
}

fn Search.has(self, number: Int) -> Bool { @scored.any(each => each.0 == number) }

fn Coach.consider(self, drawn: Drawing, number: Int, edit search: Search, next: [Folded] = []) {
  claim @goes_on_from(old search, search, drawn)
  claim if @is_lossless(search, drawn) and @score(number, drawn) >= (old search).min_score() {
    is_scored(number, search.scored)
  }

  model = @models.value_at(number).shape
  min_score = search.min_score()
  if not search.screen.passes(drawn, model, min_score, next) {
    search.screened_out = proof_only(search.screened_out + [(min_score, number)])
    return
  }

  if shape.score_if_at_least(drawn, model, min_score) is some(score) {
    search.record(number, score)
  }
}

fn Search.record(edit self, number: Int, score: Score) {
  @scored.push((number, score))
  @best = max(@best, score)
}

// Each candidate is a model that was taught, with the score that a full comparison gives it.
spec fn Coach.has_true_scores(self, recognition: Recognition, drawn: Drawing) -> Bool {
  opaque

  every each in recognition.candidates {
    any number in 0..@models.size {
      each.name == @models.key_at(number) and each.score == @score(number, drawn)
    }
  }
}

// Of all the models that were taught, the reading names exactly those within 20 of the best, and
// the candidates are those within 100. Nothing is named unless the best scores 600.
spec fn Coach.names_the_best(self, recognition: Recognition, drawn: Drawing) -> Bool {
  opaque

  best = @best_score(drawn, @models.size)
  (recognition.reading is :unreadable) == (best < 600) and every number in 0..@models.size {
    (name, score) = (@models.key_at(number), @score(number, drawn))
    recognition.reading.names(name) == (best >= 600 and score >= best - 20)
      and (any each in recognition.candidates { each.name == name })
        == (best >= 600 and score >= best - 100)
  }
}

spec fn Coach.best_score(self, drawn: Drawing, count: Int) -> Int {
  opaque

  claim every number in 0..count { @score(number, drawn) <= result }
  claim result == 0 or any number in 0..count { @score(number, drawn) == result }

  if count <= 0 { 0 } else { max(@best_score(drawn, count - 1), @score(count - 1, drawn)) }
}

spec fn Coach.score(self, number: Int, drawn: Drawing) -> Int {
  opaque

  claim 0 <= result <= 1000

  if 0 <= number < @models.size {
    full_score(drawn, @models.value_at(number).shape) else 0
  } else {
    0
  }
}

// The sieve and the screen were right in all that they told this search. That they always are is
// only tested.
spec fn Coach.is_lossless(self, search: Search, drawn: Drawing) -> Bool {
  (every (min_score, number) in search.screened_out { @score(number, drawn) < min_score })
    and every (min_score, hopes) in search.sifted { @hopes_for_all_from(min_score, hopes, drawn) }
}

spec fn Coach.hopes_for_all_from(self, min_score: Int, hopes: [Hope], drawn: Drawing) -> Bool {
  opaque

  every number in 0..@models.size {
    score = @score(number, drawn)
    score < min_score or any hope in hopes { hope.number == number and allows_for(hope, score) }
  }
}

spec fn allows_for(hope: Hope, score: Int) -> Bool {
  0 <= score <= 1000 and hope.max_score >= F32(score)
}
