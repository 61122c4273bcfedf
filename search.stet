// Finds the models that could be likely characters, while scoring as few as it can.

part of strokecoach

// With fewer models than this, it's quicker to screen them all than to set the sieve up.
const min_sifted_models = 8

// Returns every model that could be a likely character, with its score, and perhaps some others.
// `known` is the number and score of one that has been compared already.
fn Coach.contenders(self, drawn: Drawing, known: (Int, Score)?) -> List<Candidate> {
  var search = Search { screen: Screen.new() }
  if known is some((number, score)) { search.record(number, score) }

  // Until something is readable, only a readable score matters. If the best is barely that, some
  // that were passed over may be likely after all.
  was_readable = search.best >= min_readable_score
  @sweep(drawn, edit search)
  if not was_readable and search.min_score() < min_readable_score { @sweep(drawn, edit search) }
  search.scored.map(((number, score)) => Candidate { name: @models.key_at(number), score })
}

// Scores the models that could still be likely, and haven't been scored yet.
fn Coach.sweep(self, drawn: Drawing, edit search: Search) {
  var hopes = if @models.size < min_sifted_models {
    @sieve.everything()
  } else {
    @sieve.sift(drawn, search.min_score(), (number, guess) => {
      if guess > max(search.best, min_readable_score) and not search.has(number) {
        search.consider(drawn, number, @models.value_at(number).shape)
      }

      search.min_score()
    })
  }

  hopes.retain(hope => hope.max_score >= F32(search.min_score()) and not search.has(hope.number))

  // Looking these up together lets their cache misses overlap.
  models = hopes.map(hope => @models.value_at(hope.number).shape.strokes[..])
  for at, hope in hopes {
    next = models[min(at + 1, hopes.size - 1)]
    if hope.max_score >= F32(search.min_score()) {
      search.consider(drawn, hope.number, @models.value_at(hope.number).shape, next)
    }
  }
}

// The numbers and scores of the models that have been found so far.
type Search { scored: List<(Int, Score)> = [], best: Score = 0, screen: Screen }

fn Search.min_score(self) -> Int {
  if @best >= min_readable_score { @best - likely_margin } else { min_readable_score }
}

fn Search.has(self, number: Int) -> Bool { @scored.any(each => each.0 == number) }

fn Search.consider(edit self, drawn: Drawing, number: Int, model: Model, next: [Folded] = []) {
  min_score = @min_score()
  if not @screen.passes(drawn, model, min_score, next) { return }
  if shape.score_if_at_least(drawn, model, min_score) is some(score) { @record(number, score) }
}

fn Search.record(edit self, number: Int, score: Score) {
  @scored.push((number, score))
  @best = max(@best, score)
}
