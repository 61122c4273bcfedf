// Compares handwritten characters with a teacher's models, stroke by stroke.
//
// Teach a Coach each model once. Then `recognize` says which characters an attempt looks like, and
// `review` also says what to correct in an attempt at a given one.

pub module

import ./copies { max_overlap_distance }
import ./feedback { Link, feedback_for, is_in_order_without }
import ./ink { Origin, arrange, is_each_once, origins }
import ./pairing { Table }
import ./ranking { likely_margin, min_readable_score, rank }
import ./review { judge }
import ./screen { Screen }
import ./shape { Comparison, Drawing, Model, is_misread }
import ./sieve { Sieve }
import ./sketch { Sketch, sketch }
import ./slant { is_across }
import ./trace { Trace, distance, turned }
import ./band { Folded }

pub type Score = pairing.Score

pub type Point = ink.Point
pub type Stroke = ink.Stroke
pub type Candidate = ranking.Candidate
pub type Reading = ranking.Reading
pub type Recognition = ranking.Recognition
pub type Feedback = feedback.Feedback
pub type Verdict = review.Verdict
pub type Review = review.Review

// A stroke is only called reversed if it's this much closer to its model when it's turned, so a tap
// or a very short stroke, which has no real direction, never is.
const min_reversal_gain = 80_000

// With fewer models than this, it's quicker to screen them all than to set the sieve up.
const min_sifted_models = 8

// Strokes are numbered from 0 here, and from 1 in the messages.
pub type Problem =
  | empty_stroke(Size)
  | empty_model
  | repeated_stroke(Size, Size)
  | already_taught(Text)
  | not_taught(Text)

Problem is Shown {
  fn text(self) -> Text {
    match self {
      :empty_stroke(at) => "stroke {at + 1} has no points"
      :empty_model => "a model needs at least one stroke"
      :repeated_stroke(a, b) => "strokes {a + 1} and {b + 1} of the model are the same"
      :already_taught(name) => "there's already a model for {name}"
      :not_taught(name) => "there's no model for {name}"
    }
  }
}

// A character's strokes in their arranged order, and how the pen really went.
type Character { shape: Model, origins: List<Origin> }
  claim @origins.size == @shape.strokes.size and is_each_once(@origins)

// The same, for what a learner drew.
type Attempt { shape: Drawing, origins: List<Origin> }
  claim @origins.size == @shape.traces.size and is_each_once(@origins)

pub type Coach { models: Map<Text, Character>, sieve: Sieve }

pub fn Coach.new() -> Coach { Coach { models: Map(), sieve: Sieve.new() } }

// Adds a model, whose strokes are in their proper order and direction.
pub fn Coach.teach(edit self, name: Str, strokes: [Stroke]) fails Problem {
  claim if succeeds { @stroke_count(name) == strokes.size } else { identical(self, old self) }

  if @models.has(name) { fail :already_taught(name) }
  if strokes.is_empty() { fail :empty_model }
  (sketched, sources) = (sketch_of(strokes), origins(strokes))

  // Nothing could show which of two equal strokes came first, so even an exact copy might be told
  // that they were out of order.
  if find_repeat(sketched.traces) is some((earlier, later)) {
    (a, b) = (sources[earlier].index, sources[later].index)
    fail :repeated_stroke(min(a, b), max(a, b))
  }

  model = Model.of(sketched)
  @sieve.add(model, sketched.traces)
  @models[name] = Character { shape: model, origins: sources }
}

// Returns how many strokes a model has, or none if it hasn't been taught.
pub fn Coach.stroke_count(self, name: Str) -> Size? { @models.get(name)?.origins.size }

// Says which of the models an attempt looks like, whatever the order and direction of its strokes.
pub fn Coach.recognize(self, attempt: [Stroke]) -> Recognition fails Problem {
  claim fails == attempt.any(stroke => stroke.is_empty())

  rank(@contenders(Drawing.of(sketch_of(attempt)), none))
}

// Judges an attempt at the character `target`, and says which strokes to correct.
pub fn Coach.review(self, target: Str, attempt: [Stroke]) -> Review fails Problem {
  claim fails == (@stroke_count(target) is none or attempt.any(stroke => stroke.is_empty()))
  claim if succeeds and @stroke_count(target) is some(count) {
    result.feedback.accounts_for(attempt.size, count)
  }

  claim if succeeds {
    is_in_order_without(result.feedback.partners, result.feedback.out_of_order)
  }

  // No stroke is paired with one that it lies across, nor with one that it fits far worse than a
  // model stroke that it lies on.
  claim if succeeds and @models.get(target) is some(model) and Attempt.of(attempt) returns drawn {
    table = shape.distances(drawn.shape, model.shape)
    every i, stroke in drawn.origins {
      every j, proper in model.origins {
        if result.feedback.partners[stroke.index] == proper.index {
          not is_across(drawn.shape.slants[i], model.shape.slants[j])
            and not is_misread(table, drawn.shape, model.shape, i, j)
        }
      }
    }
  }

  claim if succeeds {
    result.verdict.is_first_to_apply(
      target, result.recognition.reading, result.score, result.feedback,
    )
  }

  // Nobody is passed for another character, or with a fault in their strokes.
  claim if succeeds and result.verdict is :correct | :near_tie {
    result.recognition.reading.names(target) and result.feedback.is_faultless()
  }

  // An attempt is the wrong character only if its shape is read as another.
  claim if succeeds {
    (result.verdict is :wrong_character | :unreadable) != result.recognition.reading.names(target)
  }

  model = @models.get(target) else fail :not_taught(target)
  number = @models.position(target) else panic("the target was just found")
  drawn = Attempt.of(attempt)
  comparison = shape.compare(drawn.shape, model.shape)
  score = comparison.score
  faults = feedback_for(link(drawn, model, comparison), attempt.size)
  prove every i, stroke in drawn.origins {
    every j, proper in model.origins {
      if faults.partners[stroke.index] == proper.index { comparison.readings.allows(i, j) }
    }
  }

  recognition = rank(@contenders(drawn.shape, (number, score)))
  verdict = judge(target, recognition.reading, score, faults)
  Review { target, verdict, score, feedback: faults, recognition }
}

// Returns every model that could be a likely character, with its score, and perhaps some others.
// `known` is the number and score of one that has been compared already.
fn Coach.contenders(self, drawn: Drawing, known: (Int, Score)?) -> List<Candidate> {
  var search = Search { screen: Screen.new() }
  if known is some((number, score)) { search.record(number, score) }

  // Until something is readable, only a readable score matters. If the best is barely that, some
  // that were passed over may be likely after all.
  was_readable = search.best >= min_readable_score
  @sweep(drawn, edit search)
  if not was_readable and search.min_score() < min_readable_score { @sweep(drawn, edit search) }
  search.scored.map(((number, score)) => Candidate { name: @models.key_at(number), score })
}

// Scores the models that could still be likely, and haven't been scored yet.
fn Coach.sweep(self, drawn: Drawing, edit search: Search) {
  var hopes = if @models.size < min_sifted_models {
    @sieve.everything()
  } else {
    @sieve.sift(drawn, search.min_score(), (number, guess) => {
      if guess > max(search.best, min_readable_score) and not search.has(number) {
        search.consider(drawn, number, @models.value_at(number).shape)
      }

      search.min_score()
    })
  }

  hopes.retain(hope => hope.max_score >= F32(search.min_score()) and not search.has(hope.number))

  // Looking these up together lets their cache misses overlap.
  models = hopes.map(hope => @models.value_at(hope.number).shape.strokes[..])
  for at, hope in hopes {
    next = models[min(at + 1, hopes.size - 1)]
    if hope.max_score >= F32(search.min_score()) {
      search.consider(drawn, hope.number, @models.value_at(hope.number).shape, next)
    }
  }
}

// The numbers and scores of the models that have been found so far.
type Search { scored: List<(Int, Score)> = [], best: Score = 0, screen: Screen }

fn Search.min_score(self) -> Int {
  if @best >= min_readable_score { @best - likely_margin } else { min_readable_score }
}

fn Search.has(self, number: Int) -> Bool { @scored.any(each => each.0 == number) }

fn Search.consider(edit self, drawn: Drawing, number: Int, model: Model, next: [Folded] = []) {
  min_score = @min_score()
  if not @screen.passes(drawn, model, min_score, next) { return }
  if shape.score_if_at_least(drawn, model, min_score) is some(score) { @record(number, score) }
}

fn Search.record(edit self, number: Int, score: Score) {
  @scored.push((number, score))
  @best = max(@best, score)
}

fn Attempt.of(strokes: [Stroke]) -> Attempt fails Problem {
  Attempt { shape: Drawing.of(sketch_of(strokes)), origins: origins(strokes) }
}

fn sketch_of(strokes: [Stroke]) -> Sketch fails Problem {
  claim fails == strokes.any(stroke => stroke.is_empty())

  if strokes.find_where(stroke => stroke.is_empty()) is some(at) { fail :empty_stroke(at) }
  sketch(arrange(strokes))
}

// Brings order and direction back. Returns a link for each model stroke, in the teacher's order.
simd fn link(drawn: Attempt, model: Character, comparison: Comparison) -> List<Link?> {
  proved require every pair in comparison.pairs {
    comparison.readings.allows(pair.drawn, pair.model)
  }

  claim result.size == model.origins.size
  claim links_only(comparison.readings, drawn, model, result)

  Comparison { pairs, readings, .. } = comparison
  var links = List<Link?>.filled(model.origins.size, none)
  var unpaired = List
    .filled_by(drawn.shape.traces.size, at => at)
    .filter(at => not pairs.any(pair => pair.drawn == at))
  for pair in pairs {
    others = unpaired.filter(at => readings.allows(at, pair.model))
    first = drawn.first_tracing(pair.drawn, others)
    unpaired.retain(at => at != first)

    // The gain is of turning the arranged stroke, and the pen may have gone the other way.
    (stroke, proper) = (drawn.shape.traces[first], model.shape.strokes[pair.model].trace())
    gain = distance(stroke, proper) - distance(turned(stroke), proper)
    is_same_way = drawn.origins[first].is_turned == model.origins[pair.model].is_turned
    links[model.origins[pair.model].index] = Link {
      drawn: drawn.origins[first].index,
      is_reversed: (if is_same_way { gain } else { -gain }) >= min_reversal_gain,
    }
  }

  links
}

spec fn links_only(readings: Table, drawn: Attempt, model: Character, links: [Link?]) -> Bool {
  links.size == model.origins.size and every i, stroke in drawn.origins {
    every j, proper in model.origins {
      if links[proper.index]?.drawn == stroke.index { readings.allows(i, j) }
    }
  }
}

// Returns the earliest of a stroke and the unpaired ones that lie on it. If a learner goes over a
// stroke again, the second tracing is the extra one, even if it fits the model better.
fn Attempt.first_tracing(self, paired: Size, unpaired: [Int]) -> Size {
  claim result == paired or unpaired.has(result)

  var first = paired
  for other in unpaired {
    (a, b) = (@shape.traces[other], @shape.traces[paired])
    is_on_it = min(distance(a, b), distance(turned(a), b)) <= max_overlap_distance
    if is_on_it and @origins[other].index < @origins[first].index { first = other }
  }

  first
}

// Returns the places of two strokes that are at no distance from each other.
simd fn find_repeat(traces: [Trace]) -> (Size, Size)? {
  for at, trace in traces {
    backward = turned(trace)
    earlier = traces[..at].find_where(other => other == trace or other == backward) else continue
    return (earlier, at)
  }

  none
}
