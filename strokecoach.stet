// Compares handwritten characters with a teacher's models, stroke by stroke.
//
// Teach a Coach each model once. Then `recognize` says which characters an attempt looks like, and
// `review` also says what to correct in an attempt at a given one.

pub module

part lifts, links, promises, search, ties, proofs/links, proofs/review, proofs/search

import ./band { Folded }
import ./change { Change, Source }
import ./drawing { Drawing, Model, is_exact_copy, max_plausible_strokes }
import ./feedback { Link, feedback_for, is_in_order_without }
import ./form { Form, could_be_exact, flaw_of, plain_flaw }
import ./ink { Origin, arrange, is_each_once, origins }
import ./lineup { distances }
import ./overlay { Scale }
import ./pairing { Pair, Table, is_one_to_one }
import ./plan { propose }
import ./ranking { likely_margin, min_readable_score, rank, tie_margin }
import ./recut
import ./review { judge }
import ./screen { Screen }
import ./shape {
  Comparison, an_exact_copy_is_perfect, full_score, has_drifted, is_exempt, is_misread,
  is_sole_copy,
}
import ./sieve { Hope, Sieve }
import ./sketch { Sketch, sketch }
import ./slant { is_across }
import ./stencil { Slot }
import ./stroke_set { max_recut_strokes }
import ./stub { is_stub }
import ./trace {
  Trace, are_distinct, distance, max_close_distance, only_a_repeat_is_at_no_distance,
  plain_backward, plain_either_way, plain_forward, turned, turning_reads_backward,
}
import ./tracings { are_separate, are_stand_ins, first_tracings, is_earlier_tracing, is_gone_over }

pub type Score = pairing.Score

pub type Point = ink.Point
pub type Stroke = ink.Stroke
pub type Candidate = ranking.Candidate
pub type Reading = ranking.Reading
pub type Recognition = ranking.Recognition
pub type Flaw = form.Flaw
pub type Feedback = feedback.Feedback
pub type Cut = recut.Cut
pub type Join = recut.Join
pub type Recut = recut.Recut
pub type Verdict = review.Verdict
pub type Review = review.Review

// Strokes are numbered from 0 here, and from 1 in the messages.
pub type Problem =
  | empty_stroke(Size)
  | empty_model
  | repeated_stroke(Size, Size)
  | already_taught(Text)
  | not_taught(Text)

Problem is Shown {
  fn text(self) -> Text {
    match self {
      :empty_stroke(at) => "stroke {at + 1} has no points"
      :empty_model => "a model needs at least one stroke"
      :repeated_stroke(a, b) => "strokes {a + 1} and {b + 1} of the model are the same"
      :already_taught(name) => "there's already a model for {name}"
      :not_taught(name) => "there's no model for {name}"
    }
  }
}

// A character's strokes in their arranged order, and how the pen really went.
type Character { shape: Model, origins: List<Origin>, forms: List<Form> }
  claim @origins.size == @shape.strokes.size and is_each_once(@origins)
  claim @forms.size == @origins.size

// The same, for what a learner drew.
type Attempt { shape: Drawing, origins: List<Origin>, forms: List<Form> }
  claim @origins.size == @shape.traces.size and is_each_once(@origins)
  claim @forms.size == @origins.size

pub type Coach { models: Map<Text, Character>, sieve: Sieve }

pub fn Coach.new() -> Coach { Coach { models: Map(), sieve: Sieve.new() } }

// Adds a model, whose strokes are in their proper order and direction.
pub fn Coach.teach(edit self, name: Str, strokes: [Stroke]) fails Problem {
  claim if succeeds { @stroke_count(name) == strokes.size } else { identical(self, old self) }
  claim if sketch_of(strokes) returns sketched {
    succeeds
      == ((old self).stroke_count(name) is none
        and strokes.size > 0
        and are_distinct(sketched.traces))
  }

  claim if succeeds { @has_model(name, strokes) }
  claim every other: Text, its: List<Stroke> {
    if (old self).has_model(other, its) { @has_model(other, its) }
  }

  if @models.has(name) { fail :already_taught(name) }
  if strokes.is_empty() { fail :empty_model }
  arranged = arranged_ink(strokes)
  (sketched, sources) = (sketch(arranged), origins(strokes))

  // Nothing could show which of two equal strokes came first, so even an exact copy might be told
  // that they were out of order.
  if find_repeat(sketched.traces) is some((earlier, later)) {
    (a, b) = (sources[earlier].index, sources[later].index)
    fail :repeated_stroke(min(a, b), max(a, b))
  }

  model = Model.of(sketched)
  @sieve.add(model, sketched.traces)
  @models[name] = Character { shape: model, forms: forms_of(arranged), origins: sources }
}

// The model for `name` is what `teach` makes of these strokes.
pub spec fn Coach.has_model(self, name: Str, strokes: [Stroke]) -> Bool {
  @models.get(name) is some(model) and model.is_made_of(strokes)
}

spec fn Character.is_made_of(self, strokes: [Stroke]) -> Bool {
  opaque

  if Attempt.of(strokes) returns drawn {
    drawn.origins == @origins and drawn.forms == @forms and is_exact_copy(drawn.shape, @shape)
  }
}

// These strokes are those of a model that can be compared with their drawing.
spec fn Coach.is_copied(self, number: Int, strokes: [Stroke], drawn: Drawing) -> Bool {
  0 <= number < @models.size
    and @models.value_at(number).is_made_of(strokes)
    and shape.compare(drawn, @models.value_at(number).shape) returns _
}

// Returns how many strokes a model has, or none if it hasn't been taught.
pub fn Coach.stroke_count(self, name: Str) -> Size? { @models.get(name)?.origins.size }

// Says which of the models an attempt looks like. The order and direction of its strokes only
// decide the order of a near tie's names.
pub fn Coach.recognize(self, attempt: [Stroke]) -> Recognition fails Problem {
  claim fails == attempt.any(stroke => stroke.is_empty())

  // Near ties name every character in them, unless the sieve or the screen has lost one.
  claim if succeeds and Drawing.of(sketch_of(attempt)) returns drawn {
    @has_true_scores(result, drawn)
      and if @is_lossless(@search(drawn, none), drawn) { @names_the_best(result, drawn) }
  }

  claim if succeeds and Attempt.of(attempt) returns drawn { @is_by_slips(result.reading, drawn) }

  by_shape = @recognition(Drawing.of(sketch_of(attempt)), none)

  // Only a near tie needs the pen's route, which takes time to work out.
  if by_shape.reading is not :near_tie(_) { return by_shape }
  Recognition { ..by_shape, reading: @fewest_slips_first(by_shape.reading, Attempt.of(attempt)) }
}

// Judges an attempt at the character `target`, and says which strokes to correct.
pub fn Coach.review(self, target: Str, attempt: [Stroke]) -> Review fails Problem {
  claim fails == (@stroke_count(target) is none or attempt.any(stroke => stroke.is_empty()))

  // promises.stet spells these out, rule by rule.
  claim if succeeds { keeps_the_rules_for_answers(self, target, attempt, result) }
  claim if succeeds {
    keeps_the_rules_for_pairs(Case.of(self, target, attempt, result))
  }

  claim if succeeds {
    keeps_the_rules_for_flaws(Case.of(self, target, attempt, result))
  }

  claim if succeeds {
    keeps_the_rules_for_readings(Case.of(self, target, attempt, result))
  }

  claim if succeeds {
    keeps_the_rules_for_recuts(Case.of(self, target, attempt, result))
  }

  model = @models.get(target) else fail :not_taught(target)
  number = @models.position(target) else panic("the target was just found")
  drawn = Attempt.of(attempt)
  comparison = shape.compare(drawn.shape, model.shape)
  score = comparison.score
  faults = drawn.feedback(model, comparison)
  by_shape = @recognition(drawn.shape, (number, score))
  division = if drawn.may_have_wrong_lifts(model, comparison) {
    @division(number, arrange(attempt), drawn.shape, comparison, by_shape)
  } else {
    none
  }

  reading = @fewest_slips_first(take by_shape.reading, drawn)
  answer = Review {
    target,
    verdict: judge(target, reading, score, faults, division is not none),
    score,
    feedback: faults,
    recognition: Recognition { reading, candidates: take by_shape.candidates },
    recut: division.map(found => found.recut(drawn.origins, model, self)),
  }

  // These lemmas are in proofs/review.stet.
  proof if Case.of(self, target, attempt, answer) is some(case) {
    pairs_keep_their_rules(case)
    flaws_keep_their_rules(case)
    verdicts_keep_their_rules(case)
    only_a_poor_fit_is_recut(case)
    no_exact_copy_is_recut(case)
  }

  answer
}

fn Attempt.of(strokes: [Stroke]) -> Attempt fails Problem {
  arranged = arranged_ink(strokes)
  Attempt {
    shape: Drawing.of(sketch(arranged)),
    forms: forms_of(arranged),
    origins: origins(strokes),
  }
}

fn forms_of(arranged: [Stroke]) -> List<Form> { arranged.map(stroke => Form.of(stroke)) }

fn sketch_of(strokes: [Stroke]) -> Sketch fails Problem { sketch(arranged_ink(strokes)) }

fn arranged_ink(strokes: [Stroke]) -> List<Stroke> fails Problem {
  claim fails == strokes.any(stroke => stroke.is_empty())

  if strokes.find_where(stroke => stroke.is_empty()) is some(at) { fail :empty_stroke(at) }
  arrange(strokes)
}

// Returns the places of two strokes that are at no distance from each other.
simd fn find_repeat(traces: [Trace]) -> (Size, Size)? {
  claim (result is none) == are_distinct(traces)

  for at, trace in traces {
    invariant every i in 0..at {
      every j in 0..i { traces[j] != traces[i] and traces[j] != turned(traces[i]) }
    }

    backward = turned(trace)
    earlier = traces[..at].find_where(other => other == trace or other == backward) else continue
    proof only_a_repeat_is_at_no_distance(trace, traces[earlier])
    return (earlier, at)
  }

  prove every i, a in traces {
    every j, b in traces { (plain_either_way(a, b) == 0) == (i == j) }
  } by {
    only_a_repeat_is_at_no_distance(b, a)
  }

  none
}
