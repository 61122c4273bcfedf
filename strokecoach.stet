// Compares handwritten characters with a teacher's models, stroke by stroke.
//
// Teach a Coach each model once. Then `recognize` says which characters an attempt looks like.

pub module

import ./ink { Origin, arrange, origins }
import ./ranking { likely_margin, min_readable_score, rank }
import ./shape
import ./sketch { sketch }
import ./trace { Trace, measure }
import ./pairing

pub type Score = pairing.Score

pub type Point = ink.Point
pub type Stroke = ink.Stroke
pub type Candidate = ranking.Candidate
pub type Reading = ranking.Reading
pub type Recognition = ranking.Recognition

// Strokes are numbered from 0 here, and from 1 in the messages.
pub type Problem =
  | empty_stroke(Size)
  | empty_model
  | repeated_stroke(Size, Size)
  | already_taught(Text)

Problem is Shown {
  fn text(self) -> Text {
    match self {
      :empty_stroke(at) => "stroke {at + 1} has no points"
      :empty_model => "a model needs at least one stroke"
      :repeated_stroke(a, b) => "strokes {a + 1} and {b + 1} of the model are the same"
      :already_taught(name) => "there's already a model for {name}"
    }
  }
}

// A character's strokes in their arranged order, and how the pen really went.
type Character { traces: List<Trace>, origins: List<Origin> }

pub type Coach { models: Map<Text, Character> }

pub fn Coach.new() -> Coach { Coach { models: Map() } }

// Adds a model, whose strokes are in their proper order and direction.
pub fn Coach.teach(edit self, name: Str, strokes: [Stroke]) fails Problem {
  claim if fails { identical(self, old self) }

  if @models.has(name) { fail :already_taught(name) }
  if strokes.is_empty() { fail :empty_model }
  model = Character { traces: traces_of(strokes), origins: origins(strokes) }

  // Nothing could show which of two equal strokes came first, so even an exact copy might be told
  // that they were out of order.
  if model.find_repeat() is some((a, b)) { fail :repeated_stroke(min(a, b), max(a, b)) }
  @models[name] = model
}

// Says which of the models an attempt looks like, whatever the order and direction of its strokes.
pub fn Coach.recognize(self, attempt: [Stroke]) -> Recognition fails Problem {
  rank(@contenders(traces_of(attempt)))
}

// Returns every model that could be a likely character, with its score, and perhaps some others.
fn Coach.contenders(self, drawn: [Trace]) -> List<Candidate> {
  var scored = List<Candidate>(), best = min_readable_score

  // The winner usually has as many strokes as were drawn, and finding it early rules out the most.
  for has_same_count in [true, false] {
    for name, model in @models {
      if (model.traces.size == drawn.size) != has_same_count { continue }
      score = shape.score_if_at_least(drawn, model.traces, best - likely_margin) else continue
      scored.push(Candidate { name, score })
      best = max(best, score)
    }
  }

  scored
}

fn traces_of(strokes: [Stroke]) -> List<Trace> fails Problem {
  claim fails == strokes.any(stroke => stroke.is_empty())

  if strokes.find_where(stroke => stroke.is_empty()) is some(at) { fail :empty_stroke(at) }
  sketch(arrange(strokes))
}

// Returns the numbers of two strokes that are at no distance from each other.
fn Character.find_repeat(self) -> (Size, Size)? {
  for at in 1..@traces.size {
    earlier = measure(@traces[at..at + 1], @traces[..at]).find(0) else continue
    return (@origins[earlier].index, @origins[at].index)
  }

  none
}
