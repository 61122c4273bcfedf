// A learner's own ink, divided as the model is, and what it says about where to lift the pen.

import ./feedback { Feedback }
import ./ink { Stroke }
import ./pairing { Score }
import ./ranking { Reading }

// A drawn stroke that runs these model strokes together.
pub data Cut { drawn: Size, models: List<Size> }

// Drawn strokes that make one model stroke.
pub data Join { drawn: List<Size>, model: Size }

// Strokes are numbered from 0 as the learner or the teacher drew them, and numbers in a list rise.
pub data Recut {
  // In the order drawn, with a cut stroke's pieces in its place, and a join at its first stroke's.
  strokes: List<Stroke>,
  // What those strokes get as an attempt.
  score: Score,
  reading: Reading,
  cuts: List<Cut>,
  joins: List<Join>,
  // The faults that remain. A stroke that was cut or joined has no partner here, and isn't extra.
  feedback: Feedback,
}

// Returns a sentence for each fault, with strokes counted from 1 as a learner would.
pub fn Recut.advice(self) -> List<Text> {
  var lines = @feedback.advice_on_missing()
  for drawn in 0..@feedback.partners.size {
    if @cuts.first_where(each => each.drawn == drawn) is some(cut) {
      lines.push(
        "Your stroke {drawn + 1} runs strokes {listed(cut.models)} of the model together."
          + " Lift the pen between them."
      )
    } else if @joins.first_where(each => each.drawn.has(drawn)) is some(join) {
      if drawn != join.drawn[0] { continue }
      lines.push(
        "Your strokes {listed(join.drawn)} make stroke {join.model + 1} of the model."
          + " Keep the pen down."
      )
    } else {
      lines.append(@feedback.advice_on(drawn))
    }
  }

  lines
}

fn listed(strokes: [Size]) -> Text {
  require strokes.size >= 2

  numbers = strokes.map(stroke => "{stroke + 1}")
  "{numbers[..numbers.size - 1].join(", ")} and {numbers[numbers.size - 1]}"
}
