// Judges an attempt at one character, from how it was read and how its strokes were paired.

import ./feedback { Feedback }
import ./pairing { Score }
import ./ranking { Reading, Recognition, min_readable_score }
import ./recut { Recut }

// Below this, a character that has all of its strokes still isn't written clearly enough.
const min_clear_score = 850

// The first of these that applies is the verdict.
pub type Verdict =
  | wrong_lifts      // It's the right ink, but strokes are run together or broken up.
  | unreadable       // It isn't read as any of the models.
  | wrong_character  // Another model fits clearly better.
  | wrong_strokes    // Strokes are missing or extra.
  | misshapen        // Every stroke is there, but one or all are far from the model's.
  | wrong_order      // It's the right character, with strokes out of order.
  | wrong_direction  // It's the right character, with strokes reversed.
  | near_tie         // There's nothing to correct, but it could be read as another character too.
  | correct

pub data Review {
  // The character that the learner was asked for, which the score and the feedback are about.
  target: Text,
  verdict: Verdict,
  score: Score,
  feedback: Feedback,
  recognition: Recognition,
  // The same ink, divided as the model is. The three fields above are about the strokes as drawn.
  recut: Recut?,
}

pub fn judge(
  target: Str,
  reading: Reading,
  score: Score,
  feedback: Feedback,
  has_recut: Bool,
) -> Verdict {
  claim result.is_first_to_apply(target, reading, score, feedback, has_recut)

  if has_recut { return :wrong_lifts }
  if reading is :unreadable { return :unreadable }
  if not reading.names(target) { return :wrong_character }
  if feedback.missing.size > 0 or feedback.extra.size > 0 { return :wrong_strokes }
  if score < min_clear_score or feedback.misshapen.size > 0 { return :misshapen }
  if feedback.out_of_order.size > 0 { return :wrong_order }
  if feedback.reversed.size > 0 { return :wrong_direction }
  if reading is :near_tie(_) { :near_tie } else { :correct }
}

// The table of verdicts in README.md, row for row.
pub spec fn Verdict.is_first_to_apply(
  self,
  target: Str,
  reading: Reading,
  score: Int,
  faults: Feedback,
  has_recut: Bool,
) -> Bool {
  rows: List<(Verdict, Bool)> = [
    (:wrong_lifts, has_recut),
    (:unreadable, reading is :unreadable),
    (:wrong_character, not reading.names(target)),
    (:wrong_strokes, faults.missing.size + faults.extra.size > 0),
    (:misshapen, score < 850 or faults.misshapen.size > 0),
    (:wrong_order, faults.out_of_order.size > 0),
    (:wrong_direction, faults.reversed.size > 0),
    (:near_tie, reading is :near_tie(_)),
    (:correct, true),
  ]

  any at, row in rows {
    row == (self, true) and every earlier in 0..at { not rows[earlier].1 }
  }
}

// Returns sentences to show the learner, in English, with the verdict first.
pub fn Review.advice(self) -> List<Text> {
  reading = @recut?.reading else @recognition.reading
  read_as = match reading {
    :unreadable => ""
    :clear(name) => name
    :near_tie(names) => names.join(" or ")
  }

  headline: Text = match @verdict {
    :wrong_lifts => "This is close to {@target}, but check where you lift the pen."
    :unreadable => "This can't be read as {@target}."
    :wrong_character => "This looks like {read_as}, not {@target}."
    :wrong_strokes => "This is close to {@target}, but check which strokes it has."
    :misshapen => "This is close to {@target}, but follow the model's shape more closely."
    :wrong_order => "This is {@target}, drawn in the wrong order."
    :wrong_direction => "This is {@target}, but check which way the strokes go."
    :near_tie => "The strokes are right for {@target}."
    :correct => "This is {@target}, written correctly."
  }

  var lines: List<Text> = [headline]
  if reading is :near_tie(_) and @verdict != :wrong_character {
    lines.push("It could be read as {read_as}.")
  }

  if @recut is some(recut) { return lines + recut.advice() }

  // Strokes of something quite different only pair up by accident, so their faults wouldn't help.
  if @score >= min_readable_score or @recognition.reading.names(@target) {
    lines.append(@feedback.advice())
  }

  lines
}
