import ./feedback { Link, feedback_for }
import ./recut { Cut, Join }

type Fault = lifts | missing | extra | misshapen | out_of_order | reversed

// Judges an attempt at "a".
fn verdict_for(reading: Reading, score: Score, faults: [Fault]) -> Verdict {
  judge(
    "a",
    reading,
    score,
    Feedback {
      partners: [],
      flaws: [],
      missing: if faults.has(:missing) { [0] } else { [] },
      extra: if faults.has(:extra) { [0] } else { [] },
      misshapen: if faults.has(:misshapen) { [0] } else { [] },
      reversed: if faults.has(:reversed) { [0] } else { [] },
      rings: [],
      out_of_order: if faults.has(:out_of_order) { [0] } else { [] },
    },
    faults.has(:lifts),
  )
}

const tie: Reading = :near_tie(["b", "a"])

// Each row also has what's wrong with the rows below it.
test verdict_for {
  :unreadable, 599, [:lifts, :missing, :extra, :out_of_order, :reversed] => :wrong_lifts
  :unreadable, 599, [:missing, :extra, :out_of_order, :reversed] => :unreadable
  :near_tie(["b", "c"]), 849, [:missing, :extra, :out_of_order, :reversed] => :wrong_character
  tie, 849, [:missing, :out_of_order, :reversed]   => :wrong_strokes
  tie, 849, [:extra, :out_of_order, :reversed]     => :wrong_strokes
  tie, 850, [:extra, :misshapen]                   => :wrong_strokes
  tie, 850, [:misshapen, :out_of_order, :reversed] => :misshapen
  tie, 849, [:out_of_order, :reversed]             => :misshapen
  tie, 850, [:out_of_order, :reversed]             => :wrong_order
  tie, 850, [:reversed]                            => :wrong_direction
  tie, 850, []                                     => :near_tie
  :clear("a"), 850, []                             => :correct
}

test "the advice on a recut has its tie, what's still missing, and then each stroke's faults" {
  backward = Link { drawn: 1, is_reversed: true, is_ring: false, flaw: none }
  found = Review {
    target: "a",
    verdict: :wrong_lifts,
    score: 0,
    feedback: feedback_for([none, none, none, none, none], 5),
    recognition: Recognition { reading: :unreadable, candidates: [] },
    recut: Recut {
      strokes: [],
      score: 800,
      reading: tie,
      cuts: [Cut { drawn: 3, models: [2, 3] }],
      joins: [Join { drawn: [0, 2], model: 0 }],
      feedback: Feedback {
        ..feedback_for([none, backward, none, none, none], 5),
        missing: [4],
        extra: [4],
      },
    },
  }

  expect found.advice() == [
    "This is close to a, but check where you lift the pen.",
    "It could be read as b or a.",
    "Stroke 5 of the model is missing.",
    "Your strokes 1 and 3 make stroke 1 of the model. Keep the pen down.",
    "Your stroke 2 is reversed. Start from its other end.",
    "Your stroke 4 runs strokes 3 and 4 of the model together. Lift the pen between them.",
    "Your stroke 5 is extra.",
  ]
}
