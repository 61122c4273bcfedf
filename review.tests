type Fault = missing | extra | misshapen | out_of_order | reversed

// Judges an attempt at "a".
fn verdict_for(reading: Reading, score: Score, faults: [Fault]) -> Verdict {
  judge("a", reading, score, Feedback {
    partners: [],
    flaws: [],
    missing: if faults.has(:missing) { [0] } else { [] },
    extra: if faults.has(:extra) { [0] } else { [] },
    misshapen: if faults.has(:misshapen) { [0] } else { [] },
    reversed: if faults.has(:reversed) { [0] } else { [] },
    rings: [],
    out_of_order: if faults.has(:out_of_order) { [0] } else { [] },
  })
}

const tie: Reading = :near_tie(["b", "a"])

// Each row also has what's wrong with the rows below it.
test verdict_for {
  :unreadable, 599, [:missing, :extra, :out_of_order, :reversed] => :unreadable
  :near_tie(["b", "c"]), 849, [:missing, :extra, :out_of_order, :reversed] => :wrong_character
  tie, 849, [:missing, :out_of_order, :reversed]   => :wrong_strokes
  tie, 849, [:extra, :out_of_order, :reversed]     => :wrong_strokes
  tie, 850, [:extra, :misshapen]                   => :wrong_strokes
  tie, 850, [:misshapen, :out_of_order, :reversed] => :misshapen
  tie, 849, [:out_of_order, :reversed]             => :misshapen
  tie, 850, [:out_of_order, :reversed]             => :wrong_order
  tie, 850, [:reversed]                            => :wrong_direction
  tie, 850, []                                     => :near_tie
  :clear("a"), 850, []                             => :correct
}
