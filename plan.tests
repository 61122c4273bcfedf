import ./demo/characters { strokes }
import ./helpers { enlarged, slots_for }

// Returns the drawn strokes and the model strokes of each change that's proposed for 口.
fn changes_for(path: Str) -> List<(List<Size>, List<Size>)> {
  slots = slots_for(strokes("20,26 25,80 / 21,28 80,26 75,78 / 26,74 76,72"))
  elsewhere = enlarged(strokes(path), 7, right: -900)
  propose(elsewhere, slots, [])
    .map(change => (change.sources.map(each => each.drawn), change.pieces.map(each => each.model)))
    .sorted()
}

test "changes are found wherever the ink is, and beside a far stray" {
  stray = each("", " / 400,300 420,380")
  expect changes_for("20,26 25,80 / 21,28 80,26 / 80,26 75,78 / 26,74 50,73 / 52,73 76,72{stray}")
    == [([1, 2], [1]), ([3, 4], [2])]
}

test "nothing is proposed for a tap, or for a model stroke that a whole stroke fits better" {
  expect changes_for("5,5") == []
  expect changes_for("20,26 25,80 / 21,28 80,26 75,78 / 26,74 76,72 / 26,82 50,81 / 50,81 76,80")
    == []
}
