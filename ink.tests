import random

const rightward: Stroke = [Point { x: 0, y: 5 }, Point { x: 9, y: 5 }]
const upward: Stroke = [Point { x: 4, y: 9 }, Point { x: 4, y: 0 }]

test "strokes are sorted, and each starts from its lesser end" {
  expect arrange([upward, rightward]) == [rightward, upward.reversed()]
  expect origins([upward, rightward])
    == [Origin { index: 1, is_turned: false }, Origin { index: 0, is_turned: true }]
}

test "order and direction are forgotten" (strokes: List<Stroke>, seed: u32) {
  var rng = random.new(seed), redrawn = List<Stroke>()
  for stroke in strokes {
    redrawn.push(if rng.chance(0.5) { stroke.reversed() } else { stroke })
  }

  rng.shuffle(edit redrawn)
  expect arrange(redrawn) == arrange(strokes)
}

test "the origins put every stroke back as it was drawn" (strokes: List<Stroke>) {
  arranged = arrange(strokes)
  var restored = List.filled(strokes.size, Stroke())
  for at, origin in origins(strokes) {
    restored[origin.index] = if origin.is_turned { arranged[at].reversed() } else { arranged[at] }
  }

  expect restored == strokes
}
