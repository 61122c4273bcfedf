import ./demo/characters { strokes }
import ./helpers { frame_for, slots_for }

// Returns the joins for the upright of a cross, whose radius is about 250.
fn joins_of(path: Str) -> List<Change> {
  model = strokes("500,100 500,900 / 100,500 900,500")
  (page, slots) = (Page.of(strokes(path), 2), slots_for(model))
  joins_for(page, Stencil.of(page, slots, frame_for(model)), 0)
}

fn joined(path: Str) -> List<Size> {
  best = joins_of(path).sorted_by(join => join.total_distance)
  best.first_items(1).flat_map(join => join.sources.map(source => source.drawn))
}

test joined {
  "500,100 500,500 / 500,500 500,900"                   => [0, 1]
  "500,900 500,650 / 500,100 500,340 / 500,620 500,370" => [1, 2, 0]
  "520,100 540,500 / 460,500 480,900"                   => [0, 1]
  // Gaps, and then overlaps.
  "500,100 500,450 / 500,550 500,900"                   => [0, 1]
  "500,100 500,430 / 500,570 500,900"                   => []
  "500,100 500,550 / 500,450 500,900"                   => [0, 1]
  "500,100 500,590 / 500,410 500,900"                   => []
  // A tap, a stroke that's gone over, and a stray that follows on from a whole stroke.
  "500,100 500,800 / 500,890 500,900"                   => []
  "500,100 500,850 / 500,730 500,900"                   => []
  "500,100 500,900 / 500,900 500,960"                   => []
}

test "an overlap is left out of a join" {
  ink = joins_of("500,100 500,550 / 500,450 500,900")[0].pieces[0].line.own_ink()
  expect ink.size == 4 and (ink[2].y - 550).abs() < 10
}
