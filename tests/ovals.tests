// Rings that stand for boxes, as a caller sees them.

import strokecoach { Stroke }
import ../demo/characters { strokes }
import ../ward { ward_coach }

// Goes the same way round the same points as a closed ring, from another of them.
fn begun_at(ring: Stroke, start: Size) -> Stroke { ring[start..] + ring[1..start + 1] }

test "an oval for the box of 中 gets one answer from every start" {
  coach = ward_coach()
  drawn = strokes(
    "50,30 38,31 27,35 20,40 18,46 20,52 27,57 38,61 50,62 62,61 73,57 80,52 82,46 80,40 73,35"
      + " 62,31 50,30 / 50,8 50,94"
  )

  first = coach.review("中", drawn).advice()
  expect first == ["This can't be read as 中."]
    or first[1..]
      == ["Your stroke 1 runs strokes 1, 2 and 3 of the model together. Lift the pen between them."]
  for start in 1..16 {
    expect coach.review("中", [begun_at(drawn[0], start), drawn[1]]).advice() == first
  }
}
