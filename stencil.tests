import ./demo/characters { strokes }
import ./helpers { frame_for, slots_for }

test "a stencil shows which slots whole strokes hold, and what fits the others" {
  model = strokes("10,46 90,44 / 50,10 50,92")
  (page, slots) = (Page.of(strokes("0,0 9,9 / 90,44 10,46"), 2), slots_for(model))
  stencil = Stencil.of(page, slots, frame_for(model))
  expect stencil.holders == [some(1), none]
  expect stencil.held_distance(0) == 0 and stencil.held_distance(1) == vacant
  expect stencil.distance(model[1].reversed(), 1) == 0

  (level, upright) = (stencil.zone(0, vacant), stencil.zone(1, vacant))
  expect level.deviation(stencil.traces[1]) == 0.0 and upright.deviation(stencil.traces[1]) is none

  top = Point { x: 55, y: 5 }
  expect upright.offset(top, :first) is not none and upright.offset(top, :last) is none
  expect stencil.zone(1, 1000).offset(top, :first) is none
}
