// Characters and attempts for comparing the tuned code with the plain version. They favor what real
// handwriting lacks: ties, taps, far strays, huge coordinates and many strokes.

import random
import ./demo/characters
import ./demo/learner { handwrite }
import ./ink { Point, Stroke }

pub fn any_character(edit rng: random.Rng) -> List<Stroke> {
  match rng.below(4) {
    0 => scribble(rng.between(1, 6), edit rng)
    1 => scribble(rng.between(1, 40), edit rng)
    else => {
      var strokes = List<Stroke>()
      for (_, part) in rng.sample(characters.all(), rng.between(1, 4)) {
        strokes.append(shifted(part, rng.below(120), rng.below(120)))
      }

      handwrite(strokes, 3.0 * rng.float(), edit rng)
    }
  }
}

// A small grid gives ties, and the largest has the whole range of a coordinate.
fn scribble(count: Size, edit rng: random.Rng) -> List<Stroke> {
  reaches = [1, 4, 50, 1000, 40_000, 2_147_483_647]
  (reach, max_points) = (reaches[rng.below(6)], if rng.chance(0.8) { 3 } else { 40 })
  List.filled_by(count, _ => {
    List.filled_by(rng.between(1, max_points), _ => {
      Point { x: i32(rng.between(-reach, reach)), y: i32(rng.between(-reach, reach)) }
    })
  })
}

// A point that would leave the range of a coordinate stops at its edge.
fn shifted(strokes: [Stroke], dx: Int, dy: Int) -> List<Stroke> {
  strokes.map(stroke => stroke.map(p => Point { x: in_range(p.x + dx), y: in_range(p.y + dy) }))
}

fn in_range(n: Int) -> i32 { i32(n.clamp(-2_147_483_648, 2_147_483_647)) }

// Returns a look-alike. Losing one side or gaining a far stroke upsets the frame the most.
pub fn altered(character: [Stroke], edit rng: random.Rng) -> List<Stroke> {
  xs = character.flatten().map(p => Int(p.x))
  width = (xs.max() else 0) - (xs.min() else 0)
  var strokes = character.sorted()
  if rng.chance(0.5) { strokes.reverse() }
  if rng.chance(0.3) { rng.shuffle(edit strokes) }
  if rng.chance(0.6) {
    strokes.truncate(strokes.size - rng.between(0, strokes.size / 2))
  }

  for _ in 0..rng.below(3) {
    reach = [0, width / 20, width, 10 * width][rng.below(4)]
    again = rng.sample(strokes, 1).map(stroke => if rng.chance(0.3) { [stroke[0]] } else { stroke })
    strokes.append(shifted(again, rng.between(-reach, reach), rng.between(-reach, reach)))
  }

  shake = [0, width / 50, width / 10][rng.below(3)]
  for edit stroke in strokes {
    stroke = shifted([stroke], rng.between(-shake, shake), rng.between(-shake, shake))[0]
    if rng.chance(0.2) { stroke.reverse() }
  }

  strokes
}

// Returns characters that are each a look-alike of an earlier one.
pub fn any_family(count: Size, edit rng: random.Rng) -> List<List<Stroke>> {
  var family: List<List<Stroke>> = [any_character(edit rng)]
  while family.size < count {
    family.push(altered(family[rng.below(family.size)], edit rng))
  }

  family
}
