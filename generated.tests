// Random characters, strokes and attempts, for any test to use.

import math { tau }
import random
import ./demo/characters { placed }
import ./demo/learner { handwrite }
import ./ink { Point, Stroke }

// A shaky sample that may have lost some strokes, and gained some from another character.
pub fn any_attempt(edit rng: random.Rng) -> List<Stroke> {
  samples = characters.all()
  var drawn = samples[rng.below(samples.size)].1.filter(_ => rng.chance(0.9))
  drawn.append(samples[rng.below(samples.size)].1.filter(_ => rng.chance(0.1)))
  handwrite(drawn, 5.0 * rng.float(), edit rng)
}

// One, four or nine samples in a square, which have up to about 80 strokes, on a grid of 9000.
pub fn any_tiled_character(edit rng: random.Rng) -> List<Stroke> {
  side = i32(rng.between(1, 3))
  size = 9000 / side
  var character = List<Stroke>()
  for at, (_, part) in rng.sample(characters.all(), side * side) {
    character.append(placed(part, i32(at) % side * size, i32(at) / side * size, size, size))
  }

  character
}

// A straight stroke on that grid, which is longer than a tiny dot.
pub data Bar { x: Int, y: Int, length: Int, degrees: Int }

pub fn any_bar(max_length: Int, edit rng: random.Rng) -> Bar {
  Bar {
    x: rng.between(2000, 7000),
    y: rng.between(2000, 7000),
    length: rng.between(280, if rng.chance(0.5) { 400 } else { max_length }),
    degrees: rng.below(360),
  }
}

pub fn Bar.turned_by(self, degrees: Int) -> Stroke {
  angle = F64(@degrees + degrees).to_radians()
  reach = F64(@length) / 2.0
  dx = (reach * angle.cos()).to_int() else panic("a bar is finite")
  dy = (reach * angle.sin()).to_int() else panic("a bar is finite")
  [Point { x: i32(@x - dx), y: i32(@y - dy) }, Point { x: i32(@x + dx), y: i32(@y + dy) }]
}

// This favors what real handwriting lacks: ties, taps, huge coordinates and many strokes.
pub fn any_odd_character(edit rng: random.Rng) -> List<Stroke> {
  match rng.below(4) {
    0 => scribble(rng.between(1, 6), edit rng)
    1 => scribble(rng.between(1, 40), edit rng)
    else => {
      var strokes = List<Stroke>()
      for (_, part) in rng.sample(characters.all(), rng.between(1, 4)) {
        strokes.append(shifted(part, rng.below(120), rng.below(120)))
      }

      if rng.chance(0.3) {
        ring = any_oval(edit rng).drawn(0.8 + 0.4 * rng.float(), edit rng)
        strokes.push(ring.map(p => Point { x: p.x / 90, y: p.y / 90 }))
      }

      handwrite(strokes, 3.0 * rng.float(), edit rng)
    }
  }
}

// A small grid gives ties, and the largest has the whole range of a coordinate.
fn scribble(count: Size, edit rng: random.Rng) -> List<Stroke> {
  reaches = [1, 4, 50, 1000, 40_000, 2_147_483_647]
  (reach, max_points) = (reaches[rng.below(6)], if rng.chance(0.8) { 3 } else { 40 })
  List.filled_by(count, _ => {
    List.filled_by(rng.between(1, max_points), _ => {
      Point { x: i32(rng.between(-reach, reach)), y: i32(rng.between(-reach, reach)) }
    })
  })
}

// A point that would leave the range of a coordinate stops at its edge.
fn shifted(strokes: [Stroke], dx: Int, dy: Int) -> List<Stroke> {
  strokes.map(stroke => stroke.map(p => Point { x: in_range(p.x + dx), y: in_range(p.y + dy) }))
}

fn in_range(n: Int) -> i32 { i32(n.clamp(-2_147_483_648, 2_147_483_647)) }

// Returns a look-alike. Losing one side or gaining a far stroke upsets the frame the most.
pub fn altered(character: [Stroke], edit rng: random.Rng) -> List<Stroke> {
  xs = character.flatten().map(p => Int(p.x))
  width = (xs.max() else 0) - (xs.min() else 0)
  var strokes = character.sorted()
  if rng.chance(0.5) { strokes.reverse() }
  if rng.chance(0.3) { rng.shuffle(edit strokes) }
  if rng.chance(0.6) {
    strokes.truncate(strokes.size - rng.between(0, strokes.size / 2))
  }

  for _ in 0..rng.below(3) {
    reach = [0, width / 20, width, 10 * width][rng.below(4)]
    again = rng.sample(strokes, 1).map(stroke => if rng.chance(0.3) { [stroke[0]] } else { stroke })
    strokes.append(shifted(again, rng.between(-reach, reach), rng.between(-reach, reach)))
  }

  shake = [0, width / 50, width / 10][rng.below(3)]
  for edit stroke in strokes {
    stroke = shifted([stroke], rng.between(-shake, shake), rng.between(-shake, shake))[0]
    if rng.chance(0.2) { stroke.reverse() }
  }

  strokes
}

// Runs some strokes together and breaks others up, in any order and direction, among other faults.
pub fn badly_lifted(character: [Stroke], edit rng: random.Rng) -> List<Stroke> {
  var left = if rng.chance(0.2) { altered(character, edit rng) } else { copy character }
  rng.shuffle(edit left)
  var strokes = List<Stroke>()
  while left.pop() is some(stroke) {
    if rng.chance(0.15) {
      strokes.push(stroke + left.split_off(max(left.size - rng.between(1, 3), 0)).flatten())
    } else if rng.chance(0.15) {
      end = rng.below(stroke.size)
      start = (end + rng.between(-2, 2)).clamp(0, stroke.size - 1)
      strokes.append([stroke[..end + 1], stroke[start..]])
    } else {
      strokes.push(stroke)
    }
  }

  if rng.chance(0.2) { strokes.append(rng.sample(strokes, 1)) }
  in_any_way(strokes, edit rng)
}

// Shuffles the strokes, and reverses some.
pub fn in_any_way(take strokes: List<Stroke>, edit rng: random.Rng) -> List<Stroke> {
  rng.shuffle(edit strokes)
  strokes.map(stroke => if rng.chance(0.3) { stroke.reversed() } else { stroke })
}

// Returns characters that are each a look-alike of an earlier one.
pub fn any_family(count: Size, edit rng: random.Rng) -> List<List<Stroke>> {
  var family: List<List<Stroke>> = [any_odd_character(edit rng)]
  while family.size < count {
    family.push(altered(family[rng.below(family.size)], edit rng))
  }

  family
}

// A circle or an oval on a grid of 9000. Its tilt is in turns.
pub data Oval { x: F64, y: F64, long_radius: F64, short_radius: F64, tilt: F64 }

pub fn any_oval(edit rng: random.Rng) -> Oval {
  radius = F64(rng.between(250, if rng.chance(0.5) { 800 } else { 4000 }))
  Oval {
    x: 9000.0 * rng.float(),
    y: 9000.0 * rng.float(),
    long_radius: radius,
    short_radius: if rng.chance(0.5) { radius } else { radius / (1.0 + rng.float()) },
    tilt: rng.float(),
  }
}

// Starts anywhere, and goes round by this many turns, or the other way if that's negative.
pub fn Oval.drawn(self, turns: F64, edit rng: random.Rng) -> Stroke {
  (start, steps) = (rng.float(), rng.between(12, 100))
  (cos, sin) = ((tau * @tilt).cos(), (tau * @tilt).sin())
  List.filled_by(steps + 1, step => {
    angle = tau * (start + turns * F64(step) / F64(steps))
    (x, y) = (@long_radius * angle.cos(), @short_radius * angle.sin())
    Point { x: nearest(@x + x * cos - y * sin), y: nearest(@y + x * sin + y * cos) }
  })
}

fn nearest(position: F64) -> i32 {
  i32(position.round().to_int() else panic("an oval is finite"))
}
