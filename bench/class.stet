// A made-up class: a syllabus of characters that share their parts, and attempts at them.

import random
import strokecoach { Point, Stroke }
import ../demo/characters { placed }

const max_strokes = 25

// Common parts of kanji that the samples lack: 亻 氵 扌 言 糸 艹 宀 田 月 女 貝 金 山 大 寸 又 灬
// 立.
const part_paths: List<Text> = [
  "75,8 50,34 15,56 / 52,36 52,94",
  "25,12 60,24 / 12,38 48,50 / 15,90 65,62",
  "10,32 90,29 / 52,8 52,92 28,85 / 8,66 90,50",
  "40,6 60,15 / 6,26 94,24 / 22,39 78,38 / 22,51 78,50 / 20,65 25,92 / 22,66 80,64 75,89"
    + " / 26,87 75,86",
  "55,6 22,30 48,44 / 78,22 15,58 82,53 / 72,42 90,62 / 50,57 50,94 / 28,68 12,88 / 70,68 88,84",
  "6,50 94,46 / 32,10 35,90 / 68,10 64,90",
  "50,5 50,38 / 12,40 8,88 / 12,42 92,39 82,80",
  "15,18 18,86 / 16,20 85,18 82,85 / 50,20 50,80 / 18,50 83,49 / 19,81 82,80",
  "28,10 27,60 10,92 / 29,12 78,10 78,92 62,86 / 29,36 77,35 / 28,60 77,59",
  "44,8 26,60 82,90 / 70,36 54,72 14,92 / 6,36 94,33",
  "25,8 25,72 / 26,10 75,8 75,72 / 26,30 74,29 / 26,50 74,49 / 26,70 74,69 / 40,76 12,94"
    + " / 60,76 88,93",
  "50,6 32,26 8,42 / 50,8 70,26 92,38 / 30,40 70,39 / 16,58 84,56 / 50,40 50,88 / 26,66 34,80"
    + " / 74,64 64,80 / 8,90 92,88",
  "50,10 50,82 / 16,36 16,84 84,82 / 84,34 84,90",
  "10,38 90,35 / 50,8 46,50 32,74 10,90 / 50,40 66,70 92,89",
  "8,34 92,31 / 66,8 66,92 48,84 / 26,50 40,68",
  "16,18 78,16 56,62 10,90 / 26,30 54,68 92,89",
  "16,25 6,80 / 36,28 40,78 / 58,26 66,76 / 80,22 94,78",
  "50,6 50,26 / 14,28 86,26 / 30,40 38,76 / 72,38 60,84 / 6,87 94,85",
]

// Returns different characters of 1 to 25 strokes, about 11 on average, on a grid of 1000.
pub fn syllabus(count: Size, edit rng: random.Rng) -> List<List<Stroke>> {
  samples = characters.all().map(((_, strokes)) => strokes)
  parts = samples + part_paths.map(path => characters.strokes(path))
  var found = Set.of(parts.first_items(count).map(part => placed(part, 0, 0, 1000, 1000)))
  while found.size < count {
    character = compound(rng.sample(parts, 4), edit rng)
    if character.size <= max_strokes { found.add(character) }
  }

  found.keys()
}

// Puts two to four parts beside or above each other.
fn compound(parts: [List<Stroke>], edit rng: random.Rng) -> List<Stroke> {
  (x, y) = (i32(50 * rng.between(7, 10)), i32(50 * rng.between(7, 11)))
  (right, below) = (1000 - x, 1000 - y)
  boxes: List<(i32, i32, i32, i32)> = match rng.below(20) {
    0..=5 => [(0, 0, x, 1000), (x, 0, right, 1000)]
    6..=7 => [(0, 0, 1000, y), (0, y, 1000, below)]
    8..=13 => [(0, 0, x, 1000), (x, 0, right, y), (x, y, right, below)]
    14..=17 => [(0, 0, 1000, y), (0, y, x, below), (x, y, right, below)]
    else => [(0, 0, x, y), (0, y, x, below), (x, 0, right, y), (x, y, right, below)]
  }

  List
    .filled_by(boxes.size, at => {
      (left, top, width, height) = boxes[at]
      placed(parts[at], left, top, width, height)
    })
    .flatten()
}

// Six attempts in ten are shaky but right, three have a fault in their strokes, and the rest are
// another character or a scrawl.
pub fn attempt(models: [List<Stroke>], target: Size, edit rng: random.Rng) -> List<Stroke> {
  meant = match rng.below(20) {
    0..=11 => models[target]
    12..=17 => with_fault(models[target], edit rng)
    18 => models[rng.below(models.size)]
    else => List.filled_by(rng.between(1, 15), _ => scrawl(rng.between(2, 5), edit rng))
  }

  on_screen(meant, edit rng)
}

fn with_fault(take strokes: List<Stroke>, edit rng: random.Rng) -> List<Stroke> {
  for _ in 0..rng.between(1, 2) {
    at = rng.below(strokes.size)
    match rng.below(4) {
      0 if strokes.size > 1 => _ = strokes.remove(at)
      1 => strokes.insert(at, scrawl(2, edit rng))
      2 => strokes.swap(at, rng.below(strokes.size))
      else => strokes[at].reverse()
    }
  }

  strokes
}

fn scrawl(corner_count: Size, edit rng: random.Rng) -> Stroke {
  List.filled_by(corner_count, _ => Point { x: i32(rng.below(1000)), y: i32(rng.below(1000)) })
}

// Writes a character 200 to 600 units across with a shaking hand, at 10 to 100 points to a stroke.
fn on_screen(strokes: [Stroke], edit rng: random.Rng) -> List<Stroke> {
  (size, wobble) = (0.2 + 0.4 * rng.float(), 8.0 + 12.0 * rng.float())
  (width, tilt) = (1.0 + 0.06 * rng.normal(), 0.04 * rng.normal())
  (left, top) = (500.0 * rng.float(), 500.0 * rng.float())
  strokes.map(stroke => {
    (shift_x, shift_y) = (wobble * rng.normal(), wobble * rng.normal())
    corners = stroke.map(point => {
      x = F64(point.x) + shift_x + wobble * rng.normal()
      y = F64(point.y) + shift_y + wobble * rng.normal()
      (left + size * (width * x - tilt * y), top + size * (y + tilt * x))
    })

    count = rng.between(10, 100)
    List.filled_by(count, step => {
      along = step * (corners.size - 1)
      at = min(along / (count - 1), corners.size - 2)
      (from, to, share) = (corners[at], corners[at + 1], F64(along) / F64(count - 1) - F64(at))
      Point {
        x: pixel(from.0 + (to.0 - from.0) * share, edit rng),
        y: pixel(from.1 + (to.1 - from.1) * share, edit rng),
      }
    })
  })
}

fn pixel(position: F64, edit rng: random.Rng) -> i32 {
  i32((position + 2.0 * rng.float()).to_int() else panic("a position is finite"))
}
