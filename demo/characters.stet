// Sample models, drawn by hand on a grid of 100 by 100 with y growing downward. They're characters
// from a hospital ward, and some that learners confuse. A teacher's own will be better.

import strokecoach { Point, Stroke }

// Each stroke is its points, and a slash ends it.
const paths: List<(Text, Text)> = [
  ("一", "10,52 90,49"),
  ("二", "25,30 75,28 / 10,74 90,72"),
  ("三", "22,22 78,20 / 28,50 72,48 / 10,82 90,80"),
  ("十", "10,46 90,44 / 50,10 50,92"),
  ("人", "50,12 47,42 34,68 10,88 / 49,40 64,68 92,87"),
  ("入", "48,36 34,66 10,87 / 32,15 46,16 54,44 68,68 92,87"),
  ("土", "24,44 76,42 / 50,12 50,82 / 10,84 90,82"),
  ("士", "10,44 90,42 / 50,12 50,82 / 24,84 76,82"),
  ("上", "46,10 46,84 / 47,44 78,42 / 10,86 90,84"),
  ("下", "10,18 90,16 / 47,18 47,92 / 56,38 76,54"),
  ("口", "20,26 25,80 / 21,28 80,26 75,78 / 26,74 76,72"),
  ("日", "28,14 28,88 / 29,16 72,14 72,88 / 29,50 71,48 / 29,83 71,82"),
  ("目", "29,12 29,90 / 30,14 71,12 71,90 / 30,38 70,37 / 30,61 70,60 / 30,86 70,85"),
  ("中", "17,32 22,64 / 18,33 83,31 78,60 / 23,60 79,58 / 50,8 50,94"),
  ("水", "50,8 50,90 39,83 / 13,38 37,35 28,58 10,77 / 82,26 60,46 / 53,32 68,60 92,78"),
  ("木", "14,34 86,32 / 50,8 50,94 / 48,35 33,60 9,80 / 52,35 68,60 92,78"),
  ("未", "27,28 73,26 / 12,49 88,47 / 50,8 50,94 / 48,50 32,71 10,86 / 52,50 69,71 91,84"),
  ("末", "12,28 88,26 / 27,49 73,47 / 50,8 50,94 / 48,50 32,71 10,86 / 52,50 69,71 91,84"),
  ("心", "20,48 10,74 / 32,36 37,70 52,82 78,82 73,66 / 46,20 58,36 / 76,38 92,58"),
  ("手", "70,9 50,17 27,21 / 22,40 78,37 / 9,61 91,58 / 49,18 53,50 51,92 38,85"),
  ("左", "14,30 86,27 / 46,8 34,48 9,80 / 38,56 80,54 / 58,56 58,85 / 28,87 91,85"),
  ("右", "48,8 35,44 9,74 / 12,31 89,28 / 35,57 38,92 / 36,58 79,56 76,90 / 39,87 77,86"),
  ("血", "52,8 42,28 / 20,31 24,82 / 21,32 80,30 76,81 / 40,33 41,82 / 59,32 58,81 / 7,84 93,82"),
  (
    "休",
    "32,9 22,34 7,54 / 22,36 22,93 / 36,33 90,31 / 62,8 62,94 / 60,35 49,59 32,78"
      + " / 64,35 76,59 94,76",
  ),
  (
    "体",
    "32,9 22,34 7,54 / 22,36 22,93 / 36,33 90,31 / 62,8 62,94 / 60,35 49,59 32,78"
      + " / 64,35 76,59 94,76 / 48,74 77,73",
  ),
  (
    "病",
    "55,5 56,17 / 27,20 88,18 / 28,20 26,62 12,92 / 9,32 16,44 / 6,65 25,54 / 38,36 86,34"
      + " / 40,52 40,93 / 41,53 84,51 84,93 75,87 / 61,36 59,60 47,77 / 62,62 75,75",
  ),
  (
    "薬",
    "10,16 90,14 / 34,5 36,24 / 66,5 63,24 / 52,23 46,32 / 38,32 39,58 / 39,33 62,32 61,57"
      + " / 40,45 60,44 / 40,56 60,55 / 16,31 27,40 / 11,58 30,48 / 84,28 71,39 / 71,47 89,57"
      + " / 9,68 91,66 / 50,58 50,96 / 47,69 32,82 10,92 / 53,69 69,82 92,90",
  ),
  ("力", "18,35 80,32 76,66 66,90 54,82 / 49,8 45,46 34,71 13,90"),
  ("カ", "19,35 79,32 76,66 67,88 55,82 / 49,10 45,46 35,70 16,88"),
  ("ソ", "20,24 34,48 / 80,20 66,58 32,88"),
  ("ン", "20,22 42,36 / 20,84 58,66 86,32"),
  ("の", "53,24 46,56 30,78 17,72 13,52 26,30 52,21 77,30 87,52 78,73 56,84"),
]

// Returns each character's name, and its strokes in their proper order.
pub fn all() -> List<(Text, List<Stroke>)> { paths.map(((name, path)) => (name, strokes(path))) }

// Reads a path such as "10,46 90,44 / 50,10 50,92", which has to be well formed.
pub fn strokes(path: Str) -> List<Stroke> {
  require path.split('/').all(stroke => stroke.words().all(word => point(word) is not none))

  path.split('/').map(stroke => stroke.words().map(word => point(word) else panic("bad point")))
}

// Moves a character from the grid of 100 by 100 into a box whose top left corner is at `x`, `y`.
pub fn placed(part: [Stroke], x: i32, y: i32, width: i32, height: i32) -> List<Stroke> {
  part.map(stroke => stroke.map(p => Point { x: x + p.x * width / 100, y: y + p.y * height / 100 }))
}

fn point(word: Str) -> Point? {
  (x, y) = word.cut(',')
  Point { x: try i32.of(try x.to_int()), y: try i32.of(try (try y).to_int()) }
}
