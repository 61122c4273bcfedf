import ./ink { Point, Stroke }

// Makes a stroke from a list such as [x, y, x, y].
pub fn pen(numbers: [i32]) -> Stroke {
  List.filled_by(numbers.size / 2, at => Point { x: numbers[2 * at], y: numbers[2 * at + 1] })
}
