import ./ink { Point, Stroke }
import ./trace { Trace }

// Makes a stroke from a list such as [x, y, x, y].
pub fn pen(numbers: [i32]) -> Stroke {
  List.filled_by(numbers.size / 2, at => Point { x: numbers[2 * at], y: numbers[2 * at + 1] })
}

// Returns a trace's positions, and then its headings.
pub fn features(trace: Trace) -> List<Int> {
  trace.positions.map(each => Int(each)) + trace.headings.map(each => Int(each))
}
