import ./helpers { pen }
import ./sketch { sketch }

// The strokes are level bars, so the longest could be any of the other character's.
fn guess_count(drawn: Size, model: Size) -> Size {
  bars = List.filled_by(max(drawn, model), at => pen([0, i32(at), 100, i32(at)]))
  guesses(Drawing.of(sketch(bars[..drawn])), Model.of(sketch(bars[..model]))).size
}

test guess_count {
  0, 3     => 0
  2, 3     => 3
  3, 2     => 3
  3, 3     => 0
  99, 100  => 100
  100, 101 => 0
  101, 100 => 0
}
