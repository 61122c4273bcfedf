import ./helpers { pen }
import ./sketch { sketch }

// The stroke is in a square whose radius is about 1170, so a length of 128 is that long.
fn length_in_square(numbers: [i32]) -> Length {
  square = [
    pen([0, 0, 2000, 0]),
    pen([2000, 0, 2000, 2000]),
    pen([0, 2000, 2000, 2000]),
    pen([0, 0, 0, 2000]),
  ]

  length_of(sketch([pen(numbers)] + square).traces[0])
}

test length_in_square {
  [1000, 1000]                       => 0
  [750, 1000, 1250, 1000]            => 56
  [1000, 750, 1000, 1250]            => 56
  [850, 1200, 1150, 800]             => 55
  [750, 1000, 1250, 1000, 750, 1000] => 54
}
