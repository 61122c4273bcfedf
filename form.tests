import ./helpers { pen }

fn bend_of(numbers: [i32]) -> Bend { Form.of(pen(numbers)).bend }

// The strokes that are nearest to the two limits have lengths of about 1005 and 1061.
test bend_of {
  [0, 0, 30, 40]                           => :straight
  [0, 0, 500, 100, 1000, 0]                => :straight
  [0, 0, 500, 101, 1000, 0]                => :curved
  [0, 0, -353, 500, 0, 1000]               => :curved
  [0, 0, -354, 500, 0, 1000]               => :bent
  [0, 0, 90, 0, 90, 90]                    => :bent
  [0, 0, 90, 0, 0, 0]                      => :bent
  [0, 0, 90, 0, 30, 0]                     => :bent
  [0, 0, 90, 0, 85, 0]                     => :straight
  [-2_147_483_648, 0, 2_147_483_647, 9000] => :straight
}
