test listed {
  [0, 2]       => "1 and 3"
  [0, 1, 2, 9] => "1, 2, 3 and 10"
}
