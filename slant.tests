fn crosses(a: Slant?, b: Slant?) -> Bool { lies_across(slant_code(a), slant_code(b)) }

test crosses {
  0, 90    => true
  10, 70   => false
  10, 71   => true
  10, 129  => true
  10, 130  => false
  179, 0   => false
  none, 90 => false
  90, none => false
}

test could_run_along {
  10, 40   => true
  10, 41   => false
  10, 159  => false
  10, 160  => true
  none, 90 => true
  90, none => true
}
