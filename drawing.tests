fn is_near_edge_at(position: i16) -> Bool {
  var trace = Trace { positions: [0; 32], headings: [0; 32] }
  trace.positions[31] = position
  is_near_edge(trace)
}

// One position that's 448 from the edge puts a stroke too far from any that stopped there.
test is_near_edge_at {
  575  => false
  576  => true
  -575 => false
  -576 => true
}
