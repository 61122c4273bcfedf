// Orders the names of a near tie by the way that the pen went, which no score takes into account.

part of strokecoach

// Equally many slips go by score and then by name, as the candidates do.
fn Coach.fewest_slips_first(self, take reading: Reading, drawn: Attempt) -> Reading {
  :near_tie(names) = reading else return reading
  places = names.map(name => @place_in_tie(name, drawn))
  :near_tie(places.sorted().map(((_, _, name)) => name))
}

fn Coach.place_in_tie(self, name: Str, drawn: Attempt) -> (Int, Int, Text) {
  model = @models.get(name) else panic("only a taught character is named")
  comparison = shape.compare(drawn.shape, model.shape)
  faults = drawn.feedback(model, comparison)
  (faults.reversed.size + faults.out_of_order.size, -comparison.score, name)
}
