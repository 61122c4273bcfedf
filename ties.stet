// Orders the names of a near tie by the way that the pen went, which no score takes into account.

part of strokecoach

// A tied character, with what it's sorted by. Equally many slips go as the candidates do.
type Place { slips: Int, points_lost: Int, name: Text }

Place is Ordered

fn Coach.fewest_slips_first(self, take reading: Reading, drawn: Attempt) -> Reading {
  claim result.is_same_but_for_order(old reading)
  claim every name: Text { result.names(name) == (old reading).names(name) }
  claim @is_by_slips(result, drawn)

  :near_tie(names) = reading else return reading
  var places = names.map(name => @place_in_tie(name, drawn))
  spec unsorted = places
  places.sort()
  prove unsorted.map(place => place.name) == names
  proof permutation_map(places, unsorted, place => place.name)

  // So the order of the places is that of their names.
  prove every place in places {
    @place_in_tie(place.name, drawn) returns _ and @place_in_tie(place.name, drawn) == place
  }

  :near_tie(places.map(place => place.name))
}

fn Coach.place_in_tie(self, name: Str, drawn: Attempt) -> Place {
  claim result.name == name

  model = @models.get(name) else panic("only a taught character is named")
  comparison = shape.compare(drawn.shape, model.shape)
  faults = drawn.feedback(model, comparison)
  Place {
    slips: faults.reversed.size + faults.out_of_order.size,
    points_lost: 1000 - comparison.score,
    name,
  }
}

spec fn Coach.is_by_slips(self, reading: Reading, drawn: Attempt) -> Bool {
  every a: Text, b: Text {
    if reading.names_before(a, b) {
      @place_in_tie(a, drawn) returns _
        and @place_in_tie(b, drawn) returns _
        and @place_in_tie(a, drawn) <= @place_in_tie(b, drawn)
    }
  }
}
