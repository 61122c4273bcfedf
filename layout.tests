import random

test "every choice of places is within its spread" (seed: u32) {
  var rng = random.new(seed)
  places = List.filled_by(rng.between(1, 7), _ => Place {
    x: F32(rng.between(-800, 800)),
    y: F32(rng.between(-800, 800)),
    reach: F32(rng.below(400)),
  })

  limits = spreads(places, 1)
  for set in 1..1 << places.size {
    chosen =
      List.filled_by(places.size, at => at).filter(at => (set >> at) % 2 == 1).map(at => places[at])
    var x = 0.0, y = 0.0, square = 0.0
    for place in chosen {
      x += F64(place.x) / F64(chosen.size)
      y += F64(place.y) / F64(chosen.size)
      square += F64(place.square()) / F64(chosen.size)
    }

    // Squares may be out by the rounding of an F32, which the sieve allows for.
    (limit, variance) = (limits[places.size - chosen.size], square - x * x - y * y)
    expect x * x + y * y <= F64(limit.shift).powi(2) + 2.0
    expect F64(limit.low).powi(2) - 2.0 <= variance <= F64(limit.high).powi(2) + 2.0
    if x * x + y * y > F64(lopsided_share * limit.shift).powi(2) {
      expect variance <= F64(limit.lopsided_high).powi(2) + 2.0
    }
  }
}
