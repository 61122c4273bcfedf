import random
import ./band { Folded }
import ./generated { any_odd_character }
import ./helpers { features, squares_apart }
import ./sketch { sketch }
import ./trace { Trace }

fn any_places(count: Size, reach: Int, edit rng: random.Rng) -> List<Place> {
  List.filled_by(count, _ => Place {
    x: F32(rng.between(-reach, reach)),
    y: F32(rng.between(-reach, reach)),
    reach: F32(rng.below(reach / 2)),
  })
}

// Some places' number, their mean center, and their mean squared distance from it.
data Choice { count: Size, x: F64, y: F64, variance: F64 }

fn every_choice(places: [Place]) -> List<Choice> {
  List.filled_by((1 << places.size) - 1, before => {
    set = before + 1
    chosen =
      List.filled_by(places.size, at => at).filter(at => (set >> at) % 2 == 1).map(at => places[at])
    var x = 0.0, y = 0.0, square = 0.0
    for place in chosen {
      x += F64(place.x) / F64(chosen.size)
      y += F64(place.y) / F64(chosen.size)
      square += F64(place.square()) / F64(chosen.size)
    }

    Choice { count: chosen.size, x, y, variance: square - x * x - y * y }
  })
}

test "every choice of places is within its spread" (seed: u32) {
  var rng = random.new(seed)
  places = any_places(rng.between(1, 7), 800, edit rng)
  limits = spreads(places, 1)
  for Choice { count, x, y, variance } in every_choice(places) {
    // Squares may be out by the rounding of an F32, which the sieve allows for.
    limit = limits[places.size - count]
    expect x * x + y * y <= F64(limit.shift).powi(2) + 2.0
    expect F64(limit.low).powi(2) - 2.0 <= variance <= F64(limit.high).powi(2) + 2.0
    if x * x + y * y > F64(lopsided_share * limit.shift).powi(2) {
      expect variance <= F64(limit.lopsided_high).powi(2) + 2.0
    }
  }
}

test "no two choices owe more to their centers and sizes than `max_misfit`" (seed: u32) {
  var rng = random.new(seed)
  (first, second) =
    (any_places(5, rng.between(2, 800), edit rng), any_places(5, rng.between(2, 800), edit rng))
  (ours, theirs, others) = (spreads(first, 1), spreads(second, 1), every_choice(second))
  for a in every_choice(first) {
    for b in others.filter(other => other.count == a.count) {
      sizes = max(a.variance, 0.0).sqrt() - max(b.variance, 0.0).sqrt()
      expect (a.x - b.x).powi(2) + (a.y - b.y).powi(2) + sizes.powi(2)
        <= F64(max_misfit(ours[5 - a.count], theirs[5 - a.count]))
    }
  }
}

// Returns the distance between two strokes' places, and between their positions.
fn both_distances(a: Trace, b: Trace) -> (F64, F64) {
  Layout { places, size } = Layout.of([Folded.of(a).sums, Folded.of(b).sums])
  (p, q) = (places[0], places[1])
  apart = Place { x: p.x - q.x, y: p.y - q.y, reach: p.reach - q.reach }
  (
    F64(size * apart.square().sqrt()),
    F64(squares_apart(features(a)[..32], features(b)[..32])).sqrt(),
  )
}

test "strokes are at least as far apart as their places, and just as far from a tap" (seed: u32) {
  var rng = random.new(seed)
  traces = sketch(any_odd_character(edit rng)).traces
  tap = Trace { positions: [i16(rng.between(-200, 200)); 32], headings: [0; 32] }
  for trace in traces {
    (places, positions) = both_distances(trace, traces[0])
    (place_to_tap, positions_to_tap) = both_distances(trace, tap)
    expect places <= positions + 0.01 and (place_to_tap - positions_to_tap).abs() <= 0.01
  }
}
