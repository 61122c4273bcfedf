// A character as one point for each stroke: its center, and its reach from that center.
//
// Two strokes are at least as far apart as their points, whichever way they're drawn. Moving a
// drawing shifts its centers, and scaling it multiplies the whole point.

import arrays
import math { tau }
import ./band { Sums }
import ./trace { samples }

// The points are scaled so that this is their root mean square distance from 0.
const layout_radius = 480.0

pub data Place { x: F32, y: F32, reach: F32 }

// A distance between places, times `size`, is in the units of the traces.
pub data Layout { places: List<Place>, size: F32 }

pub fn Layout.of(strokes: [Sums]) -> Layout {
  var places = List<Place>(), x = F32(0), y = F32(0), total = F32(0)
  places.reserve(strokes.size)
  for sums in strokes {
    spread = samples * Int(sums.squares) - Int(sums.x) * sums.x - Int(sums.y) * sums.y
    places.push(Place {
      x: F32(sums.x) / 4.0,
      y: F32(sums.y) / 4.0,
      reach: F32(spread).sqrt() / 4.0,
    })

    (x, y) = (x + F32(sums.x) / 4.0, y + F32(sums.y) / 4.0)
  }

  (x, y) = (x / F32(strokes.size), y / F32(strokes.size))
  for edit place in places {
    (place.x, place.y) = (place.x - x, place.y - y)
    total += place.square()
  }

  size = max((total / F32(strokes.size)).sqrt(), 1.0) / F32(layout_radius)
  scale = 1.0 / size
  for edit place in places {
    place = Place { x: place.x * scale, y: place.y * scale, reach: place.reach * scale }
  }

  Layout { places, size }
}

pub fn Place.square(self) -> F32 { @x * @x + @y * @y + @reach * @reach }

// Limits that hold for every choice of some number of a character's places.
pub data Spread {
  // The most that their mean center is from 0.
  shift: F32,
  // Their root mean square distance from that center is between these.
  low: F32,
  high: F32,
}

const directions = 16

const cosines: [F32; directions] =
  arrays.filled_by(k => F32((tau * F64(k) / F64(directions)).cos()))

const sines: [F32; directions] = arrays.filled_by(k => F32((tau * F64(k) / F64(directions)).sin()))

// A vector is at most this many times as long as its part along the nearest of those directions.
const overshoot = F32(1.02)

// Returns the spread of all the places, then of all but one, and so on down to `fewest` of them.
pub simd fn spreads(places: [Place], fewest: Size) -> List<Spread> {
  require 1 <= fewest <= places.size

  // The first half of a row has a place's parts along half of the directions. The rest has its
  // square. Each column is sorted, so the choices that go farthest are at its ends.
  var rows = List.filled(places.size, [F32(0); directions]), total = [F32(0); directions]
  for at, place in places {
    var row = [F32(0); directions]
    for k in 0..directions {
      along = place.x * cosines[k] + place.y * sines[k]
      row[k] = if k < directions / 2 { along } else { place.square() }
      total[k] += row[k]
    }

    for edit earlier in rows[..at] {
      for k in 0..directions {
        (a, b) = (earlier[k], row[k])
        earlier[k] = if a < b { a } else { b }
        row[k] = if a > b { a } else { b }
      }
    }

    rows[at] = row
  }

  var found = List<Spread>(), least = copy total, most = copy total
  found.reserve(places.size - fewest + 1)
  for count in reverse fewest..places.size + 1 {
    var ends = [F32(0); directions], farthest = F32(0)
    for k in 0..directions {
      ends[k] = if most[k] > -least[k] { most[k] } else { -least[k] }
    }

    for k in 0..directions / 2 {
      farthest = if ends[k] > farthest { ends[k] } else { farthest }
    }

    share = 1.0 / F32(count)
    shift = overshoot * farthest * share
    low = max(least[directions - 1] * share - shift * shift, 0.0).sqrt()
    found.push(Spread { shift, low, high: max(most[directions - 1] * share, 1.0).sqrt() })
    for k in 0..directions {
      least[k] -= rows[count - 1][k]
      most[k] -= rows[places.size - count][k]
    }
  }

  found
}
