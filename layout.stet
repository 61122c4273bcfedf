// A character as one point for each stroke: its center, and its reach from that center.
//
// Two strokes are at least as far apart as their points, whichever way they're drawn. Moving a
// drawing shifts its centers, and scaling it multiplies the whole point.

import math { pi }
import ./band { Sums }
import ./trace { samples }

// The points are scaled so that this is their root mean square distance from 0.
const layout_radius = 480.0

pub data Place { x: F32, y: F32, reach: F32 }

// A distance between places, times `size`, is in the units of the traces.
pub data Layout { places: List<Place>, size: F32 }

pub fn Layout.of(strokes: [Sums]) -> Layout {
  var places = List<Place>(), x = F32(0), y = F32(0), total = F32(0)
  places.reserve(strokes.size)
  for sums in strokes {
    spread = samples * Int(sums.squares) - Int(sums.x) * sums.x - Int(sums.y) * sums.y
    places.push(Place {
      x: F32(sums.x) / 4.0,
      y: F32(sums.y) / 4.0,
      reach: F32(spread).sqrt() / 4.0,
    })

    (x, y) = (x + F32(sums.x) / 4.0, y + F32(sums.y) / 4.0)
  }

  (x, y) = (x / F32(strokes.size), y / F32(strokes.size))
  for edit place in places {
    (place.x, place.y) = (place.x - x, place.y - y)
    total += place.square()
  }

  size = max((total / F32(strokes.size)).sqrt(), 1.0) / F32(layout_radius)
  scale = 1.0 / size
  for edit place in places {
    place = Place { x: place.x * scale, y: place.y * scale, reach: place.reach * scale }
  }

  Layout { places, size }
}

pub fn Place.square(self) -> F32 { @x * @x + @y * @y + @reach * @reach }

// Limits that hold for every choice of some number of a character's places.
pub data Spread {
  // The most that their mean center is from 0.
  shift: F32,
  // Their root mean square distance from that center is between these.
  low: F32,
  high: F32,
  // It's at most this if the center is over `lopsided_share` of `shift` from 0, since that takes
  // leaving out far places.
  lopsided_high: F32,
}

pub const lopsided_share = F32(0.8)

// A row has a place's parts along some evenly spaced axes, its square, and its reach's square.
const axes = 14
const square_column = axes
const reach_column = axes + 1
const columns = axes + 2

const cosines = for_each_axis(angle => angle.cos())
const sines = for_each_axis(angle => angle.sin())

fn for_each_axis(part: fn(F64) -> F64) -> [F32; columns] {
  var parts = [F32(0); columns]
  for k in 0..axes { parts[k] = F32(part(pi * F64(k) / F64(axes))) }
  parts
}

// A vector is at most this many times as long as its part along the nearest axis.
const overshoot = F32(1.0065)

// This is more than floats can round a mean square by, with as many places as the sieve takes.
const square_slack = F32(8)

// Returns the spread of all the places, then of all but one, and so on down to `fewest` of them.
pub simd fn spreads(places: [Place], fewest: Size) -> List<Spread> {
  require 1 <= fewest <= places.size

  // Each column is sorted, so the choices that go farthest are at its ends.
  var rows = List.filled(places.size, [F32(0); columns]), total = [F32(0); columns]
  for at, place in places {
    var row = [F32(0); columns]
    for k in 0..columns {
      square = if k == square_column { place.square() } else { place.reach * place.reach }
      row[k] = if k < axes { place.x * cosines[k] + place.y * sines[k] } else { square }
      total[k] += row[k]
    }

    for edit earlier in rows[..at] {
      for k in 0..columns {
        (earlier[k], row[k]) = (smaller(earlier[k], row[k]), larger(earlier[k], row[k]))
      }
    }

    rows[at] = row
  }

  var found = List<Spread>(), least = copy total, most = copy total
  found.reserve(places.size - fewest + 1)
  for count in reverse fewest..places.size + 1 {
    (share, pull) = (1.0 / F32(count), longest(least, most))
    (shift, top) = (pull * share, most[square_column] * share)

    // The places that are left out pull the other way, and so can't all be near 0.
    counterpull = larger(lopsided_share * pull - longest(total, total), 0.0)
    left_out = counterpull * counterpull / F32(max(places.size - count, 1))
      + (total[reach_column] - most[reach_column])
    lopsided_top =
      smaller(top, (total[square_column] - left_out) * share) - (lopsided_share * shift).powi(2)
    found.push(Spread {
      shift,
      low: larger(least[square_column] * share - shift * shift - square_slack, 0.0).sqrt(),
      high: (top + square_slack).sqrt(),
      lopsided_high: larger(lopsided_top + square_slack, 0.0).sqrt(),
    })

    for k in 0..columns {
      least[k] -= rows[count - 1][k]
      most[k] -= rows[places.size - count][k]
    }
  }

  found
}

// Returns the most that a vector's length can be, if its part along each axis is between these.
inline fn longest(least: [F32; columns], most: [F32; columns]) -> F32 {
  var ends = [F32(0); columns], length = F32(0)
  for k in 0..columns { ends[k] = larger(most[k], -least[k]) }
  for k in 0..axes { length = larger(ends[k], length) }
  overshoot * length
}

// Returns the most that the mean squared distance between two choices of places can owe to their
// different centers and sizes.
pub inline fn max_misfit(a: Spread, b: Spread) -> F32 { larger(if_larger(a, b), if_larger(b, a)) }

inline fn if_larger(a: Spread, b: Spread) -> F32 {
  lopsided = (a.shift + b.shift).powi(2) + larger(a.lopsided_high - b.low, 0.0).powi(2)
  balanced = (lopsided_share * a.shift + b.shift).powi(2) + larger(a.high - b.low, 0.0).powi(2)
  larger(lopsided, balanced)
}

// Unlike `max` and `min`, these don't look for a NaN, so each is one instruction.
pub inline fn larger(a: F32, b: F32) -> F32 {
  if a > b { a } else { b }
}

pub inline fn smaller(a: F32, b: F32) -> F32 {
  if a < b { a } else { b }
}
