// A Reed-Solomon code. Each row of bytes has a place, and each column is the values of one
// polynomial at those places. Any k rows fix polynomials with k coefficients, and so all the
// others.

import ./field { inverse, times }

// Returns the rows at the places from 0 up to `count`, given some rows and their places.
pub fn rows_below(count: Int, places: [u8], rows: [List<u8>], width: Size) -> List<List<u8>> {
  require 0 <= count <= 256, places.size == rows.size
  require rows.all(row => row.size == width)
  claim result.size == count and every row in result { row.size == width }
  claim never panics

  var found = List<List<u8>>(), spreads = List<u8>()
  for place in 0..count {
    if places.find(u8(place)) is some(at) {
      found.push(rows[at])
    } else {
      // These take the longest, and often no row has to be worked out.
      if spreads.is_empty() { spreads = places.map(known => spread(places, known)) }
      found.push(interpolate(places, spreads, rows, width, u8(place)))
    }
  }

  found
}

// Lagrange's formula, for a place that isn't one of `places`.
fn interpolate(places: [u8], spreads: [u8], rows: [List<u8>], width: Size, place: u8) -> List<u8> {
  proved require places.size == rows.size and spreads.size == rows.size
  proved require every row in rows { row.size == width }
  claim result.size == width
  claim never panics

  whole = spread(places, place)
  var sum = List.filled(width, u8(0))
  for at, row in rows {
    weight = times(whole, inverse(times(spreads[at], place ^ places[at])))
    add_multiple(edit sum, row, weight)
  }

  sum
}

// The product of a place's differences from all the others.
fn spread(places: [u8], place: u8) -> u8 {
  var product = u8(1)
  for other in places {
    if other != place { product = times(product, place ^ other) }
  }

  product
}

fn add_multiple(edit sum: [u8], row: [u8], weight: u8) {
  require row.size == sum.size

  for at, byte in row { sum[at] ^= times(weight, byte) }
}
