// A Reed-Solomon code. Each row of bytes has a place, and each column is the values of one
// polynomial at those places. Any k rows fix polynomials with k coefficients, and so all the
// others.

part proofs/erasure

import ./field { associates, commutes, distributes, inverse, product, times }

// Whether `row` is the one at `place`, according to some rows and their places.
pub spec fn is_row(row: [u8], place: u8, places: [u8], rows: [List<u8>]) -> Bool {
  every column, byte in row { byte == lagrange(places, rows, column, place, places.size) }
}

// The places of a group's own pieces.
pub spec fn first_places(count: Int) -> [u8] {
  claim result.size == max(count, 0) and every at, place in result { place == at % 256 }
  decreases count

  if count <= 0 { [] } else { first_places(count - 1) + [u8((count - 1) % 256)] }
}

// The first terms of Lagrange's formula, for one column.
spec fn lagrange(places: [u8], rows: [List<u8>], column: Int, place: u8, terms: Int) -> u8 {
  decreases terms

  if terms <= 0 or terms > min(places.size, rows.size) { return 0 }
  known = places[terms - 1]
  weight = product(differences(places, known, place), inverse(differences(places, known, known)))
  lagrange(places, rows, column, place, terms - 1)
    ^ product(weight, byte_or_zero(rows[terms - 1], column))
}

// The product of a place's differences from all of `places` but the one that's skipped.
spec fn differences(places: [u8], skipped: u8, place: u8) -> u8 {
  last = places.last() else return 1
  before = differences(places[..places.size - 1], skipped, place)
  if last == skipped { before } else { product(before, place ^ last) }
}

pub spec fn are_distinct(places: [u8]) -> Bool {
  every i in 0..places.size {
    every j in 0..i { places[j] != places[i] }
  }
}

// Returns the rows at the places from 0 up to `count`, given some rows and their places.
pub fn rows_below(count: Int, places: [u8], rows: [List<u8>], width: Size) -> List<List<u8>> {
  require 0 <= count <= 256, places.size == rows.size
  require rows.all(row => row.size == width)
  claim result.size == count and every row in result { row.size == width }
  claim if are_distinct(places) {
    every place, row in result { is_row(row, u8(place), places, rows) }
  }

  claim never panics

  var found = List<List<u8>>(), spreads = List<u8>()
  for place in 0..count {
    invariant spreads.is_empty() or are_spreads(spreads, places)

    if places.find(u8(place)) is some(at) {
      proof if are_distinct(places) { known_row_is_kept(places, rows, at) }
      found.push(rows[at])
    } else {
      // These take the longest, and often no row has to be worked out.
      if spreads.is_empty() { spreads = places.map(known => spread(places, known)) }
      found.push(interpolate(places, spreads, rows, width, u8(place)))
    }
  }

  found
}

// Returns a group's own rows, and then this many spares.
pub fn with_spares(rows: [List<u8>], spares: Int, width: Size) -> List<List<u8>> {
  rows_below(rows.size + spares, own_places(rows.size), rows, width)
}

// Returns the spare at one place, given a group's own rows.
pub fn spare_at(place: u8, rows: [List<u8>], width: Size) -> List<u8> {
  proved require place >= rows.size and every row in rows { row.size == width }
  claim result.size == width and is_row(result, place, first_places(rows.size), rows)
  claim never panics

  places = own_places(rows.size)
  interpolate(places, places.map(known => spread(places, known)), rows, width, place)
}

fn own_places(count: Size) -> List<u8> {
  require count <= 256
  claim result == first_places(count)

  List.filled_by(count, at => u8(at))
}

// Lagrange's formula, for a place that isn't one of `places`.
fn interpolate(places: [u8], spreads: [u8], rows: [List<u8>], width: Size, place: u8) -> List<u8> {
  proved require places.size == rows.size and are_spreads(spreads, places) and not places.has(place)
  proved require every row in rows { row.size == width }
  claim result.size == width and if are_distinct(places) { is_row(result, place, places, rows) }
  claim never panics

  own_spread = spread(places, place)
  var sum = List.filled(width, u8(0))
  for at, row in rows {
    invariant if are_distinct(places) {
      every column, byte in sum { byte == lagrange(places, rows, column, place, at) }
    }

    proof if are_distinct(places) { weight_is_right(places, places[at], place) }
    weight = times(own_spread, inverse(times(spreads[at], place ^ places[at])))
    add_multiple(edit sum, row, weight)
  }

  sum
}

// The product of a place's differences from all the others.
fn spread(places: [u8], place: u8) -> u8 {
  claim result == differences(places, place, place)

  var total = u8(1)
  for other in places {
    if other != place { total = times(total, place ^ other) }
  }

  total
}

fn add_multiple(edit sum: [u8], row: [u8], weight: u8) {
  require row.size == sum.size
  claim every at, byte in sum { byte == (old sum)[at] ^ product(weight, row[at]) }

  for at, byte in row { sum[at] ^= times(weight, byte) }
}
