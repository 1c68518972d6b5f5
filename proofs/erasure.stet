// Why any k rows give all the others. Lagrange's formula is a polynomial with k coefficients that
// has the known values, and two such polynomials that agree at k places agree everywhere.
part of erasure

spec fn are_spreads(spreads: [u8], places: [u8]) -> Bool {
  spreads.size == places.size
    and every at, known in places { spreads[at] == differences(places, known, known) }
}

proof fn differences_vanish(places: [u8], skipped: u8, place: u8) {
  claim (differences(places, skipped, place) == 0) == (place != skipped and places.has(place))

  if places.last() is some(last) {
    before = places[..places.size - 1]
    differences_vanish(before, skipped, place)
    field.only_zero_gives_zero(differences(before, skipped, place), place ^ last)
  }
}

proof fn skipped_difference(places: [u8], skipped: u8, place: u8) {
  require are_distinct(places), not places.has(place)
  claim differences(places, place, place)
    == if places.has(skipped) {
      product(differences(places, skipped, place), place ^ skipped)
    } else {
      differences(places, skipped, place)
    }

  if places.last() is some(last) {
    before = places[..places.size - 1]
    skipped_difference(before, skipped, place)
    factors_swap(differences(before, skipped, place), place ^ skipped, place ^ last)
  }
}

proof fn factors_swap(a: u8, b: u8, c: u8) {
  claim product(product(a, b), c) == product(product(a, c), b)

  associates(a, b, c)
  commutes(b, c)
}

proof fn factor_cancels(top: u8, bottom: u8, factor: u8) {
  require bottom != 0, factor != 0
  claim product(product(top, factor), inverse(product(bottom, factor)))
    == product(top, inverse(bottom))

  spec both = inverse(product(bottom, factor))
  field.only_zero_gives_zero(bottom, factor)
  field.inverts(bottom)
  field.inverts(product(bottom, factor))
  associates(bottom, factor, both)
  associates(inverse(bottom), bottom, product(factor, both))
  commutes(bottom, inverse(bottom))
  field.has_units(inverse(bottom))
  field.has_units(product(factor, both))
  associates(top, factor, both)
}

// The code finds one product for a place, and divides it by each difference in turn.
proof fn weight_is_right(places: [u8], known: u8, place: u8) {
  require are_distinct(places), places.has(known), not places.has(place)

  spec own = differences(places, known, known)

  claim product(differences(places, place, place), inverse(product(own, place ^ known)))
    == product(differences(places, known, place), inverse(own))

  skipped_difference(places, known, place)
  differences_vanish(places, known, known)
  factor_cancels(differences(places, known, place), own, place ^ known)
}

// At a known place, its own term is its value, and the others are 0.
proof fn one_term_counts(places: [u8], rows: [List<u8>], column: Int, at: Int, terms: Int) {
  require are_distinct(places),
    places.size == rows.size,
    0 <= at < places.size,
    terms <= places.size
  claim lagrange(places, rows, column, places[at], terms)
    == if at < terms { byte_or_zero(rows[at], column) } else { 0 }
  decreases terms

  if terms > 0 {
    known = places[terms - 1]
    one_term_counts(places, rows, column, at, terms - 1)
    differences_vanish(places, known, places[at])
    field.inverts(differences(places, known, known))
    field.has_units(inverse(differences(places, known, known)))
    field.has_units(byte_or_zero(rows[terms - 1], column))
  }
}

pub proof fn known_row_is_kept(places: [u8], rows: [List<u8>], at: Int) {
  require are_distinct(places), places.size == rows.size, 0 <= at < places.size
  claim is_row(rows[at], places[at], places, rows)

  prove every column, byte in rows[at] {
    byte == lagrange(places, rows, column, places[at], places.size)
  } by {
    one_term_counts(places, rows, column, at, places.size)
  }
}

// A polynomial is its coefficients, with the lowest first.
spec fn value(polynomial: [u8], x: u8) -> u8 {
  first = polynomial.first() else return 0
  first ^ product(value(polynomial[1..], x), x)
}

spec fn higher(polynomial: [u8]) -> [u8] {
  if polynomial.size == 0 { [] } else { polynomial[1..] }
}

// The polynomial a + b * factor.
spec fn combined(a: [u8], b: [u8], factor: u8) -> [u8] {
  claim result.size == max(a.size, b.size)
  decreases b.size

  first = b.first() else return a
  [byte_or_zero(a, 0) ^ product(first, factor)] + combined(higher(a), b[1..], factor)
}

proof fn values_combine(a: [u8], b: [u8], factor: u8, x: u8) {
  claim value(combined(a, b, factor), x) == value(a, x) ^ product(value(b, x), factor)
  decreases b.size

  field.has_units(x)
  if b.size > 0 {
    rest = higher(a)
    values_combine(rest, b[1..], factor, x)
    prove combined(a, b, factor)[1..] == combined(rest, b[1..], factor)
    prove value(a, x) == byte_or_zero(a, 0) ^ product(value(rest, x), x)
    field.distributes_left(value(rest, x), product(value(b[1..], x), factor), x)
    field.distributes_left(b[0], product(value(b[1..], x), x), factor)
    factors_swap(value(b[1..], x), x, factor)

    // The prover finds this step only by a long search, which can fail in a program that imports
    // it.
    terms_regroup(
      byte_or_zero(a, 0),
      product(b[0], factor),
      product(value(rest, x), x),
      product(product(value(b[1..], x), factor), x),
    )
  }
}

proof fn terms_regroup(a: u8, b: u8, c: u8, d: u8) { claim (a ^ b) ^ (c ^ d) == (a ^ c) ^ (b ^ d) }

// The polynomial whose values are `differences`.
spec fn basis(places: [u8], skipped: u8) -> [u8] {
  claim result.size <= places.size + Int(not places.has(skipped))

  last = places.last() else return [1]
  before = basis(places[..places.size - 1], skipped)
  if last == skipped { before } else { combined([0] + before, before, last) }
}

proof fn basis_has_values(places: [u8], skipped: u8, x: u8) {
  require places.size <= 256
  claim value(basis(places, skipped), x) == differences(places, skipped, x)

  if places.last() is some(last) {
    before = basis(places[..places.size - 1], skipped)
    basis_has_values(places[..places.size - 1], skipped, x)
    values_combine([0] + before, before, last, x)
    distributes(value(before, x), x, last)
  }
}

// The polynomial whose values are `lagrange`.
spec fn through(places: [u8], rows: [List<u8>], column: Int, terms: Int) -> [u8] {
  claim result.size <= places.size
  decreases terms

  if terms <= 0 or terms > min(places.size, rows.size) { return [] }
  known = places[terms - 1]
  factor =
    product(inverse(differences(places, known, known)), byte_or_zero(rows[terms - 1], column))
  combined(through(places, rows, column, terms - 1), basis(places, known), factor)
}

proof fn through_has_values(places: [u8], rows: [List<u8>], column: Int, x: u8, terms: Int) {
  require places.size <= 256
  claim value(through(places, rows, column, terms), x) == lagrange(places, rows, column, x, terms)
  decreases terms

  if 0 < terms <= min(places.size, rows.size) {
    known = places[terms - 1]
    scale = inverse(differences(places, known, known))
    byte = byte_or_zero(rows[terms - 1], column)
    through_has_values(places, rows, column, x, terms - 1)
    basis_has_values(places, known, x)
    values_combine(
      through(places, rows, column, terms - 1),
      basis(places, known),
      product(scale, byte),
      x,
    )
    associates(differences(places, known, x), scale, byte)
  }
}

// A polynomial divided by x - root, without the remainder.
spec fn quotient(polynomial: [u8], root: u8) -> [u8] {
  claim result.size == max(polynomial.size - 1, 0)

  if polynomial.is_empty() { return [] }
  combined(polynomial[1..], quotient(polynomial[1..], root), root)
}

proof fn term_cancels(term: u8, a: u8, b: u8) {
  claim (term ^ a) ^ (term ^ b) == a ^ b and (a ^ term) ^ (term ^ b) == a ^ b by bits
}

proof fn division_leaves_value(polynomial: [u8], root: u8, x: u8) {
  claim value(polynomial, x) ^ value(polynomial, root)
    == product(value(quotient(polynomial, root), x), x ^ root)

  if polynomial.size > 0 {
    rest = polynomial[1..]
    inner = value(quotient(rest, root), x)
    division_leaves_value(rest, root, x)
    values_combine(rest, quotient(rest, root), root, x)
    field.distributes_left(value(rest, x), product(inner, root), x ^ root)
    factors_swap(inner, root, x ^ root)
    field.distributes_left(value(rest, x), value(rest, root), root)
    distributes(value(rest, x), x, root)
    term_cancels(polynomial[0], product(value(rest, x), x), product(value(rest, root), root))
    term_cancels(
      product(value(rest, x), root),
      product(value(rest, x), x),
      product(value(rest, root), root),
    )
  }
}

// A polynomial with as many roots as coefficients is 0 everywhere.
proof fn roots_are_few(polynomial: [u8], roots: [u8], x: u8) {
  require are_distinct(roots), polynomial.size <= roots.size
  require every root in roots { value(polynomial, root) == 0 }
  claim value(polynomial, x) == 0
  decreases roots.size

  if roots.last() is some(last) {
    others = roots[..roots.size - 1]
    prove every root in others { value(quotient(polynomial, last), root) == 0 } by {
      division_leaves_value(polynomial, last, root)
      field.only_zero_gives_zero(value(quotient(polynomial, last), root), root ^ last)
    }

    roots_are_few(quotient(polynomial, last), others, x)
    division_leaves_value(polynomial, last, x)
    field.has_units(x ^ last)
  }
}

proof fn columns_agree(
  places: [u8],
  rows: [List<u8>],
  kept_places: [u8],
  kept: [List<u8>],
  column: Int,
  x: u8,
) {
  require places.size <= 256
  require are_distinct(kept_places), kept_places.size == places.size, kept.size == places.size
  require every at, place in kept_places {
    byte_or_zero(kept[at], column) == lagrange(places, rows, column, place, places.size)
  }

  claim lagrange(kept_places, kept, column, x, places.size)
    == lagrange(places, rows, column, x, places.size)

  spec first = through(places, rows, column, places.size)
  spec second = through(kept_places, kept, column, places.size)
  prove every at, place in kept_places { value(combined(first, second, 1), place) == 0 } by {
    one_term_counts(kept_places, kept, column, at, places.size)
    through_has_values(places, rows, column, place, places.size)
    through_has_values(kept_places, kept, column, place, places.size)
    values_combine(first, second, 1, place)
  }

  roots_are_few(combined(first, second, 1), kept_places, x)
  through_has_values(places, rows, column, x, places.size)
  through_has_values(kept_places, kept, column, x, places.size)
  values_combine(first, second, 1, x)
}

// Any of a group's rows, if they're as many as it began with, give back those that it began with.
pub proof fn any_rows_restore(
  places: [u8],
  rows: [List<u8>],
  kept_places: [u8],
  kept: [List<u8>],
  at: Int,
  found: [u8],
) {
  require places.size <= 256
  require are_distinct(places), rows.size == places.size, 0 <= at < places.size
  require are_distinct(kept_places), kept_places.size == places.size, kept.size == places.size
  require every i, row in kept {
    row.size == found.size and is_row(row, kept_places[i], places, rows)
  }

  require rows[at].size == found.size, is_row(found, places[at], kept_places, kept)
  claim found == rows[at]

  prove every column in 0..found.size { found[column] == rows[at][column] } by {
    columns_agree(places, rows, kept_places, kept, column, places[at])
    one_term_counts(places, rows, column, at, places.size)
  }
}

spec fn row_of(place: u8, places: [u8], rows: [List<u8>], width: Int) -> [u8] {
  claim result.size == max(width, 0) and is_row(result, place, places, rows)

  range_list(0, max(width, 0)).map(column => lagrange(places, rows, column, place, places.size))
}

// If some rows give as many others, those give them back.
pub proof fn rows_give_each_other(
  places: [u8],
  rows: [List<u8>],
  other_places: [u8],
  others: [List<u8>],
  at: Int,
) {
  require places.size <= 256
  require are_distinct(places), rows.size == places.size, 0 <= at < places.size
  require are_distinct(other_places), other_places.size == places.size, others.size == places.size
  require every i, row in others {
    row.size == rows[at].size and is_row(row, other_places[i], places, rows)
  }

  claim is_row(rows[at], places[at], other_places, others)

  spec found = row_of(places[at], other_places, others, rows[at].size)
  any_rows_restore(places, rows, other_places, others, at, found)
}
