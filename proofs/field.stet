// The laws of the field.
part of field

proof fn doubling_distributes(a: u8, b: u8) {
  claim doubled(a ^ b) == doubled(a) ^ doubled(b) by bits
}

pub proof fn distributes_left(a: u8, b: u8, c: u8) {
  claim product(a ^ b, c) == product(a, c) ^ product(b, c)
  decreases c

  doubling_distributes(a, b)
  if c != 0 { distributes_left(doubled(a), doubled(b), c >> 1) }
}

pub proof fn commutes(a: u8, b: u8) {
  claim product(a, b) == product(b, a)

  prove times(a, b) == times(b, a) by bits
}

pub proof fn distributes(a: u8, b: u8, c: u8) {
  claim product(a, b ^ c) == product(a, b) ^ product(a, c)

  distributes_left(b, c, a)
  commutes(a, b)
}

proof fn doubling_moves(a: u8, b: u8) {
  claim product(doubled(a), b) == doubled(product(a, b))
  decreases b

  if b != 0 { doubling_moves(doubled(a), b >> 1) }
}

pub proof fn has_units(a: u8) {
  claim product(a, 0) == 0 and product(0, a) == 0 and product(a, 1) == a and product(1, a) == a
}

pub proof fn associates(a: u8, b: u8, c: u8) {
  claim product(product(a, b), c) == product(a, product(b, c))
  decreases c

  if c != 0 {
    associates(a, doubled(b), c >> 1)
    distributes(a, if c & 1 == 1 { b } else { 0 }, product(doubled(b), c >> 1))
    doubling_moves(b, a)
    commutes(a, b)
    commutes(a, doubled(b))
  }
}

pub proof fn inverts(a: u8) {
  require a != 0
  claim product(a, inverse(a)) == 1
}

pub proof fn only_zero_gives_zero(a: u8, b: u8) {
  claim (product(a, b) == 0) == (a == 0 or b == 0)

  has_units(a)
  if b != 0 {
    inverts(b)
    associates(a, b, inverse(b))
    has_units(inverse(b))
  }
}
