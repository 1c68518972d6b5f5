// Bytes as the field GF(256). A byte's bits are the coefficients of a polynomial, modulo
// x^8 + x^4 + x^3 + x^2 + 1. Adding and subtracting are both `^`.

part proofs/field

pub inline fn times(a: u8, b: u8) -> u8 {
  claim result == product(a, b) by { unfold product(a, b) 9 }

  var sum = u8(0), multiple = a
  for bit in 0..8 {
    if (b >> bit) & 1 == 1 { sum ^= multiple }
    multiple = doubled(multiple)
  }

  sum
}

// `a` times x for each bit of `b`, added up.
pub spec fn product(a: u8, b: u8) -> u8 {
  opaque

  decreases b

  if b == 0 { return 0 }
  (if b & 1 == 1 { a } else { 0 }) ^ product(doubled(a), b >> 1)
}

// Multiplies by x.
inline fn doubled(a: u8) -> u8 { (a <<% 1) ^ ((a >> 7) * 0x1d) }

// Returns what `a` is multiplied by to give 1. Nothing does that for 0.
pub fn inverse(a: u8) -> u8 { inverses[a] }

const inverses: [u8; 256] = find_inverses()

fn find_inverses() -> [u8; 256] {
  var found = [u8(0); 256]
  for a in 1..256 {
    for b in 1..256 {
      if times(u8(a), u8(b)) == 1 { found[a] = u8(b) }
    }
  }

  found
}
