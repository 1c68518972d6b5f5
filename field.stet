// Bytes as the field GF(256). A byte's bits are the coefficients of a polynomial, modulo
// x^8 + x^4 + x^3 + x^2 + 1. Adding and subtracting are both `^`.

pub inline fn times(a: u8, b: u8) -> u8 {
  var product = u8(0), multiple = a
  for bit in 0..8 {
    if (b >> bit) & 1 == 1 { product ^= multiple }
    multiple = (multiple <<% 1) ^ ((multiple >> 7) * 0x1d)
  }

  product
}

// Returns what `a` is multiplied by to give 1. Nothing does that for 0.
pub fn inverse(a: u8) -> u8 { inverses[a] }

const inverses: [u8; 256] = find_inverses()

fn find_inverses() -> [u8; 256] {
  var found = [u8(0); 256]
  for a in 1..256 {
    for b in 1..256 {
      if times(u8(a), u8(b)) == 1 { found[a] = u8(b) }
    }
  }

  found
}
