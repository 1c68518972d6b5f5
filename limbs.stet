// The arithmetic that numbers a block. It's done for every symbol, so it works in place, where
// big.Nat would allocate each result. A number is its digits in base 2^64, with the lowest first.

// How many symbols a move has, or how many of them come before the chosen one.
pub type Times = Int where 0 <= it <= 256

// Adds `times * unit` to a number that has room for the sum.
pub fn add_multiple(edit number: [u64], unit: [u64], times: Times) {
  require unit.size <= number.size

  var carry = u64(0)
  for at, limb in unit {
    sum = i128(number[at]) + i128(limb) * times + carry
    number[at] = u64.wrap(sum)
    carry = u64(sum >> 64)
  }

  var at = unit.size
  while carry > 0 {
    sum = i128(number[at]) + carry
    number[at] = u64.wrap(sum)
    carry = u64(sum >> 64)
    at += 1
  }
}

// Subtracts `unit` as many times as it fits, up to `limit`, and returns how many that was. Neither
// number may have a zero as its top limb, and `unit` can't be zero.
pub inline fn take_multiples(edit number: List<u64>, unit: [u64], limit: Times) -> Times {
  if is_less(number, unit) { return 0 }
  var times: Times = 0
  if limit > 1 {
    times = min(estimate_quotient(number, unit), limit)
    subtract_multiple(edit number, unit, times)
  }

  while times < limit and not is_less(number, unit) {
    subtract_multiple(edit number, unit, 1)
    times += 1
  }

  times
}

// Removes the zeros from the top of a number.
pub fn trim(edit number: List<u64>) {
  while number.last() == 0 { _ = number.pop() }
}

// How many bits a number takes, without any zeros at its top.
pub fn bit_length(number: [u64]) -> Size {
  top = number.find_last_where(limb => limb != 0) else return 0
  64 * top + number[top].bit_width()
}

inline fn is_less(a: [u64], b: [u64]) -> Bool {
  if a.size != b.size { return a.size < b.size }
  for at in reverse 0..a.size {
    if a[at] != b[at] { return a[at] < b[at] }
  }

  false
}

// Divides the leading bits of a number by those of a unit that's no larger. The estimate is never
// too high, and where the quotient is 256 or less, it's at most one too low.
fn estimate_quotient(number: [u64], unit: [u64]) -> Int {
  top = number.size - 1
  if top == 0 { return Int(min(number[0] / unit[0], 256)) }

  // Either way, the number keeps between 24 and 56 bits.
  if number[top] >= 1 << 32 {
    return Int(number[top] >> 8) / (Int(limb_at(unit, top) >> 8) + 1)
  }

  leading_bits(number, top) / (leading_bits(unit, top) + 1)
}

fn leading_bits(number: [u64], top: Size) -> Int {
  (Int(limb_at(number, top)) << 24) + Int(limb_at(number, top - 1) >> 40)
}

pub fn limb_at(number: [u64], at: Size) -> u64 {
  if at < number.size { number[at] } else { 0 }
}

// Subtracts `times * unit` from a number that's at least as large.
inline fn subtract_multiple(edit number: List<u64>, unit: [u64], times: Times) {
  require unit.size <= number.size

  var borrow = u64(0)
  for at, limb in unit {
    difference = i128(number[at]) - i128(limb) * times - borrow
    number[at] = u64.wrap(difference)
    borrow = u64(-(difference >> 64))
  }

  var at = unit.size
  while borrow > 0 {
    difference = i128(number[at]) - borrow
    number[at] = u64.wrap(difference)
    borrow = u64(-(difference >> 64))
    at += 1
  }

  trim(edit number)
}
