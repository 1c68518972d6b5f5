// The arithmetic that numbers a block. It's done for every symbol, so it works in place, where
// big.Nat would allocate each result. A number is its digits in base 2^64, with the lowest first.

part proofs/limbs

import big { limbs_value, place_value, power }

// How many symbols a move has, or how many of them come before the chosen one.
pub type Times = Int where 0 <= it <= 256

// Adds `times * unit` to a number that has room for the sum.
pub fn add_multiple(edit number: [u64], unit: [u64], times: Times) {
  require unit.size <= number.size
  proved require limbs_value(number) + times * limbs_value(unit) < place_value(2 * number.size)
  claim limbs_value(number) == limbs_value(old number) + times * limbs_value(unit)
  claim never panics

  var carry = u64(0)
  for at, limb in unit {
    invariant limbs_value(number) + place_value(2 * at) * carry
      == limbs_value(old number) + times * limbs_value(unit[..at])

    sum = i128(number[at]) + i128(limb) * times + carry
    proof add_at_limb(number, unit, at, times, carry, u64.wrap(sum), sum >> 64)
    number[at] = u64.wrap(sum)
    carry = u64(sum >> 64)
  }

  var at = unit.size
  while carry > 0 {
    invariant at <= number.size
    invariant limbs_value(number) + place_value(2 * at) * carry
      == limbs_value(old number) + times * limbs_value(unit)

    sum = i128(number[at]) + carry
    proof carry_at_limb(number, at, carry, u64.wrap(sum), sum >> 64)
    number[at] = u64.wrap(sum)
    carry = u64(sum >> 64)
    at += 1
  }
}

// Adds `times * unit` to a number, which gets as many limbs as the sum needs.
pub fn grow_by_multiple(edit number: List<u64>, unit: [u64], times: Times) {
  claim limbs_value(number) == limbs_value(old number) + times * limbs_value(unit)
  claim never panics

  size = max(number.size, unit.size) + 1
  proof one_more_limb_is_enough(number, unit, times)
  number.grow_to(size, 0)
  proof zeros_add_nothing(old number, number)
  add_multiple(edit number, unit, times)
  trim(edit number)
}

// Subtracts `unit` as many times as it fits, up to `limit`, and returns how many that was. Neither
// number may have a zero as its top limb, and `unit` can't be zero.
pub inline fn take_multiples(edit number: List<u64>, unit: [u64], limit: Times) -> Times {
  proved require is_trimmed(number) and is_trimmed(unit) and limbs_value(unit) > 0
  claim result <= limit and is_trimmed(number)
  claim limbs_value(number) == limbs_value(old number) - result * limbs_value(unit)
  claim result == limit or limbs_value(number) < limbs_value(unit)
  claim never panics

  if is_less(number, unit) { return 0 }
  var times: Times = 0
  if limit > 1 {
    times = min(estimate_quotient(number, unit), limit)
    subtract_multiple(edit number, unit, times)
  }

  while times < limit and not is_less(number, unit) {
    subtract_multiple(edit number, unit, 1)
    times += 1
  }

  times
}

// Removes the zeros from the top of a number.
pub fn trim(edit number: List<u64>) {
  claim is_trimmed(number) and limbs_value(number) == limbs_value(old number)

  while number.last() == 0 {
    proof big.prefix_value_step(number, number.size - 1)
    _ = number.pop()
  }
}

// How many bits a number takes, without any zeros at its top.
pub fn bit_length(number: [u64]) -> Size {
  claim every bit in 0..result { power(2, bit) <= limbs_value(number) } by {
    big.power_of_two_is_monotonic(bit, result - 1)
  }

  claim limbs_value(number) < power(2, result)

  top = number.find_last_where(limb => limb != 0) else {
    proof big.value_of_zeros(number)
    return 0
  }

  proof no_higher_bit_is_set(number, top)
  proof top_bit_is_set(number, top)
  64 * top + number[top].bit_width()
}

inline fn is_less(a: [u64], b: [u64]) -> Bool {
  proved require is_trimmed(a) and is_trimmed(b)
  claim result == (limbs_value(a) < limbs_value(b))
  claim result or b.size <= a.size

  proof shorter_is_less(a, b)
  proof shorter_is_less(b, a)
  if a.size != b.size { return a.size < b.size }
  for at in reverse 0..a.size {
    invariant limbs_value(a) - limbs_value(b) == limbs_value(a[..at]) - limbs_value(b[..at])

    proof top_limb_decides(a, b, at)
    if a[at] != b[at] { return a[at] < b[at] }
  }

  false
}

// Divides the leading bits of a number by those of a unit that's no larger. The estimate is never
// too high. Where the quotient is 256 or less, it's at most one too low.
fn estimate_quotient(number: [u64], unit: [u64]) -> Int {
  proved require unit.size <= number.size and 0 < limbs_value(unit) <= limbs_value(number)
  claim result >= 0 and result * limbs_value(unit) <= limbs_value(number)
  claim never panics

  top = number.size - 1
  if top == 0 { return Int(min(number[0] / unit[0], 256)) }

  estimate = Int(min(leading_bits(number, top) / (leading_bits(unit, top) + 1), 256))
  proof estimate_is_low(number, unit, top, estimate)
  estimate
}

// The limb at `top`, and as much of the one below it as fits.
fn leading_bits(number: [u64], top: Size) -> i128 {
  proved require top >= 1
  claim result == leading_limbs(number, top) / 256

  (i128(limb_at(number, top)) << 56) + (limb_at(number, top - 1) >> 8)
}

pub fn limb_at(number: [u64], at: Size) -> u64 {
  if at < number.size { number[at] } else { 0 }
}

// Subtracts `times * unit` from a number that's at least as large.
inline fn subtract_multiple(edit number: List<u64>, unit: [u64], times: Times) {
  require unit.size <= number.size
  proved require times * limbs_value(unit) <= limbs_value(number)
  claim limbs_value(number) == limbs_value(old number) - times * limbs_value(unit)
  claim is_trimmed(number)
  claim never panics

  var borrow = u64(0)
  for at, limb in unit {
    invariant limbs_value(number) - place_value(2 * at) * borrow
      == limbs_value(old number) - times * limbs_value(unit[..at])

    difference = i128(number[at]) - i128(limb) * times - borrow
    proof add_at_limb(
      number,
      unit,
      at,
      -times,
      -Int(borrow),
      u64.wrap(difference),
      difference >> 64,
    )
    number[at] = u64.wrap(difference)
    borrow = u64(-(difference >> 64))
  }

  var at = unit.size
  while borrow > 0 {
    invariant at <= number.size
    invariant limbs_value(number) - place_value(2 * at) * borrow
      == limbs_value(old number) - times * limbs_value(unit)

    prove at < number.size by { carry_has_room(number, at, borrow) }
    difference = i128(number[at]) - borrow
    proof carry_at_limb(number, at, -Int(borrow), u64.wrap(difference), difference >> 64)
    number[at] = u64.wrap(difference)
    borrow = u64(-(difference >> 64))
    at += 1
  }

  trim(edit number)
}
