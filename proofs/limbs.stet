// What each step of the arithmetic does to a number's value.
part of limbs

pub spec fn is_trimmed(number: [u64]) -> Bool { number.size == 0 or number[number.size - 1] != 0 }

// One limb takes in a carry and passes another on. A borrow is a negative carry.
proof fn carry_at_limb(number: [u64], at: Int, carry: Int, limb: u64, carry_out: Int) {
  require 0 <= at < number.size, limb + (1 << 64) * carry_out == number[at] + carry
  claim limbs_value(number.with_item_at(at, limb)) + place_value(2 * (at + 1)) * carry_out
    == limbs_value(number) + place_value(2 * at) * carry
}

proof fn add_at_limb(
  number: [u64],
  unit: [u64],
  at: Int,
  times: Int,
  carry: Int,
  limb: u64,
  carry_out: Int,
) {
  require 0 <= at < unit.size <= number.size
  require limb + (1 << 64) * carry_out == number[at] + unit[at] * times + carry
  claim limbs_value(number.with_item_at(at, limb))
      + place_value(2 * (at + 1)) * carry_out
      - times * limbs_value(unit[..at + 1])
    == limbs_value(number) + place_value(2 * at) * carry - times * limbs_value(unit[..at])

  carry_at_limb(number, at, unit[at] * times + carry, limb, carry_out)
  big.prefix_value_step(unit, at)
}

// A carry out of the top limb would be worth more than the whole number.
proof fn carry_has_room(number: [u64], at: Int, carry: Int) {
  require carry >= 1
  claim at != number.size
    or limbs_value(number) < place_value(2 * number.size) <= place_value(2 * at) * carry

  big.value_upper_bound(number)
}

proof fn places_grow(low: Int, high: Int) {
  require low <= high
  claim place_value(low) <= place_value(high)
}

proof fn one_more_limb_is_enough(number: [u64], unit: [u64], times: Times) {
  spec size = max(number.size, unit.size)

  claim limbs_value(number) + times * limbs_value(unit) < place_value(2 * (size + 1))

  // Both are below the new limb's place, so the sum is below 257 times that.
  big.value_upper_bound(number)
  big.value_upper_bound(unit)
}

proof fn zeros_add_nothing(number: [u64], padded: [u64]) {
  require number.is_prefix_of(padded), every limb in padded[number.size..] { limb == 0 }
  claim limbs_value(padded) == limbs_value(number)
}

proof fn shorter_is_less(a: [u64], b: [u64]) {
  require is_trimmed(b)
  claim if a.size < b.size { limbs_value(a) < limbs_value(b) }
}

proof fn top_limb_decides(a: [u64], b: [u64], at: Int) {
  require 0 <= at < a.size, at < b.size

  spec difference = limbs_value(a[..at + 1]) - limbs_value(b[..at + 1])

  claim if a[at] == b[at] {
    difference == limbs_value(a[..at]) - limbs_value(b[..at])
  } else {
    (difference < 0) == (a[at] < b[at])
  }

  big.prefix_value_step(b, at)
  big.value_upper_bound(a[..at])
}

// The limbs at `top` and just below it, as one number.
spec fn leading_limbs(number: [u64], top: Int) -> Int {
  (1 << 64) * Int(number.get(top) else 0) + Int(number.get(top - 1) else 0)
}

proof fn leading_limbs_bound_value(number: [u64], top: Int) {
  require 1 <= top, number.size <= top + 1

  spec place = place_value(2 * (top - 1))

  claim place * leading_limbs(number, top)
    <= limbs_value(number)
    < place * leading_limbs(number, top) + place
}

// Dropping the low bits of both numbers, and rounding the divisor up, can only lower a quotient.
proof fn estimate_is_low(number: [u64], unit: [u64], top: Int, times: Int) {
  require 1 <= top, unit.size <= number.size, number.size == top + 1
  require 0 <= times <= (leading_limbs(number, top) / 256) / (leading_limbs(unit, top) / 256 + 1)
  claim times * limbs_value(unit) <= limbs_value(number)

  spec place = place_value(2 * (top - 1))
  big.at_most_quotient(times, leading_limbs(number, top) / 256, leading_limbs(unit, top) / 256 + 1)
  leading_limbs_bound_value(number, top)
  prove times * limbs_value(unit) <= times * (place * leading_limbs(unit, top) + place)
}

proof fn top_bit_is_set(number: [u64], top: Int) {
  require 0 <= top < number.size, number[top] != 0
  claim power(2, 64 * top + number[top].bit_width() - 1) <= limbs_value(number)

  spec bit = number[top].bit_width() - 1
  big.value_split_at_limb(number, top)
  big.limb_place_value(top)
  big.exponents_add(2, 64 * top, bit)
  big.power_of_two_is_shift(bit)
}

proof fn no_higher_bit_is_set(number: [u64], top: Int) {
  require 0 <= top < number.size, every at in top + 1..number.size { number[at] == 0 }
  claim limbs_value(number) < power(2, 64 * top + number[top].bit_width())

  spec width = number[top].bit_width()
  big.value_split_at_limb(number, top)
  big.value_of_zeros(number[top + 1..])
  big.limb_place_value(top)
  big.exponents_add(2, 64 * top, width)
  big.power_of_two_is_shift(width)
}

pub proof fn small_number_is_short(number: [u64], size: Int) {
  require is_trimmed(number), 0 <= size, limbs_value(number) < place_value(2 * size)
  claim number.size <= size

  if number.size > size {
    big.prefix_value_step(number, number.size - 1)
    places_grow(2 * size, 2 * (number.size - 1))
  }
}
