import big { Nat }

// Limbs at which carries, borrows and the estimate change course.
const edges: List<u64> = [0, 1, 0xffff_ffff, 1 << 32, 0xffff_ffff_ffff_ffff]

fn product(unit: Nat, times: Int) -> Nat { unit.mul(Nat.from_u64(u64(times))) }

// Compares both directions with big.Nat.
fn expect_like_nat(number: Nat, unit: Nat, limit: Times) {
  division = number.div_rem(unit) else return
  times = Int(min(division.quotient.to_u64() else u64.max_value(), u64(limit)))
  var limbs = number.limbs
  expect take_multiples(edit limbs, unit.limbs, limit) == times
  expect number.checked_sub(product(unit, times))?.limbs == limbs

  var grown = copy limbs
  grow_by_multiple(edit grown, unit.limbs, times)
  expect grown == number.limbs

  limbs.grow_to(max(number.limbs.size, unit.limbs.size), 0)
  add_multiple(edit limbs, unit.limbs, times)
  expect Nat.from_limbs(limbs) == number
}

test "it agrees with big.Nat" (number: List<u64>, unit: List<u64>, limit: Times) {
  expect_like_nat(Nat.from_limbs(number), Nat.from_limbs(unit), limit)
}

// Two generated numbers are seldom close enough for the estimate to matter.
test "it agrees with big.Nat on each side of a multiple" {
  one = Nat.from_u64(1)
  for low in edges {
    for middle in edges {
      for high in edges {
        unit = Nat.from_limbs([low, middle, high])
        for times in [1, 2, 3, 100, 255, 256, 257] {
          exact = product(unit, times)
          below = exact.checked_sub(one) else continue
          for number in [below, exact, exact.add(one)] {
            for limit in [1, 3, 256] { expect_like_nat(number, unit, limit) }
          }
        }
      }
    }
  }
}

test "a carry or a borrow runs past the end of the unit" {
  expect_like_nat(Nat.from_limbs([0, 0, 0, 1]), Nat.from_u64(3), 256)
}

test "the estimate is at most one too low" (limbs: List<u64>, times: Times) {
  unit = Nat.from_limbs(limbs)
  if unit.is_zero() or times == 0 { return }
  expect times - 1 <= estimate_quotient(product(unit, times).limbs, unit.limbs) <= times
}

test "a number's bit length is big.Nat's" (number: List<u64>) {
  expect bit_length(number) == Nat.from_limbs(number).bit_length()
}
