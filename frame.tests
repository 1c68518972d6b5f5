type Bits = Int where 1 <= it <= 200

test "a frame is the size and then the data" {
  expect of("") == [0] and of("hi") == [2, 'h', 'i']
  expect of(List.filled(300, u8(7)))[..3] == [0xac, 0x02, 7]
}

test "cutting agrees with taking one bit at a time" (frame: List<u8>, first_bit: u8, bits: Bits) {
  var expected = List.filled(bits.ceil_div(64), u64(0))
  for bit in 0..bits {
    at = Int(first_bit) + bit
    if at / 8 < frame.size and (frame[at / 8] >> (at % 8)) & 1 == 1 {
      expected[bit / 64] |= u64(1) << (bit % 64)
    }
  }

  var number: List<u64> = [99]
  cut(frame, first_bit, bits, edit number)
  expect number == expected
}

test "the data comes back with the last number, and no sooner" (data: List<u8>, bits: Bits) {
  frame = of(data)
  var assembly = Assembly(), number = List<u64>()
  for first_bit in 0..8 * frame.size by bits {
    cut(frame, first_bit, bits, edit number)
    is_last = first_bit + bits >= 8 * frame.size
    expect assembly.add(number, bits, none) == if is_last { some(data) } else { none }
    expect assembly.is_empty() == is_last
  }
}

fn assembled(number: [u64], bits: Size) -> List<u8>? {
  var assembly = Assembly()
  assembly.add(number, bits, none)
}

test "padding has to be zeros" {
  expect assembled([0x00_41_01], 27) == some("A")
  expect assembled([0x01_41_01], 27) fails :bad_padding
  expect assembled([0x4_00_41_01], 27) fails :bad_padding
}

test "a size has to be a u64 in its shortest form" {
  expect assembled([0x00_80], 16) fails :bad_size
  expect assembled([u64.max_value(), 0xff_ff], 80) fails :bad_size
  expect assembled([u64.max_value(), 0x02_ff], 80) fails :bad_size

  // The largest size only waits for more.
  expect assembled([u64.max_value(), 0x01_ff], 80) is none
}
