// Gives a Receiver, and `decode`, streams that are damaged or made up. Each call has to answer as a
// plain reader of the format does, down to the kind of damage and its offset.
import avoid { Code, Damaged, MessageSize, Receiver }
import ../counting_model { CountingModel }
import ../model { Model }
import ../samples { Constraints }

// What a stream holds for a reader with this largest size. Each message, and the damage, comes with
// how many symbols it takes to tell.
data Reading {
  max_size: MessageSize?,
  messages: List<(Int, List<u8>)> = [],
  damage: (Int, Damaged)? = none,
}

fn read_plainly(
  model: CountingModel,
  length: Int,
  stream: [u8],
  max_size: MessageSize? = none,
) -> Reading {
  var reading = Reading { max_size }, bits = List<Bool>()
  for end in length..=stream.size by length {
    data = read_last_block(model, stream[..end], end - length, max_size, edit bits) catch damage {
      return Reading { ..reading, damage: (end, damage) }
    }

    if data is some(message) {
      reading.messages.push((end, message))
      bits.clear()
    }
  }

  reading
}

// Adds the block at `offset` to the bits of a message, and returns the data if that's complete.
fn read_last_block(
  model: CountingModel,
  stream: [u8],
  offset: Size,
  max_size: MessageSize?,
  edit bits: List<Bool>,
) -> List<u8>? fails Damaged {
  for at in offset..stream.size {
    if not model.allows(stream[..at], stream[at]) { fail :unexpected_symbol(at) }
  }

  number = model.number_of(stream[..offset], stream[offset..])
  if number.bit_length() > model.capacity() { fail :unused_block(offset) }
  bits.append(List.filled_by(model.capacity(), at => number.has_bit(at)))
  bytes = List.filled_by(bits.size / 8, at => byte_of(bits[8 * at..]))

  // The tenth byte of a size holds its 64th bit, and nothing more.
  last = bytes.first_items(9).find_where(byte => byte < 128) else 9
  if last >= bytes.size { return none }
  if (last > 0 and bytes[last] == 0) or (last == 9 and bytes[last] > 1) { fail :bad_size(offset) }
  var size = i128(0)
  for byte in reverse bytes[..last + 1] { size = 128 * size + byte % 128 }
  if max_size is some(allowed) and allowed < size { fail :too_large(offset) }
  if size >= bytes.size - last { return none }

  end = last + 1 + Int(size)
  if bits[8 * end..].has(true) { fail :bad_padding(offset) }
  copy bytes[last + 1..end]
}

fn byte_of(bits: [Bool]) -> u8 {
  var byte = u8(0)
  for bit in reverse bits[..8] { byte = 2 * byte + u8(Int(bit)) }
  byte
}

type Length = Int where 1 <= it <= 60
type Few = List<u8> where it.size <= 12
type SmallSize = Int where 0 <= it <= 13
type Run = Int where 0 <= it <= 11

// Sound blocks that carry arbitrary bytes get past the first checks, as arbitrary symbols seldom
// do.
type Part = message(Few) | bytes(Few) | long_size(Run, u8) | symbols(Few)
type Parts = List<Part> where it.size <= 4
type Fault = change(u8, u8) | foreign(u8, u8) | insert(u8, u8) | remove(u8) | cut(u8)
type Faults = List<Fault> where it.size <= 2

fn stream_of(model: CountingModel, alphabet: [u8], parts: [Part]) -> List<u8> {
  var stream = List<u8>(), sound = List<u8>()
  for section in parts {
    symbols = match section {
      :message(data) => model.encode(sound, data)
      :bytes(bytes) => model.carry(sound, bytes)
      :long_size(run, last) => model.carry(sound, List.filled(run, u8(0x80)) + [last])
      :symbols(picks) => picks.map(pick => alphabet[pick % alphabet.size])
    }

    stream.extend(symbols)
    if section is not :symbols(_) { sound.extend(symbols) }
  }

  stream
}

// A fault's position counts back from the end, so that sound messages often come before it.
fn damage(edit stream: List<u8>, alphabet: [u8], fault: Fault) {
  last = Size.of(stream.size - 1) else return
  match fault {
    :change(back, pick) => stream[last - back % stream.size] = alphabet[pick % alphabet.size]
    :foreign(back, byte) => stream[last - back % stream.size] = byte
    :insert(back, pick) => stream.insert(last - back % stream.size, alphabet[pick % alphabet.size])
    :remove(back) => _ = stream.remove(last - back % stream.size)
    :cut(back) => stream.truncate(last - back % stream.size)
  }
}

type Step = push(u8) | next

fn expect_receiver_to_read(code: Code, stream: [u8], reading: Reading, steps: [Step]) {
  var receiver = Receiver(code, reading.max_size), pushed = 0, delivered = 0
  for step in steps {
    if step is :push(size) {
      chunk = stream[pushed..].first_items(size)
      receiver.push(chunk)
      pushed += chunk.size
    } else if reading.messages.get(delivered) is some((end, data)) and end <= pushed {
      expect receiver.next() == some(data)
      delivered += 1
    } else if reading.damage is some((end, problem)) and end <= pushed {
      expect receiver.next() fails problem
    } else {
      expect receiver.next() is none
    }
  }

  receiver.push(stream[pushed..])
  if reading.damage is some((_, problem)) {
    expect receiver.finish() fails problem
  } else if (reading.messages.last()?.0 else 0) < stream.size {
    expect receiver.finish() fails :truncated
  } else {
    expect receiver.finish() == reading.messages[delivered..].map(((_, data)) => data)
  }
}

fn expect_decode_to_read(code: Code, stream: [u8], reading: Reading) {
  if reading.messages.first() is some((end, data)) {
    if end == stream.size {
      expect code.decode(stream) == data
    } else {
      expect code.decode(stream) fails Damaged.trailing_symbols(end)
    }
  } else if reading.damage is some((_, problem)) {
    expect code.decode(stream) fails problem
  } else {
    expect code.decode(stream) fails :truncated
  }
}

test "any stream, in any chunks, is read as the plain reader does" (
  constraints: Constraints,
  length: Length,
  parts: Parts,
  faults: Faults,
  steps: List<Step>,
  small_size: SmallSize,
  any_size: MessageSize,
) {
  model = constraints.model()
  counting = CountingModel(model, length)
  if counting.capacity() == 0 { return }
  var stream = stream_of(counting, model.alphabet, parts)
  for fault in faults { damage(edit stream, model.alphabet, fault) }

  code = Code(model.alphabet, model.forbidden, length)
  reading = read_plainly(counting, length, stream)
  expect_receiver_to_read(code, stream, reading, steps)
  expect_decode_to_read(code, stream, reading)
  for max_size in [small_size, any_size] {
    expect_receiver_to_read(code, stream, read_plainly(counting, length, stream, max_size), steps)
  }
}

test "every change to one symbol, when they arrive one at a time" {
  model = Model { alphabet: "abc", forbidden: ["aaa", "cb"] }
  length = each(3, 7, 20)
  max_size: MessageSize? = each(none, 2, 200)
  counting = CountingModel(model, length)
  code = Code(model.alphabet, model.forbidden, length)
  sound = stream_of(counting, model.alphabet, [:message("hi"), :message(""), :message([0])])
  steps = List.filled_by(2 * sound.size, i => if i % 2 == 0 { Step.push(1) } else { :next })
  for at in 0..sound.size {
    for symbol in "abcx".bytes {
      var stream = copy sound
      stream[at] = symbol
      expect_receiver_to_read(code, stream, read_plainly(counting, length, stream, max_size), steps)
    }
  }
}

test "a size at each side of its limits, in blocks that carry one bit or many" {
  model = Model { alphabet: "01", forbidden: [] }
  length = each(1, 8, 13, 100)
  max_size: MessageSize? = each(none, 1, 127, 128, 1 << 56, Int.max_value())
  counting = CountingModel(model, length)
  code = Code(model.alphabet, model.forbidden, length)
  for run in 0..=11 {
    for last in [u8(0), 1, 2, 127, 128] {
      stream = stream_of(counting, model.alphabet, [:message("a"), :long_size(run, last)])
      expect_receiver_to_read(code, stream, read_plainly(counting, length, stream, max_size), [])
    }
  }
}
