// A Collector against a plain list of the numbers that it has taken, which follows the rules in
// README.md and calls none of the package's code.
import avoid { Code, Collector, Missing, PacketSettings, Receipt }
import random
import ../test/fixtures { hex_packets }

// Each packet's group, by its number.
fn groups_of(size: Int, room: Int, group_size: Int, spares: Int) -> List<Int> {
  var bytes_left = (if size < 128 { 1 } else { 2 }) + size + 4, groups = List<Int>(), group = 0
  while bytes_left > 0 {
    for _ in 0..group_size {
      if bytes_left > 0 { groups.push(group) }
      bytes_left -= room
    }

    groups.grow_by(spares, group)
    group += 1
  }

  groups
}

// The numbers that aren't held, in the groups that lack more than they have spares.
fn needed(groups: [Int], held: [Int], spares: Int) -> List<Int> {
  lacking = List.filled_by(groups.size, number => number).filter(number => not held.has(number))
  lacking.filter(number => lacking.count(other => groups[other] == groups[number]) > spares)
}

fn numbers_in(missing: Missing) -> List<Int> {
  missing.ranges.flat_map(range => {
    List.filled_by(range.last - range.first + 1, at => range.first + at)
  })
}

// `reach` is the first number that's too large.
fn expect_answers(collector: Collector, data: [u8], lacking: [Int], held: [Int], reach: Int) {
  if data.size > (collector.max_size else data.size) {
    expect (collector.data() is none and lacking.size > 0) catch :too_large { true }
  } else {
    expect collector.data() == if lacking.is_empty() { some(copy data) } else { none }
  }

  wanted = lacking.filter(number => number < reach)
  missing = collector.missing()
  listed = numbers_in(missing)
  expect listed == if missing.may_be_more { wanted.first_items(listed.size) } else { wanted }
  expect wanted[listed.size..].all(number => held.all(other => other < number))

  // The length is in the first two pieces.
  if not lacking.has(0)
      and (held.has(0) and data.size < 128 or not lacking.any(number => number < 6)) {
    expect not missing.may_be_more
  }
}

type Room = Int where 1 <= it <= 12
type GroupSize = Int where 1 <= it <= 5
type Spares = Int where 0 <= it <= 3
type DataSize = Int where 0 <= it <= 135

test "a Collector agrees with a plain list, whatever comes in between" (
  room: Room,
  group_size: GroupSize,
  spares: Spares,
  size: DataSize,
  max_size: DataSize?,
  seed: u64,
) {
  // A block carries three bits, and what it means depends on the one before it.
  code = Code("abc", ["aaa", "cb"], 3)
  expect code.bits_per_block == 3
  blocks = (8 * (8 + room)).ceil_div(3)
  settings = PacketSettings(code, blocks, group_size, spares)

  var rng = random.new(seed)
  data = List.filled_by(size, _ => u8(rng.below(256)))
  packets = settings.split(data)
  relabeled = PacketSettings(code, blocks, group_size, spares, "other").split(data)
  groups = groups_of(size, room, group_size, spares)
  reach = groups_of(max_size else size, room, group_size, spares).size
  expect packets.size == groups.size

  var order = List.filled_by(packets.size * 3 / 2, at => at % packets.size)
  rng.shuffle(edit order)
  var collector = Collector(settings, max_size), held = List<Int>()
  for number in order {
    expect collector.add(relabeled[number]) fails :damaged
    expect collector.add(packets[number][1..]) fails :wrong_length(_)
    if number >= reach {
      expect collector.add(packets[number]) fails :too_large(_)
    } else {
      expect collector.add(packets[number]) == Receipt { number, is_new: not held.has(number) }
      _ = held.push_unique(number)
    }

    expect_answers(collector, data, needed(groups, held, spares), held, reach)
  }

  if size > (max_size else size) { expect collector.data() fails :too_large }
}

test "whatever strays it holds, the packets that give the length decide what's missing" (
  room: Room,
  group_size: GroupSize,
  spares: Spares,
  sizes: [DataSize; 3],
  seed: u64,
) {
  settings = hex_packets(8 + room, group_size, spares)
  var rng = random.new(seed), arrivals = List<(Int, List<u8>)>()
  for size in sizes {
    for packet in settings.split(List.filled_by(size, _ => u8(rng.below(256)))) {
      arrivals.push((size, packet))
    }
  }

  rng.shuffle(edit arrivals)

  // For each number that's held, the size of the data that its packet came from.
  var collector = Collector(settings), held = Map<Int, Int>()
  for (size, packet) in arrivals {
    receipt = collector.add(packet) catch :conflict(_) { continue }
    if receipt.is_new { held[receipt.number] = size }

    // With room for one byte, a length of 128 or more is in two pieces.
    length = held.get(0) else continue
    second = if group_size == 1 { 1 + spares } else { 1 }
    if room == 1 and length >= 128 and held.get(second) != length { continue }

    groups = groups_of(length, room, group_size, spares)
    missing = collector.missing()
    expect numbers_in(missing) == needed(groups, held.keys(), spares) and not missing.may_be_more
  }
}
