// Puts data together again from the packets that survive.
part of avoid

// Takes packets one at a time, in any order.
pub type Collector {
  pub readonly settings: PacketSettings,
  pub readonly max_size: MessageSize?,

  // Only a group with a packet has an entry, so a high number takes no more memory than a low one.
  groups: Map<Int, Group> = Map(),

  // The rest save `data` from looking at every packet, so that it can be asked after each one.
  held_count: Int = 0,

  // All the groups before this one have at least as many packets as a full group has pieces.
  first_short_group: Int = 0,

  // The data's length, once the pieces that have it are held or can be worked out.
  size: u64? = none,

  // The fewest pieces that a packet of a last group has said there are.
  marked_end: Int? = none,

  // The pieces up to the end that the length gives, once no group there lacks too many packets.
  whole: Whole? = none,
}
  // Every entry has a packet, and no packet takes more than its room.
  claim every index, group in @groups { 0 <= index < 1 << 24 and group.fits(@settings.layout) }

  claim @held_count == held_below(@groups, @settings.layout, 1 << 24)
  claim 0 <= @first_short_group <= 1 << 24
  claim every index in 0..@first_short_group { is_full(@groups, index, @settings.layout) }
  claim not is_full(@groups, @first_short_group, @settings.layout)
  claim if @marked_end is some(end) { 1 <= end <= 1 << 32 }

  // The whole is never out of date.
  claim @whole?.piece_count == @settings.complete_end(@groups, @first_short_group, @size)
  claim if @whole is some(whole) {
    whole.layout == @settings.layout and whole.key == @settings.key and whole.is_from(@groups)
  }

// A packet that was taken. If it isn't new, it's a repeat.
pub data Receipt { number: Int, is_new: Bool }

// Why a packet was refused.
pub type BadPacket =
  | wrong_length(Size)  // It has this many symbols.
  | damaged             // Or it was made with another label, or other settings.
  | too_large(Int)      // Data of the Collector's `max_size` wouldn't reach this number.
  | conflict(Int)       // A different packet is held under this number.

BadPacket is Shown {
  fn text(self) -> Text {
    match self {
      :wrong_length(length) => "a packet can't have {length.with_noun("symbol", "symbols")}"
      :damaged => "the packet is damaged, or has another label or other settings"
      :too_large(number) => "packet {number} is of data that's too large for max_size"
      :conflict(number) => "packet {number} differs from the one that's held under that number"
    }
  }
}

// Why no data was returned.
pub type BadData =
  | mixed  // The packets fail the check of the whole, or most of them lie past the data's end.
  | too_large

BadData is Shown {
  fn text(self) -> Text {
    match self {
      :mixed => "the packets aren't all from the same data"
      :too_large => "the data is too large for max_size"
    }
  }
}

// The packets that are lacking from the groups that lack too many, except any that would be refused
// as too large. `may_be_more` says that it isn't known yet where the data ends, so the groups after
// the highest that has a packet are left out.
pub data Missing { ranges: List<NumberRange>, may_be_more: Bool }

// The packet numbers from `first` to `last`, including both.
pub data NumberRange { first: Int, last: Int }

pub spec fn Collector.holds(self, number: Int) -> Bool {
  span = @settings.layout.group_size + @settings.layout.spares
  number >= 0 and has_place(@groups, number / span, number % span)
}

spec fn has_place(groups: Map<Int, Group>, index: Int, place: Int) -> Bool {
  groups.get(index) is some(group) and group.members.any(member => member.place == place)
}

// Whether no group of data of this size lacks more packets than it has spares.
pub spec fn Collector.lacks_few(self, size: Size) -> Bool {
  shape = @settings.layout
  every group in 0..shape.groups_for(size) {
    @lacking(group * (shape.group_size + shape.spares), shape.pieces_in(size, group) + shape.spares)
      <= shape.spares
  }
}

// How many of some packets in a row it doesn't hold.
pub spec fn Collector.lacking(self, first: Int, count: Int) -> Int {
  range_list(0, count).count(at => not @holds(first + at))
}

// Whether this number is past all the packets of the largest data that it accepts.
pub spec fn Collector.is_too_high(self, number: Int) -> Bool {
  @max_size is some(largest) and number >= @settings.packets_for(largest)
}

// Whether most of the packets that it holds lie past the end of data of this size.
pub spec fn Collector.is_mostly_past(self, size: Size) -> Bool {
  within = held_below(@groups, @settings.layout, @settings.packets_for(size))
  held_below(@groups, @settings.layout, 1 << 24) - within > within
}

// How many of the numbers below a limit have a packet.
spec fn held_below(groups: Map<Int, Group>, shape: Layout, limit: Int) -> Int {
  span = shape.group_size + shape.spares
  range_list(0, limit).count(number => has_place(groups, number / span, number % span))
}

// Whether all that it has taken were packets of this data.
pub spec fn Collector.is_collecting(self, data: [u8]) -> Bool {
  opaque

  @settings.are_from(@groups, data)
    and @settings.is_size_of(@size, @groups, data)
    and if @marked_end is some(end) { end == @settings.layout.pieces_for(data.size) }
}

// `max_size` counts the bytes of data. Without one, it takes and holds up to 2^24 packets.
pub fn Collector.new(take settings: PacketSettings, max_size: MessageSize? = none) -> Collector {
  claim identical(result.settings, old settings) and result.max_size == max_size
  claim every number: Int { not result.holds(number) }
  claim every data: List<u8> {
    if result.settings.packets_for(data.size) <= 1 << 24 { result.is_collecting(data) }
  }

  claim never panics
  claim terminates

  Collector { settings, max_size }
}

// A refusal or a repeat changes nothing.
pub fn Collector.add(edit self, packet: [u8]) -> Receipt fails BadPacket {
  claim if fails or not result.is_new { identical(self, old self) }
  claim identical(@settings, old @settings) and @max_size == old @max_size
  claim if succeeds { result.is_new == not (old self).holds(result.number) }
  claim if fails :too_large(number) { @is_too_high(number) }
  claim every number: Int {
    @holds(number) == ((old self).holds(number) or (succeeds and number == result.number))
  }

  // A packet of the data that it's collecting is only refused if that data is too large.
  claim every data: List<u8> {
    every number: Int {
      if (old self).is_collecting(data) and @settings.is_packet(packet, data, number) {
        @is_collecting(data)
          and if succeeds {
            result.number == number
          } else {
            fails :too_large(_) and not is_within(data.size, @max_size)
          }
      }
    }
  }

  claim never panics
  claim terminates

  contents = @settings.read(packet)
  prove every data: List<u8> {
    every number: Int {
      if @settings.is_packet(packet, data, number) {
        contents.number == number and @settings.has_contents(data, contents)
      }
    }
  }

  Contents { number, last_size, piece } = take contents
  if number >= @number_limit() { fail :too_large(number) }
  (index, place) = @settings.layout.locate(number)
  member = Member { place, last_size, piece }
  if @groups.get(index) is some(group) and group.get(place) is some(held) {
    if held != member { fail :conflict(number) }
    return Receipt { number, is_new: false }
  }

  @keep(index, member)
  Receipt { number, is_new: true }
}

fn Collector.keep(edit self, index: Int, take member: Member) {
  spec shape = (old self).settings.layout
  spec kept = old member

  proved require 0 <= index < 1 << 24 and not has_place(@groups, index, member.place)
  proved require member.place < shape.span() and index * shape.span() + member.place < 1 << 24
  proved require member.piece.size == shape.room and member.last_size <= shape.group_size
  claim identical(@settings, old @settings) and @max_size == old @max_size
  claim every other: Int {
    every place in 0..256 {
      has_place(@groups, other, place)
        == (has_place(old @groups, other, place) or (other == index and place == kept.place))
    }
  } by {
    one_more_place(old @groups, @groups, index, kept, other)
  }

  claim every data: List<u8> {
    if (old self).is_collecting(data) and @settings.lot_of(data).has_member(index, kept) {
      @is_collecting(data)
    }
  }

  claim never panics
  claim terminates

  last_size = member.last_size
  is_stale = @whole is some(whole)
    and index < @settings.layout.group_count(whole.piece_count)
    and not whole.agrees_with(index, @groups[index], member)
  @groups.get_or_insert(index, Group()).add(member)
  @held_count += 1
  prove has_one_more(old @groups, @groups, index, kept)
  proof one_more_is_held(old @groups, @groups, shape, index, kept, 1 << 24)
  prove every data: List<u8> {
    if @settings.are_from(old @groups, data) and @settings.lot_of(data).has_member(index, kept) {
      @settings.are_from(@groups, data)
    }
  } by {
    one_more_is_from(@settings, old @groups, @groups, index, kept, data)
  }

  while is_full(@groups, @first_short_group, @settings.layout) {
    invariant 0 <= @first_short_group <= 1 << 24
    invariant every full in 0..@first_short_group { is_full(@groups, full, shape) }
    decreases (1 << 24) - @first_short_group

    @first_short_group += 1
  }

  first_piece = index * @settings.layout.group_size
  if first_piece < leb128.max_size { @size = @settings.find_size(@groups) }
  if last_size > 0 { @marked_end = earlier(@marked_end, first_piece + last_size) }

  end = @settings.complete_end(@groups, @first_short_group, @size)
  if @whole?.piece_count != end {
    @whole = end.map(count => Whole(@groups, @settings.layout, @settings.key, count))
  } else if is_stale and edit @whole is some(whole) {
    whole.rebuild(index, @groups[index])
  }
}

// Returns how many pieces data of this size has, if none of its groups lacks too many packets.
fn PacketSettings.complete_end(
  self,
  groups: Map<Int, Group>,
  first_short_group: Int,
  size: u64?,
) -> Int? {
  end = try @layout.piece_count(try size)
  if are_enough(groups, first_short_group, @layout, end) { end } else { none }
}

// Whether no group of data with this many pieces lacks more packets than it has spares.
fn are_enough(groups: Map<Int, Group>, first_short_group: Int, shape: Layout, end: Int) -> Bool {
  require 1 <= end <= 1 << 32

  last = shape.group_count(end) - 1
  last <= first_short_group
    and groups.get(last) is some(group)
    and group.has_enough(shape.size_of(last, end), shape.spares)
}

fn is_full(groups: Map<Int, Group>, index: Int, shape: Layout) -> Bool {
  groups.get(index) is some(group) and group.members.size >= shape.group_size
}

// How many packets the largest data that's accepted takes.
fn Collector.number_limit(self) -> Int {
  claim not @is_too_high(result - 1)
  claim every size: Size {
    if is_within(size, @max_size) { min(@settings.packets_for(size), 1 << 24) <= result }
  } by {
    more_data_takes_more(@settings.layout, size, @max_size else size)
  }

  largest = @max_size else return layout.max_packets
  @settings.packet_count(largest) catch _ { layout.max_packets }
}

// Returns the data, or none if some group lacks more packets than it has spares.
pub fn Collector.data(self) -> List<u8>? fails BadData {
  // What it returns is what the pieces hold, between its own length and its own check.
  claim if succeeds and result is some(data) {
    @end_by_size() is some(end)
      and @has_enough(end)
      and @whole is some(whole)
      and whole.piece_count == end
      and whole.is_from(@groups)
      and seal.wrapped(data, @settings.key).is_prefix_of(whole.bytes)
  }

  claim if succeeds and result is some(data) { is_within(data.size, @max_size) }

  // A few strays that make up a whole never win over the packets of longer data.
  claim if succeeds and result is some(data) { not @is_mostly_past(data.size) }

  // Data that's not too large comes back just when no group lacks too many of its packets.
  claim every data: List<u8> {
    if @is_collecting(data) {
      if succeeds {
        if @lacks_few(data.size) { result == some(data) } else { result is none }
      } else {
        fails :too_large and not is_within(data.size, @max_size)
      }
    }
  } by {
    lacking_is_counted(self, data)
    none_is_past(@settings, @groups, data, 1 << 24)
    if @whole is some(whole) { whole_is_the_data(@settings, @groups, whole, data) }
  }

  claim never panics
  claim terminates

  if @whole is some(whole) {
    Extent { start, end } = whole.find_data() else fail :mixed
    if @max_size is some(largest) and end - start > largest { fail :too_large }
    if @is_outnumbered(end - start) { fail :mixed }
    return whole.bytes[start..end]
  }

  // A length that's worked out from mixed packets can be anything, so don't wait for what it says.
  if @marked_end is some(end) and @has_enough(end) { fail :mixed }
  if (@size, @max_size) is (some(size), some(largest)) and size > largest { fail :too_large }
  none
}

// Whether it holds more packets past the end of data of this size than up to it. Short data fits in
// a few packets, so a few strays can pass the check of the whole.
fn Collector.is_outnumbered(self, size: Size) -> Bool {
  proved require @settings.packets_for(size) <= 1 << 24
  claim result == @is_mostly_past(size)
  claim never panics

  shape = @settings.layout
  end = shape.piece_count(u64(size)) else panic("the data isn't too long for packets")
  var within = 0
  for index in 0..shape.group_count(end) {
    invariant within
      == held_below(@groups, shape, min(index * shape.span(), shape.packet_count(end)))

    places = shape.size_of(index, end) + shape.spares
    proof held_in_group(@groups, shape, index, places)
    if @groups.get(index) is some(group) { within += group.count_before(places) }
  }

  @held_count - within > within
}

// The ranges are in order, and no two of them touch.
pub fn Collector.missing(self) -> Missing {
  // It never asks for a packet that `add` would refuse as too large.
  claim every range in result.ranges {
    every number in range.first..=range.last { not @is_too_high(number) }
  }

  claim never panics
  claim terminates

  shape = @settings.layout
  indexes = @groups.keys().sorted()
  known_end = @held_end() else earlier(@end_by_size(), @marked_end)
  end = known_end else ((indexes.last() else -1) + 1) * shape.group_size

  // A range is what lies between the packets that are held or aren't needed.
  limit = @number_limit()
  var ranges = List<NumberRange>(), next = 0
  for index in indexes {
    invariant every range in ranges { range.last < limit }

    if index >= shape.group_count(end) { break }
    group = @groups[index]
    first = index * shape.span()
    size = shape.size_of(index, end)
    if group.has_enough(size, shape.spares) {
      add_range(edit ranges, next, first, limit)
      next = first + size + shape.spares
    } else {
      for member in group.members {
        invariant every range in ranges { range.last < limit }

        if member.place >= size + shape.spares { break }
        add_range(edit ranges, next, first + member.place, limit)
        next = first + member.place + 1
      }
    }
  }

  add_range(edit ranges, next, shape.packet_count(end), limit)
  Missing { ranges, may_be_more: known_end is none }
}

// Adds the numbers from `first` that are below both `end` and `limit`.
fn add_range(edit ranges: List<NumberRange>, first: Int, end: Int, limit: Int) {
  stop = min(end, limit)
  if first < stop { ranges.push(NumberRange { first, last: stop - 1 }) }
}

// Of two ends that may be known, the one that comes first.
fn earlier(a: Int?, b: Int?) -> Int? {
  if (a, b) is (some(first), some(second)) { min(first, second) } else { a else b }
}

// How many pieces there are, according to the data's length.
fn Collector.end_by_size(self) -> Int? { @settings.layout.piece_count(try @size) }

// The same, if no piece of the length had to be rebuilt, so no stray spare can have garbled it.
fn Collector.held_end(self) -> Int? {
  shape = @settings.layout
  for at in 0..shape.length_pieces(try @size) {
    group = try @groups.get(at / shape.group_size)
    if group.get(u8(at % shape.group_size)) is none { return none }
  }

  @end_by_size()
}

fn Collector.has_enough(self, end: Int) -> Bool {
  require 1 <= end <= 1 << 32
  claim every data: List<u8> {
    if @settings.are_from(@groups, data) and end == @settings.layout.pieces_for(data.size) {
      result == @settings.all_have_enough(@groups, data)
    }
  } by {
    enough_is_found(self, data)
  }

  claim never panics
  claim terminates

  are_enough(@groups, @first_short_group, @settings.layout, end)
}

// Returns none if a piece of the length can't be had yet, or the length is malformed.
fn PacketSettings.find_size(self, groups: Map<Int, Group>) -> u64? {
  proved require every _, group in groups { group.fits(@layout) }
  claim every data: List<u8> {
    if @are_from(groups, data) { @is_size_of(result, groups, data) }
  }

  claim never panics

  var start = List<u8>()
  for at in 0..leb128.max_size {
    invariant every data: List<u8> {
      if @are_from(groups, data) {
        @are_first_pieces(start, data, at) and at <= start.size < leb128.encoding(data.size).size
      }
    }

    prove every data: List<u8> {
      if @are_from(groups, data) { @has_piece(data, at) }
    } by {
      length_has_piece(self, start, data, at)
    }

    group = try groups.get(at / @layout.group_size)
    next = group.piece(u8(at % @layout.group_size), @layout)
    prove every data: List<u8> {
      if @are_from(groups, data) {
        if next is some(piece) {
          piece == @lot_of(data).piece(at)
        } else {
          not @has_enough_in(groups, data, at / @layout.group_size)
        }
      }
    } by {
      group_is_from(self, groups, data, at / @layout.group_size)
    }

    piece = try next
    prove every data: List<u8> {
      if @are_from(groups, data) {
        @are_first_pieces(start + piece, data, at + 1)
          and starts_like(start + piece, leb128.encoding(data.size))
      }
    } by {
      next_piece_follows(self, start, data, at)
    }

    start.extend(piece)
    found = frame.read_size(start) catch _ { return none }
    if found is some((_, size)) { return size }
  }

  none
}
