// Puts data together again from the packets that survive.
part of avoid

// Takes packets one at a time, in any order.
pub type Collector {
  pub readonly settings: PacketSettings,
  pub readonly max_size: MessageSize?,
  held: Held,
  ends: Ends = Ends(),

  // The pieces up to `ends.for_data`. Keeping them lets `data` be asked after each packet.
  whole: Whole? = none,
}
  claim @held.layout == @settings.layout

  // The whole is never out of date.
  claim @whole?.piece_count == @ends.for_data(@held)
  claim if @whole is some(whole) {
    whole.layout == @settings.layout and whole.key == @settings.key and whole.is_from(@held.groups)
  }

// A packet that was taken. If it isn't new, it's a repeat.
pub data Receipt { number: Int, is_new: Bool }

// Why a packet was refused.
pub type BadPacket =
  | wrong_length(Size)  // It has this many symbols.
  | damaged             // Or it was made with another label, or other settings.
  | too_large(Int)      // Data of the Collector's `max_size` wouldn't reach this number.
  | conflict(Int)       // A different packet is held under this number.

BadPacket is Shown {
  fn text(self) -> Text {
    match self {
      :wrong_length(length) => "a packet can't have {length.with_noun("symbol", "symbols")}"
      :damaged => "the packet is damaged, or has another label or other settings"
      :too_large(number) => "packet {number} is of data that's too large for max_size"
      :conflict(number) => "packet {number} differs from the one that's held under that number"
    }
  }
}

// Why no data was returned.
pub type BadData =
  | mixed  // The packets fail the check of the whole, or most of them lie past the data's end.
  | too_large

BadData is Shown {
  fn text(self) -> Text {
    match self {
      :mixed => "the packets aren't all from the same data"
      :too_large => "the data is too large for max_size"
    }
  }
}

pub spec fn Collector.holds(self, number: Int) -> Bool {
  span = @settings.layout.group_size + @settings.layout.spares
  number >= 0 and has_place(@held.groups, number / span, number % span)
}

// Whether no group of data of this size lacks more packets than it has spares.
pub spec fn Collector.lacks_few(self, size: Size) -> Bool {
  shape = @settings.layout
  every group in 0..shape.groups_for(size) {
    @lacking(group * (shape.group_size + shape.spares), shape.pieces_in(size, group) + shape.spares)
      <= shape.spares
  }
}

// How many of some packets in a row it doesn't hold.
pub spec fn Collector.lacking(self, first: Int, count: Int) -> Int {
  range_list(0, count).count(at => not @holds(first + at))
}

// Whether this number is past all the packets of the largest data that it accepts.
pub spec fn Collector.is_too_high(self, number: Int) -> Bool {
  @max_size is some(largest) and number >= @settings.packets_for(largest)
}

// Whether most of the packets that it holds lie past the end of data of this size.
pub spec fn Collector.is_mostly_past(self, size: Size) -> Bool { @held.is_mostly_past(size) }

// Whether all that it has taken were packets of this data.
pub spec fn Collector.is_collecting(self, data: [u8]) -> Bool {
  opaque

  @held.is_from(@settings.lot_of(data)) and @ends.are_of(@settings.lot_of(data), @held)
}

// `max_size` counts the bytes of data. Without one, it takes and holds up to 2^24 packets.
pub fn Collector.new(take settings: PacketSettings, max_size: MessageSize? = none) -> Collector {
  claim identical(result.settings, old settings) and result.max_size == max_size
  claim every number: Int { not result.holds(number) }
  claim every data: List<u8> {
    if result.settings.packets_for(data.size) <= 1 << 24 { result.is_collecting(data) }
  }

  claim never panics
  claim terminates

  Collector { held: Held(settings.layout), settings, max_size }
}

// A refusal or a repeat changes nothing.
pub fn Collector.add(edit self, packet: [u8]) -> Receipt fails BadPacket {
  claim if fails or not result.is_new { identical(self, old self) }
  claim identical(@settings, old @settings) and @max_size == old @max_size
  claim if succeeds { result.is_new == not (old self).holds(result.number) }
  claim if fails :too_large(number) { @is_too_high(number) }
  claim every number: Int {
    @holds(number) == ((old self).holds(number) or (succeeds and number == result.number))
  }

  // A packet of the data that it's collecting is only refused if that data is too large.
  claim every data: List<u8> {
    every number: Int {
      if (old self).is_collecting(data) and @settings.is_packet(packet, data, number) {
        @is_collecting(data)
          and if succeeds {
            result.number == number
          } else {
            fails :too_large(_) and not is_within(data.size, @max_size)
          }
      }
    }
  }

  claim never panics
  claim terminates

  contents = @settings.read(packet)
  prove every data: List<u8> {
    every number: Int {
      if @settings.is_packet(packet, data, number) {
        contents.number == number and @settings.has_contents(data, contents)
      }
    }
  }

  Contents { number, last_size, piece } = take contents
  if number >= @number_limit() { fail :too_large(number) }
  (index, place) = @settings.layout.locate(number)
  member = Member { place, last_size, piece }
  if @held.get(index, place) is some(known) {
    // Packets of one lot never conflict.
    prove every data: List<u8> {
      if @is_collecting(data) and @settings.is_packet(packet, data, number) { known == member }
    } by {
      place_has_one_member(@settings.lot_of(data), index, known, member)
    }

    if known != member { fail :conflict(number) }
    return Receipt { number, is_new: false }
  }

  @keep(index, member)
  Receipt { number, is_new: true }
}

// Stores a new packet, and passes it on to what's worked out from the packets.
fn Collector.keep(edit self, index: Int, take member: Member) {
  spec shape = (old self).settings.layout
  spec kept = old member

  proved require 0 <= index < 1 << 24 and not has_place(@held.groups, index, member.place)
  proved require member.place < shape.span() and index * shape.span() + member.place < 1 << 24
  proved require member.piece.size == shape.room and member.last_size <= shape.group_size
  claim identical(@settings, old @settings) and @max_size == old @max_size
  claim every other: Int {
    every place in 0..256 {
      has_place(@held.groups, other, place)
        == (has_place(old @held.groups, other, place) or (other == index and place == kept.place))
    }
  }

  claim every data: List<u8> {
    if (old self).is_collecting(data) and @settings.lot_of(data).has_member(index, kept) {
      @is_collecting(data)
    }
  }

  claim never panics
  claim terminates

  last_size = member.last_size
  stale = @whole?.group_changed_by(@held, index, member)
  @held.add(index, member)
  @ends.update(@held, index, last_size)
  refresh(edit @whole, @held, @settings.key, @ends.for_data(@held), stale)
}

// How many packets the largest data that's accepted takes.
fn Collector.number_limit(self) -> Int {
  claim not @is_too_high(result - 1)
  claim every size: Size {
    if is_within(size, @max_size) { min(@settings.packets_for(size), 1 << 24) <= result }
  } by {
    more_data_takes_more(@settings.layout, size, @max_size else size)
  }

  largest = @max_size else return layout.max_packets
  @settings.packet_count(largest) catch _ { layout.max_packets }
}

// Returns the data, or none if some group lacks more packets than it has spares.
pub fn Collector.data(self) -> List<u8>? fails BadData {
  // What it returns is what the pieces hold, between its own length and its own check.
  claim if succeeds and result is some(data) {
    @ends.by_length(@settings.layout) is some(end)
      and @held.has_enough(end)
      and @whole is some(whole)
      and whole.piece_count == end
      and whole.is_from(@held.groups)
      and seal.wrapped(data, @settings.key).is_prefix_of(whole.bytes)
  }

  claim if succeeds and result is some(data) { is_within(data.size, @max_size) }

  // A few strays that make up a whole never win over the packets of longer data.
  claim if succeeds and result is some(data) { not @is_mostly_past(data.size) }

  // Data that's not too large comes back just when no group lacks too many of its packets.
  claim every data: List<u8> {
    if @is_collecting(data) {
      if succeeds {
        if @lacks_few(data.size) { result == some(data) } else { result is none }
      } else {
        fails :too_large and not is_within(data.size, @max_size)
      }
    }
  } by {
    lacking_is_counted(self, data)
    none_is_past(@held, @settings.lot_of(data), 1 << 24)
    if @whole is some(whole) { whole_is_the_data(@held, whole, @settings.lot_of(data)) }
  }

  claim never panics
  claim terminates

  if @whole is some(whole) {
    found = whole.data() else fail :mixed
    if @max_size is some(largest) and found.size > largest { fail :too_large }

    // These save a long search.
    prove @settings.layout.packet_count(whole.piece_count) <= 1 << 24
    proof fewer_pieces_take_fewer(@settings.layout, found.size, whole.piece_count)
    if @held.outnumbers(found.size) { fail :mixed }
    return found
  }

  // A length that's worked out from mixed packets can be anything, so don't wait for what it says.
  if @ends.is_mark_reached(@held) { fail :mixed }
  if (@ends.size, @max_size) is (some(size), some(largest)) and size > largest { fail :too_large }
  none
}
