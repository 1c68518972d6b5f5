// Puts data together again from the packets that survive.
part of avoid

// Takes packets one at a time, in any order.
pub type Collector {
  pub readonly settings: PacketSettings,

  // Only a group with a packet has an entry, so a high number takes no more memory than a low one.
  groups: Map<Int, Group> = Map(),
}

// A packet that was taken. If it isn't new, it's a repeat.
pub data Receipt { number: Int, is_new: Bool }

// Why a packet was refused.
pub type BadPacket =
  | wrong_length(Size)  // It has this many symbols.
  | damaged             // Or it was made with another label, or other settings.
  | conflict(Int)       // A different packet is held under this number.

BadPacket is Shown {
  fn text(self) -> Text {
    match self {
      :wrong_length(length) => "a packet can't have {length.with_noun("symbol", "symbols")}"
      :damaged => "the packet is damaged, or has another label or other settings"
      :conflict(number) => "packet {number} differs from the one that's held under that number"
    }
  }
}

pub fn Collector.new(take settings: PacketSettings) -> Collector { Collector { settings } }

// A refusal or a repeat changes nothing.
pub fn Collector.add(edit self, packet: [u8]) -> Receipt fails BadPacket {
  Contents { number, last_size, piece } = take @settings.read(packet)
  (index, place) = @settings.layout.locate(number)
  member = Member { place, last_size, piece }
  if @groups.get(index) is some(group) and group.get(place) is some(held) {
    if held != member { fail :conflict(number) }
    return Receipt { number, is_new: false }
  }

  @groups.get_or_insert(index, Group()).add(member)
  Receipt { number, is_new: true }
}
