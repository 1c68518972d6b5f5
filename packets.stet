// Splits data into packets that each travel alone, and that a Collector puts together again.
part of avoid

// How data is split into packets. Those who split it and collect it need the same settings.
pub type PacketSettings {
  pub readonly code: Code,
  pub readonly blocks_per_packet: Size,
  layout: Layout,
}

// Why no settings were made.
pub type BadSettings =
  | no_room
  | packet_too_long
  | bad_group_size(Int)
  | negative_spares(Int)
  | group_too_large

BadSettings is Shown {
  fn text(self) -> Text {
    match self {
      :no_room =>
        "a packet's blocks have to carry more than the {overhead} bytes that it uses itself"
      :packet_too_long => "a packet can't have 2^48 symbols or bits"
      :bad_group_size(size) => "a group can't have {size} packets"
      :negative_spares(spares) => "a group can't have {spares} spares"
      :group_too_large => "a group and its spares can't be more than {layout.max_group} packets"
    }
  }
}

// The data needs more than 2^24 packets.
pub data TooManyPackets {}

TooManyPackets is Shown {
  fn text(self) -> Text {
    "the data needs more than {layout.max_packets.with_commas()} packets"
  }
}

// The bytes that a packet uses itself.
const overhead = 8

// Each group of `group_size` packets is followed by `spares` more, and may lose that many.
pub fn PacketSettings.new(
  take code: Code,
  blocks_per_packet: Int,
  group_size: Int,
  spares: Int,
) -> PacketSettings fails BadSettings {
  bits = i128(blocks_per_packet) * code.bits_per_block
  symbols = i128(blocks_per_packet) * code.blocks.length
  if bits / 8 <= overhead { fail :no_room }
  if max(bits, symbols) >= Size.max_items() { fail :packet_too_long }
  if group_size < 1 { fail :bad_group_size(group_size) }
  if spares < 0 { fail :negative_spares(spares) }
  if spares > layout.max_group - group_size { fail :group_too_large }

  room = Int(bits / 8) - overhead
  PacketSettings { code, blocks_per_packet, layout: Layout { room, group_size, spares } }
}

// How many packets `split` returns for this many bytes of data, with the spares.
pub fn PacketSettings.packet_count(self, size: MessageSize) -> Int fails TooManyPackets {
  pieces = @layout.piece_count(u64(size)) else fail TooManyPackets {}
  @layout.packet_count(pieces)
}
