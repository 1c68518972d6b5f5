// Splits data into packets that each travel alone, and that a Collector puts together again.
part of avoid

// How data is split into packets. Those who split it and collect it need the same settings.
pub type PacketSettings {
  pub readonly code: Code,
  pub readonly blocks_per_packet: Size,
  pub readonly prefix: List<u8>,
  pub readonly suffix: List<u8>,
  layout: Layout,
  key: u64,

  // The blocks carry on from the prefix, so no forbidden sequence can form where they meet.
  first_state: Size,

  // These do the same for the suffix, if there is one.
  bridges: Bridges?,
}
  claim @layout.room == @blocks_per_packet * @code.bits_per_block / 8 - 8
  claim @blocks_per_packet * @code.bits_per_block < 1 << 48
  claim @blocks_per_packet * @code.block_length() < 1 << 48
  claim @prefix.size + @blocks_length() + @bridge_length() + @suffix.size < 1 << 48
  claim @code.blocks.is_at(@code.rules(), @prefix, @first_state)
  claim @code.has_bridges(@bridges, @prefix, @blocks_length(), @suffix)

// How many symbols every packet has, with its prefix, its bridge and its suffix.
pub fn PacketSettings.packet_length(self) -> Size {
  claim never panics

  @prefix.size + @blocks_length() + @bridge_length() + @suffix.size
}

// How many symbols a packet's blocks have.
fn PacketSettings.blocks_length(self) -> Int { @blocks_per_packet * @code.blocks.length }

fn PacketSettings.bridge_length(self) -> Size { @bridges?.length() else 0 }

// How many packets this many bytes of data take, with the spares.
pub spec fn PacketSettings.packets_for(self, size: Int) -> Int { @layout.packets_for(max(size, 0)) }

// Why no settings were made.
pub type BadSettings =
  | no_room
  | packet_too_long
  | bad_group_size(Int)
  | negative_spares(Int)
  | group_too_large
  | bad_prefix
  | bad_suffix
  | no_bridge

BadSettings is Shown {
  fn text(self) -> Text {
    match self {
      :no_room =>
        "a packet's blocks have to carry more than the {overhead} bytes that it uses itself"
      :packet_too_long => "a packet can't have 2^48 symbols or bits"
      :bad_group_size(size) => "a group can't have {size} packets"
      :negative_spares(spares) => "a group can't have {spares} spares"
      :group_too_large => "a group and its spares can't be more than {layout.max_group} packets"
      :bad_prefix =>
        "the prefix has a symbol outside the alphabet or a forbidden sequence, or is a dead end"
      :bad_suffix => "the suffix has a symbol outside the alphabet or a forbidden sequence"
      :no_bridge => "some packets couldn't reach the suffix without a forbidden sequence"
    }
  }
}

// The data needs more than 2^24 packets.
pub data TooManyPackets {}

TooManyPackets is Shown {
  fn text(self) -> Text {
    "the data needs more than {layout.max_packets.with_commas()} packets"
  }
}

// Each group of `group_size` packets is followed by `spares` more, and may lose that many. Give
// each lot of data its own `label`, and a Collector refuses the packets of the others. Every packet
// begins with `prefix` and ends with `suffix`. It may need a few more symbols before the suffix to
// stay free of forbidden sequences, which `packet_length` counts.
pub fn PacketSettings.new(
  take code: Code,
  blocks_per_packet: Int,
  group_size: Int,
  spares: Int,
  label: [u8] = [],
  prefix: [u8] = [],
  suffix: [u8] = [],
) -> PacketSettings fails BadSettings {
  spec room = blocks_per_packet * (old code).bits_per_block / 8 - 8
  spec gap = blocks_per_packet * (old code).block_length()
  spec longest = max(blocks_per_packet * (old code).bits_per_block, gap)
  spec numbers_fit =
    room >= 1 and longest < 1 << 48 and group_size >= 1 and 0 <= spares <= 255 - group_size
  spec rules = (old code).rules()
  spec unbridged = prefix.size + gap + suffix.size

  claim succeeds
    == (numbers_fit and rules.allows(prefix) and rules.is_clean(suffix) and any length: Size {
      rules.always_bridges(prefix, gap, length, suffix) and unbridged + length < 1 << 48
    })

  // No packet has a symbol more than it needs.
  claim if succeeds {
    rules.is_bridge_length(prefix, gap, result.packet_length() - unbridged, suffix)
  }

  claim if succeeds and suffix.is_empty() { result.packet_length() == unbridged }
  claim if succeeds {
    identical(result.code, old code)
      and result.blocks_per_packet == blocks_per_packet
      and result.prefix == prefix
      and result.suffix == suffix
      and result.layout.group_size == group_size
      and result.layout.spares == spares
  }

  claim never panics
  claim terminates

  bits = i128(blocks_per_packet) * code.bits_per_block
  symbols = i128(blocks_per_packet) * code.blocks.length
  if bits / 8 <= overhead { fail :no_room }
  if max(bits, symbols) >= Size.max_items() { fail :packet_too_long }
  if group_size < 1 { fail :bad_group_size(group_size) }
  if spares < 0 { fail :negative_spares(spares) }
  if spares > layout.max_group - group_size { fail :group_too_large }

  proof machine.reads_just_allowed(code.blocks.machine, rules, prefix)
  first_state =
    machine.follow(code.blocks.machine.moves, machine.start, prefix) else fail :bad_prefix
  bridges = code.bridges_to(suffix, prefix, Int(symbols))
  if prefix.size + symbols + (bridges?.length() else 0) + suffix.size >= Size.max_items() {
    fail :packet_too_long
  }

  shape = Layout { room: Int(bits / 8) - overhead, group_size, spares }
  key = seal.key_of(label, shape)
  PacketSettings {
    code,
    blocks_per_packet,
    prefix,
    suffix,
    layout: shape,
    key,
    first_state,
    bridges,
  }
}

// Returns none if there's no suffix, which saves building a matcher and running it on each packet.
fn Code.bridges_to(self, suffix: [u8], prefix: [u8], gap: Size) -> Bridges? fails BadSettings {
  proved require @rules().allows(prefix)
  claim if succeeds {
    @is_clean(suffix) and @has_bridges(result, prefix, gap, suffix)
  } else {
    not @is_clean(suffix)
      or every length in 0..1 << 48 { not @rules().always_bridges(prefix, gap, length, suffix) }
  }

  if suffix.is_empty() { return none }
  Bridges(@alphabet, @forbidden, prefix, gap, suffix) catch reason {
    match reason {
      :unclean_suffix => fail :bad_suffix
      :no_common_length => fail :no_bridge
    }
  }
}

// How many packets `split` returns for this many bytes of data, with the spares.
pub fn PacketSettings.packet_count(self, size: MessageSize) -> Int fails TooManyPackets {
  claim if @packets_for(size) > 1 << 24 { fails } else { succeeds and result == @packets_for(size) }
  claim never panics
  claim terminates

  pieces = @layout.piece_count(u64(size)) else fail TooManyPackets {}
  @layout.packet_count(pieces)
}

// Returns the packets, in the order of their numbers. Each starts afresh, so two that are joined
// could form a forbidden sequence where they meet.
pub fn PacketSettings.split(self, data: [u8]) -> List<List<u8>> fails TooManyPackets {
  claim fails == (@packets_for(data.size) > 1 << 24)
  claim if succeeds { result.size == @packets_for(data.size) }
  claim if succeeds {
    every number, packet in result { @is_packet(packet, data, number) }
  }

  claim if succeeds {
    every packet in result { @code.is_clean(packet) and packet.size == @packet_length() }
  }

  claim if succeeds {
    every packet in result { packet.starts_with(@prefix) and packet.ends_with(@suffix) }
  }

  claim never panics
  claim terminates

  piece_count = @layout.piece_count(u64(data.size)) else fail TooManyPackets {}
  var whole = seal.wrap(data, @key)
  whole.grow_to(piece_count * @layout.room, 0)
  prove whole == @lot_of(data).whole()

  var packets = List<List<u8>>()
  for group in 0..@layout.group_count(piece_count) {
    invariant packets.size == min(group * @layout.span(), @layout.packet_count(piece_count))
    invariant @are_first_packets(packets, data)

    pieces = @layout.cut_group(whole, piece_count, group)
    last_size = if group == @layout.group_count(piece_count) - 1 { u8(pieces.size) } else { 0 }
    prove pieces == @lot_of(data).pieces_of(group)
    rows = erasure.with_spares(pieces, @layout.spares, @layout.room)
    for place, piece in take rows {
      invariant packets.size == group * @layout.span() + place
      invariant @are_first_packets(packets, data)

      contents = Contents { number: packets.size, last_size, piece }
      proof number_is_located(group, @layout.span(), place)
      prove @has_contents(data, contents)
      packet = @write(contents)
      prove @is_packet(packet, data, packets.size)
      packets.push(packet)
    }
  }

  packets
}

fn PacketSettings.write(self, contents: Contents) -> List<u8> {
  claim @code.is_clean(result) and result.starts_with(@prefix) and result.ends_with(@suffix)
  claim result.size == @packet_length() and @carries(result, contents)
  claim never panics

  bytes = seal.close(contents, @key, @odd_bits())
  var packet = List<u8>()
  packet.reserve(@packet_length())
  packet.extend(@prefix)
  @code.write_blocks(edit packet, @first_state, bytes, @blocks_per_packet)
  proof machine.reads_just_allowed(@code.blocks.machine, @code.rules(), packet)
  packet.append(@tail_after(packet))
  packet
}

// Returns the bridge and the suffix that follow a packet's prefix and blocks.
fn PacketSettings.tail_after(self, head: [u8]) -> List<u8> {
  proved require @code.rules().is_head(head, @prefix, @blocks_length())
  claim result == @code.rules().bridge(head, @bridge_length(), @suffix) + @suffix
  claim @code.is_clean(head + result)
  claim never panics

  if @bridges is some(bridges) { bridges.after(head) + @suffix } else { [] }
}

// Whether these contents have a piece, and a place in the group that they describe.
spec fn PacketSettings.could_write(self, contents: Contents) -> Bool {
  size = @layout.declared_size(contents.last_size)
  contents.piece.size == @layout.room
    and size <= @layout.group_size
    and contents.number % @layout.span() < size + @layout.spares
}

fn PacketSettings.read(self, packet: [u8]) -> Contents fails BadPacket {
  claim every contents: Contents {
    if @carries(packet, contents) and @could_write(contents) { succeeds and result == contents }
  }

  claim if succeeds {
    result.piece.size == @layout.room and result.last_size <= @layout.group_size
  }

  claim never panics

  if packet.size != @packet_length() { fail :wrong_length(packet.size) }
  head = packet[..@prefix.size + @blocks_length()]
  bytes = @code.read_blocks(@prefix, @first_state, head, @blocks_per_packet) else fail :damaged
  proof machine.reads_just_allowed(@code.blocks.machine, @code.rules(), head)
  if packet[head.size..] != @tail_after(head) { fail :damaged }
  contents = seal.open(bytes, @key, @odd_bits()) else fail :damaged

  // A packet can pass its check by chance or by design, and still say what `split` never would.
  (_, place) = @layout.locate(contents.number)
  size = @layout.declared_size(contents.last_size)
  if size > @layout.group_size or place >= size + @layout.spares { fail :damaged }
  contents
}

// How many bits a packet's blocks carry beyond their whole bytes.
fn PacketSettings.odd_bits(self) -> Int { @blocks_per_packet * @code.bits_per_block % 8 }

// Appends this many blocks to a prefix. They carry the first bits of these bytes.
fn Code.write_blocks(self, edit symbols: List<u8>, first_state: Size, bytes: [u8], count: Size) {
  spec prefix = old symbols

  proved require @blocks.is_at(@rules(), prefix, first_state) and count * @bits_per_block < 1 << 48
  claim symbols == @first_blocks(prefix, bytes, count)
  claim @blocks.machine.state_after(machine.start, symbols) is not none
  claim never panics

  var number = List<u64>(), state = first_state
  for block in 0..count {
    // What's written so far is the format's prefix and first blocks.
    invariant symbols == @first_blocks(prefix, bytes, block)
      and state < @blocks.machine.state_count()

    first_bit = block * @bits_per_block
    state = @write_bits(state, bytes, first_bit, proof_only([]), edit symbols, edit number)
  }
}

// Returns the bits that this many blocks carry, or none if `write_blocks` couldn't have given them.
fn Code.read_blocks(
  self,
  prefix: [u8],
  first_state: Size,
  symbols: [u8],
  count: Size,
) -> List<u8>? {
  proved require @blocks.is_at(@rules(), prefix, first_state)
  proved require symbols.size == prefix.size + count * @blocks.length
  claim if result is some(bytes) {
    bytes.size == count * @bits_per_block / 8 + 1
      and prefix.is_prefix_of(symbols)
      and @blocks.machine.state_after(machine.start, symbols) is not none
  }

  claim every bytes: List<u8> {
    if symbols == @first_blocks(prefix, bytes, count)
        and frame.has_bits(bytes, count * @bits_per_block) {
      result == some(bytes)
    }
  }

  claim never panics

  if not symbols.starts_with(prefix) { return none }
  var assembly = frame.Assembly(), number = List<u64>(), state = first_state
  for block in 0..count {
    invariant assembly.bit_count() == block * @bits_per_block
      and state < @blocks.machine.state_count()
    invariant @blocks.machine.state_after(
      machine.start,
      symbols[..prefix.size + block * @blocks.length],
    ) == Int(state)
    invariant every bytes: List<u8> {
      if symbols == @first_blocks(prefix, bytes, count) { assembly.begins(bytes) }
    }

    start = prefix.size + block * @blocks.length
    spec next = symbols[start..start + @blocks.length]
    prove every bytes: List<u8> {
      if symbols == @first_blocks(prefix, bytes, count) {
        @has_number(state, next, bytes, block * @bits_per_block)
      }
    } by {
      block_has_number(self, prefix, bytes, count, block, state)
    }

    proof machine.walks_join(@blocks.machine, machine.start, symbols[..start], next)
    state = @read_bits(state, symbols[start..start + @blocks.length], start, edit number) catch _ {
      return none
    }

    assembly.append(number, @bits_per_block)
  }

  assembly.into_bytes()
}
