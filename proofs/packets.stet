// Why a packet is read as it was written.
part of avoid

// Whether the machine reads this block as the number that the bytes have at `first_bit`.
spec fn Code.has_number(self, state: Int, block: [u8], bytes: [u8], first_bit: Int) -> Bool {
  number = @blocks.number_of(state, block)
  @blocks.machine.state_after(state, block) is not none
    and number == low_bits.number_at(bytes, first_bit, @bits_per_block)
    and number < big.power(2, @bits_per_block)
}

proof fn block_has_number(
  code: Code,
  prefix: [u8],
  bytes: [u8],
  count: Int,
  block: Int,
  state: Int,
) {
  spec symbols = code.first_blocks(prefix, bytes, count)
  spec start = prefix.size + block * code.blocks.length

  require 0 <= block < count, start + code.blocks.length <= symbols.size
  require code.blocks.is_at(code.rules(), symbols[..start], state)

  claim code.has_number(
    state,
    symbols[start..start + code.blocks.length],
    bytes,
    block * code.bits_per_block,
  )

  spec number = low_bits.number_at(bytes, block * code.bits_per_block, code.bits_per_block)
  number_fits(bytes, block * code.bits_per_block, code.bits_per_block)
  number_of_block(code.blocks, code.rules(), symbols[..start], state, number)
}

spec fn Code.has_bridges(self, found: Bridges?, prefix: [u8], gap: Int, suffix: [u8]) -> Bool {
  @rules().is_bridge_length(prefix, gap, found?.length() else 0, suffix)
    and if found is some(table) {
      identical(table.rules, @rules()) and table.suffix == suffix and not suffix.is_empty()
    } else {
      suffix.is_empty()
    }
}

spec fn PacketSettings.are_first_packets(self, packets: [List<u8>], data: [u8]) -> Bool {
  every number, packet in packets {
    @is_packet(packet, data, number)
      and @code.is_clean(packet)
      and packet.size == @packet_length()
      and packet.starts_with(@prefix)
      and packet.ends_with(@suffix)
  }
}
