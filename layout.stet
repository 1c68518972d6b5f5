// How many packets some data takes. Its length, the data and the check of the whole are cut into
// pieces, one for each packet that isn't a spare.

import leb128

// A packet's number has three bytes.
pub const max_packets = 1 << 24

// The most packets in a group, with its spares.
pub const max_group = 255

pub const check_size = 4

// `room` is the bytes in a piece, and `group_size` is the pieces in every group but the last.
pub data Layout { room: Int, group_size: Int, spares: Int }
  where 1 <= room < 1 << 48, 1 <= group_size <= max_group, 0 <= spares <= max_group - group_size

// The fewest pieces that hold data of this size, with its length and its check.
pub spec fn Layout.pieces_for(self, size: Int) -> Int {
  require size >= 0

  (leb128.encoding(size).size + size + 4).ceil_div(@room)
}

pub spec fn Layout.groups_for(self, size: Int) -> Int {
  require size >= 0

  @pieces_for(size).ceil_div(@group_size)
}

// How many of those pieces are in one group.
pub spec fn Layout.pieces_in(self, size: Int, group: Int) -> Int {
  require size >= 0

  min(@pieces_for(size) - group * @group_size, @group_size)
}

// How many packets those take, with their spares.
pub spec fn Layout.packets_for(self, size: Int) -> Int {
  require size >= 0

  @pieces_for(size) + @groups_for(size) * @spares
}

// Returns none if data of this size needs too many packets.
pub fn Layout.piece_count(self, size: u64) -> Int? {
  claim (result is none) == (@packets_for(size) > 1 << 24)
  claim if result is some(pieces) { pieces == @pieces_for(size) and 1 <= pieces <= max_packets }
  claim never panics

  pieces = (i128(length_size(size)) + size + check_size + @room - 1) / @room
  if pieces > max_packets or @packet_count(Int(pieces)) > max_packets { return none }
  Int(pieces)
}

// How many pieces have part of the length of data of this size.
pub fn Layout.length_pieces(self, size: u64) -> Int { length_size(size).ceil_div(@room) }

// How many packets these pieces take, with their spares.
pub fn Layout.packet_count(self, pieces: Int) -> Int { pieces + @group_count(pieces) * @spares }

pub fn Layout.group_count(self, pieces: Int) -> Int { pieces.ceil_div(@group_size) }

// How many of these pieces are in a group.
pub fn Layout.size_of(self, group: Int, pieces: Int) -> Int {
  min(pieces - group * @group_size, @group_size)
}

// How many pieces a group has, according to one of its packets.
pub fn Layout.declared_size(self, last_size: u8) -> Int {
  if last_size == 0 { @group_size } else { last_size }
}

pub fn Layout.piece(self, whole: [u8], index: Int) -> [u8] {
  whole[index * @room..(index + 1) * @room]
}

// Returns one group's pieces, of a whole that has `piece_count` in all.
pub fn Layout.cut_group(self, whole: [u8], piece_count: Int, group: Int) -> List<List<u8>> {
  List.filled_by(@size_of(group, piece_count), at => copy @piece(whole, group * @group_size + at))
}

// Returns the group that has the packet with this number, and the packet's place in it.
pub fn Layout.locate(self, number: Int) -> (Int, u8) { (number / @span(), u8(number % @span())) }

// How many packets a full group has, with its spares.
pub fn Layout.span(self) -> Int { @group_size + @spares }

// How many bytes a size takes as a varint.
fn length_size(size: u64) -> Int {
  claim result == leb128.encoding(size).size

  max(size.bit_width(), 1).ceil_div(7)
}
