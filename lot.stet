// The pieces that the format in README.md gives for one lot of data. This is only for claims.

import ./group { Member }
import ./layout { Layout }
import ./seal

// Some data, and the settings that decide its pieces.
pub spec data Lot { data: List<u8>, layout: Layout, key: u64 }

// What's cut into pieces, with the zeros that fill up the last.
pub spec fn Lot.whole(self) -> [u8] {
  claim result.size == @layout.pieces_for(@data.size) * @layout.room

  wrapped = seal.wrapped(@data, @key)
  wrapped + repeated_byte(0, @layout.pieces_for(@data.size) * @layout.room - wrapped.size)
}

pub spec fn Lot.piece(self, index: Int) -> [u8] {
  opaque

  claim result.size == @layout.room

  if not (0 <= index < @layout.pieces_for(@data.size)) { return repeated_byte(0, @layout.room) }
  @whole()[index * @layout.room..(index + 1) * @layout.room]
}

// The pieces of one group, without its spares.
pub spec fn Lot.pieces_of(self, group: Int) -> [List<u8>] {
  opaque

  claim result.size == max(@layout.pieces_in(@data.size, group), 0)
  claim every at, piece in result { piece == @piece(group * @layout.group_size + at) }

  range_list(0, max(@layout.pieces_in(@data.size, group), 0))
    .map(at => @piece(group * @layout.group_size + at))
}

// Whether one of its packets, in this group, says just this.
pub spec fn Lot.has_member(self, group: Int, member: Member) -> Bool {
  size = @layout.pieces_in(@data.size, group)
  0 <= group < @layout.groups_for(@data.size)
    and member.place < size + @layout.spares
    and member.last_size == (if group == @layout.groups_for(@data.size) - 1 { size } else { 0 })
    and member.is_made_from(@pieces_of(group), @layout.room)
}
