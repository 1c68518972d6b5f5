// The packets that a Collector holds of one group.

import ./erasure
import ./layout { Layout }

// A packet's contents, with its place in the group instead of its number.
pub data Member { place: u8, last_size: u8, piece: List<u8> }

// Whether it has the piece for its place, in a group that has these pieces besides its spares.
pub spec fn Member.is_made_from(self, pieces: [List<u8>], room: Int) -> Bool {
  @piece.size == room and erasure.is_row(@piece, @place, erasure.first_places(pieces.size), pieces)
}

// The members are in the order of their places, so the spares come last.
pub type Group { pub readonly members: List<Member> = [] }
  claim every i in 0..@members.size {
    every j in 0..i { @members[j].place < @members[i].place }
  }

// Whether it has a packet, and each of its packets has a piece and a size that this layout allows.
pub spec fn Group.fits(self, layout: Layout) -> Bool {
  @members.size > 0 and every member in @members {
    member.piece.size == layout.room and member.last_size <= layout.group_size
  }
}

pub fn Group.new() -> Group { Group {} }

pub fn Group.get(self, place: u8) -> read Member? {
  @members.first_where(member => member.place == place)
}

pub fn Group.add(edit self, take member: Member) {
  proved require @get(member.place) is none
  claim @members.size == old @members.size + 1
  claim every other: Member {
    @members.has(other) == (other == old member or (old @members).has(other))
  }

  at = @members.find_where(other => other.place > member.place) else @members.size
  @members.insert(at, member)
}

// Whether a group with this many pieces lacks no more packets than it has spares.
pub fn Group.has_enough(self, size: Int, spares: Int) -> Bool {
  require 1 <= size <= layout.max_group, 0 <= spares <= layout.max_group

  size <= @members.size and @members[size - 1].place < size + spares
}

// Returns the first `count` pieces of a group that has enough packets for its size.
pub fn Group.pieces(self, count: Int, size: Int, room: Size) -> List<List<u8>> {
  require 0 <= count <= 256, 0 <= size <= @members.size
  proved require every member in @members { member.piece.size == room }
  claim result.size == count
  claim never panics

  used = @members[..size]
  places = used.map(member => member.place)
  erasure.rows_below(count, places, used.map(member => member.piece), room)
}

// Returns one piece if it's held or can be worked out, in a group of the size that it says it has.
pub fn Group.piece(self, place: u8, layout: Layout) -> List<u8>? {
  proved require @fits(layout)
  claim never panics

  size = layout.declared_size((try @members.first()).last_size)
  if place >= size { return none }
  if @get(place) is some(member) { return member.piece }
  if not @has_enough(size, layout.spares) { return none }
  @pieces(Int(place) + 1, size, layout.room).pop()
}
