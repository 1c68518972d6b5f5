// The packets that a Collector holds of one group.

import ./erasure
import ./layout { Layout }

// A packet's contents, with its place in the group instead of its number.
pub data Member { place: u8, last_size: u8, piece: List<u8> }

// The members are in the order of their places, so the spares come last.
pub type Group { pub readonly members: List<Member> = [] }

pub fn Group.new() -> Group { Group {} }

pub fn Group.get(self, place: u8) -> read Member? {
  @members.first_where(member => member.place == place)
}

// The member's place has to be free.
pub fn Group.add(edit self, take member: Member) {
  at = @members.find_where(other => other.place > member.place) else @members.size
  @members.insert(at, member)
}

// Whether a group with this many pieces lacks no more packets than it has spares.
pub fn Group.has_enough(self, size: Int, spares: Int) -> Bool {
  size <= @members.size and @members[size - 1].place < size + spares
}

// Returns the first `count` pieces of a group that has enough packets for its size.
pub fn Group.pieces(self, count: Int, size: Int, room: Size) -> List<List<u8>> {
  used = @members[..size]
  places = used.map(member => member.place)
  erasure.rows_below(count, places, used.map(member => member.piece), room)
}

// Returns one piece if it's held or can be worked out, in a group of the size that it says it has.
pub fn Group.piece(self, place: u8, layout: Layout) -> List<u8>? {
  size = layout.declared_size((try @members.first()).last_size)
  if place >= size { return none }
  if @get(place) is some(member) { return member.piece }
  if not @has_enough(size, layout.spares) { return none }
  @pieces(Int(place) + 1, size, layout.room).pop()
}
