// The packets that a Collector holds of one group.

part proofs/group

import ./erasure
import ./layout { Layout }

// A packet's contents, with its place in the group instead of its number.
pub data Member { place: u8, last_size: u8, piece: List<u8> }

// Whether it has the piece for its place, in a group that has these pieces besides its spares.
pub spec fn Member.is_made_from(self, pieces: [List<u8>], room: Int) -> Bool {
  @piece.size == room and erasure.is_row(@piece, @place, erasure.first_places(pieces.size), pieces)
}

// The members are in the order of their places, so the spares come last.
pub type Group { pub readonly members: List<Member> = [] }
  claim every i in 0..@members.size {
    every j in 0..i { @members[j].place < @members[i].place }
  }

// Whether it has a packet, and each of its packets has a piece and a size that this layout allows.
pub spec fn Group.fits(self, layout: Layout) -> Bool {
  @members.size > 0 and every member in @members {
    member.piece.size == layout.room and member.last_size <= layout.group_size
  }
}

// The pieces that a group was made from, besides its spares.
pub spec data Pieces { list: List<List<u8>> }

pub spec fn Group.is_made_from(self, pieces: [List<u8>], room: Int) -> Bool {
  (every piece in pieces { piece.size == room })
    and every member in @members { member.is_made_from(pieces, room) }
}

// Whether it's rebuilt as these pieces, which only its lowest packets decide.
pub spec fn Group.gives(self, pieces: [List<u8>], room: Int) -> Bool {
  pieces.size <= @members.size
    and (every piece in pieces { piece.size == room })
    and every at in 0..pieces.size { @members[at].is_made_from(pieces, room) }
}

// Whether it gives these pieces, and a new packet either isn't used or agrees with them.
pub spec fn Group.keeps(self, pieces: [List<u8>], room: Int, member: Member) -> Bool {
  pieces.size >= 1
    and @gives(pieces, room)
    and (not @would_use(member.place, pieces.size) or member.is_made_from(pieces, room))
}

pub fn Group.new() -> Group { Group {} }

pub fn Group.get(self, place: u8) -> read Member? {
  @members.first_where(member => member.place == place)
}

pub fn Group.add(edit self, take member: Member) {
  proved require @get(member.place) is none
  claim @members.size == old @members.size + 1
  claim every other: Member {
    @members.has(other) == (other == old member or (old @members).has(other))
  }

  claim every pieces: Pieces {
    every room: Int {
      if (old self).keeps(pieces.list, room, old member) { @gives(pieces.list, room) }
    }
  }

  at = @members.find_where(other => other.place > member.place) else @members.size
  @members.insert(at, member)
}

// Whether a group with this many pieces lacks no more packets than it has spares.
pub fn Group.has_enough(self, size: Int, spares: Int) -> Bool {
  require 1 <= size <= layout.max_group, 0 <= spares <= layout.max_group

  size <= @members.size and @members[size - 1].place < size + spares
}

// Whether a new packet at this place would be among those that this many pieces are rebuilt from.
pub fn Group.would_use(self, place: u8, size: Int) -> Bool {
  require 1 <= size <= @members.size

  place < size or place < @members[size - 1].place
}

// How many of its packets come before this place.
pub fn Group.count_before(self, place: Int) -> Size {
  claim if place >= 0 { result == @count_below(place) } by {
    places_are_counted(@members, result, place)
  }

  @members.partition_point(member => member.place < place)
}

// Returns the first `count` pieces of a group that has enough packets for its size.
pub fn Group.pieces(self, count: Int, size: Int, room: Size) -> List<List<u8>> {
  require 0 <= count <= 256, 0 <= size <= @members.size
  proved require every member in @members { member.piece.size == room }
  claim result.size == count and every piece in result { piece.size == room }
  claim if count == size { @gives(result, room) }
  claim every pieces: Pieces {
    if @is_made_from(pieces.list, room) and pieces.list.size == size and count <= size <= 256 {
      result == pieces.list[..count]
    }
  }

  claim never panics

  used = @members[..size]
  places = used.map(member => member.place)
  rows = used.map(member => member.piece)
  found = erasure.rows_below(count, places, rows, room)

  // The members are in order, so no place comes twice, which the erasure code relies on.
  prove erasure.are_distinct(places)
  prove every pieces: Pieces {
    if @is_made_from(pieces.list, room) and pieces.list.size == size and count <= size <= 256 {
      every at in 0..count { found[at] == pieces.list[at] }
    }
  } by {
    prove every at in 0..count { found[at] == pieces.list[at] } by {
      erasure.any_rows_restore(erasure.first_places(size), pieces.list, places, rows, at, found[at])
    }
  }

  prove every at in 0..size {
    if count == size {
      erasure.is_row(rows[at], places[at], erasure.first_places(size), found)
    }
  } by {
    erasure.rows_give_each_other(places, rows, erasure.first_places(size), found, at)
  }

  found
}

// Returns one piece if it's held or can be worked out, in a group of the size that it says it has.
pub fn Group.piece(self, place: u8, layout: Layout) -> List<u8>? {
  proved require @fits(layout)
  claim every pieces: Pieces {
    if @is_made_from(pieces.list, layout.room)
        and pieces.list.size == layout.declared_size(@members[0].last_size) {
      if result is some(piece) {
        place < pieces.list.size and piece == pieces.list[place]
      } else {
        place >= pieces.list.size or not @has_enough(pieces.list.size, layout.spares)
      }
    }
  }

  claim never panics

  size = layout.declared_size((try @members.first()).last_size)
  if place >= size { return none }
  if @get(place) is some(member) {
    prove every pieces: Pieces {
      if @is_made_from(pieces.list, layout.room) and pieces.list.size == size {
        member.piece == pieces.list[place]
      }
    } by {
      erasure.known_row_is_kept(erasure.first_places(size), pieces.list, place)
    }

    return member.piece
  }

  if not @has_enough(size, layout.spares) { return none }
  @pieces(Int(place) + 1, size, layout.room).pop()
}
