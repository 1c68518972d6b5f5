// The packets that a Collector holds, and what can be told from them.

part proofs/held

import leb128
import ./frame { starts_like }
import ./group { Group, Member, Pieces }
import ./layout { Layout }
import ./lot { Lot }

pub type Held {
  pub readonly layout: Layout,

  // Only a group with a packet has an entry, so a high number takes no more memory than a low one.
  pub readonly groups: Map<Int, Group> = Map(),

  // The rest save looking at every group.
  packet_count: Int = 0,

  // All the groups before this one have at least as many packets as a full group has pieces.
  first_short_group: Int = 0,
}
  // Every entry has a packet, and no packet takes more than its room.
  claim every index, group in @groups { 0 <= index < 1 << 24 and group.fits(@layout) }

  claim @packet_count == held_below(@groups, @layout, 1 << 24)
  claim 0 <= @first_short_group <= 1 << 24
  claim every index in 0..@first_short_group { is_full(@groups, index, @layout) }
  claim not is_full(@groups, @first_short_group, @layout)

pub spec fn has_place(groups: Map<Int, Group>, index: Int, place: Int) -> Bool {
  groups.get(index) is some(group) and group.members.any(member => member.place == place)
}

// How many of the numbers below a limit have a packet.
spec fn held_below(groups: Map<Int, Group>, shape: Layout, limit: Int) -> Int {
  span = shape.group_size + shape.spares
  range_list(0, limit).count(number => has_place(groups, number / span, number % span))
}

// Whether most of the packets lie past the end of data of this size.
pub spec fn Held.is_mostly_past(self, size: Size) -> Bool {
  within = held_below(@groups, @layout, @layout.packets_for(size))
  held_below(@groups, @layout, 1 << 24) - within > within
}

// Whether all the packets are of this lot, and its data is no longer than a List can be.
pub spec fn Held.is_from(self, lot: Lot) -> Bool {
  lot.layout == @layout
    and lot.data.size <= Size.largest()
    and @layout.packets_for(lot.data.size) <= 1 << 24
    and every index, group in @groups {
      every member in group.members { lot.has_member(index, member) }
    }
}

// Whether a group has as many packets as the lot has pieces there.
pub spec fn Held.has_enough_in(self, lot: Lot, index: Int) -> Bool {
  @groups.get(index) is some(group)
    and group.members.size >= @layout.pieces_in(lot.data.size, index)
}

pub spec fn Held.all_have_enough(self, lot: Lot) -> Bool {
  every index in 0..@layout.groups_for(lot.data.size) { @has_enough_in(lot, index) }
}

// Whether this is the lot's size, or else a group that may have part of it is short of packets.
pub spec fn Held.is_size_of(self, size: u64?, lot: Lot) -> Bool {
  if size is some(known) { return known == lot.data.size }
  any index in 0..@layout.groups_for(lot.data.size) {
    index * @layout.group_size < leb128.max_size and not @has_enough_in(lot, index)
  }
}

pub fn Held.new(shape: Layout) -> Held { Held { layout: shape } }

pub fn Held.get(self, index: Int, place: u8) -> read Member? { (try @groups.get(index)).get(place) }

pub fn Held.add(edit self, index: Int, take member: Member) {
  spec kept = old member

  proved require 0 <= index < 1 << 24 and not has_place(@groups, index, member.place)
  proved require member.place < @layout.span() and index * @layout.span() + member.place < 1 << 24
  proved require member.piece.size == @layout.room and member.last_size <= @layout.group_size
  claim @is_after(old self, index, kept)
  claim every other: Int {
    every place in 0..256 {
      has_place(@groups, other, place)
        == (has_place(old @groups, other, place) or (other == index and place == kept.place))
    }
  } by {
    one_more_place(old @groups, @groups, index, kept, other)
  }

  claim every lot: Lot {
    if (old self).is_from(lot) and lot.has_member(index, kept) { @is_from(lot) }
  } by {
    one_more_is_from(old self, self, index, kept, lot)
  }

  claim never panics
  claim terminates

  @groups.get_or_insert(index, Group()).add(member)
  @packet_count += 1
  prove has_one_more(old @groups, @groups, index, kept)
  proof one_more_is_held(old @groups, @groups, @layout, index, kept, 1 << 24)
  while is_full(@groups, @first_short_group, @layout) {
    invariant 0 <= @first_short_group <= 1 << 24
    invariant every full in 0..@first_short_group { is_full(@groups, full, @layout) }
    decreases (1 << 24) - @first_short_group

    @first_short_group += 1
  }
}

fn is_full(groups: Map<Int, Group>, index: Int, shape: Layout) -> Bool {
  groups.get(index) is some(group) and group.members.size >= shape.group_size
}

// Whether no group of data with this many pieces lacks more packets than it has spares.
pub fn Held.has_enough(self, piece_count: Int) -> Bool {
  require 1 <= piece_count <= 1 << 32
  claim every lot: Lot {
    if @is_from(lot) and piece_count == @layout.pieces_for(lot.data.size) {
      result == @all_have_enough(lot)
    }
  } by {
    // This is why it's enough to look at one group.
    enough_is_found(self, lot)
  }

  claim never panics
  claim terminates

  last = @layout.group_count(piece_count) - 1
  last <= @first_short_group
    and @groups.get(last) is some(group)
    and group.has_enough(@layout.size_of(last, piece_count), @layout.spares)
}

// Whether more packets lie past the end of data of this size than up to it. Short data fits in a
// few packets, so a few strays can pass the check of the whole.
pub fn Held.outnumbers(self, size: Size) -> Bool {
  proved require @layout.packets_for(size) <= 1 << 24
  claim result == @is_mostly_past(size)
  claim never panics

  piece_count = @layout.piece_count(u64(size)) else panic("the data isn't too long for packets")
  var within = 0
  for index in 0..@layout.group_count(piece_count) {
    invariant within == held_below(
      @groups,
      @layout,
      min(index * @layout.span(), @layout.packet_count(piece_count)),
    )

    places = @layout.size_of(index, piece_count) + @layout.spares
    proof held_in_group(@groups, @layout, index, places)
    if @groups.get(index) is some(group) { within += group.count_before(places) }
  }

  @packet_count - within > within
}

// Whether this many of the first pieces are there themselves, so that none has to be rebuilt.
pub fn Held.has_first_pieces(self, count: Int) -> Bool {
  for at in 0..count {
    if @get(at / @layout.group_size, u8(at % @layout.group_size)) is none { return false }
  }

  true
}

// Returns the data's length, or none if a piece of it can't be had yet, or it's malformed.
pub fn Held.find_size(self) -> u64? {
  claim every lot: Lot {
    if @is_from(lot) { @is_size_of(result, lot) }
  }

  claim never panics

  var start = List<u8>()
  for at in 0..leb128.max_size {
    invariant every lot: Lot {
      if @is_from(lot) {
        are_first_pieces(start, lot, at) and at <= start.size < leb128.encoding(lot.data.size).size
      }
    }

    prove every lot: Lot {
      if @is_from(lot) { has_piece(lot, at) }
    } by {
      length_has_piece(start, lot, at)
    }

    group = try @groups.get(at / @layout.group_size)
    next = group.piece(u8(at % @layout.group_size), @layout)
    prove every lot: Lot {
      if @is_from(lot) {
        if next is some(piece) {
          piece == lot.piece(at)
        } else {
          not @has_enough_in(lot, at / @layout.group_size)
        }
      }
    } by {
      group_is_from(self, lot, at / @layout.group_size)
    }

    piece = try next
    prove every lot: Lot {
      if @is_from(lot) {
        are_first_pieces(start + piece, lot, at + 1)
          and starts_like(start + piece, leb128.encoding(lot.data.size))
      }
    } by {
      next_piece_follows(start, lot, at)
    }

    start.extend(piece)
    found = frame.read_size(start) catch _ { return none }
    if found is some((_, size)) { return size }
  }

  none
}
