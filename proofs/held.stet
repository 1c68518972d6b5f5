// Why the counts that are kept are right, and why packets of one lot give its size.
part of held

pub spec fn are_first_pieces(bytes: [u8], lot: Lot, count: Int) -> Bool {
  bytes.size == count * lot.layout.room and bytes.is_prefix_of(lot.whole())
}

// Whether the lot has this piece, and so the group and the place for it.
spec fn has_piece(lot: Lot, at: Int) -> Bool {
  shape = lot.layout
  0 <= at < shape.pieces_for(lot.data.size)
    and at / shape.group_size < shape.groups_for(lot.data.size)
    and at % shape.group_size < shape.pieces_in(lot.data.size, at / shape.group_size)
}

// Whether `now` has the packets that `was` has, and this one.
spec fn has_one_more(
  was: Map<Int, Group>,
  now: Map<Int, Group>,
  index: Int,
  member: Member,
) -> Bool {
  now.has(index)
    and (every other: Int { other == index or identical(now.get(other), was.get(other)) })
    and every other: Member {
      now[index].members.has(other)
        == (other == member or (was.has(index) and was[index].members.has(other)))
    }
}

// Whether it's what `was` becomes with this packet. The packet's group still gives the same pieces,
// unless the packet is used and disagrees with them.
pub spec fn Held.is_after(self, was: Held, index: Int, member: Member) -> Bool {
  @layout == was.layout
    and has_one_more(was.groups, @groups, index, member)
    and every pieces: Pieces {
      if was.groups.get(index) is some(group) and group.keeps(pieces.list, @layout.room, member) {
        @groups[index].gives(pieces.list, @layout.room)
      }
    }
}

pub proof fn number_is_located(group: Int, span: Int, place: Int) {
  require 0 <= group, 0 <= place < span
  claim (group * span + place) / span == group and (group * span + place) % span == place
}

proof fn one_more_place(
  was: Map<Int, Group>,
  now: Map<Int, Group>,
  index: Int,
  member: Member,
  other: Int,
) {
  require has_one_more(was, now, index, member)
  claim every place in 0..256 {
    has_place(now, other, place)
      == (has_place(was, other, place) or (other == index and place == member.place))
  }
}

proof fn one_more_is_from(was: Held, now: Held, index: Int, member: Member, lot: Lot) {
  require has_one_more(was.groups, now.groups, index, member), now.layout == was.layout
  require was.is_from(lot), lot.has_member(index, member)
  claim now.is_from(lot)
}

proof fn one_more_is_held(
  was: Map<Int, Group>,
  now: Map<Int, Group>,
  shape: Layout,
  index: Int,
  member: Member,
  limit: Int,
) {
  spec span = shape.group_size + shape.spares

  require has_one_more(was, now, index, member), not has_place(was, index, member.place)
  require index >= 0, member.place < span, limit >= 0

  claim held_below(now, shape, limit)
    == held_below(was, shape, limit) + Int(index * span + member.place < limit)

  decreases limit

  if limit > 0 {
    one_more_is_held(was, now, shape, index, member, limit - 1)
    one_more_place(was, now, index, member, (limit - 1) / span)
    number_is_located(index, span, member.place)
  }
}

proof fn held_in_group(groups: Map<Int, Group>, shape: Layout, index: Int, count: Int) {
  spec span = shape.group_size + shape.spares

  require 0 <= index < 1 << 24, 0 <= count <= span

  claim held_below(groups, shape, index * span + count) - held_below(groups, shape, index * span)
    == if groups.get(index) is some(group) { group.count_below(count) } else { 0 }

  decreases count

  if count > 0 {
    held_in_group(groups, shape, index, count - 1)
    number_is_located(index, span, count - 1)
  }
}

proof fn place_is_within(shape: Layout, size: Int, index: Int, place: Int) {
  require size >= 0
  claim if 0 <= index < shape.groups_for(size)
      and place < shape.pieces_in(size, index) + shape.spares {
    index * (shape.group_size + shape.spares) + place < shape.packets_for(size)
  }
}

pub proof fn none_is_past(held: Held, lot: Lot, limit: Int) {
  spec count = held.layout.packets_for(lot.data.size)

  require held.is_from(lot), count <= limit

  claim held_below(held.groups, held.layout, limit) == held_below(held.groups, held.layout, count)

  decreases limit - count

  if limit > count {
    spec span = held.layout.group_size + held.layout.spares
    none_is_past(held, lot, limit - 1)

    // This saves a long search, which could fail in a program that imports the package.
    prove not has_place(held.groups, (limit - 1) / span, (limit - 1) % span) by {
      place_is_within(held.layout, lot.data.size, (limit - 1) / span, (limit - 1) % span)
    }
  }
}

// Only the last group has to be looked at, since `first_short_group` speaks for the others.
proof fn enough_is_found(held: Held, lot: Lot) {
  require held.is_from(lot)

  spec last = held.layout.groups_for(lot.data.size) - 1

  claim held.all_have_enough(lot)
    == (last <= held.first_short_group and held.has_enough_in(lot, last))

  // A short group before the last one is a group that lacks too many.
  if held.first_short_group < last { prove not held.has_enough_in(lot, held.first_short_group) }
}

proof fn length_has_piece(start: [u8], lot: Lot, at: Int) {
  require 0 <= at,
    are_first_pieces(start, lot, at),
    start.size < leb128.encoding(lot.data.size).size
  claim has_piece(lot, at)
}

proof fn next_piece_follows(bytes: [u8], lot: Lot, at: Int) {
  require 0 <= at < lot.layout.pieces_for(lot.data.size), are_first_pieces(bytes, lot, at)
  claim are_first_pieces(bytes + lot.piece(at), lot, at + 1)
}

proof fn group_is_from(held: Held, lot: Lot, index: Int) {
  require held.is_from(lot), held.groups.has(index)

  spec group = held.groups[index]
  spec pieces = Pieces { list: lot.pieces_of(index) }

  claim group.is_made_from(pieces.list, held.layout.room)
  claim pieces.list.size == held.layout.pieces_in(lot.data.size, index)
  claim pieces.list.size == held.layout.declared_size(group.members[0].last_size)
}
