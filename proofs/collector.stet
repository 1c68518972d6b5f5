// Why a Collector that has only taken packets of some data gives that data back.
part of avoid

// Whether all these packets are of this data.
spec fn PacketSettings.are_from(self, groups: Map<Int, Group>, data: [u8]) -> Bool {
  @layout.packets_for(data.size) <= 1 << 24 and every index, group in groups {
    every member in group.members { @lot_of(data).has_member(index, member) }
  }
}

// Whether a group has as many packets as this data has pieces there.
spec fn PacketSettings.has_enough_in(
  self,
  groups: Map<Int, Group>,
  data: [u8],
  index: Int,
) -> Bool {
  groups.get(index) is some(group) and group.members.size >= @layout.pieces_in(data.size, index)
}

spec fn PacketSettings.all_have_enough(self, groups: Map<Int, Group>, data: [u8]) -> Bool {
  every index in 0..@layout.groups_for(data.size) { @has_enough_in(groups, data, index) }
}

// Whether this is the data's size, or else a group that may have part of it is short of packets.
spec fn PacketSettings.is_size_of(self, size: u64?, groups: Map<Int, Group>, data: [u8]) -> Bool {
  if size is some(known) { return known == data.size }
  any index in 0..@layout.groups_for(data.size) {
    index * @layout.group_size < leb128.max_size and not @has_enough_in(groups, data, index)
  }
}

spec fn PacketSettings.are_first_pieces(self, bytes: [u8], data: [u8], count: Int) -> Bool {
  bytes.size == count * @layout.room and bytes.is_prefix_of(@lot_of(data).whole())
}

// Whether the data has this piece, and so the group and the place for it.
spec fn PacketSettings.has_piece(self, data: [u8], at: Int) -> Bool {
  0 <= at < @layout.pieces_for(data.size)
    and at / @layout.group_size < @layout.groups_for(data.size)
    and at % @layout.group_size < @layout.pieces_in(data.size, at / @layout.group_size)
}

// Whether `now` has the packets that `was` has, and this one.
spec fn has_one_more(
  was: Map<Int, Group>,
  now: Map<Int, Group>,
  index: Int,
  member: Member,
) -> Bool {
  now.has(index)
    and (every other: Int { other == index or identical(now.get(other), was.get(other)) })
    and every other: Member {
      now[index].members.has(other)
        == (other == member or (was.has(index) and was[index].members.has(other)))
    }
}

proof fn one_more_place(
  was: Map<Int, Group>,
  now: Map<Int, Group>,
  index: Int,
  member: Member,
  other: Int,
) {
  require has_one_more(was, now, index, member)
  claim every place in 0..256 {
    has_place(now, other, place)
      == (has_place(was, other, place) or (other == index and place == member.place))
  }
}

proof fn one_more_is_from(
  settings: PacketSettings,
  was: Map<Int, Group>,
  now: Map<Int, Group>,
  index: Int,
  member: Member,
  data: [u8],
) {
  require has_one_more(was, now, index, member),
    settings.are_from(was, data),
    settings.lot_of(data).has_member(index, member)
  claim settings.are_from(now, data)
}

proof fn length_has_piece(settings: PacketSettings, start: [u8], data: [u8], at: Int) {
  require 0 <= at,
    settings.are_first_pieces(start, data, at),
    start.size < leb128.encoding(data.size).size
  claim settings.has_piece(data, at)
}

proof fn next_piece_follows(settings: PacketSettings, bytes: [u8], data: [u8], at: Int) {
  require 0 <= at < settings.layout.pieces_for(data.size),
    settings.are_first_pieces(bytes, data, at)
  claim settings.are_first_pieces(bytes + settings.lot_of(data).piece(at), data, at + 1)
}

proof fn group_is_from(settings: PacketSettings, groups: Map<Int, Group>, data: [u8], index: Int) {
  require settings.are_from(groups, data), groups.has(index), groups[index].members.size > 0

  spec shape = settings.layout
  spec pieces = Pieces { list: settings.lot_of(data).pieces_of(index) }

  claim groups[index].is_made_from(pieces.list, shape.room)
  claim pieces.list.size == shape.pieces_in(data.size, index)
  claim pieces.list.size == shape.declared_size(groups[index].members[0].last_size)
}

proof fn longer_data_has_longer_length(less: Int, more: Int) {
  require 0 <= less <= more
  claim leb128.encoding(less).size <= leb128.encoding(more).size
  decreases less

  if less >= 128 { longer_data_has_longer_length(less / 128, more / 128) }
}

proof fn more_data_takes_more(shape: Layout, less: Int, more: Int) {
  claim if 0 <= less <= more { shape.packets_for(less) <= shape.packets_for(more) }

  if 0 <= less <= more { longer_data_has_longer_length(less, more) }
}

// Only the last group has to be looked at, since `first_short_group` speaks for the others.
proof fn enough_is_found(collector: Collector, data: [u8]) {
  require collector.settings.are_from(collector.groups, data)

  spec settings = collector.settings
  spec last = settings.layout.groups_for(data.size) - 1

  claim settings.all_have_enough(collector.groups, data)
    == (last <= collector.first_short_group
      and settings.has_enough_in(collector.groups, data, last))

  // A short group before the last one is a group that lacks too many.
  if collector.first_short_group < last {
    prove not settings.has_enough_in(collector.groups, data, collector.first_short_group)
  }
}

proof fn lacking_in_group(collector: Collector, index: Int, count: Int) {
  spec span = collector.settings.layout.group_size + collector.settings.layout.spares

  require 0 <= index < 1 << 24, 0 <= count <= span

  claim collector.lacking(index * span, count)
    == count - if collector.groups.get(index) is some(group) { group.count_below(count) } else { 0 }

  decreases count

  if count > 0 {
    lacking_in_group(collector, index, count - 1)
    number_is_located(index, span, count - 1)
  }
}

proof fn lacking_is_counted(collector: Collector, data: List<u8>) {
  require collector.settings.are_from(collector.groups, data)
  claim collector.lacks_few(data.size) == collector.settings.all_have_enough(collector.groups, data)

  spec shape = collector.settings.layout
  prove every index in 0..shape.groups_for(data.size) {
    (collector.lacking(
      index * (shape.group_size + shape.spares),
      shape.pieces_in(data.size, index) + shape.spares,
    ) <= shape.spares) == collector.settings.has_enough_in(collector.groups, data, index)
  } by {
    lacking_in_group(collector, index, shape.pieces_in(data.size, index) + shape.spares)
    if collector.groups.get(index) is some(group) {
      members_are_counted(group, shape.pieces_in(data.size, index) + shape.spares)
    }
  }
}

proof fn one_more_is_held(
  was: Map<Int, Group>,
  now: Map<Int, Group>,
  shape: Layout,
  index: Int,
  member: Member,
  limit: Int,
) {
  spec span = shape.group_size + shape.spares

  require has_one_more(was, now, index, member), not has_place(was, index, member.place)
  require index >= 0, member.place < span, limit >= 0

  claim held_below(now, shape, limit)
    == held_below(was, shape, limit) + Int(index * span + member.place < limit)

  decreases limit

  if limit > 0 {
    one_more_is_held(was, now, shape, index, member, limit - 1)
    one_more_place(was, now, index, member, (limit - 1) / span)
    number_is_located(index, span, member.place)
  }
}

proof fn held_in_group(groups: Map<Int, Group>, shape: Layout, index: Int, count: Int) {
  spec span = shape.group_size + shape.spares

  require 0 <= index < 1 << 24, 0 <= count <= span

  claim held_below(groups, shape, index * span + count) - held_below(groups, shape, index * span)
    == if groups.get(index) is some(group) { group.count_below(count) } else { 0 }

  decreases count

  if count > 0 {
    held_in_group(groups, shape, index, count - 1)
    number_is_located(index, span, count - 1)
  }
}

proof fn none_is_past(settings: PacketSettings, groups: Map<Int, Group>, data: [u8], limit: Int) {
  spec end = settings.packets_for(data.size)

  require settings.are_from(groups, data), end <= limit

  claim held_below(groups, settings.layout, limit) == held_below(groups, settings.layout, end)

  decreases limit - end

  if limit > end { none_is_past(settings, groups, data, limit - 1) }
}

proof fn first_pieces_match(
  settings: PacketSettings,
  groups: Map<Int, Group>,
  whole: Whole,
  data: [u8],
  count: Int,
) {
  spec shape = settings.layout

  require settings.are_from(groups, data), whole.layout == shape, whole.is_from(groups)
  require whole.piece_count == shape.pieces_for(data.size), 0 <= count <= whole.piece_count

  claim settings.are_first_pieces(whole.bytes[..count * shape.room], data, count)

  decreases count

  if count > 0 {
    spec at = count - 1
    spec index = at / shape.group_size
    first_pieces_match(settings, groups, whole, data, at)
    only_one_is_given(
      groups[index],
      whole.pieces_of(index),
      settings.lot_of(data).pieces_of(index),
      shape.room,
    )
    prove piece_at(whole.bytes, shape, at) == settings.lot_of(data).piece(at)
  }
}

proof fn whole_is_the_data(
  settings: PacketSettings,
  groups: Map<Int, Group>,
  whole: Whole,
  data: [u8],
) {
  require settings.are_from(groups, data), whole.layout == settings.layout, whole.is_from(groups)
  require whole.piece_count == settings.layout.pieces_for(data.size)
  claim whole.bytes == settings.lot_of(data).whole()

  first_pieces_match(settings, groups, whole, data, whole.piece_count)
}
