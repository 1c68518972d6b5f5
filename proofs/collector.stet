// Why a Collector that has only taken packets of some data gives that data back.
part of avoid

proof fn longer_data_has_longer_length(less: Int, more: Int) {
  require 0 <= less <= more
  claim leb128.encoding(less).size <= leb128.encoding(more).size
  decreases less

  if less >= 128 { longer_data_has_longer_length(less / 128, more / 128) }
}

proof fn more_data_takes_more(shape: Layout, less: Int, more: Int) {
  claim if 0 <= less <= more { shape.packets_for(less) <= shape.packets_for(more) }

  if 0 <= less <= more { longer_data_has_longer_length(less, more) }
}

proof fn fewer_pieces_take_fewer(shape: Layout, size: Size, piece_count: Int) {
  require 1 <= piece_count <= 1 << 24,
    leb128.encoding(size).size + size + 4 <= piece_count * shape.room
  claim shape.packets_for(size) <= shape.packet_count(piece_count)
}

proof fn place_has_one_member(lot: Lot, index: Int, a: Member, b: Member) {
  require lot.has_member(index, a), lot.has_member(index, b), a.place == b.place
  claim a == b
}

proof fn lacking_in_group(collector: Collector, index: Int, count: Int) {
  spec span = collector.settings.layout.group_size + collector.settings.layout.spares

  require 0 <= index < 1 << 24, 0 <= count <= span

  claim collector.lacking(index * span, count)
    == count
      - if collector.held.groups.get(index) is some(group) { group.count_below(count) } else { 0 }

  decreases count

  if count > 0 {
    lacking_in_group(collector, index, count - 1)
    number_is_located(index, span, count - 1)
  }
}

proof fn lacking_is_counted(collector: Collector, data: List<u8>) {
  require collector.held.is_from(collector.settings.lot_of(data))
  claim collector.lacks_few(data.size)
    == collector.held.all_have_enough(collector.settings.lot_of(data))

  spec shape = collector.settings.layout
  prove every index in 0..shape.groups_for(data.size) {
    (collector.lacking(
      index * (shape.group_size + shape.spares),
      shape.pieces_in(data.size, index) + shape.spares,
    ) <= shape.spares) == collector.held.has_enough_in(collector.settings.lot_of(data), index)
  } by {
    lacking_in_group(collector, index, shape.pieces_in(data.size, index) + shape.spares)
    if collector.held.groups.get(index) is some(group) {
      members_are_counted(group, shape.pieces_in(data.size, index) + shape.spares)
    }
  }
}

proof fn first_pieces_match(held: Held, whole: Whole, lot: Lot, count: Int) {
  spec shape = held.layout

  require held.is_from(lot), whole.layout == shape, whole.is_from(held.groups)
  require whole.piece_count == shape.pieces_for(lot.data.size), 0 <= count <= whole.piece_count

  claim are_first_pieces(whole.bytes[..count * shape.room], lot, count)

  decreases count

  if count > 0 {
    spec at = count - 1
    spec index = at / shape.group_size
    first_pieces_match(held, whole, lot, at)
    only_one_is_given(held.groups[index], whole.pieces_of(index), lot.pieces_of(index), shape.room)
    prove piece_at(whole.bytes, shape, at) == lot.piece(at)
  }
}

proof fn whole_is_the_data(held: Held, whole: Whole, lot: Lot) {
  require held.is_from(lot), whole.layout == held.layout, whole.is_from(held.groups)
  require whole.piece_count == held.layout.pieces_for(lot.data.size)
  claim whole.bytes == lot.whole()

  first_pieces_match(held, whole, lot, whole.piece_count)
}
