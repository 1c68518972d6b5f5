// Why changing one group's pieces leaves the others as they are.
part of whole

spec fn group_size(shape: Layout, piece_count: Int, index: Int) -> Int {
  min(piece_count - index * shape.group_size, shape.group_size)
}

// Whether each group of data with this many pieces has as many packets as it has pieces.
pub spec fn have_enough(groups: Map<Int, Group>, shape: Layout, piece_count: Int) -> Bool {
  every index in 0..piece_count.ceil_div(shape.group_size) {
    groups.get(index) is some(group)
      and group.fits(shape)
      and group.members.size >= group_size(shape, piece_count, index)
  }
}

// Whether it's what these packets give, except perhaps in one of its groups.
pub spec fn Whole.is_from_except(self, groups: Map<Int, Group>, stale: Int?) -> Bool {
  count = @piece_count.ceil_div(@layout.group_size)
  (if stale is some(index) { 0 <= index < count }) and every index in 0..count {
    stale == index
      or (groups.get(index) is some(group) and group.gives(@pieces_of(index), @layout.room))
  }
}

pub spec fn piece_at(bytes: [u8], shape: Layout, at: Int) -> [u8] {
  opaque

  claim result.size == shape.room

  if at < 0 or (at + 1) * shape.room > bytes.size { return repeated_byte(0, shape.room) }
  bytes[at * shape.room..(at + 1) * shape.room]
}

pub spec fn pieces_in(bytes: [u8], shape: Layout, piece_count: Int, index: Int) -> [List<u8>] {
  opaque

  claim result.size == max(group_size(shape, piece_count, index), 0)
  claim every at, piece in result {
    piece == piece_at(bytes, shape, index * shape.group_size + at)
  }

  range_list(0, max(group_size(shape, piece_count, index), 0))
    .map(at => piece_at(bytes, shape, index * shape.group_size + at))
}

proof fn other_group_is_kept(
  was: [u8],
  now: [u8],
  shape: Layout,
  piece_count: Int,
  index: Int,
  other: Int,
) {
  require 0 <= other < 1 << 24
  require every at: Int {
    if at < index * shape.group_size or at >= (index + 1) * shape.group_size {
      piece_at(now, shape, at) == piece_at(was, shape, at)
    }
  }

  claim other == index
    or pieces_in(now, shape, piece_count, other) == pieces_in(was, shape, piece_count, other)

  // A program that imports the package needs this step.
  spec first = other * shape.group_size
  prove every place in 0..shape.group_size {
    other == index or piece_at(now, shape, first + place) == piece_at(was, shape, first + place)
  }
}

proof fn earlier_group_is_kept(was: [u8], now: [u8], shape: Layout, piece_count: Int, index: Int) {
  require was.is_prefix_of(now), 0 <= index, (index + 1) * shape.group_size * shape.room <= was.size
  claim pieces_in(now, shape, piece_count, index) == pieces_in(was, shape, piece_count, index)
}
