// The data's length, the data and its check, as they're rebuilt from a Collector's packets. It's
// kept up to date a group at a time, so that asking for the data needn't rebuild anything.

part proofs/whole

import ./erasure
import ./frame { Extent }
import ./group { Group, Member }
import ./held { Held }
import ./layout { Layout }
import ./seal

pub type Whole {
  pub readonly layout: Layout,
  pub readonly key: u64,
  pub readonly piece_count: Int,
  pub readonly bytes: List<u8>,
  checked: Checked?,
}
  claim 1 <= @piece_count <= 1 << 24 and @bytes.size == @piece_count * @layout.room
  claim if @checked is some(checked) { checked.data == seal.find_data(@bytes, @key) }

// What the check of the whole found, after the bytes had changed this many times.
data Checked { data: Extent?, changes: Int }

// The check reads all the bytes, so making it after every change would take quadratic time when
// many groups have strays. One stray's group changes fewer times than this, once for each spare.
// After more changes, the check is left until the data is asked for.
const max_changes = layout.max_group

pub spec fn Whole.pieces_of(self, index: Int) -> [List<u8>] {
  pieces_in(@bytes, @layout, @piece_count, index)
}

// Whether it's just what these packets give, when each group is rebuilt from its lowest numbers.
pub spec fn Whole.is_from(self, groups: Map<Int, Group>) -> Bool {
  every index in 0..@piece_count.ceil_div(@layout.group_size) {
    groups.get(index) is some(group) and group.gives(@pieces_of(index), @layout.room)
  }
}

// Makes it the whole that these packets give up to an end, or none if there's no end. If the end
// hasn't moved, only the group that's `stale` is rebuilt.
pub fn refresh(edit whole: Whole?, held: Held, key: u64, end: Int?, stale: Int?) {
  proved require if end is some(count) {
    1 <= count <= 1 << 24 and have_enough(held.groups, held.layout, count)
  }

  proved require if whole is some(was) {
    was.layout == held.layout and was.key == key and was.is_from_except(held.groups, stale)
  }

  claim whole?.piece_count == end
  claim if whole is some(now) {
    now.layout == held.layout and now.key == key and now.is_from(held.groups)
  }

  claim never panics
  claim terminates

  if whole?.piece_count != end {
    whole = end.map(count => Whole(held.groups, held.layout, key, count))
  } else if stale is some(index) and edit whole is some(kept) {
    kept.rebuild(index, held.groups[index])
  }
}

fn Whole.new(groups: Map<Int, Group>, shape: Layout, key: u64, piece_count: Int) -> Whole {
  proved require 1 <= piece_count <= 1 << 24 and have_enough(groups, shape, piece_count)
  claim result.layout == shape and result.key == key and result.piece_count == piece_count
  claim result.is_from(groups)
  claim never panics
  claim terminates

  var bytes = List<u8>()
  for index in 0..shape.group_count(piece_count) {
    invariant bytes.size == min(index * shape.group_size, piece_count) * shape.room
    invariant every done in 0..index {
      groups[done].gives(pieces_in(bytes, shape, piece_count, done), shape.room)
    }

    spec before = bytes
    bytes.grow_by(shape.size_of(index, piece_count) * shape.room, 0)
    prove every done in 0..index {
      pieces_in(bytes, shape, piece_count, done) == pieces_in(before, shape, piece_count, done)
    } by {
      earlier_group_is_kept(before, bytes, shape, piece_count, done)
    }

    write_group(edit bytes, shape, piece_count, index, groups[index])
  }

  checked = Checked { data: seal.find_data(bytes, key), changes: 0 }
  Whole { layout: shape, key, piece_count, bytes, checked }
}

// Returns the group that would have to be rebuilt if this packet were added. Only a stray, or a
// packet that shows one up, changes any.
pub fn Whole.group_changed_by(self, held: Held, index: Int, member: Member) -> Int? {
  proved require 0 <= index and @is_from(held.groups) and @layout == held.layout
  claim every now: Held {
    if now.is_after(held, index, member) { @is_from_except(now.groups, result) }
  }

  is_past = index >= @layout.group_count(@piece_count)
  if is_past or @agrees_with(index, held.groups[index], member) { none } else { index }
}

// Whether it stays as it is when one of its groups gets this packet.
fn Whole.agrees_with(self, index: Int, group: Group, member: Member) -> Bool {
  proved require 0 <= index < @layout.group_count(@piece_count)
  proved require group.gives(@pieces_of(index), @layout.room)
  claim result
    == (not group.would_use(member.place, @pieces_of(index).size)
      or member.is_made_from(@pieces_of(index), @layout.room))
  claim never panics

  size = @layout.size_of(index, @piece_count)
  first = index * @layout.group_size
  if not group.would_use(member.place, size) { return true }
  if member.place < size {
    proof erasure.known_row_is_kept(erasure.first_places(size), @pieces_of(index), member.place)
    return member.piece == @piece(first + member.place)
  }

  pieces = @layout.cut_group(@bytes, @piece_count, index)
  prove pieces == @pieces_of(index)
  member.piece == erasure.spare_at(member.place, pieces, @layout.room)
}

fn Whole.piece(self, at: Int) -> [u8] {
  proved require 0 <= at < @piece_count
  claim result == piece_at(@bytes, @layout, at)

  @layout.piece(@bytes, at)
}

fn Whole.rebuild(edit self, index: Int, group: Group) {
  proved require 0 <= index < @layout.group_count(@piece_count)
  proved require group.fits(@layout) and group.members.size >= @layout.size_of(index, @piece_count)
  claim @layout == old @layout and @key == old @key and @piece_count == old @piece_count
  claim group.gives(@pieces_of(index), @layout.room)
  claim every other in 0..1 << 24 {
    other == index or @pieces_of(other) == (old self).pieces_of(other)
  }

  claim never panics

  write_group(edit @bytes, @layout, @piece_count, index, group)
  @checked = if @checked is some(checked) and checked.changes < max_changes {
    Checked { data: seal.find_data(@bytes, @key), changes: checked.changes + 1 }
  } else {
    none
  }
}

// Returns the data among the bytes, or none if they fail the check of the whole.
pub fn Whole.data(self) -> [u8]? {
  claim if seal.find_data(@bytes, @key) is some(found) {
    result == some(@bytes[found.start..found.end])
  } else {
    result is none
  }

  found = try if @checked is some(checked) { checked.data } else { seal.find_data(@bytes, @key) }
  @bytes[found.start..found.end]
}

fn write_group(edit bytes: [u8], shape: Layout, piece_count: Int, index: Int, group: Group) {
  proved require 1 <= piece_count <= 1 << 24 and 0 <= index < shape.group_count(piece_count)
  proved require bytes.size >= min((index + 1) * shape.group_size, piece_count) * shape.room
  proved require group.fits(shape) and group.members.size >= shape.size_of(index, piece_count)
  claim group.gives(pieces_in(bytes, shape, piece_count, index), shape.room)
  claim every other in 0..1 << 24 {
    other == index
      or pieces_in(bytes, shape, piece_count, other)
        == pieces_in(old bytes, shape, piece_count, other)
  } by {
    // A program that imports the package needs this step.
    other_group_is_kept(old bytes, bytes, shape, piece_count, index, other)
  }

  claim never panics

  size = shape.size_of(index, piece_count)
  first = index * shape.group_size
  pieces = group.pieces(size, size, shape.room)
  for place, piece in pieces {
    invariant every at: Int {
      piece_at(bytes, shape, at)
        == if first <= at < first + place {
          pieces[at - first]
        } else {
          piece_at(old bytes, shape, at)
        }
    }

    write_piece(edit bytes, shape, first + place, piece)
  }
}

fn write_piece(edit bytes: [u8], shape: Layout, at: Int, piece: [u8]) {
  proved require 0 <= at and (at + 1) * shape.room <= bytes.size and piece.size == shape.room
  claim every other: Int {
    piece_at(bytes, shape, other)
      == if other == at { piece } else { piece_at(old bytes, shape, other) }
  }

  bytes[at * shape.room..(at + 1) * shape.room].copy_from(piece)
}
