// Where a Collector's data ends. An end is a count of pieces, and packets give it in two ways:
// - By length. The first pieces have the data's length. If one of them is lost, it's rebuilt from
//   spares, and a stray among those can make the length anything.
// - By mark. Each packet of the last group is marked with how many pieces that group has. A stray
//   of shorter data can mark an end that's too early.
//
// The two agree unless there are strays. Then `data` trusts only the length, since the check of the
// whole covers it. `missing` has no check to go by, so it trusts a length that wasn't rebuilt, and
// otherwise whichever end comes first.

import leb128
import ./group { Member }
import ./held { Held }
import ./layout { Layout }
import ./lot { Lot }

// What the packets have said so far, which saves looking at them all again.
pub type Ends {
  // The data's length in bytes, once the pieces that have it are held or can be worked out.
  pub readonly size: u64? = none,

  // The earliest end that a packet has marked.
  by_mark: Int? = none,
}
  claim if @by_mark is some(end) { 1 <= end <= 1 << 32 }

// Whether they're the ends that these packets of one lot give.
pub spec fn Ends.are_of(self, lot: Lot, held: Held) -> Bool {
  held.is_size_of(@size, lot)
    and if @by_mark is some(end) { end == held.layout.pieces_for(lot.data.size) }
}

pub fn Ends.new() -> Ends { Ends {} }

// Takes account of a packet with this `last_size`, which has just been added to a group.
pub fn Ends.update(edit self, held: Held, index: Int, last_size: u8) {
  proved require 0 <= index < 1 << 24
  claim every lot: Lot {
    every was: Held {
      every member: Member {
        if held.is_after(was, index, member)
            and member.last_size == last_size
            and held.is_from(lot)
            and (old self).are_of(lot, was) {
          @are_of(lot, held)
        }
      }
    }
  }

  claim never panics
  claim terminates

  first_piece = index * held.layout.group_size
  if first_piece < leb128.max_size { @size = held.find_size() }
  if last_size > 0 { @by_mark = earlier(@by_mark, first_piece + last_size) }
}

// Returns the end that the data is rebuilt up to, once there are enough packets for it.
pub fn Ends.for_data(self, held: Held) -> Int? {
  end = try @by_length(held.layout)
  if held.has_enough(end) { end } else { none }
}

// Whether there are enough packets for the marked end. Without strays, the data is then complete.
pub fn Ends.is_mark_reached(self, held: Held) -> Bool {
  @by_mark is some(end) and held.has_enough(end)
}

// Returns the end that missing packets are listed up to, if any is known.
pub fn Ends.for_missing(self, held: Held) -> Int? {
  by_length = @by_length(held.layout)
  is_length_held = @size is some(size) and held.has_first_pieces(held.layout.length_pieces(size))
  if is_length_held { by_length else @by_mark } else { earlier(by_length, @by_mark) }
}

// Returns none if the length isn't known, or needs too many packets.
pub fn Ends.by_length(self, shape: Layout) -> Int? { shape.piece_count(try @size) }

// Of two ends that may be known, the one that comes first.
fn earlier(a: Int?, b: Int?) -> Int? {
  if (a, b) is (some(first), some(second)) { min(first, second) } else { a else b }
}
