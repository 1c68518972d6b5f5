// Says which packets a Collector still needs.
part of avoid

// The packets that are lacking from the groups that lack too many, except any that would be refused
// as too large. `may_be_more` says that it isn't known yet where the data ends, so the groups after
// the highest that has a packet are left out.
pub data Missing { ranges: List<NumberRange>, may_be_more: Bool }

// The packet numbers from `first` to `last`, including both.
pub data NumberRange { first: Int, last: Int }

// The ranges are in order, and no two of them touch.
pub fn Collector.missing(self) -> Missing {
  // It never asks for a packet that `add` would refuse as too large.
  claim every range in result.ranges {
    every number in range.first..=range.last { not @is_too_high(number) }
  }

  claim never panics
  claim terminates

  shape = @settings.layout
  indexes = @held.groups.keys().sorted()
  known_end = @ends.for_missing(@held)
  end = known_end else ((indexes.last() else -1) + 1) * shape.group_size

  // A range is what lies between the packets that are held or aren't needed.
  limit = @number_limit()
  var ranges = List<NumberRange>(), next = 0
  for index in indexes {
    invariant every range in ranges { range.last < limit }

    if index >= shape.group_count(end) { break }
    group = @held.groups[index]
    first = index * shape.span()
    size = shape.size_of(index, end)
    if group.has_enough(size, shape.spares) {
      add_range(edit ranges, next, first, limit)
      next = first + size + shape.spares
    } else {
      for member in group.members {
        invariant every range in ranges { range.last < limit }

        if member.place >= size + shape.spares { break }
        add_range(edit ranges, next, first + member.place, limit)
        next = first + member.place + 1
      }
    }
  }

  add_range(edit ranges, next, shape.packet_count(end), limit)
  Missing { ranges, may_be_more: known_end is none }
}

// Adds the packet numbers from `first` that are below both `stop` and `limit`.
fn add_range(edit ranges: List<NumberRange>, first: Int, stop: Int, limit: Int) {
  last = min(stop, limit) - 1
  if first <= last { ranges.push(NumberRange { first, last }) }
}
