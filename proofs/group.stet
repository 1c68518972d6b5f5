// Why a group's members can be counted by their places.
part of group

// How many of the places below `limit` have a packet.
pub spec fn Group.count_below(self, limit: Int) -> Int {
  range_list(0, limit).count(place => @members.any(member => member.place == place))
}

proof fn places_are_counted(members: [Member], count: Int, limit: Int) {
  require 0 <= limit, 0 <= count <= members.size
  require every at, member in members { (member.place < limit) == (at < count) }
  require every i in 0..members.size {
    every j in 0..i { members[j].place < members[i].place }
  }

  claim range_list(0, limit).count(place => members.any(member => member.place == place)) == count
  decreases limit

  if limit > 0 {
    if count > 0 and members[count - 1].place == limit - 1 {
      places_are_counted(members, count - 1, limit - 1)
    } else {
      places_are_counted(members, count, limit - 1)
    }
  }
}

pub proof fn members_are_counted(group: Group, limit: Int) {
  require 0 <= limit, every member in group.members { member.place < limit }
  claim group.count_below(limit) == group.members.size

  places_are_counted(group.members, group.members.size, limit)
}

pub proof fn only_one_is_given(group: Group, a: [List<u8>], b: [List<u8>], room: Int) {
  require a.size == b.size, a.size <= 256, group.gives(a, room), group.gives(b, room)
  claim a == b

  spec places = group.members[..a.size].map(member => member.place)
  spec rows = group.members[..a.size].map(member => member.piece)
  prove every at in 0..a.size { a[at] == b[at] } by {
    erasure.rows_give_each_other(erasure.first_places(a.size), a, places, rows, at)
    erasure.any_rows_restore(erasure.first_places(a.size), b, places, rows, at, a[at])
  }
}
