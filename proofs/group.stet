// Why a group's members can be counted by their places.
part of group

// How many of the places below `limit` have a packet.
pub spec fn Group.count_below(self, limit: Int) -> Int {
  range_list(0, limit).count(place => @members.any(member => member.place == place))
}

proof fn places_are_counted(members: [Member], limit: Int) {
  require 0 <= limit, every member in members { member.place < limit }
  require every i in 0..members.size {
    every j in 0..i { members[j].place < members[i].place }
  }

  claim range_list(0, limit).count(place => members.any(member => member.place == place))
    == members.size
  decreases limit

  if limit > 0 {
    if members.last() is some(last) and last.place == limit - 1 {
      places_are_counted(members[..members.size - 1], limit - 1)
    } else {
      places_are_counted(members, limit - 1)
    }
  }
}

pub proof fn members_are_counted(group: Group, limit: Int) {
  require 0 <= limit, every member in group.members { member.place < limit }
  claim group.count_below(limit) == group.members.size

  places_are_counted(group.members, limit)
}
