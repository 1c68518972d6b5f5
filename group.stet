// The packets that a Collector holds of one group.

// A packet's contents, with its place in the group instead of its number.
pub data Member { place: u8, last_size: u8, piece: List<u8> }

// The members are in the order of their places, so the spares come last.
pub type Group { pub readonly members: List<Member> = [] }

pub fn Group.new() -> Group { Group {} }

pub fn Group.get(self, place: u8) -> read Member? {
  @members.first_where(member => member.place == place)
}

// The member's place has to be free.
pub fn Group.add(edit self, take member: Member) {
  at = @members.find_where(other => other.place > member.place) else @members.size
  @members.insert(at, member)
}
