// Facts about rooms that the proofs of the commands use.
part of rooms

// A loop can leave one room after another.
pub proof fn withdrawals_add_up(first: Rooms, second: Rooms, third: Rooms, actor: ClientId) {
  require only_withdrew(first, second, actor), only_withdrew(second, third, actor)
  claim only_withdrew(first, third, actor)
}

// Each way of looking rooms up gives the same answer in two states that look alike to the asker.
pub proof fn same_rooms_are_found(a: Rooms, b: Rooms, asker: ClientId, signed_in: SignedIn) {
  require look_alike(a, b, asker, signed_in)
  claim every name: List<u8> {
    identical(a.find(name, asker), b.find(name, asker)) and a.has(name) == b.has(name)
  }
}

pub proof fn same_rooms_are_listed(a: Rooms, b: Rooms, asker: ClientId, signed_in: SignedIn) {
  require look_alike(a, b, asker, signed_in)
  claim a.visible_to(asker) == b.visible_to(asker)

  same_members_sorted(a.visible_to(asker), b.visible_to(asker), (x, y) => x < y)
}

pub proof fn same_rooms_are_shown(
  a: Rooms,
  b: Rooms,
  id: ClientId,
  asker: ClientId,
  signed_in: SignedIn,
) {
  require look_alike(a, b, asker, signed_in)
  claim a.seen_in(id, asker) == b.seen_in(id, asker)

  same_members_sorted(a.seen_in(id, asker), b.seen_in(id, asker), (x, y) => x < y)
}

pub proof fn same_rooms_are_each_found(
  a: Rooms,
  b: Rooms,
  wanted: [List<u8>],
  asker: ClientId,
  signed_in: SignedIn,
) {
  require look_alike(a, b, asker, signed_in)
  claim identical(a.find_each(wanted, asker), b.find_each(wanted, asker))

  same_rooms_are_found(a, b, asker, signed_in)
}

pub proof fn same_rooms_are_joined(a: Rooms, b: Rooms, id: ClientId, signed_in: SignedIn) {
  require look_alike(a, b, id, signed_in)
  claim a.joined_by(id) == b.joined_by(id)

  same_members_sorted(a.joined_by(id), b.joined_by(id), (x, y) => x < y)
}
