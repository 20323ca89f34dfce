// The ways to look rooms up.
part of rooms

// The only way for anyone but a chair to look at a room. To an outsider, a closed one looks as if
// it weren't there.
pub fn Rooms.find(self, name: [u8], asker: ClientId) -> read Room? {
  claim if @is_closed(fold(name)) { (result is not none) == @is_member(fold(name), asker) }

  room = try @by_name.get(fold(name))
  if room.is_visible_to(asker) { room } else { none }
}

// Refuses just those who couldn't clear the room, and for the same reasons.
pub fn Rooms.find_as_chair(self, name: [u8], asker: ClientId, signed_in: SignedIn) -> read Room
    fails Problem {
  room = @by_name.get(fold(name)) else fail Problem.no_such_room
  if room.objection(asker, :clear, signed_in) is some(problem) { fail problem }
  room
}

// Leaves out the rooms that `find` would.
pub fn Rooms.find_each(self, wanted: [List<u8>], asker: ClientId) -> List<read Room> {
  wanted.map(name => @find(name, asker)).filter_map(room => room)
}

pub fn Rooms.has(self, name: [u8]) -> Bool { @by_name.has(fold(name)) }

pub fn Rooms.visible_to(self, asker: ClientId) -> List<List<u8>> {
  claim every name in result {
    fold(name).bytes == name and @exists(fold(name)) and not @shuts_out(fold(name), asker)
  }

  claim every key: Folded {
    if @exists(key) and not @shuts_out(key, asker) { result.has(key.bytes) }
  }

  claim result.strictly_sorted((a, b) => a < b)

  @names_where(room => room.is_visible_to(asker))
}

pub fn Rooms.joined_by(self, id: ClientId) -> List<List<u8>> {
  claim every name in result { fold(name).bytes == name and @is_member(fold(name), id) }
  claim result.strictly_sorted((a, b) => a < b)
  claim every key: Folded {
    if @is_member(key, id) { result.has(key.bytes) }
  }

  @names_where(room => room.members.has(id))
}

// The rooms that `asker` can see someone in.
pub fn Rooms.seen_in(self, id: ClientId, asker: ClientId) -> List<List<u8>> {
  claim every name in result {
    fold(name).bytes == name and @is_member(fold(name), id) and not @shuts_out(fold(name), asker)
  }

  claim every key: Folded {
    if @is_member(key, id) and not @shuts_out(key, asker) { result.has(key.bytes) }
  }

  claim result.strictly_sorted((a, b) => a < b)

  @names_where(room => room.members.has(id) and room.is_visible_to(asker))
}

pub fn Rooms.invited_to(self, id: ClientId) -> List<List<u8>> {
  claim every key: Folded {
    if @is_guest(key, id) { result.has(key.bytes) }
  }

  @names_where(room => room.invited.has(id))
}

// The names of the rooms that this judge is drawn in, as they're spelled.
pub fn Rooms.drawn_for(self, judge: Folded) -> List<List<u8>> {
  @names_where(room => room.panel is some(panel) and panel.has(judge))
    .map(name => copy @by_name.at(fold(name)).name)
}

// The names are in lowercase, and in order.
fn Rooms.names_where(self, matches: fn(Room) -> Bool) -> List<List<u8>> {
  claim every name in result {
    fold(name).bytes == name and @by_name.get(fold(name)) is some(room) and matches(room)
  }

  claim every key: Folded {
    if @by_name.get(key) is some(room) and matches(room) { result.has(key.bytes) }
  }

  claim result.strictly_sorted((a, b) => a < b)

  keys = @by_name.keys_where((_, room) => matches(room))
  prove every key in keys { fold(key.bytes) == key } by { names.folding_again_changes_nothing(key) }
  prove every key in keys { @by_name.get(key) is some(room) and matches(room) }
  prove every key: Folded {
    if @by_name.get(key) is some(room) and matches(room) { keys.has(key) }
  }

  var found = keys.map(key => key.bytes)
  spec unsorted = found
  found.sort()
  found.dedup()  // No key comes twice, but `keys_where` doesn't promise that to a proof.
  prove every name in found { unsorted.has(name) }
  found
}

// Everyone else who shares a room with someone, once each.
pub fn Rooms.neighbors(self, id: ClientId) -> List<ClientId> {
  claim every other in result { other != id and @share_a_room(id, other) }

  var found = Set<ClientId>()
  for name in @joined_by(id) {
    invariant every other in found { @share_a_room(id, other) }

    found.add_all(@by_name.at(fold(name)).members)
  }

  found.swap_remove(id)
  found.into_list()
}
