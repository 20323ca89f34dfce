// The rooms, which change in two ways: someone acts in one through `Rooms.apply`, or a new draw
// takes effect through `Rooms.redraw`. People are known here only by their ids and by which judge
// they've signed in as, so a nickname never gives anyone a right.
part rooms_actions, rooms_draw, rooms_lemmas, rooms_queries, rooms_rules, rooms_terms

import shared_state { Table, Visitor }
import ./draw { Draw, Panel, is_same_panel }
import ./names { Folded, fold }
import ./password { Password }
import ./people { ClientId, SignedIn }
import ./refusal { Problem }

pub const max_rooms = 2000  // This leaves out the panel rooms.
pub const max_rooms_each = 50

pub type Rooms { by_name: Table<Folded, Room> = Table() }
  claim every key: Folded {
    if @by_name.get(key) is some(room) { not room.has_ended() and fold(room.name) == key }
  }

pub fn Rooms.new(draw: Draw) -> Rooms {
  claim every key: Folded { result.is_fresh(key, draw) }

  var rooms = Rooms {}
  _ = rooms.begin_missing(draw)
  rooms
}

pub fn Rooms.visit_tables(edit self, edit visitor: Visitor) { @by_name.visit(edit visitor) }

// An ordinary room begins when someone joins it, and ends when its last member leaves.
pub fn Rooms.apply(
  edit self,
  name: [u8],
  actor: ClientId,
  action: Action,
  signed_in: SignedIn,
) -> Outcome fails Problem {
  claim nobody_intruded(old self, self, actor, signed_in)
  claim only_chairs_ruled(old self, self, actor, signed_in)
  claim only_one_room_changed(old self, self, fold(name))
  claim kept_to_the_panel(old self, self, fold(name), actor, action, signed_in, succeeds)
  claim changed_as_asked(old self, self, fold(name), actor, action, succeeds)
  claim took_effect(old self, self, fold(name), actor, action, signed_in, succeeds)
  claim if succeeds {
    is_about_just_this_room(result, old self, self, fold(name))
  } else {
    identical(self, old self)
  }

  // A guest is never turned away as uninvited.
  claim if action is :join and (old self).is_guest(fold(name), actor) {
    fails :too_many_rooms or (succeeds and @is_member(fold(name), actor))
  }

  // The reason that an outsider is given says nothing of who or what is inside.
  claim if (old self).shuts_out(fold(name), actor) {
    match action {
      :join if (old self).joined_by(actor).size >= max_rooms_each => fails :too_many_rooms
      :join if (old self).is_panelist(fold(name), actor, signed_in) => succeeds
      :join => (old self).is_guest(fold(name), actor) or fails :invite_only
      :decline => succeeds
      :speak(_, _) => fails :cannot_send
      else => fails :not_in_room
    }
  }

  key = fold(name)
  if action is :join and @joined_by(actor).size >= max_rooms_each { fail Problem.too_many_rooms }
  if action is :join and not @by_name.has(key) { return @found(name, actor) }
  var room = copy @by_name.get(key) else fail Problem.no_such_room
  outcome = room.apply(actor, action, signed_in)
  if room.has_ended() { @by_name.remove(key) } else { @by_name.put(key, room) }
  outcome
}

fn Rooms.found(edit self, name: [u8], founder: ClientId) -> Outcome fails Problem {
  if not names.is_room_name(name) { fail Problem.no_such_room }
  if @by_name.count((_, room) => room.panel is none) >= max_rooms { fail Problem.server_full }
  @by_name.put(fold(name), Room(name, founder))
  Outcome { room_name: name, witnesses: [founder] }
}
