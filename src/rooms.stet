// The rooms, which change in two ways: someone acts in one through `Rooms.apply`, or a new draw
// takes effect through `Rooms.redraw`. People are known here only by their ids and by which judge
// they've signed in as, so a nickname never gives anyone a right.
part rooms_actions, rooms_draw, rooms_lemmas, rooms_queries, rooms_rules, rooms_terms

import shared_state { Table, Visitor }
import ./draw { Draw, Panel, is_same_panel }
import ./names { Folded, fold }
import ./password { Password }
import ./people { ClientId, SignedIn }
import ./refusal { Problem }

pub const max_rooms = 2000  // This leaves out the panel rooms.
pub const max_rooms_each = 50

pub type Rooms { by_name: Table<Folded, Room> = Table() }
  claim every key: Folded {
    if @by_name.get(key) is some(room) { not room.has_ended() and fold(room.name) == key }
  }

pub fn Rooms.new(draw: Draw) -> Rooms {
  claim every key: Folded { result.is_fresh(key, draw) }

  var rooms = Rooms {}
  _ = rooms.begin_missing(draw)
  rooms
}

pub fn Rooms.visit_tables(edit self, edit visitor: Visitor) { @by_name.visit(edit visitor) }

// An ordinary room begins when someone joins it, and ends when its last member leaves.
pub fn Rooms.apply(
  edit self,
  name: [u8],
  actor: ClientId,
  action: Action,
  signed_in: SignedIn,
) -> Outcome fails Problem {
  claim nobody_intruded(old self, self, actor, signed_in)
  claim only_chairs_ruled(old self, self, actor, signed_in)
  claim every other: Folded {
    other == fold(name) or identical(@by_name.get(other), (old @by_name).get(other))
  }

  claim identical(@panel(fold(name)), (old self).panel(fold(name)))

  // In a panel room, someone's coming in is all that decides whether they chair it.
  claim every id: ClientId {
    if @panel(fold(name)) is not none and @is_member(fold(name), id) {
      @is_chair(fold(name), id)
        == ((old self).is_chair(fold(name), id)
          or (id == actor
            and action is :join
            and succeeds
            and @is_drawn_chair(fold(name), id, signed_in)))
    }
  }

  claim if fails { identical(self, old self) }
  claim if action is :leave | :decline { only_withdrew(old self, self, actor) }
  claim if action is :leave {
    succeeds == (old self).is_member(fold(name), actor) and not @is_member(fold(name), actor)
  }

  claim if action is :decline { not @is_guest(fold(name), actor) }

  // The reason that an outsider is given says nothing of who or what is inside.
  claim if (old self).shuts_out(fold(name), actor) {
    match action {
      :join if (old self).joined_by(actor).size >= max_rooms_each => fails :too_many_rooms
      :join if (old self).is_panelist(fold(name), actor, signed_in) => succeeds
      :join => (old self).is_guest(fold(name), actor) or fails :invite_only
      :decline => succeeds
      :speak(_, _) => fails :cannot_send
      else => fails :not_in_room
    }
  }

  // Only `:set_closed` opens or closes a room, and in an ordinary room a chair's always does.
  claim if action is :set_closed(wanted)
      and (old self).is_chair(fold(name), actor)
      and (old self).panel(fold(name)) is none {
    succeeds and @is_closed(fold(name)) == wanted
  } else if @exists(fold(name)) {
    @is_closed(fold(name)) == (old self).is_closed(fold(name))
  }

  // Only a topic that's set in an open room becomes public.
  claim @public_topic(fold(name)) == (old self).public_topic(fold(name))
    or @public_topic(fold(name)).is_empty()
    or (action is :set_topic(topic)
      and not (old self).is_closed(fold(name))
      and @public_topic(fold(name)) == topic)

  claim if succeeds and @exists(fold(name)) {
    follows_in_messages(
      (old self).messages(fold(name)),
      @messages(fold(name)),
      action,
      (old self).is_closed(fold(name)),
    )
  }

  claim if succeeds { fold(result.room_name) == fold(name) }

  // Only those who are in the room, or were until now, are told.
  claim if succeeds {
    every id in result.witnesses {
      (old self).is_member(fold(name), id) or @is_member(fold(name), id)
    }
  }

  // A chair's invitation is recorded, and its guest is never turned away as uninvited.
  claim if succeeds and action is :invite(guest) and (old self).is_chair(fold(name), actor) {
    @inviter(fold(name), guest) == actor or @is_panelist(fold(name), guest, signed_in)
  }

  claim every id: ClientId {
    if @is_guest(fold(name), id)
        and @inviter(fold(name), id) != (old self).inviter(fold(name), id) {
      action == :invite(id) and @inviter(fold(name), id) == actor
    }
  }

  claim if action is :join and (old self).is_guest(fold(name), actor) {
    fails :too_many_rooms or (succeeds and @is_member(fold(name), actor))
  }

  claim if succeeds and action is :kick(target) {
    not @is_member(fold(name), target) and not @is_guest(fold(name), target)
  }

  // Kicking a member is as if they had left.
  claim if succeeds and action is :kick(target) {
    (old self).is_chair(fold(name), actor) and only_withdrew(old self, self, target)
  }

  key = fold(name)
  if action is :join and @joined_by(actor).size >= max_rooms_each { fail Problem.too_many_rooms }
  if action is :join and not @by_name.has(key) { return @found(name, actor) }
  var room = copy @by_name.get(key) else fail Problem.no_such_room
  outcome = room.apply(actor, action, signed_in)
  if room.has_ended() { @by_name.remove(key) } else { @by_name.put(key, room) }
  outcome
}

fn Rooms.found(edit self, name: [u8], founder: ClientId) -> Outcome fails Problem {
  if not names.is_room_name(name) { fail Problem.no_such_room }
  if @by_name.count((_, room) => room.panel is none) >= max_rooms { fail Problem.server_full }
  @by_name.put(fold(name), Room(name, founder))
  Outcome { room_name: name, witnesses: [founder] }
}
