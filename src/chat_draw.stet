// Puts a new draw into effect.
part of chat

// The reason in each QUIT and KICK that a new draw causes.
pub const draw_changed = "Draw changed"

// Those who have to quit before `redraw`.
pub fn Chat.displaced_by(self, draw: Draw) -> List<ClientId> {
  @people.displaced_by(draw.passwords)
}

pub fn Chat.redraw(edit self, draw: Draw) -> List<Post> {
  proved require not draw.passwords.is_empty()
  claim rooms.follows_draw(
    old @rooms,
    @rooms,
    (old @people).passwords.value,
    draw,
    @people.signed_in,
  )
  claim @people.passwords.value == draw.passwords
  claim identical(@people.signed_in, old @people.signed_in)

  // Nothing that was done with a chair's old password leaves anyone in their room, or a way in.
  claim every key: Folded {
    if @rooms.has_new_chair_password(key, (old @people).passwords.value, draw) {
      every id: ClientId {
        not @rooms.is_guest(key, id) and (@is_panelist(key, id) or not @rooms.is_member(key, id))
      }
    }
  }

  redrawn = @rooms.redraw(@people.passwords.value, draw, @people.signed_in)

  // allow(slow-guard): it looks once at each connection, for each new draw.
  @people.set_passwords(draw.passwords)
  redrawn.clearings.flat_map(outcome => @announce_cleared(server_name, outcome, draw_changed))
    + @announce_panels(redrawn.begun)
}

// A judge who hasn't registered yet will be told after the welcome.
fn Chat.announce_panels(self, panels: [Frozen<Panel>]) -> List<Post> {
  @people.signed_in.keys_where((id, _) => @is_registered(id)).flat_map(id => {
    judge = @people.signed_in.at(id)
    panels.filter(panel => panel.has(judge)).map(panel => @tell_drawn(id, panel.room_name))
  })
}

fn Chat.tell_drawn(self, id: ClientId, room: [u8]) -> Post {
  @reply(id, "NOTICE", [], concat(["You are drawn in ", room]))
}
