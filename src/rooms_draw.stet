// What a new draw does to the rooms.
part of rooms

// Who was put out of which room, in the order that they're told, and the panels that are new or
// changed.
pub data Redrawn { clearings: List<Outcome>, begun: List<Frozen<Panel>> }

pub fn Rooms.redraw(
  edit self,
  old_passwords: Map<Folded, Password>,
  draw: Draw,
  signed_in: SignedIn,
) -> Redrawn {
  claim follows_draw(old self, self, old_passwords, draw, signed_in)

  ended = @end_outdated(draw)
  cleared = @clear_for_new_passwords(old_passwords, draw, signed_in)
  Redrawn { clearings: ended + cleared, begun: @begin_missing(draw) }
}

// Ends each room whose panel is new, changed or gone.
fn Rooms.end_outdated(edit self, draw: Draw) -> List<Outcome> {
  claim every key: Folded {
    if (old self).has_drawn_panel(key, draw) {
      identical(@by_name.get(key), (old @by_name).get(key))
    } else {
      not @exists(key)
    }
  }

  outdated = @names_where(room => not is_same_panel(room.panel, draw.panels.get(fold(room.name))))
  prove every name in outdated { not @has_drawn_panel(fold(name), draw) }
  prove every key: Folded {
    if @exists(key) and not @has_drawn_panel(key, draw) { outdated.has(key.bytes) }
  }

  outcomes = outdated.flat_map(name => @by_name.at(fold(name)).private_clearings())
  for at, name in outdated {
    invariant every key: Folded {
      if outdated[..at].has(key.bytes) {
        not @exists(key)
      } else {
        identical(@by_name.get(key), (old @by_name).get(key))
      }
    }

    @by_name.remove(fold(name))
  }

  outcomes
}

// Each member of a room that ends is the only witness of their own going.
fn Room.private_clearings(self) -> List<Outcome> {
  @members.map(id => Outcome { room_name: @name, witnesses: [id], cleared_members: [id] })
}

// Clears each room whose chair has a new password, since its guests may have come by the old one.
fn Rooms.clear_for_new_passwords(
  edit self,
  old_passwords: Map<Folded, Password>,
  draw: Draw,
  signed_in: SignedIn,
) -> List<Outcome> {
  claim every key: Folded {
    if (old self).has_new_chair_password(key, old_passwords, draw) {
      was_cleared(old self, self, key, signed_in)
    } else {
      identical(@by_name.get(key), (old @by_name).get(key))
    }
  }

  exposed = @names_where(room => {
    room.panel is some(panel) and draw.passwords.get(panel.chair) != old_passwords.get(panel.chair)
  })

  prove every name in exposed { @has_new_chair_password(fold(name), old_passwords, draw) }
  prove every key: Folded {
    if @has_new_chair_password(key, old_passwords, draw) { exposed.has(key.bytes) }
  }

  var outcomes = List<Outcome>()
  for at, name in exposed {
    invariant every key: Folded {
      if exposed[..at].has(key.bytes) {
        was_cleared(old self, self, key, signed_in)
      } else {
        identical(@by_name.get(key), (old @by_name).get(key))
      }
    }

    var room = copy @by_name.at(fold(name))
    outcomes.push(room.clear(signed_in))
    @by_name.put(fold(name), room)
  }

  outcomes
}

// Gives an empty room to each panel that has none.
fn Rooms.begin_missing(edit self, draw: Draw) -> List<Frozen<Panel>> {
  claim every key: Folded {
    if (old self).exists(key) {
      identical(@by_name.get(key), (old @by_name).get(key))
    } else {
      @is_fresh(key, draw)
    }
  }

  var begun = List<Frozen<Panel>>()
  for room, panel in draw.panels {
    invariant every key: Folded {
      if (old self).exists(key) or _rest.has(key) {
        identical(@by_name.get(key), (old @by_name).get(key))
      } else {
        @is_fresh(key, draw)
      }
    }

    if @by_name.has(room) { continue }
    @by_name.put(room, Room.for_panel(panel))
    begun.push(panel)
  }

  begun
}
