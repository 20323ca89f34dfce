// How a client leaves, whether it sends QUIT, hangs up, is displaced or falls too far behind.
part of hub

// What to do with the lines that tell each room who has taken over from a chair who left.
type Handovers = tell | hold_back

type Departure {
  overflowed: List<ClientId> = [],         // whose outboxes the news made overflow
  held_back: Map<List<u8>, Post> = Map(),  // for each room
}

// Every client leaves through here. It never waits, since a hang-up does as much and can't.
fn Hub.quit(edit self, edit tx: Tx, id: ClientId, reason: [u8], handovers: Handovers) -> Departure {
  claim every other: ClientId {
    other == id
      or is_audience(old @chat, id, :quit(reason), other)
      or @has_same_outbox(old self, other)
  }

  claim every _, post in result.held_back {
    every other in post.to {
      other == id or is_audience(old @chat, id, :quit(reason), other)
    }
  }

  // Just this client leaves, and only once. Nobody comes to share a room by it.
  claim every other: ClientId {
    @has_left(other) == (other == id or (old self).has_left(other))
  }

  claim if (old self).has_left(id) { identical(self, old self) and result.held_back.is_empty() }
  claim @chat.has_no_new_neighbors(old @chat)

  claim if not (old @chat).is_judge(id) {
    @has_same_judges(old self) and @has_no_judge(result.overflowed)
  }

  var departure = Departure {}
  if @outboxes.at(id).status is :ending { return departure }
  @outboxes.at_to_edit(id).end(reason)
  tx.wake_all(output_for(id))
  @wake_those_waiting_for(edit tx, id)

  spared = @spared_by(id)
  for post in @chat.handle(id, :quit(reason)) {
    invariant every other: ClientId {
      @has_left(other) == (other == id or (old self).has_left(other))
    }

    if handovers is :hold_back and post.new_chair_of is some(room) {
      departure.held_back[room] = post
    } else {
      @deliver_one(edit tx, post, spared, edit departure.overflowed)
    }
  }

  departure
}

// Anyone whose outbox overflows is made to quit, so nobody stays on with a gap in what they've
// heard. A room's chair may pass through hundreds of them, so it's told only of the last. That line
// drops nobody, or it could start this all over again.
fn Hub.drop_overflowed(edit self, edit tx: Tx, take overflowed: List<ClientId>) {
  claim every id: ClientId {
    @may_hear_of_drops(old self, id) or @has_same_outbox(old self, id)
  }

  claim if (old self).has_no_judge(old overflowed) { @has_same_judges(old self) }

  spec are_strangers = @has_no_judge(overflowed)
  var last_handovers = Map<List<u8>, Post>()
  while overflowed.pop() is some(id) {
    invariant if are_strangers { @has_same_judges(old self) and @has_no_judge(overflowed) }
    invariant @chat.has_no_new_neighbors(old @chat)
    invariant every other: ClientId { @has_left(other) or not (old self).has_left(other) }
    invariant every other: ClientId {
      @may_hear_of_drops(old self, other) or @has_same_outbox(old self, other)
    }

    invariant every _, post in last_handovers {
      every other in post.to { @may_hear_of_drops(old self, other) }
    }

    departure = @quit(edit tx, id, "Too far behind", :hold_back)
    overflowed.append(departure.overflowed)
    for room, post in departure.held_back { last_handovers[room] = post }
  }

  _ = @deliver(edit tx, last_handovers.values(), :everyone)
}
