// The terms of the claims about the hub.
part of hub

spec fn Hub.has_same_judges(self, before: Hub) -> Bool {
  every id: ClientId { @chat.is_judge(id) == before.chat.is_judge(id) }
}

spec fn Hub.has_no_judge(self, ids: [ClientId]) -> Bool {
  every id in ids { not @chat.is_judge(id) }
}

spec fn Hub.has_same_outbox(self, before: Hub, id: ClientId) -> Bool {
  identical(@outboxes.get(id), before.outboxes.get(id))
}

// They've been dropped since `before`, or were then in a room with someone who has.
spec fn Hub.may_hear_of_drops(self, before: Hub, id: ClientId) -> Bool {
  any gone: ClientId {
    @has_left(gone)
      and not before.has_left(gone)
      and (id == gone or is_audience(before.chat, gone, :quit("Too far behind"), id))
  }
}

spec fn Hub.has_left(self, id: ClientId) -> Bool {
  @outboxes.get(id) is some(outbox) and outbox.status is :ending
}
