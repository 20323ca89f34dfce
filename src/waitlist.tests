test "a stranger keeps their place until they're taken off the list" {
  (ann, bob, eve, tim) = (ClientId(1), ClientId(2), ClientId(3), ClientId(4))
  var waitlist = Waitlist()
  waitlist.add(tim, bob)
  waitlist.add(eve, ann)
  expect waitlist.waiting_for(ann) == [eve]
  waitlist.add(tim, ann)
  expect waitlist.waiting_for(ann) == [tim, eve] and waitlist.waiting_for(bob) == []
  waitlist.remove(tim)
  waitlist.add(tim, ann)
  expect waitlist.waiting_for(ann) == [eve, tim]
}
