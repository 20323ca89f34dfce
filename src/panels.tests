// Panel rooms, under one draw.
import ./helpers { Venue, panel_in_session, sample_draw, tournament }

test "a panel room exists and is closed before any judge connects" {
  var venue = Venue.with_draw(sample_draw)
  _ = venue.register("eve", "eve")
  expect venue.codes("eve", "JOIN #R\{1}") == ["473"]
    and venue.codes("eve", "TOPIC #r[1]") == ["442"]
  expect venue.codes("eve", "INVITE eve #r[1]") == ["442"] and venue.codes("eve", "LIST") == ["323"]
}

test "a judge is told of each of their rooms after the welcome" {
  var venue = Venue.with_draw("{sample_draw}\npanel #T di cy[\njudge fay fig-12345")
  expect venue.register("cy", "Cy\{", "cherry-789")[5..] == [
    "422 Cy\{ :MOTD File is missing",
    "NOTICE Cy\{ :You are drawn in #r[1]",
    "NOTICE Cy\{ :You are drawn in #T",
  ]
  expect venue.register("fay", "fay", "fig-12345").size == 6

  venue.play(["bob: PASS berry-456", "bob: NICK bob", "bob: NICK robert"])
  expect venue.send("bob", "USER u 0 * :Name")[6..] == ["NOTICE robert :You are drawn in #r[1]"]
}

test "the drawn chair chairs the room whenever present, and nobody else does" {
  var venue = tournament()
  expect venue.names("bob", "JOIN #r[1]") == "bob"
  expect venue.codes("bob", "INVITE eve #r[1]") == ["482"]
  for _ in 0..2 {
    expect venue.send("ann", "JOIN #R\{1}")
      == [":ann JOIN #r[1]", "353 ann = #r[1] :bob @ann", "366 ann #r[1] :End of NAMES list"]
    expect venue.heard("bob") == [":ann JOIN #r[1]", "MODE #r[1] +o ann"]
    _ = venue.send("ann", each("PART #r[1]", "JOIN 0"))
    expect venue.heard("bob") == [":ann PART #r[1]"] and venue.names("bob", "NAMES #r[1]") == "bob"
  }
}

test "no member can open a panel room, change its chair or kick a panelist" {
  var venue = tournament()
  venue.play(["ann: JOIN #r[1]", "bob: JOIN #r[1]", "ann: INVITE tim #r[1]", "tim: JOIN #r[1]"])
  if each(false, true) { venue.play(["cy: QUIT"]) }
  line = each(
    "MODE #r[1] -i",
    "MODE #r[1] +o bob",
    "MODE #r[1] +o ann",
    "MODE #r[1] -o ann",
    "MODE #r[1] +o eve",
    "MODE #r[1] -o nobody",
    "KICK #r[1] bob",
    "KICK #r[1] ann",
    "KICK #r[1] CY\{",
  )
  for member in ["ann", "bob", "tim"] {
    expect venue.codes(member, line) == ["482"]
    expect ["ann", "bob", "tim"].all(label => venue.heard(label) == [])
  }

  expect venue.names("bob", "NAMES #r[1]") == "@ann bob tim"
}

test "an outsider's KICK doesn't show who is on the panel" {
  var venue = tournament()
  expect venue.codes("eve", "KICK #r[1] bob,di") == ["442", "442"]
  venue.play(["bob: QUIT", "di: QUIT"])
  expect venue.codes("eve", "KICK #r[1] bob,di") == ["401", "401"]
}

test "an empty panel room stays closed, and keeps its topic and +t" {
  var venue = tournament()
  venue.play(["bob: JOIN #r[1]", "ann: JOIN #r[1]", "ann: TOPIC #r[1] :aff", "ann: MODE #r[1] +t"])
  venue.play(["ann: {each("PART #r[1]", "QUIT")}", "bob: PART #r[1]"])
  expect venue.codes("eve", "JOIN #r[1]") == ["473"]
  expect venue.codes("bob", "TOPIC #r[1]") == ["442"] and venue.codes("bob", "LIST") == ["323"]
  expect venue.send("bob", "JOIN #r[1]")[1] == "332 bob #r[1] :aff"
  expect venue.send("bob", "MODE #r[1]") == ["324 bob #r[1] +int"]
}

test "a chair who signs in again gets the room back, but not their old invitations" {
  var venue = tournament()
  venue.play(["ann: JOIN #r[1]", "bob: JOIN #r[1]", "ann: INVITE tim #r[1]"])
  _ = venue.register("new", "ann", "apple-123")
  expect venue.heard("bob") == [":ann QUIT :Signed in elsewhere"]
  expect venue.codes("tim", "JOIN #r[1]") == ["473"]
  expect venue.names("new", "JOIN #r[1]") == "bob @ann"
}

test "a seat follows its judge to a new nickname, and clearing spares the panel" {
  var venue = tournament()
  venue.play(["ann: JOIN #r[1]", "bob: NICK bob_away"])
  expect venue.names("bob", "JOIN #r[1]") == "@ann bob_away"
  expect venue.codes("bob", "JOIN #s") == ["473"]
  expect venue.codes("ann", "KICK #r[1] bob_away") == ["482"]

  venue.play(["ann: INVITE tim #r[1]", "tim: JOIN #r[1]", "ann: INVITE eve #r[1]"])
  expect venue.send("ann", "INVITE cy[ #r[1]") == ["341 ann cy[ #r[1]"]
  expect venue.heard("cy") == [":ann INVITE cy[ #r[1]"]
  expect venue.send("ann", "MODE #r[1] I")
    == ["346 ann #r[1] eve", "347 ann #r[1] :End of channel invite list"]

  expect venue.send("ann", "KICK #r[1] *")
    == [":ann KICK #r[1] tim :ann", "NOTICE ann :eve is no longer invited to #r[1]"]
  expect venue.codes("eve", "JOIN #r[1]") == ["473"] and venue.codes("tim", "JOIN #r[1]") == ["473"]
  venue.play(["bob: NICK bob"])
  expect venue.names("cy", "JOIN #r[1]") == "@ann bob cy["
}

test "a judge from another panel is an ordinary guest" {
  var venue = tournament()
  venue.play(["ann: JOIN #r[1]", "ann: INVITE di #r[1]", "di: JOIN #r[1]"])
  expect venue.send("ann", "KICK #r[1] {each("di", "*")}") == [":ann KICK #r[1] di :ann"]
  expect venue.codes("di", "JOIN #r[1]") == ["473"]
}

test "panel rooms don't count toward the 2000, and can be joined when those are all taken" {
  set_time_limit(120s)
  var venue = tournament()
  venue.use_up_the_rooms()
  expect venue.codes("ann", "JOIN #new") == ["437"] and venue.names("ann", "JOIN #r[1]") == "@ann"
}

test "a judge can be in 50 rooms, however many they're drawn in" {
  rooms = List.filled_by(50, i => "#p{i}")
  var venue = panel_in_session(rooms.map(room => "panel {room} cy").join("\n"))
  expect venue.register("cy", "cy", "cherry-789")[6..].sorted()
    == (rooms + ["#s"]).map(room => "NOTICE cy :You are drawn in {room}").sorted()
  for room in rooms { expect venue.names("cy", "JOIN {room}") == "@cy" }
  expect venue.send("cy", "JOIN #s") == ["405 cy #s :You have joined too many channels"]
  venue.play(["cy: PART #p0"])
  expect venue.names("cy", "JOIN #s") == "@cy"
}

test "a judge who's a guest loses the invitation by signing in again" {
  var venue = panel_in_session()
  _ = venue.register("cy", "cy", "cherry-789")
  venue.play(["ann: INVITE cy #r"])
  _ = venue.register("new", "cy", "cherry-789")
  expect venue.codes("new", "JOIN #r") == ["473"]
  expect venue.send("ann", "MODE #r I") == ["347 ann #r :End of channel invite list"]
}
