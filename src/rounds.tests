// What a new draw does to those who are connected.
import ./helpers { Venue, panel_in_session, plain_draw, sample_draw, tournament }

const everyone: List<Str> = ["ann", "bob", "cy", "di", "eve", "tim"]
const first_panel = "panel #r[1] ann bob CY\{"
const closed: List<Text> = ["ERROR :Closing link: Draw changed"]

// Ann, Bob and her guest Tim are in #r[1], and Eve is invited to it. Di is in #s.
fn first_round() -> Venue {
  var venue = tournament()
  venue.play(["ann: JOIN #r[1]", "bob: JOIN #r[1]", "ann: INVITE tim #r[1]", "tim: JOIN #r[1]"])
  venue.play(["ann: TOPIC #r[1] :2-1 for the motion", "ann: MODE #r[1] +t"])
  venue.play(["ann: INVITE eve #r[1]", "di: JOIN #s"])
  venue
}

test "a new draw empties the rooms whose panels are new or changed, and tells their judges" {
  var venue = first_round()
  venue.play(["eve: JOIN #t"])
  venue.redraw(
    sample_draw.replace(first_panel, "panel #r[1] di ann").replace("#s di", "#S DI\npanel #t bob")
  )
  expect everyone.map(label => venue.heard(label)) == [
    ["KICK #r[1] ann :Draw changed", "NOTICE ann :You are drawn in #r[1]"],
    ["KICK #r[1] bob :Draw changed", "NOTICE bob :You are drawn in #t"],
    [],
    ["NOTICE di :You are drawn in #r[1]"],
    ["KICK #t eve :Draw changed"],
    ["KICK #r[1] tim :Draw changed"],
  ]
  expect venue.send("di", "NAMES #s")[0] == "353 di = #s :@di"
  for label in ["bob", "cy", "tim", "eve"] { expect venue.codes(label, "JOIN #r[1]") == ["473"] }
  expect venue.codes("eve", "JOIN #t") == ["473"]
  expect venue.send("ann", "JOIN #r[1]")[..2] == [":ann JOIN #r[1]", "353 ann = #r[1] :ann"]
  expect venue.send("ann", "MODE #r[1]") == ["324 ann #r[1] +in"]
}

test "a panel changes with its chair, or with any one panelist" {
  var venue = first_round()
  panel = each("bob ann cy[", "ann bob", "ann bob di", "ann bob cy[ di")
  venue.redraw(sample_draw.replace(first_panel, "panel #R[1] {panel}"))
  expect venue.heard("ann")
    == ["KICK #r[1] ann :Draw changed", "NOTICE ann :You are drawn in #R[1]"]

  // Going back to the old panel brings back nothing else.
  venue.redraw(sample_draw)
  expect venue.codes("eve", "JOIN #r[1]") == ["473"] and venue.codes("tim", "JOIN #r[1]") == ["473"]
}

test "respelling names or reordering the other panelists is no change" {
  var venue = first_round()
  venue.redraw(
    sample_draw.replace(first_panel, "panel #R\{1} ANN cy[ Bob").replace("judge cy[", "judge CY\{")
  )
  expect everyone.all(label => venue.heard(label) == [])
  expect venue.send("eve", "JOIN #r[1]")[1..3]
    == ["332 eve #r[1] :2-1 for the motion", "353 eve = #r[1] :@ann bob tim eve"]
  expect venue.register("new", "cy[", "cherry-789")[6..] == ["NOTICE cy[ :You are drawn in #r[1]"]
}

test "a new password or a new judge disconnects someone, and a dropped panel frees its room" {
  var venue = first_round()
  venue.redraw(
    sample_draw.replace("berry-456", "berry-457").replace("panel #s di", "judge eve elder-111")
  )
  expect venue.heard("bob") == closed and venue.heard("eve") == closed
  expect venue.heard("ann") == [":bob QUIT :Draw changed"]
  expect venue.names("ann", "NAMES #r[1]") == "@ann tim"
  expect venue.register("bob", "bob", "berry-456")[0].starts_with("464 ")
  expect venue.register("bob", "bob", "berry-457")[0].starts_with("001 ")

  expect venue.heard("di") == ["KICK #s di :Draw changed"]
  expect venue.names("tim", "JOIN #s") == "@tim" and venue.names("di", "JOIN #s") == "@tim di"
}

test "a judge who's gone is disconnected under any nickname, before their room is emptied" {
  var venue = first_round()
  venue.play(["bob: NICK robert"])
  venue.redraw(sample_draw.replace("judge bob berry-456", "").replace(" bob ", " "))
  expect venue.heard("bob") == closed
  expect venue.heard("ann") == [
    ":robert QUIT :Draw changed",
    "KICK #r[1] ann :Draw changed",
    "NOTICE ann :You are drawn in #r[1]",
  ]
  expect venue.send("eve", "NICK bob") == [":eve NICK :bob"]
  expect venue.codes("eve", "JOIN #r[1]") == ["473"]
}

test "whoever holds a new judge's nickname is disconnected, even with the password" {
  var venue = tournament()
  holder = each("bob", "eve", "half")
  venue.play(["half: PASS fig-12345", "{holder}: NICK FAY\{"])
  venue.redraw("{sample_draw}\njudge fay[ fig-12345")
  for label in everyone + ["half"] {
    expect venue.heard(label) == if label == holder { closed } else { [] }
  }
}

test "someone who is partway through signing in goes by the new draw" {
  var venue = Venue.with_draw(sample_draw)
  venue.play(["ann: PASS apple-123", "bob: PASS berry-456", "bob: NICK bob"])
  venue.play(["di: PASS damson-000", "di: NICK di"])
  venue.redraw(sample_draw.replace("apple", "apricot").replace("berry", "beet").replace("#s", "#t"))
  expect venue.codes("ann", "NICK ann")[0] == "464" and venue.heard("bob") == closed
  expect venue.heard("di") == []
  expect venue.send("di", "USER u 0 * :Name")[6..] == ["NOTICE di :You are drawn in #t"]
}

test "a chair's new password puts out all but the panel, and the rest of the room stays" {
  var venue = first_round()
  venue.play(["ann: PRIVMSG #r[1] :one", "eve: JOIN #r[1]", "ann: INVITE di #r[1]"])
  venue.play(["di: JOIN #r[1]", "bob: NICK robert"])
  venue.redraw(sample_draw.replace("apple", "apricot") + "\npanel #t bob")
  news: List<Text> = [":ann QUIT :Draw changed"]
    + ["tim", "eve", "di"].map(nick => "KICK #r[1] {nick} :Draw changed")
  expect venue.heard("bob") == news + ["NOTICE robert :You are drawn in #t"]
  expect ["tim", "eve", "di"].map(label => venue.heard(label))
    == [news[..2], news[..3], news[..4]].map(lines => copy lines)

  _ = venue.send("bob", "PRIVMSG #r[1] :two")
  for label in ["tim", "eve", "di"] {
    expect venue.heard(label) == [] and venue.codes(label, "JOIN #r[1]") == ["473"]
  }

  expect venue.heard("ann") == closed
  _ = venue.register("ann", "ann", "apricot-123")
  expect venue.send("ann", "JOIN #r[1]")[1..] == [
    "332 ann #r[1] :2-1 for the motion",
    "353 ann = #r[1] :robert @ann",
    "366 ann #r[1] :End of NAMES list",
    "NOTICE #r[1] :<ann> one",
    "NOTICE #r[1] :<robert> two",
  ]
  expect venue.send("ann", "MODE #r[1]") == ["324 ann #r[1] +int"]
}

test "a guest is put out even if the chair has gone, but not for another panelist's password" {
  var venue = first_round()
  venue.play(["ann: QUIT"])
  second = sample_draw.replace("berry", "beet")
  venue.redraw(second)
  expect venue.heard("tim") == [":bob QUIT :Draw changed"]
  expect venue.names("tim", "NAMES #r[1]") == "tim"
  venue.redraw(second.replace("apple", "apricot"))
  expect venue.heard("tim") == ["KICK #r[1] tim :Draw changed"]
}

test "a chair's new password clears each of their rooms, and ends invitations that weren't used" {
  var venue = panel_in_session("panel #t ann")
  venue.play(["ann: JOIN #t", "ann: INVITE eve #r", "ann: INVITE eve #t", "eve: JOIN #r,#t"])
  venue.play(["ann: INVITE tim #t"])
  venue.redraw("{plain_draw.replace("apple", "apricot")}\npanel #t ann")
  news: List<Text> = [
    ":ann QUIT :Draw changed",
    "KICK #r eve :Draw changed",
    "KICK #t eve :Draw changed",
  ]
  expect venue.heard("eve") == news and venue.heard("bob") == news[..2]
  expect venue.heard("tim") == [] and venue.codes("tim", "JOIN #t") == ["473"]
}

test "when a chair's password and panel both change, each member gets just their own KICK, once" {
  var venue = panel_in_session()
  venue.play(["ann: INVITE tim #r", "tim: JOIN #r"])
  venue.redraw(plain_draw.replace("apple", "apricot").replace("#r ann bob", "#r ann bob cy"))
  quit = ":ann QUIT :Draw changed"
  expect venue.heard("bob")
    == [quit, "KICK #r bob :Draw changed", "NOTICE bob :You are drawn in #r"]
  expect venue.heard("tim") == [quit, "KICK #r tim :Draw changed"]
}
