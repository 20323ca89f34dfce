// Judges' passwords and nicknames.
import ./helpers { Venue, sample_draw, tournament }

const turned_away: List<Text> = [
  "464 * :Password incorrect",
  "ERROR :Closing link: Password incorrect",
]

test "a judge's nickname with a wrong password or none closes the connection" {
  var venue = Venue.with_draw(sample_draw)
  password: Str? =
    each(none, "APPLE-123", "berry-456", "apple-12", "apple-1234", ":apple-123 ", ":")
  if each(false, true) { venue.play(["new: USER u 0 * :Name"]) }
  expect venue.register("new", each("ann", "ANN"), password) == turned_away
}

test "a judge signs in under any spelling, wherever USER comes, and by their last PASS" {
  var venue = Venue.with_draw(sample_draw)
  (pass, nick, user) = ("PASS cherry-789", "NICK Cy\{", "USER u 0 * :Name")
  lines: List<Str> = each(
    [pass, nick, user],
    [user, pass, nick],
    [pass, user, nick],
    ["NICK cyrus", pass, nick, user],
    ["PASS wrong", pass, nick, "PASS wrong", user],
  )
  expect lines.flat_map(line => venue.send("cy", line))[0].starts_with("001 Cy\{ ")
}

test "PASS is ignored for other nicknames, and is no use after registering" {
  var venue = Venue.with_draw(sample_draw)
  welcome = venue.register("tim", "tim", each("anything", "apple-123"))
  expect welcome.map(line => copy line[..3]) == ["001", "002", "003", "004", "005", "422"]
  expect venue.send("tim", "NICK ANN") == ["433 tim ANN :Nickname is already in use"]
}

test "a nickname that isn't valid signs nobody in or out" {
  var venue = Venue.with_draw("judge ann^ apple-123")
  _ = venue.register("ann", "ann^", "apple-123")
  expect venue.register("new", "ann~", each("apple-123", "wrong"))
    == ["432 * ann~ :Erroneous nickname"]
  expect venue.heard("ann") == []
}

test "a judge who changes nickname can change back, and nobody else can take it meanwhile" {
  var venue = tournament()
  expect venue.send("bob", "NICK bob_away") == [":bob NICK :bob_away"]
  for other in ["eve", "ann"] {
    expect venue.send(other, "NICK Bob") == ["433 {other} Bob :Nickname is already in use"]
  }

  expect venue.register("new", "bob") == turned_away
  expect venue.send("bob", "NICK bob") == [":bob_away NICK :bob"]
}

test "someone who has signed in but not registered can't become a second judge" {
  var venue = Venue.with_draw(sample_draw)
  venue.play(["ann: PASS apple-123", "ann: NICK ann", "ann: PASS berry-456"])
  expect venue.send("ann", "NICK bob") == ["433 ann bob :Nickname is already in use"]
  expect venue.send("ann", "NICK anna") == [] and venue.send("ann", "NICK ann") == []
}

test "signing in closes that judge's earlier connection, whatever it's called" {
  var venue = tournament()
  nick = each("ann", "anna")
  venue.play(["ann: JOIN #lobby", "bob: JOIN #lobby", "ann: NICK {nick}"])
  expect venue.register("thief", "ann") == turned_away
  expect venue.heard("ann") == [] and venue.heard("bob") == []

  expect venue.register("new", "ann", "apple-123")[0].starts_with("001 ann ")
  expect venue.heard("ann") == ["ERROR :Closing link: Signed in elsewhere"]
  expect venue.heard("bob") == [":{nick} QUIT :Signed in elsewhere", "MODE #lobby +o bob"]
}

test "signing in closes an earlier connection that never registered" {
  var venue = Venue.with_draw(sample_draw)
  venue.play(["half: PASS apple-123", "half: NICK ann"])
  expect venue.register("new", "ann", "apple-123")[0].starts_with("001 ann ")
  expect venue.heard("half") == ["ERROR :Closing link: Signed in elsewhere"]
}

test "any password that the draw accepts signs its judge in, as it's written" {
  size = each(8, 100)
  at = each(0, 1, size - 1)
  password = "{"x".repeat(at)}{Char(u8(each(0..=255)))}{"x".repeat(size - at - 1)}"
  var venue = Venue.with_draw("judge ann {password}") catch _ { return }

  // White space at either end belongs to the file, and not to the password.
  expect venue.register("ann", "ann", password.trim())[0].starts_with("001 ")
}
