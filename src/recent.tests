// The recent messages that are shown to whoever joins a room.
import ./helpers { Venue }

const judges = "judge ann apple-123\njudge bob berry-456\n"

// Ann and Bob have signed in as the panel of #r, and Eve and Tim have registered.
fn one_panel() -> Venue {
  var venue = Venue.with_draw("{judges}panel #r ann bob")
  _ = venue.register("ann", "ann", "apple-123")
  _ = venue.register("bob", "bob", "berry-456")
  for nick in ["eve", "tim"] { _ = venue.register(nick, nick) }
  venue
}

// Returns the lines after the 366.
fn join(edit venue: Venue, label: Str, room: Str) -> List<Text> {
  lines = venue.send(label, "JOIN {room}")
  end = lines.find_where(line => line.starts_with("366 ")) else panic("the JOIN is accepted")
  copy lines[end + 1..]
}

test "a judge who signs in again is shown what they missed, and nobody else is" {
  var venue = one_panel()
  expect join(edit venue, "ann", "#r") == [] and join(edit venue, "bob", "#r") == []
  venue.play(["ann: PRIVMSG #r :Bob, your call?"])
  _ = venue.register("new", "bob", "berry-456")
  expect venue.send("new", "JOIN #R") == [
    ":bob JOIN #r",
    "353 bob = #r :@ann bob",
    "366 bob #r :End of NAMES list",
    "NOTICE #r :<ann> Bob, your call?",
  ]
  expect venue.send("ann", "PRIVMSG #r :Well?")
    == [":bob QUIT :Signed in elsewhere", ":bob JOIN #r"]
  expect venue.heard("new") == [":ann PRIVMSG #r :Well?"]
}

test "an empty panel room keeps its messages, and shows them even to their writer" {
  var venue = one_panel()
  venue.play(["ann: JOIN #r", "ann: PRIVMSG #r :Back in five", "ann: PART #r"])
  expect venue.codes("eve", "JOIN #r") == ["473"]
  expect join(edit venue, "bob", "#r") == ["NOTICE #r :<ann> Back in five"]
  expect venue.send("bob", "JOIN #r") == []
  expect join(edit venue, "ann", "#r") == ["NOTICE #r :<ann> Back in five"]
}

test "just the last 20 messages are shown, oldest first" {
  (sent, first) = each((19, 1), (20, 1), (21, 2), (25, 6))
  var venue = one_panel()
  venue.play(["eve: JOIN #lobby"])
  for number in 1..=sent { venue.play(["eve: PRIVMSG #lobby :m{number}"]) }
  expect join(edit venue, "tim", "#lobby")
    == List.filled_by(sent - first + 1, i => "NOTICE #lobby :<eve> m{first + i}")
}

test "only what a room accepted is shown, with its spelling and the nickname of the time" {
  var venue = one_panel()
  venue.play(["eve: JOIN #Hall[1]", "ann: JOIN #Hall[1]", "eve: PRIVMSG #hall\{1} :one"])
  venue.play(["eve: NICK eve2", "eve: NOTICE #HALL[1] :two", "eve: TOPIC #hall[1] :Lunch"])
  venue.play(["eve: PRIVMSG ann :three", "eve: QUIT"])
  expect venue.codes("tim", "PRIVMSG #hall[1] :four") == ["404"]
  expect venue.send("tim", "NOTICE #hall[1] :five") == []
  expect join(edit venue, "tim", "#hall[1]")
    == ["NOTICE #Hall[1] :<eve> one", "NOTICE #Hall[1] :<eve2> two"]
}

test "each room has its own messages, and an ordinary room's end with it" {
  var venue = one_panel()
  venue.play(["eve: JOIN #a,#b", "eve: PRIVMSG #a,#b :both", "eve: PRIVMSG #b :just b"])
  expect venue.send("tim", "JOIN #a,#b") == [
    ":tim JOIN #a",
    "353 tim = #a :@eve tim",
    "366 tim #a :End of NAMES list",
    "NOTICE #a :<eve> both",
    ":tim JOIN #b",
    "353 tim = #b :@eve tim",
    "366 tim #b :End of NAMES list",
    "NOTICE #b :<eve> both",
    "NOTICE #b :<eve> just b",
  ]
  venue.play(["eve: PART #a", "tim: PART #a"])
  expect join(edit venue, "tim", "#a") == []
}

test "opening a room forgets what was said while it was closed, and nothing else" {
  var venue = one_panel()
  venue.play(["ann: JOIN #a", "ann: PRIVMSG #a :before", "ann: MODE #a -i", "ann: MODE #a +i"])
  venue.play(["ann: {each("PRIVMSG", "NOTICE")} #a :secret", "ann: INVITE bob #a"])
  expect join(edit venue, "bob", "#a") == ["NOTICE #a :<ann> before", "NOTICE #a :<ann> secret"]

  venue.play(["ann: MODE #a -i", "ann: PRIVMSG #a :after"])
  public: List<Text> = ["NOTICE #a :<ann> before", "NOTICE #a :<ann> after"]
  expect join(edit venue, "eve", "#a") == public
  venue.play(["ann: MODE #a +i", "ann: INVITE tim #a"])
  expect join(edit venue, "tim", "#a") == public
}

test "forgotten messages free their places, but bring back none that they pushed out" {
  var venue = one_panel()
  venue.play(["ann: JOIN #a", "ann: PRIVMSG #a :one", "ann: PRIVMSG #a :two", "ann: MODE #a +i"])
  for _ in 0..19 { venue.play(["ann: PRIVMSG #a :secret"]) }
  venue.play(["ann: MODE #a -i", "ann: PRIVMSG #a :three"])
  expect join(edit venue, "eve", "#a") == ["NOTICE #a :<ann> two", "NOTICE #a :<ann> three"]
}

test "whoever takes the name of a closed room that has emptied is shown nothing" {
  var venue = one_panel()
  venue.play(["ann: JOIN #a", "ann: MODE #a +i", "ann: PRIVMSG #a :secret"])
  venue.play(["ann: {each("PART #a", "JOIN 0", "KICK #a ann", "QUIT")}"])
  expect join(edit venue, "eve", "#a") == []
}

test "a room's messages end when its panel is changed, gone or new" {
  (panel, room) = each(("panel #r bob", "#r"), ("", "#r"), ("panel #a bob", "#a"))
  var venue = one_panel()
  venue.play(["ann: JOIN #r,#a", "ann: PRIVMSG #r,#a :secret"])
  if each(false, true) { venue.play(["ann: PART #r"]) }
  venue.redraw("{judges}{panel}")
  expect join(edit venue, "bob", room) == []
}

test "messages outlast clearing and a draw with the same panel, and a guest is shown them" {
  var venue = one_panel()
  venue.play(["ann: JOIN #r", "ann: PRIVMSG #r :aff", "ann: KICK #r *", "ann: INVITE tim #r"])
  venue.redraw("{judges}panel #R ANN BOB")
  expect join(edit venue, "tim", "#r") == ["NOTICE #r :<ann> aff"]
}
