// In most of these, a client reads only when the test says so.
import random
import ./helpers { Venue }
import ./outbox

// These connect in this order and join #a, and have then read all that they've been sent. Each
// gives the password "password", and is a judge if the draw says so.
fn gathered(nicks: [Text], draw_file: Str = "") -> Venue {
  var venue = Venue.with_draw(draw_file)
  for nick in nicks { arrive(edit venue, nick, nick) }
  venue.forget()
  venue
}

fn arrive(edit venue: Venue, label: Str, nick: Str) {
  for line in ["PASS password", "NICK {nick}", "USER u 0 * :Name", "JOIN #a"] {
    venue.write(label, line)
  }
}

fn leave_room_in_outbox(edit venue: Venue, label: Str, size: Int) {
  id = venue.ids[label]
  outbox.leave_room(edit venue.hub.outboxes.at_to_edit(id), size)
}

test "clients that overflow together each get an unbroken run of lines, and then the reason" {
  var venue = gathered(["s1", "s2", "s3", "ann"])

  // Each line is 500 bytes as it's sent, so 2097 of them fit.
  texts = List.filled_by(2200, i => i.zero_pad(474))
  for text in texts { venue.write("ann", "PRIVMSG #a :{text}") }
  expected = texts[..2097].map(text => ":ann!u@host PRIVMSG #a :{text}\r\n").join("")
  for slow in ["s1", "s2", "s3"] {
    venue.write(slow, "PRIVMSG #a :too late")
    output = venue.take_output(slow)
    expect output.is_last and output.bytes == expected + "ERROR :Closing link: Too far behind\r\n"
  }

  heard = venue.take_output("ann").bytes.utf8_lossy()
  expect heard.count("QUIT :Too far behind") == 3 and not heard.contains("too late")
  expect heard.ends_with("MODE #a +o ann\r\n")
}

test "a client that overflows on the news of another's overflow is dropped too" {
  var venue = gathered(["s1", "s2", "ann"])

  // Each line is 512 bytes as it's sent, so these fill both outboxes exactly.
  for _ in 0..2048 { venue.write("ann", "PRIVMSG #a :{"x".repeat(486)}") }
  expect venue.read("ann") == []
  venue.write("ann", "PRIVMSG s1 :one more")
  expect venue.read("ann").filter(line => line.contains(" QUIT "))
    == [":s1!u@host QUIT :Too far behind", ":s2!u@host QUIT :Too far behind"]
  expect venue.read("s2")[2048..] == ["ERROR :Closing link: Too far behind"]
}

test "when one command tells different people different things, each outbox gets just its own" {
  var venue = gathered(["bob", "eve", "ann"])
  venue.play(["bob: JOIN #closed", "ann: JOIN #closed", "bob: MODE #closed +i", "bob: PART #a"])
  venue.write("ann", "JOIN 0")
  expect venue.read("eve") == [":ann!u@host PART #a"]
  expect venue.read("bob") == [":ann!u@host PART #closed"]
}

test "a disconnection is announced once, and leaves no outbox behind" {
  var venue = gathered(["bob", "ann"]), tx = Tx.for_test()
  ann = venue.ids["ann"]
  for _ in 0..2 { venue.hub.disconnect(edit tx, ann, "gone") }
  expect venue.read("bob") == [":ann!u@host QUIT :gone"]
  expect venue.hub.outboxes.keys() == [venue.ids["bob"]]
}

test "a connection that has been closed can't sign in and put a judge off" {
  var venue = Venue.with_draw("judge ann apple-123")
  for label in ["earlier", "later", "earlier"] {
    for line in ["PASS apple-123", "NICK ann"] { venue.write(label, line) }
  }

  expect venue.take_output("earlier").is_last and venue.read("later") == []
}

// Ann is a judge who's behind, and Bob is one who isn't. They're in #a with Eve, its chair, and
// Tim.
fn with_ann_behind() -> Venue {
  var venue = gathered(["eve", "tim", "ann", "bob"], "judge ann password\njudge bob password")
  venue.play(["ann: JOIN #closed", "ann: MODE #closed +i"])
  while not venue.hub.is_judge_behind(venue.ids["ann"]) {
    venue.write("eve", "PRIVMSG ann :{"x".repeat(480)}")
  }

  venue
}

test "a stranger's command waits if it would reach a judge who's behind, until she catches up" {
  line = each(
    "PRIVMSG ANN :x",
    "NOTICE ann :x",
    "INVITE ann #none",
    "PRIVMSG #a :x",
    "TOPIC #a :x",
    "PART #a",
    "JOIN 0",
    "NICK eva",
    "KICK #a tim",
    "KICK #a *",
    "MODE #a +i",
    "MODE #a +o tim",
  )
  var behind = with_ann_behind(), caught_up = with_ann_behind()
  ann = behind.ids["ann"]
  expect behind.write("eve", line) fails JudgeIsBehind { judge: ann }
  _ = caught_up.read("ann")
  caught_up.write("eve", line)
  expect caught_up.read("ann")[0].starts_with(":eve!u@host ")
}

test "nothing else waits for her" {
  var venue = with_ann_behind()
  for line in ["PRIVMSG bob,tim :x", "JOIN #b", "WHOIS ann", "PRIVMSG #closed :x", "JOIN #closed"] {
    venue.write("eve", line)
  }

  venue.write("bob", "PRIVMSG #a :x")
  venue.write("tim", "QUIT")
  arrive(edit venue, "new", "bob")
  expect venue.read("eve").last_items(4) == [
    ":bob!u@host PRIVMSG #a :x",
    ":tim!u@host QUIT :Quit",
    ":bob!u@host QUIT :Signed in elsewhere",
    ":bob!u@host JOIN #a",
  ]
}

test "a judge is told of every hang-up, even if that takes more than 1 MiB" {
  strangers = List.filled_by(230, i => "s{i.zero_pad(29)}")
  var venue = gathered(strangers + ["ann"], "judge ann password")
  for nick in strangers + ["ann"] {
    for room in 0..49 { venue.write(nick, "JOIN #{room.zero_pad(49)}") }
    venue.forget()
  }

  for at, nick in strangers {
    venue.hang_up(nick)
    for each in strangers[at + 1..] { _ = venue.take_output(each) }
  }

  venue.write("ann", "PING x")
  output = venue.take_output("ann")
  expect output.bytes.size > 1 << 20 and not output.is_last
  expect output.bytes.utf8_lossy().lines().size == 230 * (1 + 50) + 1
}

test "a judge who doesn't read is still dropped for what other judges send" {
  var venue = with_ann_behind()
  for _ in 0..2049 { venue.write("bob", "PRIVMSG ann :{"x".repeat(490)}") }
  expect venue.read("bob") == [":ann!u@host QUIT :Too far behind"]
  expect not venue.hub.is_judge_behind(venue.ids["ann"])
}

// These are all in #a, and some now join each of three more rooms. Returns each room's members, in
// the order that they joined. The first chairs it.
fn join_at_random(edit venue: Venue, nicks: [Text], edit rng: random.Rng) -> Map<Text, List<Text>> {
  var members: Map<Text, List<Text>> = Map.of_pairs([("#a", copy nicks)])
  for room in ["#b", "#c", "#d"] {
    var order = copy nicks
    rng.shuffle(edit order)
    members[room] = order.first_items(rng.below(nicks.size + 1))
    for nick in members[room] { venue.write(nick, "JOIN {room}") }
  }

  venue.forget()
  members
}

// So the lines that one command queues can't grow with clients × rooms × members. Some of the slow
// have room for a few lines, so they overflow one after another.
test "however many overflow, the rest get just a QUIT for each, and a MODE for each room's new chair" {
  nicks = List.filled_by(12, i => "c{i}")
  var rng = random.new(each(0..200)), venue = gathered(nicks + ["ann"])
  members = join_at_random(edit venue, nicks, edit rng)
  spare_bytes = nicks.map(_ => [0, 0, rng.below(400), 1 << 20][rng.below(4)])
  for i, nick in nicks { leave_room_in_outbox(edit venue, nick, spare_bytes[i]) }

  command = each("PRIVMSG #a :hi", "TOPIC #a :hi", "NICK :anna", "QUIT")
  venue.write("ann", command)
  heard = nicks.map(nick => venue.read(nick))
  dropped = nicks.filter(nick => not venue.ids.has(nick))
  for i, nick in nicks {
    if dropped.has(nick) {
      expect spare_bytes[i] < 1 << 20
      arrive(edit venue, nick, nick)
      expect venue.read(nick)[0].starts_with(":judge.room 001 ")
      continue
    }

    var news = dropped.map(gone => ":{gone}!u@host QUIT :Too far behind")
    for room, joined in members {
      if not joined.has(nick) or not dropped.has(joined[0]) { continue }
      news.push(":judge.room MODE {room} +o {joined.filter(each => not dropped.has(each))[0]}")
    }

    expect spare_bytes[i] > 0 and heard[i][0].starts_with(":ann!u@host {command}")
    expect heard[i][1..].sorted() == news.sorted()
  }
}

test "a panelist isn't dropped for the KICKs of a thief's guests, however little room is left" {
  file = "judge ann password\njudge bob password\npanel #a ann bob"
  var venue = gathered(["ann", "bob", "eve"], file)
  venue.play(["ann: INVITE eve #a", "eve: JOIN #a", "ann: QUIT"])
  leave_room_in_outbox(edit venue, "bob", 0)
  venue.redraw(file.replace("ann password", "ann another-1"))
  expect venue.heard("bob") == ["KICK #a eve :Draw changed"]
}
