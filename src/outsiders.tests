// Checks that people outside a closed room learn nothing of what's in it, whatever they send.
import random
import ./helpers { Venue, reply_text, sample_draw, tournament }

const verbs: List<Text> = "PASS NICK USER PING QUIT MOTD JOIN PART PRIVMSG NOTICE INVITE KICK TOPIC MODE NAMES LIST WHO WHOIS".words()
  .map(verb => copy verb)

const odd_words: List<Text> =
  "#r[ #R\{ #r[,#R\{ #x #x,#r[ # ann ANN eve EVE eve,ann mal 0 * : :: , -i +o -o+o b I".words()
    .map(word => copy word)

// Two outsiders send the same nonsense to two servers, whose closed rooms differ in topic, members
// and talk. If they can't tell the servers apart, they've learned none of those.
test "nothing that outsiders send gets them into a closed room, or tells them what's in it" {
  set_time_limit(120s)
  var rng = random.new(each(0..40))
  var first = Venue(["ann", "bob", "eve"]), second = Venue(["ann", "bob", "eve"])
  first.play(["ann: JOIN #r[,#x", "bob: JOIN #r[", "ann: MODE #r[ +i", "ann: TOPIC #r[ :aff"])
  second.play(["ann: JOIN #x", "bob: JOIN #r[", "bob: MODE #r[ +it"])
  for _ in 0..500 {
    words = List.filled_by(rng.below(5), _ => copy odd_words[rng.below(odd_words.size)])
    line = "{verbs[rng.below(verbs.size)]} {words.join(" ")}"
    outsider = ["eve", "mal"][rng.below(2)]
    _ = first.send("bob", "PRIVMSG #r[ :secret")
    expect first.send(outsider, line) == second.send(outsider, line)
  }

  expect reply_text(first.send("bob", "NAMES #r["), "353") == "@ann bob"
  expect reply_text(first.send("bob", "TOPIC #r["), "332") == "aff"
}

// The ways to be outside a closed room.
type Standing =
  | stranger
  | guest
  | early_guest  // was invited before it closed
  | uninvited
  | lapsed_guest  // was invited by a chair who has since left
  | kicked
  | cleared
  | cleared_guest
  | parted
  | parted_all
  | reconnected
  | former_chair
  | namesake  // has the nickname that a guest had when they were invited

// How Eve comes by that standing in #r[, which Ann chairs and hasn't closed yet.
fn history(standing: Standing) -> List<Str> {
  (close, invite, join) = ("ann: MODE #r[ +i", "ann: INVITE eve #r[", "eve: JOIN #r[")
  match standing {
    :stranger => [close]
    :guest => [close, invite]
    :early_guest => [invite, close]
    :uninvited => [close, invite, "ann: KICK #r[ eve"]
    :lapsed_guest => [
      "bob: JOIN #r[",
      close,
      "ann: MODE #r[ +o bob",
      "bob: INVITE eve #r[",
      "bob: PART #r[",
    ]
    :kicked => [close, invite, join, "ann: KICK #r[ eve"]
    :cleared => [join, close, "ann: KICK #r[ *"]
    :cleared_guest => [close, invite, "ann: KICK #r[ *"]
    :parted => [join, close, "eve: PART #r["]
    :parted_all => [close, invite, join, "eve: JOIN 0"]
    :reconnected => [join, close, "eve: QUIT", "eve: NICK eve", "eve: USER u 0 * :Name eve"]
    :former_chair => [join, close, "ann: MODE #r[ +o eve", "eve: PART #r["]
    :namesake => [
      "eve: NICK evie",
      "bob: NICK eve",
      close,
      invite,
      "bob: NICK bob",
      "eve: NICK eve",
    ]
  }
}

// Everyone is in the open room #x, which Eve chairs.
fn venue_where_eve_is(standing: Standing) -> Venue {
  var venue = Venue(["ann", "bob", "cy", "eve"])
  venue.play(["ann: JOIN #r["] + history(standing))
  venue.play(["eve: JOIN #x", "ann: JOIN #x", "bob: JOIN #x", "cy: JOIN #x"])
  venue
}

// A verb with up to two words, and the longer lines that need more.
fn probes(verb: Str) -> List<Text> {
  words = ["#r[", "#R\{", "#x", "#x,#r[", "ann", "BOB", "cy", "eve", "0", "*", "-i", "b", "I"]
  pairs = words.flat_map(first => words.map(second => "{first} {second}"))
  longer = ["#r[ +o ann", "#r[ -o bob", "#r[ +o cy", "#r[ +o eve", "#r[ -t", "#r[ ann :why"]
  ([""] + words.map(word => copy word) + pairs + longer.map(rest => copy rest)).map(
    rest => "{verb} {rest}"
  )
}

fn asks_in(line: Str) -> Bool {
  ["JOIN #r[", "JOIN #R\{", "JOIN #x,#r["].any(start => line.starts_with(start))
}

// The closed rooms of these two servers differ in members, chairs, guests, topic, modes and talk.
// Each line goes to fresh copies of them, so that Eve still has her standing when she sends it.
test "no kind of outsider can tell two closed rooms apart, unless they use an invitation" {
  set_time_limit(120s)
  standing = each(Standing.all)
  var first = venue_where_eve_is(standing), second = venue_where_eve_is(standing)
  first.play(["ann: INVITE bob #r[", "bob: JOIN #r[", "ann: INVITE cy #r[", "ann: TOPIC #r[ :aff"])
  first.play(["ann: PRIVMSG #r[ :secret"])
  second.play(["ann: KICK #r[ bob", "ann: INVITE cy #r[", "cy: JOIN #r["])

  // Eve's invitation would end if Ann left.
  is_guest = standing is :guest | :early_guest
  second.play([if is_guest { "ann: MODE #r[ +o cy" } else { "ann: PART #r[" }, "cy: MODE #r[ +t"])
  for line in verbs.flat_map(verb => probes(verb)) {
    var one = copy first, other = copy second
    answers = (one.send("eve", line), other.send("eve", line))
    if asks_in(line) and is_guest {
      expect answers.0[0] == ":eve JOIN #r[" and answers.1[0] == ":eve JOIN #r["
    } else {
      expect answers.0 == answers.1
    }
  }
}

test "no kind of outsider hears what members do in a closed room" {
  var venue = venue_where_eve_is(each(Standing.all))
  for step in [
    "ann: INVITE bob #r[",
    "bob: JOIN #r[",
    "ann: PRIVMSG #r[ :aff",
    "bob: NOTICE #r[ :neg",
    "bob: TOPIC #r[ :aff",
    "ann: MODE #r[ +it",
    "ann: MODE #r[ +o-o bob bob",
    "ann: INVITE cy #r[",
    "cy: JOIN #r[",
    "ann: KICK #r[ cy :conflict",
    "ann: PART #r[ :done",
    "bob: PART #r[",
  ] {
    (label, line) = step.cut_text(": ")
    _ = venue.send(label, line else panic("a step begins with a label"))
    expect venue.heard("eve") == []
  }
}

// Cy is on the panel but hasn't joined, Di is on another, and Eve is a stranger. The two rooms
// differ in their other panelists too.
test "no outsider can tell two panel rooms apart, unless they use their seat" {
  set_time_limit(120s)
  outsider = each("cy", "di", "eve")
  var first = tournament(), second = tournament()
  first.redraw(sample_draw.replace("#r[1] ann bob", "#r[ ann"))
  second.redraw(sample_draw.replace("#r[1] ann bob", "#r[ bob ann"))
  first.play(["ann: JOIN #r[", "ann: TOPIC #r[ :aff", "ann: MODE #r[ +t", "ann: INVITE bob #r["])
  first.play(["ann: INVITE tim #r[", "tim: JOIN #r[", "ann: PRIVMSG #r[ :secret"])
  if each(false, true) {
    first.play(["bob: QUIT"])
    second.play(["bob: QUIT"])
  }

  second.forget()
  for line in verbs.flat_map(verb => probes(verb)) {
    var one = copy first, other = copy second
    answers = (one.send(outsider, line), other.send(outsider, line))
    if outsider == "cy" and asks_in(line) {
      expect answers.0.has(":cy[ JOIN #r[") and answers.1.has(":cy[ JOIN #r[")
    } else {
      expect answers.0 == answers.1
    }
  }
}
