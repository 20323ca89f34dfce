import ./helpers { Venue, panel_in_session }

test "NICK and USER register a client, in either order" {
  var venue = Venue([])
  lines = each(
    ["NICK Ann", "USER a@b!c.example.org 0 * :A"],
    ["USER a@b!c.example.org 0 * :A", "NICK Ann"],
  )
  expect venue.send("ann", "PASS anything") == [] and venue.send("ann", lines[0]) == []
  welcome = venue.send("ann", lines[1])
  expect welcome[0] == "001 Ann :Welcome to the Internet Relay Network Ann!a_b_c.exam@host"
  expect welcome.map(line => copy line[..3]) == ["001", "002", "003", "004", "005", "422"]
  expect welcome[4].contains(" CASEMAPPING=rfc1459 ")
  expect venue.send("ann", each("USER b 0 * :B", "PASS x"))
    == ["462 Ann :Unauthorized command (already registered)"]
}

test "a client that hasn't registered is told what's wrong" {
  var venue = Venue([])
  expect venue.send("a", "CAP LS 302") == ["421 * CAP :Unknown command"]
  expect venue.send("a", "MOTD") == ["451 * :You have not registered"]
  expect venue.send("a", "USER a 0 *") == ["461 * USER :Not enough parameters"]
  expect venue.send("a", "NICK :") == ["431 * :No nickname given"]
  expect venue.send("a", "NICK 9a") == ["432 * 9a :Erroneous nickname"]
  expect venue.send("a", "NICK :a b") == ["432 * * :Erroneous nickname"]
}

test "a client that hasn't registered can neither act nor look" {
  var venue = Venue(["ann"])
  venue.play(["ann: JOIN #a", "half: {each("NICK half", "USER u 0 * :Half")}"])
  line = each(
    "JOIN #a",
    "JOIN 0",
    "PART #a",
    "PRIVMSG ann :hi",
    "INVITE ann #b",
    "KICK #a ann",
    "KICK #a *",
    "TOPIC #a",
    "TOPIC #a :x",
    "MODE #a",
    "MODE #a +i",
    "MODE #a b",
    "MODE #a I",
    "MODE ann",
    "NAMES #a",
    "LIST",
    "WHO #a",
    "WHOIS ann",
  )
  expect venue.send("half", line).map(reply => copy reply[..3]) == ["451"]
    and venue.heard("ann") == []
}

test "a verb with nothing after it gets one line" {
  (verb, reply) = each(
    ("PING", "409 tim :No origin specified"),
    ("MOTD", "422 tim :MOTD File is missing"),
    ("WHOIS", "431 tim :No nickname given"),
    ("JOIN", "461 tim JOIN :Not enough parameters"),
    ("PART", "461 tim PART :Not enough parameters"),
    ("TOPIC", "461 tim TOPIC :Not enough parameters"),
    ("NAMES", "366 tim * :End of NAMES list"),
    ("WHO", "315 tim * :End of WHO list"),
  )
  var venue = panel_in_session()
  expect venue.send("tim", verb) == [reply]
}

test "a user name keeps no byte that could pass for another part of a line" {
  byte = u8(each(0..=255))
  if byte is 0 | '\r' | '\n' | ' ' { return }  // These end the line or the word.
  var venue = Venue(["bob"])
  venue.play(["eve: NICK eve"])
  _ = venue.send("eve", concat(["USER x", [byte], " 0 * :Eve"]))
  _ = venue.send("eve", "PRIVMSG bob :hi")
  allowed = "abcdefghijklmnopqrstuvwxyzABCDEFGHIJKLMNOPQRSTUVWXYZ0123456789-."
  kept = if allowed.bytes.has(byte) { Char(byte) } else { '_' }
  expect venue.heard("bob") == [":eve!x{kept}@host PRIVMSG bob :hi"]
}

test "a nickname is taken in every case, until its holder drops it" {
  var venue = Venue([`Ann[\]`, "bob"])
  expect venue.send("bob", "NICK aNN\{|}") == ["433 bob aNN\{|} :Nickname is already in use"]
  expect venue.send("new", "NICK ann[|]") == ["433 * ann[|] :Nickname is already in use"]
  _ = venue.send(`Ann[\]`, each("NICK other", "QUIT"))
  expect venue.send("bob", "NICK aNN\{|}") == [":bob NICK :aNN\{|}"]
}

test "anyone can change the case of their own nickname, and keeps it" {
  var venue = Venue(["ann", "bob"])
  expect venue.send("ann", "NICK ann") == []
  expect venue.send("ann", "NICK ANN") == [":ann NICK :ANN"]
  expect venue.send("bob", "NICK ann") == ["433 bob ann :Nickname is already in use"]
}

test "the first to join chairs a room, whose name is the same in every case" {
  var venue = Venue(["ann", "bob"])
  expect venue.send("ann", `JOIN #R[\]~`)
    == [`:ann JOIN #R[\]~`, `353 ann = #R[\]~ :@ann`, `366 ann #R[\]~ :End of NAMES list`]
  expect venue.send("bob", `JOIN #r{|}^`)[1] == `353 bob = #R[\]~ :@ann bob`
  expect venue.heard("ann") == [`:bob JOIN #R[\]~`]
  expect venue.send("bob", `JOIN #r{|}^`) == [] and venue.heard("ann") == []
}

test "each room in a list is joined or left by itself" {
  var venue = Venue(["ann", "bob"])
  venue.play(["bob: JOIN #a,#c"])
  expect venue.send("ann", "JOIN bad,#a,&b")[..2]
    == ["403 ann bad :No such channel", ":ann JOIN #a"]
  expect venue.send("ann", "PART #c,#d,#A :so long") == [
    "442 ann #c :You're not on that channel",
    "403 ann #d :No such channel",
    ":ann PART #a :so long",
  ]
  expect venue.heard("bob") == [":ann JOIN #a", ":ann PART #a :so long"]
  expect venue.send("bob", "JOIN 0") == [":bob PART #a", ":bob PART #c"]
  expect venue.send("bob", "NAMES #a") == ["366 bob #a :End of NAMES list"]
}

test "a new nickname or a QUIT is told once to those who share a room" {
  var venue = Venue(["ann", "bob", "eve"])
  venue.play(["bob: JOIN #a,#b", "ann: JOIN #a,#b", "eve: JOIN #c"])
  expect venue.send("ann", "NICK anna") == [":ann NICK :anna"]
  _ = venue.send("ann", "QUIT :bye")
  expect venue.heard("bob") == [":ann NICK :anna", ":anna QUIT :Quit: bye"]
  expect venue.heard("eve") == []
}

test "when the last chair goes, whoever has been there longest takes over" {
  var venue = Venue(["ann", "bob", "cy", "di"])
  venue.play(["ann: JOIN #a", "di: JOIN #a", "cy: JOIN #a", "bob: JOIN #a", "di: PART #a"])
  _ = venue.send("ann", each("PART #a", "JOIN 0", "QUIT"))
  expect venue.heard("bob")[1..] == ["MODE #a +o cy"]
  expect venue.send("bob", "NAMES #a")[0] == "353 bob = #a :@cy bob"
}

test "a long list of names takes several lines" {
  nicks = List.filled_by(40, i => "n".repeat(28) + i.zero_pad(2))
  var venue = Venue(nicks.map(nick => nick[..]))
  for nick in nicks { venue.play(["{nick}: JOIN #a"]) }
  lines = venue.send(nicks[0], "NAMES #a").filter(line => line.starts_with("353"))
  expect lines.size == 3
  expect lines.map(line => copy line.cut_text(" :").1 else "").join(" ") == "@" + nicks.join(" ")
}

test "one person can be in 50 rooms, and the server can have 2000" {
  set_time_limit(120s)
  var venue = Venue(["late"])
  venue.use_up_the_rooms()
  expect venue.send("s0", "JOIN #1-0") == ["405 s0 #1-0 :You have joined too many channels"]
  expect venue.send("late", "JOIN #new") == ["437 late #new :The server has too many channels"]
  expect venue.send("late", "JOIN #1-0")[0] == ":late JOIN #1-0"
}

test "what's said in a room reaches its other members, and only they can speak there" {
  var venue = Venue(["ann", "bob", "eve"])
  venue.play(["ann: JOIN #a[", "bob: JOIN #a["])
  verb = each("PRIVMSG", "NOTICE")
  expect venue.send("ann", "{verb} #A\{ :two words") == []
  expect venue.heard("bob") == [":ann {verb} #a[ :two words"] and venue.heard("eve") == []
  expect venue.send("eve", "PRIVMSG #a[ :psst") == ["404 eve #a[ :Cannot send to channel"]
  expect venue.send("eve", "NOTICE #a[ :psst") == [] and venue.heard("bob") == []
}

test "a private message finds its nickname in any case, and a tilde finds a caret" {
  var venue = Venue(["ann", "b^b", "eve"])
  expect venue.send("ann", ":eve!u@host PRIVMSG nobody,B~B :hi")
    == ["401 ann nobody :No such nick/channel"]
  expect venue.heard("b^b") == [":ann PRIVMSG b^b :hi"] and venue.heard("eve") == []
}

test "a private message or notice reaches nobody else, whatever rooms they share" {
  var venue = Venue(["ann", "bob", "cy", "di"])
  venue.play(["ann: JOIN #a", "bob: JOIN #a,#b", "cy: JOIN #a", "di: JOIN #b"])
  verb = each("PRIVMSG", "NOTICE")
  expect venue.send("ann", "{verb} BOB :hi") == []
  expect venue.heard("bob") == [":ann {verb} bob :hi"]
  expect venue.heard("cy") == [] and venue.heard("di") == []
}

test "a message or notice to a list reaches each target, and shows them no other" {
  var venue = Venue(["ann", "bob", "cy"])
  venue.play(["ann: JOIN #a", "cy: JOIN #a"])
  verb = each("PRIVMSG", "NOTICE")
  expect venue.send("ann", "{verb} #a,bob :hi") == []
  expect venue.heard("bob") == [":ann {verb} bob :hi"]
  expect venue.heard("cy") == [":ann {verb} #a :hi"]
}

test "a private message or notice goes to whoever has the nickname now" {
  var venue = Venue(["ann", "bob", "eve"])
  venue.play(["bob: NICK robert", "eve: NICK BOB"])
  verb = each("PRIVMSG", "NOTICE")
  _ = venue.send("ann", "{verb} bob :hi")
  expect venue.heard("eve") == [":ann {verb} BOB :hi"] and venue.heard("bob") == []
}

test "a message needs a registered receiver and some text, and a NOTICE is never answered" {
  var venue = Venue(["ann"])
  venue.play(["half: NICK half"])
  expect venue.send("ann", "PRIVMSG half :hi") == ["401 ann half :No such nick/channel"]
  expect venue.send("ann", "PRIVMSG #a :hi") == ["403 ann #a :No such channel"]
  expect venue.send("ann", "PRIVMSG") == ["411 ann :No recipient given (PRIVMSG)"]
  expect venue.send("ann", "PRIVMSG ann :") == ["412 ann :No text to send"]
  expect venue.send("ann", each("NOTICE", "NOTICE ann", "NOTICE half :hi")) == []
  expect venue.send("half", "NOTICE ann :hi") == [] and venue.heard("ann") == []
}

// Ann chairs #r[1] and has closed it. Bob is in it too, and Cy and Eve aren't.
fn deliberation() -> Venue {
  var venue = Venue(["ann", "bob", "cy", "eve"])
  venue.play(["ann: JOIN #r[1]", "bob: JOIN #r[1]", "ann: MODE #R\{1} +i"])
  venue
}

test "a closed room keeps an outsider out under every spelling, until it's opened" {
  var venue = deliberation()
  name = each("#r[1]", "#R[1]", "#r\{1}", "#R\{1]")
  expect venue.send("eve", "JOIN {name}") == ["473 eve {name} :Cannot join channel (+i)"]
  expect venue.send("eve", "NAMES {name}") == ["366 eve {name} :End of NAMES list"]
  expect venue.send("eve", "MODE {name}") == ["442 eve {name} :You're not on that channel"]
  expect venue.send("bob", "MODE {name}") == ["324 bob #r[1] +in"]
  expect venue.send("ann", "MODE {name} -i") == [":ann MODE #r[1] -i"]
  expect venue.send("eve", "JOIN {name}")[0] == ":eve JOIN #r[1]"
}

test "only a chair changes a room's modes" {
  var venue = deliberation()
  change = each("-i", "+o bob", "-o ann")
  expect venue.send("bob", "MODE #r[1] {change}") == ["482 bob #r[1] :You're not channel operator"]
  expect venue.send("eve", "MODE #r[1] {change}") == ["442 eve #r[1] :You're not on that channel"]
  expect venue.heard("ann") == []
}

test "a chair can hand the room to a member, but can't leave it with no chair" {
  var venue = deliberation()
  expect venue.send("ann", "MODE #r[1] -o+oo ann eve nobody") == [
    "482 ann #r[1] :Appoint another channel operator first",
    "441 ann eve #r[1] :They aren't on that channel",
    "401 ann nobody :No such nick/channel",
  ]
  _ = venue.send("ann", each("MODE #r[1] +o-o BOB ann", "MODE #r[1] +o BOB -o ann"))
  expect venue.heard("bob") == [":ann MODE #r[1] +o bob", ":ann MODE #r[1] -o ann"]
  expect venue.send("ann", "NAMES #r[1]")[0] == "353 ann = #r[1] :ann @bob"
}

test "a MODE line that contradicts itself or has a bad flag never opens the room" {
  var venue = deliberation()
  expect venue.send("ann", "MODE #r[1] -i+ni") == [":ann MODE #r[1] +i"]
  expect venue.send("ann", "MODE #r[1] -i+k secret") == ["472 ann k :is unknown mode char to me"]
  expect venue.send("ann", "MODE #r[1] -in") == ["472 ann n :is unknown mode char to me"]
  expect venue.send("ann", "MODE #r[1] -io") == ["461 ann MODE :Not enough parameters"]
  expect venue.send("ann", "MODE #r[1]") == ["324 ann #r[1] +in"]
}

// The claims begin after parsing, so this checks which lines count as asking to open or close.
test "a chair's MODE line opens or closes the room by its last i, and by no other flag" {
  var venue = deliberation()
  was_closed = each(true, false)
  if not was_closed { venue.play(["ann: MODE #r[1] -i"]) }
  settings = ["", "+i", "-i", "+t", "-t", "+n", "+o bob", "-o bob"]
  words = [settings[each(0..settings.size)], settings[each(0..settings.size)]]
  venue.play(["ann: MODE #r[1] {words.join(" ")}"])
  is_closed = if words.last_where(word => word.ends_with("i")) is some(last) {
    last == "+i"
  } else {
    was_closed
  }

  expect venue.gets_in("eve") != is_closed
}

test "a sign in a MODE line holds for the flags after it, until the next sign" {
  var venue = deliberation()
  expect venue.send("ann", "MODE #r[1] -t+i") == [":ann MODE #r[1] -t", ":ann MODE #r[1] +i"]
  expect venue.send("ann", "MODE #r[1] -t i") == [":ann MODE #r[1] -t", ":ann MODE #r[1] +i"]
  expect venue.send("ann", "MODE #r[1] -ti") == [":ann MODE #r[1] -t", ":ann MODE #r[1] -i"]
}

test "a room stays closed when its chair goes" {
  var venue = deliberation()
  venue.play(["ann: {each("PART #r[1]", "JOIN 0", "QUIT", "KICK #r[1] ann")}"])
  expect not venue.gets_in("eve")
}

test "the MODE questions that clients ask by themselves are answered" {
  var venue = deliberation()
  expect venue.send("bob", "MODE #r[1] b") == ["368 bob #r[1] :End of channel ban list"]
  expect venue.send("bob", each("MODE BOB", "MODE bob +o")) == ["221 bob +"]
  expect venue.send("bob", "MODE bob +w") == ["501 bob :Unknown MODE flag"]
  expect venue.send("bob", "MODE ann") == ["502 bob :Cannot change mode for other users"]
  expect venue.send("bob", "MODE #none") == ["403 bob #none :No such channel"]
}

test "a room that has emptied starts again open" {
  var venue = deliberation()
  venue.play(["ann: PART #r[1]", "bob: QUIT", "eve: JOIN #R[1]"])
  expect venue.send("eve", "MODE #r[1]") == ["324 eve #R[1] +n"]
}

// Tries to join the room of `deliberation`.
fn Venue.gets_in(edit self, label: Str) -> Bool {
  _ = @heard(label)
  answer = @send(label, "JOIN #r[1]")[0]
  expect answer.ends_with(" JOIN #r[1]") or answer.starts_with("473 ")
  not answer.starts_with("473 ")
}

test "a chair's invitation lets that person in, once" {
  var venue = deliberation()
  expect venue.send("ann", "INVITE CY #R\{1}") == ["341 ann cy #r[1]"]
  expect venue.heard("cy") == [":ann INVITE cy #r[1]"] and venue.heard("bob") == []
  expect not venue.gets_in("eve") and venue.gets_in("cy")
  venue.play(["cy: PART #r[1]"])
  expect not venue.gets_in("cy")
}

test "someone who leaves all their rooms at once tells each room only of itself" {
  var venue = deliberation()
  venue.play(["ann: JOIN #lobby", "eve: JOIN #lobby"])
  (line, for_eve, for_bob) = each(
    ("JOIN 0", ":ann PART #lobby", ":ann PART #r[1]"),
    ("QUIT", ":ann QUIT :Quit", ":ann QUIT :Quit"),
  )
  _ = venue.send("ann", line)
  expect venue.heard("eve") == [for_eve, "MODE #lobby +o eve"]
  expect venue.heard("bob") == [for_bob, "MODE #r[1] +o bob"]
  expect venue.heard("cy") == []
}

test "a guest hears nothing before joining" {
  var venue = deliberation()
  venue.play(["ann: INVITE cy #r[1]"])
  _ = venue.send("ann", "PRIVMSG #r[1] :secret")
  expect venue.send("cy", "NAMES #r[1]") == ["366 cy #r[1] :End of NAMES list"]
}

test "an invitation follows a change of nickname, and the old nickname gains nothing" {
  var venue = deliberation()
  venue.play(["ann: INVITE cy #r[1]", "cy: NICK cyrus", "eve: NICK {each("cy", "CY")}"])
  expect not venue.gets_in("eve") and venue.gets_in("cy")
}

test "an invitation ends with its connection" {
  var venue = deliberation()
  venue.play(["ann: INVITE cy #r[1]"])
  cy = venue.hub.chat.people.find("cy") else panic("cy has registered")
  venue.play(["cy: QUIT", "cy: NICK cy", "cy: USER u 0 * :Name cy"])
  expect not venue.gets_in("cy") and venue.hub.chat.rooms.invited_to(cy) == []
}

test "taking a chair's old nickname doesn't make a chair" {
  var venue = deliberation()
  venue.play(["ann: NICK anna", "bob: NICK ann"])
  expect venue.send("bob", "INVITE eve #r[1]") == ["482 ann #r[1] :You're not channel operator"]
  expect venue.send("ann", "INVITE eve #r[1]") == ["341 anna eve #r[1]"]
}

test "an invitation that's refused reaches nobody" {
  var venue = deliberation()
  expect venue.send("cy", "INVITE eve #r[1]") == ["442 cy #r[1] :You're not on that channel"]
  expect venue.send("cy", "INVITE bob #r[1]") == ["442 cy #r[1] :You're not on that channel"]
  expect venue.send("ann", "INVITE bob #r[1]") == ["443 ann bob #r[1] :is already on channel"]
  expect venue.send("ann", "INVITE di #r[1]") == ["401 ann di :No such nick/channel"]
  expect venue.send("ann", "INVITE eve :a b") == ["403 ann * :No such channel"]
  expect venue.send("ann", "INVITE eve") == ["461 ann INVITE :Not enough parameters"]
  expect venue.heard("eve") == [] and venue.heard("bob") == [] and not venue.gets_in("eve")
}

test "of the invitations from before a room closed, only a chair's count" {
  var venue = deliberation()
  venue.play(["ann: MODE #r[1] -i", "ann: INVITE cy #r[1]"])
  expect venue.send("bob", "INVITE eve #r[1]") == ["341 bob eve #r[1]"]
  venue.play(["ann: MODE #r[1] +i"])
  expect not venue.gets_in("eve") and venue.gets_in("cy")
}

test "whoever chaired a room earlier can't leave a friend a way into a later deliberation" {
  var venue = Venue(["ann", "eve", "mal"])
  venue.play(["eve: JOIN #r[1]", "ann: JOIN #r[1]"])
  venue.play(["eve: MODE #r[1] {each("-i", "+i")}", "eve: INVITE mal #r[1]"])
  venue.play(["eve: MODE #r[1] +o ann"])
  venue.play([
    each(
      "eve: PART #r[1]",
      "eve: JOIN 0",
      "eve: QUIT",
      "ann: KICK #r[1] eve",
      "ann: MODE #r[1] -o eve",
    ),
    "ann: MODE #r[1] +i",
  ])
  expect not venue.gets_in("mal")
}

test "a chair who goes takes only their own invitations, and the next chair can invite again" {
  var venue = deliberation()
  venue.play(["ann: MODE #r[1] +o bob", "ann: INVITE cy #r[1]", "ann: INVITE eve #r[1]"])
  venue.play(["bob: INVITE cy #r[1]", "ann: QUIT"])
  expect venue.gets_in("cy") and not venue.gets_in("eve")
  venue.play(["bob: INVITE eve #r[1]", "bob: NICK robert"])
  expect venue.gets_in("eve")
}

test "opening a room ends its unused invitations" {
  var venue = deliberation()
  venue.play(["ann: INVITE cy #r[1]", "ann: MODE #r[1] -i", "ann: MODE #r[1] +i"])
  expect not venue.gets_in("cy")
}

test "an invitation from before the room began counts for nothing" {
  var venue = Venue(["ann", "cy", "eve"])
  expect venue.send("eve", "INVITE eve #r[1]") == ["341 eve eve #r[1]", ":eve INVITE eve #r[1]"]
  venue.play(["eve: JOIN #r[1]", "eve: INVITE cy #r[1]", "eve: PART #r[1]"])
  venue.play(["ann: JOIN #r[1]", "ann: MODE #r[1] +i"])
  expect not venue.gets_in("eve") and not venue.gets_in("cy")
}

test "someone who's kicked is told, hears no more, and needs a new invitation" {
  var venue = deliberation()
  venue.play(["ann: INVITE cy #r[1]", "cy: JOIN #r[1]"])
  expect venue.send("ann", "KICK #R\{1} CY :conflict") == [":ann KICK #r[1] cy :conflict"]
  _ = venue.send("bob", "PRIVMSG #r[1] :secret")
  expect venue.heard("cy") == [":ann KICK #r[1] cy :conflict"] and not venue.gets_in("cy")
  venue.play(["ann: INVITE cy #r[1]"])
  expect venue.gets_in("cy")
}

test "only a chair kicks, and only someone who's there" {
  var venue = deliberation()
  expect venue.send("bob", "KICK #r[1] ann") == ["482 bob #r[1] :You're not channel operator"]
  expect venue.send("eve", "KICK #r[1] {each("ann", "cy")}")
    == ["442 eve #r[1] :You're not on that channel"]
  expect venue.send("ann", "KICK #r[1] eve,bob")
    == ["441 ann eve #r[1] :They aren't on that channel", ":ann KICK #r[1] bob :ann"]
}

test "KICK pairs its rooms with its nicknames" {
  var venue = Venue(["ann", "bob"])
  venue.play(["ann: JOIN #a,#b", "bob: JOIN #a,#b"])
  expect venue.send("ann", "KICK #a,#b bob") == ["461 ann KICK :Not enough parameters"]
  expect venue.send("ann", "KICK #a,#b bob,ann")
    == [":ann KICK #a bob :ann", ":ann KICK #b ann :ann"]
  expect venue.heard("bob")[2..] == ["MODE #b +o bob"]
}

test "a chair who kicks a guest takes back the invitation" {
  var venue = deliberation()
  venue.play(["ann: INVITE eve #r[1]"])
  expect venue.send("bob", "KICK #r[1] eve") == ["482 bob #r[1] :You're not channel operator"]
  expect venue.send("ann", "KICK #r[1] eve") == ["NOTICE ann :eve is no longer invited to #r[1]"]
  expect not venue.gets_in("eve")
}

test "a chair clears out a stray whose nickname has changed, and then invites the panel" {
  var venue = Venue(["ann", "bob", "eve"])
  venue.play(["ann: JOIN #r", "eve: JOIN #r", "bob: JOIN #r", "ann: MODE #r +i", "eve: NICK eve2"])
  kicks: List<Text> = [":ann KICK #r eve2 :Deliberating", ":ann KICK #r bob :Deliberating"]
  expect venue.send("ann", "KICK #R * :Deliberating") == kicks
  expect venue.heard("eve") == kicks[..1] and venue.heard("bob") == kicks
  expect venue.send("ann", "NAMES #r")[0] == "353 ann = #r :@ann"
  expect venue.send("eve", "JOIN #r") == ["473 eve2 #r :Cannot join channel (+i)"]

  _ = venue.send("ann", "INVITE bob #r")
  expect venue.send("bob", "JOIN #r")[..2] == [":ann INVITE bob #r", ":bob JOIN #r"]
  _ = venue.send("bob", "PRIVMSG #r :secret")
  expect venue.heard("ann") == [":bob JOIN #r", ":bob PRIVMSG #r :secret"]
  expect venue.heard("eve") == []
}

test "clearing a room ends every chair's invitations, and keeps its chairs, modes and topic" {
  var venue = Venue(["ann", "bob", "cy", "di"])
  venue.play(["ann: JOIN #r", "bob: JOIN #r", "cy: JOIN #r"])
  venue.play(["ann: MODE #r +o bob +it", "ann: TOPIC #r :Round 1", "bob: INVITE di #r"])
  expect venue.send("ann", "MODE #r I")[0] == "346 ann #r di"
  kick = ":ann KICK #r cy :ann"
  expect venue.send("ann", "KICK #r *") == [kick, "NOTICE ann :di is no longer invited to #r"]
  expect venue.heard("bob") == [kick] and venue.heard("cy") == [kick]
  expect venue.send("di", "JOIN #r") == ["473 di #r :Cannot join channel (+i)"]
  expect venue.send("ann", "NAMES #r")[0] == "353 ann = #r :@ann @bob"
  expect venue.send("ann", "MODE #r") == ["324 ann #r +int"]
  expect venue.send("ann", "TOPIC #r") == ["332 ann #r :Round 1"]
}

test "a chair who clears a room is told of each guest, by their present nickname" {
  var venue = Venue(["ann", "cy", "di"])
  venue.play(["ann: JOIN #r", "ann: INVITE cy #r", "ann: INVITE di #r", "cy: NICK zz9"])
  expect venue.send("ann", "KICK #R *").sorted()
    == ["NOTICE ann :di is no longer invited to #r", "NOTICE ann :zz9 is no longer invited to #r"]
  expect venue.heard("cy") == [] and venue.heard("di") == []
}

test "only a chair clears a room or lists its guests" {
  var venue = Venue(["ann", "bob", "di", "eve"])
  venue.play(["ann: JOIN #r", "bob: JOIN #r", "ann: INVITE di #r"])
  venue.play(["ann: MODE #r {each("+i", "-i")}"])
  (verb, rest) = each(("KICK", "*"), ("MODE", "I"))
  expect venue.send("bob", "{verb} #r {rest}") == ["482 bob #r :You're not channel operator"]
  for outsider in ["di", "eve"] {
    expect venue.send(outsider, "{verb} #r {rest}")
      == ["442 {outsider} #r :You're not on that channel"]
  }

  expect venue.send("eve", "{verb} #nowhere {rest}") == ["403 eve #nowhere :No such channel"]
  expect venue.heard("ann") == []
  venue.play(["ann: MODE #r +i"])
  expect venue.send("di", "JOIN #r")[1] == "353 di = #r :@ann bob di"
}

test "a chair is told when there's nobody to clear" {
  var venue = Venue(["ann", "bob"])
  venue.play(["ann: JOIN #r"])
  if each(false, true) { venue.play(["bob: JOIN #r", "ann: MODE #r +o bob"]) }
  expect venue.send("ann", "KICK #{each("r", "R")} *") == ["NOTICE ann :Nobody to clear from #r"]
  expect venue.heard("bob") == []
}

test "an open room can be cleared and joined again, and other rooms aren't touched" {
  var venue = Venue(["ann", "eve"])
  venue.play(["ann: JOIN #r,#s", "ann: MODE #s +i", "ann: INVITE eve #s", "eve: JOIN #r"])
  expect venue.send("ann", "KICK #r *") == [":ann KICK #r eve :ann"]
  expect venue.send("ann", "MODE #s I")[0] == "346 ann #s eve"
  expect venue.send("eve", "JOIN #r")[..2] == [":ann KICK #r eve :ann", ":eve JOIN #r"]
  expect venue.send("eve", "JOIN #s")[0] == ":eve JOIN #s"
}

test "a star may stand wherever KICK takes a nickname" {
  var venue = Venue(["ann", "bob", "cy"])
  venue.play(["ann: JOIN #a,#b", "bob: JOIN #a,#b", "cy: JOIN #a,#b"])
  (targets, kicked) = each(
    ("#a cy,*", "#a cy,#a bob"),
    ("#a,#b *,cy", "#a bob,#a cy,#b cy"),
    ("#b,#a *,*", "#b bob,#b cy,#a bob,#a cy"),
  )
  expect venue.send("ann", "KICK {targets} :out")
    == kicked.split(',').map(each => ":ann KICK {each} :out")
}

test "a chair finds a guest's new nickname in the list, and takes back the invitation" {
  var venue = Venue(["ann", "mal", "eve"])
  venue.play(["ann: JOIN #r", "ann: MODE #r +i", "ann: INVITE mal #r"])
  venue.play(["mal: NICK zz9", "eve: NICK mal"])
  end = "347 ann #r :End of channel invite list"
  expect venue.send("ann", "MODE #R I") == ["346 ann #r zz9", end]
  _ = venue.send("ann", "KICK #r zz9")
  expect venue.send("ann", "MODE #r +I") == [end]
  expect venue.send("mal", "JOIN #r") == ["473 zz9 #r :Cannot join channel (+i)"]
  expect venue.send("eve", "JOIN #r") == ["473 mal #r :Cannot join channel (+i)"]
}

test "only a last I with no minus asks for the list, and nobody else is told" {
  var venue = deliberation()
  venue.play(["ann: INVITE cy #r[1]"])
  expect venue.send("ann", "MODE #r[1] {each("-I", "-iI", "+I eve", "I eve!*@*")}")
    == ["472 ann I :is unknown mode char to me"]
  expect venue.send("ann", "MODE #r[1] I").size == 2
  expect venue.heard("bob") == [] and venue.heard("cy") == []
  expect venue.send("ann", "MODE #r[1] +tI")
    == [":ann MODE #r[1] +t", "346 ann #r[1] cy", "347 ann #r[1] :End of channel invite list"]
}

test "a topic is announced, shown to newcomers, and can be cleared" {
  var venue = deliberation()
  expect venue.send("bob", "TOPIC #r[1]") == ["331 bob #r[1] :No topic is set"]
  expect venue.send("bob", "TOPIC #R\{1} :Round 1") == [":bob TOPIC #r[1] :Round 1"]
  expect venue.heard("ann") == [":bob TOPIC #r[1] :Round 1"]
  venue.play(["ann: INVITE cy #r[1]"])
  expect venue.send("cy", "JOIN #r[1]")[..2] == [":cy JOIN #r[1]", "332 cy #r[1] :Round 1"]
  venue.play(["ann: TOPIC #r[1] :"])
  expect venue.send("bob", "TOPIC #r[1]") == ["331 bob #r[1] :No topic is set"]
}

test "an outsider can't set a topic, or read a closed room's" {
  var venue = deliberation()
  venue.play(["ann: TOPIC #r[1] :secret"])
  expect venue.send("eve", "TOPIC #r[1]") == ["442 eve #r[1] :You're not on that channel"]
  venue.play(["ann: MODE #r[1] -i", "ann: TOPIC #r[1] :Round 2"])
  expect venue.send("eve", "TOPIC #r[1] :mine") == ["442 eve #r[1] :You're not on that channel"]
  expect venue.send("eve", "TOPIC #r[1]") == ["332 eve #r[1] :Round 2"]
}

test "with +t, only a chair sets the topic" {
  var venue = deliberation()
  expect venue.send("ann", "MODE #r[1] +t") == [":ann MODE #r[1] +t"]
  expect venue.send("ann", "MODE #r[1]") == ["324 ann #r[1] +int"]
  venue.play(["ann: TOPIC #r[1] :{"x".repeat(400)}"])
  expect venue.send("bob", "TOPIC #r[1] :mine") == ["482 bob #r[1] :You're not channel operator"]
  expect venue.send("bob", "TOPIC #r[1]") == ["332 bob #r[1] :{"x".repeat(300)}"]
}

test "opening a room clears a topic that was set while it was closed, and no other" {
  var venue = deliberation()
  venue.play(["bob: TOPIC #r[1] :secret"])
  expect venue.send("ann", "MODE #r[1] -i") == [":ann MODE #r[1] -i", ":ann TOPIC #r[1] :"]
  expect venue.send("eve", "TOPIC #r[1]") == ["331 eve #r[1] :No topic is set"]
  venue.play(["bob: TOPIC #r[1] :Round 2", "ann: MODE #r[1] +i"])
  expect venue.send("ann", "MODE #r[1] -i") == [":ann MODE #r[1] -i"]
  expect venue.send("eve", "TOPIC #r[1]") == ["332 eve #r[1] :Round 2"]
}

test "LIST shows a closed room only to its members" {
  var venue = deliberation()
  venue.play(["ann: TOPIC #r[1] :secret", "ann: JOIN #Lobby"])
  line = each("LIST", "LIST #lobby,#none,#R\{1}")
  expect venue.send("eve", line) == ["322 eve #Lobby 1 :", "323 eve :End of LIST"]
  expect venue.send("bob", line)
    == ["322 bob #Lobby 1 :", "322 bob #r[1] 2 :secret", "323 bob :End of LIST"]
}

test "WHO shows a closed room's members only to each other" {
  var venue = deliberation()
  expect venue.send("bob", "WHO #R[1]") == [
    "352 bob #r[1] u host judge.room ann H@ :0 Name ann",
    "352 bob #r[1] u host judge.room bob H :0 Name bob",
    "315 bob #R[1] :End of WHO list",
  ]
  expect venue.send("eve", "WHO #R[1]") == ["315 eve #R[1] :End of WHO list"]
  expect venue.send("eve", "WHO ANN")
    == ["352 eve * u host judge.room ann H :0 Name ann", "315 eve ANN :End of WHO list"]
}

test "WHOIS leaves out the closed rooms that the asker isn't in" {
  var venue = deliberation()
  venue.play(["ann: JOIN #Lobby"])
  expect venue.send("eve", each("WHOIS ANN", "WHOIS judge.room ANN"))
    == ["311 eve ann u host * :Name ann", "319 eve ann :@#Lobby", "318 eve ANN :End of WHOIS list"]
  expect venue.send("bob", "WHOIS ann")[1] == "319 bob ann :@#Lobby @#r[1]"
  expect venue.send("bob", "WHOIS di")
    == ["401 bob di :No such nick/channel", "318 bob di :End of WHOIS list"]
}
