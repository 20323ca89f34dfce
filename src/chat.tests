import ./helpers { Venue }

test "NICK and USER register a client, in either order" {
  var venue = Venue([])
  lines = each(
    ["NICK Ann", "USER a@b!c.example.org 0 * :A"],
    ["USER a@b!c.example.org 0 * :A", "NICK Ann"],
  )
  expect venue.send("ann", "PASS anything") == [] and venue.send("ann", lines[0]) == []
  welcome = venue.send("ann", lines[1])
  expect welcome[0] == "001 Ann :Welcome to the Internet Relay Network Ann!a_b_c.exam@host"
  expect welcome.map(line => copy line[..3]) == ["001", "002", "003", "004", "005", "422"]
  expect welcome[4].contains(" CASEMAPPING=rfc1459 ")
  expect venue.send("ann", each("USER b 0 * :B", "PASS x"))
    == ["462 Ann :Unauthorized command (already registered)"]
}

test "a client that hasn't registered is told what's wrong" {
  var venue = Venue([])
  expect venue.send("a", "CAP LS 302") == ["421 * CAP :Unknown command"]
  expect venue.send("a", "MOTD") == ["451 * :You have not registered"]
  expect venue.send("a", "USER a 0 *") == ["461 * USER :Not enough parameters"]
  expect venue.send("a", "NICK :") == ["431 * :No nickname given"]
  expect venue.send("a", "NICK 9a") == ["432 * 9a :Erroneous nickname"]
  expect venue.send("a", "NICK :a b") == ["432 * * :Erroneous nickname"]
}

test "a nickname is taken in every case, until its holder drops it" {
  var venue = Venue([`Ann[\]`, "bob"])
  expect venue.send("bob", "NICK aNN\{|}") == ["433 bob aNN\{|} :Nickname is already in use"]
  expect venue.send("new", "NICK ann[|]") == ["433 * ann[|] :Nickname is already in use"]
  _ = venue.send(`Ann[\]`, each("NICK other", "QUIT"))
  expect venue.send("bob", "NICK aNN\{|}") == [":bob NICK :aNN\{|}"]
}

test "anyone can change the case of their own nickname, and keeps it" {
  var venue = Venue(["ann", "bob"])
  expect venue.send("ann", "NICK ann") == []
  expect venue.send("ann", "NICK ANN") == [":ann NICK :ANN"]
  expect venue.send("bob", "NICK ann") == ["433 bob ann :Nickname is already in use"]
}
