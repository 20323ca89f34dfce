// The verb and the parameters, with a bar between them.
fn parts(line: Str) -> Text {
  message = parse(line) else return "nothing"
  ([message.verb.utf8_lossy()] + message.params.map(param => param.utf8_lossy())).join("|")
}

test "a line has a verb, words and a last parameter with spaces" {
  expect parts("privmsg #a :two  words: here ") == "PRIVMSG|#a|two  words: here "
  expect parts("  JOIN   #a:b  key ") == "JOIN|#a:b|key"
  expect parts("TOPIC #a :") == "TOPIC|#a|"
  expect parts("PING ::)") == "PING|:)"
}

test "a prefix is skipped" { expect parts(":chair!c@host KICK #a bob") == "KICK|#a|bob" }

test "the fifteenth parameter is the rest of the line" {
  expect parts("X 1 2 3 4 5 6 7 8 9 a b c d e f g") == "X|1|2|3|4|5|6|7|8|9|a|b|c|d|e|f g"
}

test "a line with no verb or with a line break isn't a message" {
  expect parts(each("", "   ", ":prefix", "PING a\rQUIT", "PING a\0")) == "nothing"
}

test "a line that's too long is cut between characters" {
  line = Line("ab", "NOTICE", ["c"], "é".repeat(300))
  expect line.bytes.utf8() == ":ab NOTICE c :{"é".repeat(248)}"
  longer = Line("abc", "NOTICE", ["c"], "é".repeat(300))
  expect longer.bytes.utf8() == ":abc NOTICE c :{"é".repeat(247)}"
}

test "any text reads back as it was written" (bytes: List<u8>) {
  text = bytes.filter(byte => not is_line_break(byte)).first_items(400)
  expect parse(Line("ann", "PRIVMSG", ["#a"], text).bytes) is some(message)
    and message.params.size == 2
    and message.params[1] == text
}
