// The format of IRC's lines (RFC 2812, section 2.3). The protocol has no character set, so whatever
// a client writes is kept as bytes.

pub const server_name = "judge.room"
pub const max_line_size = 510  // This leaves out the CR LF.
const max_params = 15

// What a client sent. The verb is in capitals.
pub data Message { verb: List<u8>, params: List<List<u8>> }

// A client's parser may take any of these for the end of a line.
fn is_line_break(byte: u8) -> Bool { byte is '\r' | '\n' | 0 }

// Returns none for a line that has no verb, or a byte that no line may have. A prefix is skipped,
// since the connection says who is speaking.
pub fn parse(line: [u8]) -> Message? {
  if line.any(is_line_break) { return none }
  (first, after_first) = cut_word(line[line.skip(0, " ")..])
  (verb, after_verb) = if first.starts_with(":") {
    cut_word(after_first)
  } else {
    (first, after_first)
  }

  if verb.is_empty() { return none }

  var params = List<List<u8>>(), rest = after_verb
  while not rest.is_empty() {
    if rest.starts_with(":") or params.size == max_params - 1 {
      params.push(rest.strip_prefix(":") else rest)
      break
    }

    (word, after) = cut_word(rest)
    params.push(word)
    rest = after
  }

  Message { verb: verb.upper_ascii(), params }
}

// Returns the bytes before the first space, and those after that run of spaces.
fn cut_word(bytes: [u8]) -> ([u8], [u8]) {
  end = bytes.find_or_end(' ')
  (bytes[..end], bytes[bytes.skip(end, " ")..])
}

// What a line was made from, so that claims can say what it's about.
pub data Parts { source: List<u8>, verb: List<u8>, words: List<List<u8>>, text: List<u8>? }

// One line for a client, without its CR LF.
pub type Line { pub readonly bytes: List<u8>, pub readonly parts: ProofOnly<Parts> }
  // Whatever it quotes, it's a single line of a legal size.
  claim @bytes.size <= 510
  claim every byte in @bytes { byte != '\r' and byte != '\n' and byte != 0 }

// Makes ":source verb words :text". A line that would be too long loses the end of its text.
pub fn Line.new(source: [u8], verb: Str, words: [[u8]], text: [u8]? = none) -> Line {
  claim result.parts == Parts { source, verb, words, text }
  claim if source.size <= 500 { result.bytes.starts_with(":" + source + " ") }

  var bytes = concat([":", source, " {verb}"])
  for word in words { bytes.append(concat([" ", word])) }
  if text is some(last) { bytes.append(concat([" :", last])) }
  Line { bytes: fit(bytes), parts: proof_only(Parts { source, verb, words, text }) }
}

// The last line that a client is sent.
pub fn Line.farewell(reason: [u8]) -> Line {
  text = concat(["Closing link: ", reason])
  Line {
    bytes: fit(concat(["ERROR :", text])),
    parts: proof_only(Parts { source: [], verb: "ERROR", words: [], text }),
  }
}

fn fit(bytes: [u8]) -> List<u8> {
  fitted = shorten(bytes, max_line_size)
  if fitted.any(is_line_break) { panic("`parse` refuses every line that has a line break") }
  fitted
}

pub fn Line.with_ending(self) -> List<u8> { concat([@bytes, "\r\n"]) }

// Cuts off what's over the limit, without leaving half of a UTF-8 character.
pub fn shorten(text: [u8], max_size: Size) -> [u8] {
  if text.size <= max_size { text } else { text[..max_size].trim_partial_char() }
}

// Makes something that a client sent fit to be quoted as one word of a reply.
pub fn as_word(given: [u8]) -> [u8] {
  if given.is_empty() or given.starts_with(":") or given.has(' ') {
    "*"
  } else {
    shorten(given, 64)
  }
}
