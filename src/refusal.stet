// The error replies (RFC 2812, section 5.2).
import ./wire

pub table Problem    | code: Str | text: Str {
  no_such_nick       | "401"     | "No such nick/channel"
  no_such_room       | "403"     | "No such channel"
  cannot_send        | "404"     | "Cannot send to channel"
  too_many_rooms     | "405"     | "You have joined too many channels"
  no_origin          | "409"     | "No origin specified"
  no_recipient       | "411"     | "No recipient given (PRIVMSG)"
  no_text            | "412"     | "No text to send"
  line_too_long      | "417"     | "Input line was too long"
  unknown_command    | "421"     | "Unknown command"
  no_motd            | "422"     | "MOTD File is missing"
  no_nick_given      | "431"     | "No nickname given"
  bad_nick           | "432"     | "Erroneous nickname"
  nick_in_use        | "433"     | "Nickname is already in use"
  server_full        | "437"     | "The server has too many channels"
  not_a_member       | "441"     | "They aren't on that channel"
  not_in_room        | "442"     | "You're not on that channel"
  already_in_room    | "443"     | "is already on channel"
  not_registered     | "451"     | "You have not registered"
  missing_params     | "461"     | "Not enough parameters"
  already_registered | "462"     | "Unauthorized command (already registered)"
  wrong_password     | "464"     | "Password incorrect"
  unknown_mode       | "472"     | "is unknown mode char to me"
  invite_only        | "473"     | "Cannot join channel (+i)"
  not_chair          | "482"     | "You're not channel operator"
  last_chair         | "482"     | "Appoint another channel operator first"
  set_by_draw        | "482"     | "Only a new draw can change that"
  unknown_user_mode  | "501"     | "Unknown MODE flag"
  not_your_mode      | "502"     | "Cannot change mode for other users"
}

// `about` is what the reply names before its text, such as a nickname and a room.
pub data Refusal { problem: Problem, about: List<List<u8>> }

pub fn Refusal.new(problem: Problem, about: [[u8]] = []) -> Refusal {
  Refusal { problem, about: about.map(name => copy wire.as_word(name)) }
}
