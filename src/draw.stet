// The organizers' draw: who the judges are, and who judges where. A judge is known by their drawn
// nickname, in lowercase.
import ./names { Folded, fold }
import ./password { Password }

const max_judges = 1000
const max_panels = 1000

pub data Panel { room_name: List<u8>, chair: Folded, others: Set<Folded> }

pub fn Panel.has(self, judge: Folded) -> Bool { judge == @chair or @others.has(judge) }

// The spelling of the room's name doesn't count, and nor does the order of the others.
pub fn is_same_panel(a: read Frozen<Panel>?, b: read Frozen<Panel>?) -> Bool {
  match (a, b) {
    (some(one), some(other)) => one.chair == other.chair and one.others == other.others
    else => a is none and b is none
  }
}

pub type Draw {
  pub readonly passwords: Map<Folded, Password> = Map(),    // for each judge
  pub readonly panels: Map<Folded, Frozen<Panel>> = Map(),  // for each room
}
  claim every key, panel in @panels { fold(panel.room_name) == key }

pub fn Draw.new() -> Draw { Draw {} }

pub table Fault     | text: LogLine {
  unknown_line      | "expected `judge NICKNAME PASSWORD` or `panel ROOM CHAIR OTHERS...`"
  bad_nick          | "the nickname isn't valid"
  bad_password      | "a password has 8 to 100 visible ASCII characters, and no colon at its start"
  bad_room_name     | "the room's name isn't valid"
  repeated_judge    | "an earlier line has this judge"
  repeated_room     | "an earlier line has this room"
  repeated_panelist | "a panelist is named twice"
  unknown_panelist  | "a panelist has no `judge` line"
  too_many_judges   | "there are more than 1000 judges"
  too_many_panels   | "there are more than 1000 panels"
}

// This quotes nothing from the file, since any word of a bad line might be a password.
pub data Mistake { line_number: Int, fault: Fault }

Mistake is Shown {
  fn text(self) -> LogLine { "line {@line_number} of the draw: {@fault.text}" }
}

pub fn parse(file: [u8]) -> Draw fails Mistake {
  var draw = Draw(), panel_lines = List<(Int, Frozen<Panel>)>()
  for index, line in file.split('\n').list() {
    line_number = index + 1
    words = split_words(line.strip_suffix("\r") else line)
    match words {
      [] => {}
      ["judge", nick, password] => draw.add_judge(nick, password)
      ["panel", room, chair, ..] => {
        panel_lines.push((line_number, draw.add_panel(room, chair, words[3..])))
      }
      else => fail Fault.unknown_line
    } catch fault {
      fail Mistake { line_number, fault }
    }
  }

  // A panel may come before its judges.
  for (line_number, panel) in panel_lines {
    if not (draw.passwords.has(panel.chair)
        and panel.others.all(judge => draw.passwords.has(judge))) {
      fail Mistake { line_number, fault: :unknown_panelist }
    }
  }

  draw
}

// Unlike `words`, this doesn't split at a form feed or a CR.
fn split_words(line: [u8]) -> List<[u8]> {
  line.split_where(byte => byte is ' ' | '\t').filter(word => not word.is_empty())
}

// PASS would take a colon at the start for the protocol's own, and leave it out.
fn is_password(word: [u8]) -> Bool {
  8 <= word.size <= 100 and word.all(byte => byte is '!'..='~') and not word.starts_with(":")
}

fn Draw.add_judge(edit self, nick: [u8], password: [u8]) fails Fault {
  if not names.is_nick(nick) { fail Fault.bad_nick }
  if not is_password(password) { fail Fault.bad_password }
  if @passwords.has(fold(nick)) { fail Fault.repeated_judge }
  if @passwords.size == max_judges { fail Fault.too_many_judges }
  @passwords[fold(nick)] = Password(password)
}

fn Draw.add_panel(edit self, room_name: [u8], chair: [u8], others: [[u8]]) -> Frozen<Panel>
    fails Fault {
  if not names.is_room_name(room_name) { fail Fault.bad_room_name }
  if @panels.has(fold(room_name)) { fail Fault.repeated_room }
  if @panels.size == max_panels { fail Fault.too_many_panels }
  panel = Frozen.of(Panel {
    room_name,
    chair: fold(chair),
    others: Set.of(others.map(nick => fold(nick))),
  })

  if panel.others.size < others.size or panel.others.has(panel.chair) {
    fail Fault.repeated_panelist
  }

  @panels[fold(room_name)] = panel
  panel
}
