// Plays random sessions on the chat and on a plain model of SPEC.md and NOTES.md. After each step,
// they must agree on each line that the others heard, on the messages that a JOIN shows, and on
// what everyone can see of each room.
import random
import ./helpers { Venue, reply_text }
import ./hub

// The model knows a name by its row here, so it shares no case rule with the code.
const nick_spellings: List<List<Text>> = [
  ["a[", "A\{"],
  ["b]", "B}"],
  ["c\\", "C|"],
  ["d^", "D^"],
  ["e_", "E_"],
  ["f`", "F`"],
  ["g-", "G-"],
]

const room_spellings: List<List<Text>> = [["#r~", "#R^"], ["#r[", "#R\{"]]
const clients = 4
const drawable = 3  // Only this many rows are ever drawn, so the others are enough for everyone.

type Move =
  | join
  | part
  | part_all
  | say
  | whisper
  | topic
  | invite
  | kick
  | clear
  | close
  | open
  | lock
  | unlock
  | appoint
  | demote
  | nick
  | reconnect
  | sign_in

// `nick` is a row of nick_spellings, which somebody may or may not hold. `verb` is how
// they say or whisper.
data Step { client: Int, move: Move, room: Int, nick: Int, spelling: Int, verb: Text, text: Text }

// It doesn't matter whether `to` includes the one who took the step.
data Told { to: List<Int>, line: Text }

data Invitation { guest: Int, chair: Int }

// `line` is how it's shown to whoever joins.
data Said { line: Text, was_closed: Bool }

data ModelRoom {
  name: Text = "",
  members: List<Int> = [],
  chairs: List<Int> = [],
  invitations: List<Invitation> = [],
  is_closed: Bool = false,
  topic: Text = "",
  is_topic_secret: Bool = false,
  is_topic_locked: Bool = false,
  panel: List<Int> = [],        // rows of nick_spellings, with the chair's first
  transcript: List<Said> = [],  // oldest first
}

// Each row of nick_spellings that's drawn has a password, and each room has a panel or an empty
// list.
data ModelDraw { passwords: Map<Int, Text>, panels: List<List<Int>> }

data Model {
  nicks: List<Int>,
  rooms: List<ModelRoom>,
  passwords: Map<Int, Text> = Map(),
  signed_in: Map<Int, Int> = Map(),  // for each client who is a judge, their drawn row
  connected: List<Int> = [],         // oldest first
}

fn ModelRoom.exists(self) -> Bool { not @members.is_empty() or not @panel.is_empty() }

fn ModelRoom.recent(self) -> List<Text> { @transcript.last_items(20).map(said => copy said.line) }

// `nicks` has each client's nickname.
fn ModelRoom.drop(edit self, client: Int, nicks: [Text]) -> List<Told> {
  @members.retain(each => each != client)
  @chairs.retain(each => each != client)
  @invitations.retain(each => each.guest != client and each.chair != client)
  if not @exists() {
    self = ModelRoom {}
  } else if @chairs.is_empty() and @panel.is_empty() {
    @chairs = [@members[0]]
    return [Told { to: @members, line: "MODE {@name} +o {nicks[@members[0]]}" }]
  }

  []
}

fn Model.neighbors(self, client: Int) -> List<Int> {
  Set.of(@rooms.filter(room => room.members.has(client)).flat_map(room => room.members)).keys()
}

fn Model.quit(edit self, client: Int, reason: Str) -> List<Told> {
  nicks = List.filled_by(clients, each => @nick_of(each))
  var told: List<Told> = [
    Told {
      to: @neighbors(client).filter(each => each != client),
      line: ":{nicks[client]} QUIT :{reason}",
    },
    Told { to: [client], line: "ERROR :Closing link: {reason}" },
  ]
  for edit room in @rooms { told.append(room.drop(client, nicks)) }
  @signed_in.swap_remove(client)
  @connected.retain(each => each != client)
  told
}

// Comes back with this nickname, and its password if it has one.
fn Model.connect(edit self, client: Int, nick: Int) {
  @nicks[client] = nick
  @connected.push(client)
  if @passwords.has(nick) { @signed_in[client] = nick }
}

fn Model.redraw(edit self, draw: ModelDraw, spelling: Int) -> List<Told> {
  var told = List<Told>(), guests_kicks = List<Told>(), notices = List<Told>()
  for client in @connected.reversed() {
    is_revoked =
      @signed_in.get(client) is some(row) and draw.passwords.get(row) != @passwords.get(row)
    has_new_nick = draw.passwords.has(@nicks[client]) and not @passwords.has(@nicks[client])
    if is_revoked or has_new_nick { told.append(@quit(client, "Draw changed")) }
  }

  old_passwords = replace(edit @passwords, draw.passwords)
  for at, panel in draw.panels {
    room = copy @rooms[at]
    if panel.first() == room.panel.first() and panel.sorted() == room.panel.sorted() {
      if panel.is_empty() or @passwords[panel[0]] == old_passwords[panel[0]] { continue }
      for client in room.members {
        if @signed_in.get(client) is some(row) and panel.has(row) { continue }
        line = "KICK {room.name} {@nick_of(client)} :Draw changed"
        guests_kicks.push(Told { to: @rooms[at].members, line })
        @rooms[at].members.retain(each => each != client)
      }

      continue
    }

    for client in room.members {
      told.push(Told { to: [client], line: "KICK {room.name} {@nick_of(client)} :Draw changed" })
    }

    name = room_spellings[at][spelling]
    @rooms[at] = if panel.is_empty() {
      ModelRoom {}
    } else {
      ModelRoom { name, is_closed: true, panel }
    }

    for client, row in @signed_in {
      line = "NOTICE {@nick_of(client)} :You are drawn in {name}"
      if panel.has(row) { notices.push(Told { to: [client], line }) }
    }
  }

  told + guests_kicks + notices
}

fn Model.play(edit self, step: Step) -> List<Told> {
  client = step.client
  nicks = List.filled_by(clients, each => @nick_of(each))
  holder = @nicks.find(step.nick)
  var told = List<Told>()
  match step.move {
    :nick => if holder is none and @may_take(client, step.nick) {
      @nicks[client] = step.nick
      told.push(Told { to: @neighbors(client), line: ":{nicks[client]} NICK :{@nick_of(client)}" })
    }
    :whisper => if holder is some(to) {
      told.push(Told { to: [to], line: ":{nicks[client]} {step.verb} {nicks[to]} :{step.text}" })
    }
    :reconnect | :sign_in => {
      nick = @next_nick(step)
      told = @quit(client, "Quit")
      for other, row in copy @signed_in {
        if row == nick { told.append(@quit(other, "Signed in elsewhere")) }
      }

      @connect(client, nick)
    }
    :part_all => for edit room in @rooms {
      if not room.members.has(client) { continue }
      told.push(Told { to: room.members, line: ":{nicks[client]} PART {room.name}" })
      told.append(room.drop(client, nicks))
    }
    else =>
      told = @rooms[step.room].play(Turn { step, named: holder, nicks, signed_in: @signed_in })
  }

  told
}

// A step in a room, and what the room can't know by itself.
data Turn {
  step: Step,
  named: Int?,  // whoever holds the step's nickname
  nicks: List<Text>,
  signed_in: Map<Int, Int>,
}

// The line that tells these clients of the step.
fn Turn.tell(self, to: [Int], text: Str) -> Told {
  Told { to, line: ":{@nicks[@step.client]} {text}" }
}

fn ModelRoom.is_panelist(self, client: Int, turn: Turn) -> Bool {
  turn.signed_in.get(client) is some(row) and @panel.has(row)
}

fn ModelRoom.name_for(self, step: Step) -> Text {
  if @exists() { @name } else { room_spellings[step.room][step.spelling] }
}

fn ModelRoom.play(edit self, turn: Turn) -> List<Told> {
  client = turn.step.client
  is_chair = @chairs.has(client)
  is_ordinary = @panel.is_empty()
  match (turn.step.move, turn.named) {
    (:join, _) => @join(turn)
    (:invite, some(guest)) => @invite(turn, guest)
    _ if not @members.has(client) => []
    (:part, _) => @part(turn)
    (:say, _) => @say(turn)
    (:topic, _) if is_chair or not @is_topic_locked => @set_topic(turn)
    _ if not is_chair => []
    (:clear, _) => @clear(turn)
    (:close, _) => @close(turn)
    (:open, _) if is_ordinary => @open(turn)
    (:lock | :unlock, _) => @set_lock(turn)
    (:kick, some(target)) if not @is_panelist(target, turn) => @kick(turn, target)
    (:appoint, some(target)) if is_ordinary and @members.has(target) => @appoint(turn, target)
    (:demote, some(target)) if is_ordinary and @members.has(target) and @chairs != [target] => {
      @demote(turn, target)
    }
    else => []
  }
}

fn ModelRoom.join(edit self, turn: Turn) -> List<Told> {
  client = turn.step.client
  may_enter =
    not @is_closed or @invitations.any(each => each.guest == client) or @is_panelist(client, turn)
  if @members.has(client) or not may_enter { return [] }
  if not @exists() {
    self = ModelRoom { name: @name_for(turn.step), chairs: [client] }
  }

  @invitations.retain(each => each.guest != client)
  @members.push(client)
  joined = turn.tell(@members, "JOIN {@name}")
  if @panel.is_empty() or turn.signed_in.get(client) != @panel[0] { return [joined] }
  @chairs = [client]
  [joined, Told { to: @members, line: "MODE {@name} +o {turn.nicks[client]}" }]
}

fn ModelRoom.invite(edit self, turn: Turn, guest: Int) -> List<Told> {
  client = turn.step.client
  is_chair = @chairs.has(client)
  may_invite = @members.has(client) and not @members.has(guest) and (is_chair or not @is_closed)
  if not may_invite and @exists() { return [] }
  if is_chair and not @is_panelist(guest, turn) {
    @invitations.retain(each => each.guest != guest)
    @invitations.push(Invitation { guest, chair: client })
  }

  [turn.tell([guest], "INVITE {turn.nicks[guest]} {@name_for(turn.step)}")]
}

fn ModelRoom.part(edit self, turn: Turn) -> List<Told> {
  parted = turn.tell(@members, "PART {@name} :{turn.step.text}")
  [parted] + @drop(turn.step.client, turn.nicks)
}

fn ModelRoom.say(edit self, turn: Turn) -> List<Told> {
  step = turn.step
  line = "NOTICE {@name} :<{turn.nicks[step.client]}> {step.text}"
  @transcript.push(Said { line, was_closed: @is_closed })
  [turn.tell(@members, "{step.verb} {@name} :{step.text}")]
}

fn ModelRoom.set_topic(edit self, turn: Turn) -> List<Told> {
  @topic = turn.step.text
  @is_topic_secret = @is_closed
  [turn.tell(@members, "TOPIC {@name} :{@topic}")]
}

fn ModelRoom.clear(edit self, turn: Turn) -> List<Told> {
  var kicks = List<Told>()
  for stray in @members.filter(each => not @chairs.has(each) and not @is_panelist(each, turn)) {
    kicks.push(turn.tell(@members, "KICK {@name} {turn.nicks[stray]} :{turn.step.text}"))
    @members.retain(each => each != stray)
  }

  @invitations = []
  kicks
}

fn ModelRoom.close(edit self, turn: Turn) -> List<Told> {
  @is_closed = true
  [turn.tell(@members, "MODE {@name} +i")]
}

fn ModelRoom.open(edit self, turn: Turn) -> List<Told> {
  var told: List<Told> = [turn.tell(@members, "MODE {@name} -i")]
  if @is_closed { @invitations = [] }
  @transcript = @transcript.last_items(20).filter(each => not each.was_closed)
  if @is_topic_secret {
    @topic = ""
    told.push(turn.tell(@members, "TOPIC {@name} :"))
  }

  (@is_closed, @is_topic_secret) = (false, false)
  told
}

fn ModelRoom.set_lock(edit self, turn: Turn) -> List<Told> {
  @is_topic_locked = turn.step.move is :lock
  [turn.tell(@members, "MODE {@name} {if @is_topic_locked { "+t" } else { "-t" }}")]
}

// A guest who hasn't come in loses the invitation, and nobody else is told.
fn ModelRoom.kick(edit self, turn: Turn, target: Int) -> List<Told> {
  was_member = @members.has(target)
  kicked = turn.tell(@members, "KICK {@name} {turn.nicks[target]} :{turn.step.text}")
  handover = @drop(target, turn.nicks)
  if was_member { [kicked] + handover } else { [] }
}

fn ModelRoom.appoint(edit self, turn: Turn, target: Int) -> List<Told> {
  @chairs.push_unique(target)
  [turn.tell(@members, "MODE {@name} +o {turn.nicks[target]}")]
}

fn ModelRoom.demote(edit self, turn: Turn, target: Int) -> List<Told> {
  @chairs.retain(each => each != target)
  @invitations.retain(each => each.chair != target)
  [turn.tell(@members, "MODE {@name} -o {turn.nicks[target]}")]
}

fn Model.nick_of(self, client: Int) -> Text { nick_spellings[@nicks[client]][0] }

fn Model.may_take(self, client: Int, nick: Int) -> Bool {
  not @passwords.has(nick) or @signed_in.get(client) == nick
}

// The nickname that someone comes back with.
fn Model.next_nick(self, step: Step) -> Int {
  drawn = step.nick % drawable
  if step.move is :sign_in and @passwords.has(drawn) { drawn } else { @nicks[step.client] }
}

fn Model.greeting(self, nick: Int) -> List<Text> {
  ["PASS {@passwords.get(nick) else "none"}", "NICK {nick_spellings[nick][0]}", "USER u 0 * :Name"]
}

fn Model.lines_for(self, step: Step) -> List<Text> {
  room = room_spellings[step.room][step.spelling]
  nick = nick_spellings[step.nick][step.spelling]
  match step.move {
    :join => ["JOIN {room}"]
    :part => ["PART {room} :{step.text}"]
    :part_all => ["JOIN 0"]
    :say => ["{step.verb} {room} :{step.text}"]
    :whisper => ["{step.verb} {nick} :{step.text}"]
    :topic => ["TOPIC {room} :{step.text}"]
    :invite => ["INVITE {nick} {room}"]
    :kick => ["KICK {room} {nick} :{step.text}"]
    :clear => ["KICK {room} * :{step.text}"]
    :close => ["MODE {room} +i"]
    :open => ["MODE {room} -i"]
    :lock => ["MODE {room} +t"]
    :unlock => ["MODE {room} -t"]
    :appoint => ["MODE {room} +o {nick}"]
    :demote => ["MODE {room} -o {nick}"]
    // Everyone keeps to a nickname's first spelling, so that replies are easy to predict.
    :nick if @nicks.has(step.nick) and @nicks[step.client] != step.nick => ["NICK {nick}"]
    :nick => ["NICK {nick_spellings[step.nick][0]}"]
    :reconnect | :sign_in => ["QUIT"] + @greeting(@next_nick(step))
  }
}

fn ModelRoom.is_seen_by(self, client: Int) -> Bool {
  @members.has(client) or not (@is_closed or @members.is_empty())
}

fn ModelRoom.mark(self, client: Int) -> Text {
  if @chairs.has(client) { "@" } else { "" }
}

// The answer to "MODE room I", sorted, since guests may come in any order.
fn Model.guest_list(self, room: ModelRoom, spelling: Str, client: Int) -> List<Text> {
  me = @nick_of(client)
  if not room.exists() { return ["403 {me} {spelling} :No such channel"] }
  if not room.members.has(client) { return ["442 {me} {spelling} :You're not on that channel"] }
  if not room.chairs.has(client) { return ["482 {me} {spelling} :You're not channel operator"] }
  room.invitations.map(each => "346 {me} {room.name} {@nick_of(each.guest)}").sorted()
    + ["347 {me} {room.name} :End of channel invite list"]
}

fn expect_same_view(edit venue: Venue, model: Model, client: Int) {
  me = model.nick_of(client)
  for at, room in model.rooms {
    can_see = room.is_seen_by(client)
    spelling = room_spellings[at][1]
    nicks = room.members.map(id => room.mark(id) + model.nick_of(id))
    names = reply_text(venue.send("{client}", "NAMES {spelling}"), "353")
    topic = reply_text(venue.send("{client}", "TOPIC {spelling}"), "332")
    expect names == if can_see { nicks.join(" ") } else { "" }
    expect topic == if can_see { room.topic } else { "" }
    expect venue.send("{client}", "WHO {spelling}").size == if can_see { nicks.size + 1 } else { 1 }
    flags = [
      "+",
      if room.is_closed { "i" } else { "" },
      "n",
      if room.is_topic_locked { "t" } else { "" },
    ].join("")
    expect venue.send("{client}", "MODE {spelling}").has("324 {me} {room.name} {flags}") == can_see
    expect venue.send("{client}", "MODE {spelling} I").sorted()
      == model.guest_list(room, spelling, client)
  }

  seen = model.rooms.filter(room => room.is_seen_by(client))
  expect venue.send("{client}", "LIST")
    == seen.map(room => "322 {me} {room.name} {room.members.size} :{room.topic}")
      + ["323 {me} :End of LIST"]
  for other in 0..clients {
    expect reply_text(venue.send("{client}", "WHOIS {model.nick_of(other)}"), "319")
      == seen
        .filter(room => room.members.has(other))
        .map(room => room.mark(other) + room.name)
        .join(" ")
  }
}

// Most passwords and some panels stay as they were, so that something outlasts a new draw.
fn Model.next_draw(self, edit rng: random.Rng) -> ModelDraw {
  var passwords = Map<Int, Text>(), panels = List<List<Int>>()
  for row in 0..drawable {
    match rng.below(8) {
      0 => {}
      1 => passwords[row] = "password-{rng.below(1000)}"
      else => passwords[row] = @passwords.get(row) else "password"
    }
  }

  for room in @rooms {
    var rows = passwords.keys()
    rng.shuffle(edit rows)
    fresh = rows.first_items(rng.below(drawable + 1))
    panel = if rng.below(2) == 0 { room.panel[..] } else { fresh }
    panels.push(panel.filter(row => passwords.has(row)))
  }

  ModelDraw { passwords, panels }
}

// The judges and the panels stay, and about half of the passwords change.
fn Model.draw_with_new_passwords(self, edit rng: random.Rng) -> ModelDraw {
  var passwords = copy @passwords
  for row in @passwords.keys() {
    if rng.below(2) == 0 { passwords[row] = "password-{rng.below(1000)}" }
  }

  ModelDraw { passwords, panels: @rooms.map(room => copy room.panel) }
}

fn ModelDraw.file(self, spelling: Int) -> Text {
  var file = ""
  for at, panel in @panels {
    nicks = panel.map(row => nick_spellings[row][spelling]).join(" ")
    if not panel.is_empty() { file.add("panel {room_spellings[at][spelling]} {nicks}\n") }
  }

  for row, password in @passwords {
    file.add("judge {nick_spellings[row][spelling]} {password}\n")
  }

  file
}

// Those who aren't connected come with the first nickname that anyone may take.
fn connect_the_rest(edit venue: Venue, edit model: Model) {
  for client in 0..clients {
    if model.connected.has(client) { continue }
    var nick = 0
    while model.passwords.has(nick) or model.connected.any(each => model.nicks[each] == nick) {
      nick += 1
    }

    for line in model.greeting(nick) { _ = venue.send("{client}", line) }
    model.connect(client, nick)
  }
}

// `actor` has already read their own lines.
fn expect_agreement(edit venue: Venue, edit model: Model, told: [Told], actor: Int?) {
  for client in 0..clients {
    if client != actor {
      expect venue.heard("{client}")
        == told.filter(each => each.to.has(client)).map(each => each.line)
    }
  }

  connect_the_rest(edit venue, edit model)
  for client in 0..clients { expect_same_view(edit venue, model, client) }
}

fn play_a_session(
  seed: Int,
  has_draws: Bool,
  extra_moves: [Move] = [],
  keeps_panels: Bool = false,
) {
  var rng = random.new(seed)
  var model = Model { nicks: [0, 1, 2, 3], rooms: [ModelRoom {}, ModelRoom {}] }, venue = Venue([])
  connect_the_rest(edit venue, edit model)

  // With more of these, rooms fill up and close.
  moves: List<Move> =
    List.filled(6, Move.join) + [:invite, :invite, :invite, :close] + Move.all + extra_moves
  for turn in 0..400 {
    if has_draws and turn % 50 == 0 {
      draw = if keeps_panels and turn > 0 {
        model.draw_with_new_passwords(edit rng)
      } else {
        model.next_draw(edit rng)
      }

      spelling = rng.below(2)
      is_taken = {
        venue.redraw(draw.file(spelling))
        true
      } catch hub.EmptyDraw(_) {
        false
      }

      expect is_taken == not draw.passwords.is_empty()
      told = if is_taken { model.redraw(draw, spelling) } else { [] }
      expect_agreement(edit venue, edit model, told, none)
    }

    // Nothing happens in a panel room until its judges have signed in.
    is_arriving = has_draws and turn % 50 < 4
    step = Step {
      client: rng.below(clients),
      move: if is_arriving { :sign_in } else { moves[rng.below(moves.size)] },
      room: rng.below(room_spellings.size),
      nick: rng.below(if has_draws { nick_spellings.size } else { clients + 1 }),
      spelling: rng.below(2),
      verb: ["PRIVMSG", "NOTICE"][rng.below(2)],
      text: "text {turn}",
    }

    replies = model.lines_for(step).flat_map(line => venue.send("{step.client}", line))
    was_outside = not model.rooms[step.room].members.has(step.client)
    told = model.play(step)
    room = model.rooms[step.room]
    shown: List<Text> = if was_outside and room.members.has(step.client) {
      room.recent()
    } else {
      []
    }

    expect replies.filter(line => line.starts_with("NOTICE #")) == shown
    expect_agreement(edit venue, edit model, told, step.client)
  }
}

test "the chat agrees with a plain model" {
  set_time_limit(120s)
  play_a_session(each(0..40), has_draws: false)
}

test "the chat agrees with a plain model from one draw to the next" {
  set_time_limit(120s)
  play_a_session(each(0..40), has_draws: true)
}

test "the chat agrees with a plain model when much is said" {
  set_time_limit(120s)
  talk = List.filled(30, Move.say) + [:part, :part, :close, :open, :open]
  play_a_session(each(0..10), has_draws: each(false, true), extra_moves: talk)
}

test "the chat agrees with a plain model when passwords change while guests are in panel rooms" {
  set_time_limit(120s)
  visits = List.filled(60, Move.join) + List.filled(120, Move.invite)
  play_a_session(each(0..30), has_draws: true, extra_moves: visits, keeps_panels: true)
}
