// Plays random sessions on the chat and on a plain model of SPEC.md and NOTES.md. After each step,
// they must agree on each line that the others heard, and on what everyone can see of each room.
import random
import ./helpers { Venue, reply_text }

// The model knows a name by its row here, so it shares no case rule with the code.
const nick_spellings: List<List<Text>> = [
  ["a[", "A\{"],
  ["b]", "B}"],
  ["c\\", "C|"],
  ["d^", "D^"],
  ["e_", "E_"],
]

const room_spellings: List<List<Text>> = [["#r~", "#R^"], ["#r[", "#R\{"]]
const judges = 4

type Move =
  | join
  | part
  | part_all
  | say
  | whisper
  | topic
  | invite
  | kick
  | clear
  | close
  | open
  | lock
  | unlock
  | appoint
  | demote
  | nick
  | reconnect

// `nick` is a row of nick_spellings, which somebody may or may not hold. `verb` is how
// they say or whisper.
data Step { judge: Int, move: Move, room: Int, nick: Int, spelling: Int, verb: Text, text: Text }

// It doesn't matter whether `to` includes the one who took the step.
data Told { to: List<Int>, line: Text }

data Invitation { guest: Int, chair: Int }

data ModelRoom {
  name: Text = "",
  members: List<Int> = [],
  chairs: List<Int> = [],
  invitations: List<Invitation> = [],
  is_closed: Bool = false,
  topic: Text = "",
  is_topic_secret: Bool = false,
  is_topic_locked: Bool = false,
}

data Model { nicks: List<Int>, rooms: List<ModelRoom> }

// `nicks` has each judge's nickname.
fn ModelRoom.drop(edit self, judge: Int, nicks: [Text]) -> List<Told> {
  @members.retain(each => each != judge)
  @chairs.retain(each => each != judge)
  @invitations.retain(each => each.guest != judge and each.chair != judge)
  if @members.is_empty() {
    self = ModelRoom {}
  } else if @chairs.is_empty() {
    @chairs = [@members[0]]
    return [Told { to: @members, line: "MODE {@name} +o {nicks[@members[0]]}" }]
  }

  []
}

fn Model.play(edit self, step: Step) -> List<Told> {
  judge = step.judge
  nicks = List.filled_by(judges, each => @nick_of(each))
  holder = @nicks.find(step.nick)
  neighbors =
    Set.of(@rooms.filter(room => room.members.has(judge)).flat_map(room => room.members)).keys()
  var told = List<Told>()
  match step.move {
    :nick => if holder is none {
      @nicks[judge] = step.nick
      told.push(Told { to: neighbors, line: ":{nicks[judge]} NICK :{@nick_of(judge)}" })
    }
    :whisper => if holder is some(to) {
      told.push(Told { to: [to], line: ":{nicks[judge]} {step.verb} {nicks[to]} :{step.text}" })
    }
    :reconnect => {
      told.push(Told { to: neighbors, line: ":{nicks[judge]} QUIT :Quit" })
      for edit room in @rooms { told.append(room.drop(judge, nicks)) }
    }
    :part_all => for edit room in @rooms {
      if not room.members.has(judge) { continue }
      told.push(Told { to: room.members, line: ":{nicks[judge]} PART {room.name}" })
      told.append(room.drop(judge, nicks))
    }
    else => told = @rooms[step.room].play(step, holder, nicks)
  }

  told
}

fn ModelRoom.play(edit self, step: Step, holder: Int?, nicks: [Text]) -> List<Told> {
  judge = step.judge
  present = copy @members
  is_chair = @chairs.has(judge)
  name = if present.is_empty() { copy room_spellings[step.room][step.spelling] } else { copy @name }
  if step.move is :join {
    is_guest = @invitations.any(each => each.guest == judge)
    if present.has(judge) or (@is_closed and not is_guest) { return [] }
    if present.is_empty() { self = ModelRoom { name, chairs: [judge] } }
    @invitations.retain(each => each.guest != judge)
    @members.push(judge)
    return [Told { to: present, line: ":{nicks[judge]} JOIN {name}" }]
  }

  if step.move is :invite and holder is some(guest) {
    may_invite = present.has(judge) and not present.has(guest) and (is_chair or not @is_closed)
    if not may_invite and not present.is_empty() { return [] }
    if is_chair {
      @invitations.retain(each => each.guest != guest)
      @invitations.push(Invitation { guest, chair: judge })
    }

    return [Told { to: [guest], line: ":{nicks[judge]} INVITE {nicks[guest]} {name}" }]
  }

  if step.move is :clear and is_chair {
    var kicks = List<Told>()
    for stray in present.filter(each => not @chairs.has(each)) {
      line = ":{nicks[judge]} KICK {name} {nicks[stray]} :{step.text}"
      kicks.push(Told { to: @members, line })
      @members.retain(each => each != stray)
    }

    @invitations = []
    return kicks
  }

  if not present.has(judge) { return [] }
  var afterward = List<Told>()
  said: Text = match (step.move, holder) {
    (:part, _) => {
      afterward = @drop(judge, nicks)
      "PART {name} :{step.text}"
    }
    (:say, _) => "{step.verb} {name} :{step.text}"
    (:topic, _) if is_chair or not @is_topic_locked => {
      @topic = step.text
      @is_topic_secret = @is_closed
      "TOPIC {name} :{step.text}"
    }
    (:close, _) if is_chair => {
      @is_closed = true
      "MODE {name} +i"
    }
    (:open, _) if is_chair => {
      if @is_closed { @invitations = [] }
      if @is_topic_secret {
        @topic = ""
        afterward = [Told { to: present, line: ":{nicks[judge]} TOPIC {name} :" }]
      }

      (@is_closed, @is_topic_secret) = (false, false)
      "MODE {name} -i"
    }
    (:lock | :unlock, _) if is_chair => {
      @is_topic_locked = step.move is :lock
      "MODE {name} {if @is_topic_locked { "+t" } else { "-t" }}"
    }
    (:kick, some(target)) if is_chair => {
      afterward = @drop(target, nicks)
      if not present.has(target) { return [] }
      "KICK {name} {nicks[target]} :{step.text}"
    }
    (:appoint, some(target)) if is_chair and present.has(target) => {
      @chairs.push_unique(target)
      "MODE {name} +o {nicks[target]}"
    }
    (:demote, some(target)) if is_chair and present.has(target) and @chairs != [target] => {
      @chairs.retain(each => each != target)
      @invitations.retain(each => each.chair != target)
      "MODE {name} -o {nicks[target]}"
    }
    else => return []
  }

  [Told { to: present, line: ":{nicks[judge]} {said}" }] + afterward
}

fn Model.nick_of(self, judge: Int) -> Text { nick_spellings[@nicks[judge]][0] }

fn Model.lines_for(self, step: Step) -> List<Text> {
  room = room_spellings[step.room][step.spelling]
  nick = nick_spellings[step.nick][step.spelling]
  match step.move {
    :join => ["JOIN {room}"]
    :part => ["PART {room} :{step.text}"]
    :part_all => ["JOIN 0"]
    :say => ["{step.verb} {room} :{step.text}"]
    :whisper => ["{step.verb} {nick} :{step.text}"]
    :topic => ["TOPIC {room} :{step.text}"]
    :invite => ["INVITE {nick} {room}"]
    :kick => ["KICK {room} {nick} :{step.text}"]
    :clear => ["KICK {room} * :{step.text}"]
    :close => ["MODE {room} +i"]
    :open => ["MODE {room} -i"]
    :lock => ["MODE {room} +t"]
    :unlock => ["MODE {room} -t"]
    :appoint => ["MODE {room} +o {nick}"]
    :demote => ["MODE {room} -o {nick}"]
    // Everyone keeps to a nickname's first spelling, so that replies are easy to predict.
    :nick if @nicks.has(step.nick) and @nicks[step.judge] != step.nick => ["NICK {nick}"]
    :nick => ["NICK {nick_spellings[step.nick][0]}"]
    :reconnect => ["QUIT", "NICK {@nick_of(step.judge)}", "USER u 0 * :Judge"]
  }
}

fn ModelRoom.is_seen_by(self, judge: Int) -> Bool {
  @members.has(judge) or not (@is_closed or @members.is_empty())
}

fn ModelRoom.mark(self, judge: Int) -> Text {
  if @chairs.has(judge) { "@" } else { "" }
}

// The answer to "MODE room I", sorted, since guests may come in any order.
fn Model.guest_list(self, room: ModelRoom, spelling: Str, judge: Int) -> List<Text> {
  me = @nick_of(judge)
  if room.members.is_empty() { return ["403 {me} {spelling} :No such channel"] }
  if not room.members.has(judge) { return ["442 {me} {spelling} :You're not on that channel"] }
  if not room.chairs.has(judge) { return ["482 {me} {spelling} :You're not channel operator"] }
  room.invitations.map(each => "346 {me} {room.name} {@nick_of(each.guest)}").sorted()
    + ["347 {me} {room.name} :End of channel invite list"]
}

fn expect_same_view(edit venue: Venue, model: Model, judge: Int) {
  me = model.nick_of(judge)
  for at, room in model.rooms {
    can_see = room.is_seen_by(judge)
    spelling = room_spellings[at][1]
    nicks = room.members.map(id => room.mark(id) + model.nick_of(id))
    names = reply_text(venue.send("{judge}", "NAMES {spelling}"), "353")
    topic = reply_text(venue.send("{judge}", "TOPIC {spelling}"), "332")
    expect names == if can_see { nicks.join(" ") } else { "" }
    expect topic == if can_see { room.topic } else { "" }
    expect venue.send("{judge}", "WHO {spelling}").size == if can_see { nicks.size + 1 } else { 1 }
    flags = [
      "+",
      if room.is_closed { "i" } else { "" },
      "n",
      if room.is_topic_locked { "t" } else { "" },
    ].join("")
    expect venue.send("{judge}", "MODE {spelling}").has("324 {me} {room.name} {flags}") == can_see
    expect venue.send("{judge}", "MODE {spelling} I").sorted()
      == model.guest_list(room, spelling, judge)
  }

  seen = model.rooms.filter(room => room.is_seen_by(judge))
  expect venue.send("{judge}", "LIST")
    == seen.map(room => "322 {me} {room.name} {room.members.size} :{room.topic}")
      + ["323 {me} :End of LIST"]
  for other in 0..judges {
    expect reply_text(venue.send("{judge}", "WHOIS {model.nick_of(other)}"), "319")
      == seen
        .filter(room => room.members.has(other))
        .map(room => room.mark(other) + room.name)
        .join(" ")
  }
}

test "the chat agrees with a plain model" {
  set_time_limit(120s)
  var rng = random.new(each(0..40))
  var model = Model { nicks: [0, 1, 2, 3], rooms: [ModelRoom {}, ModelRoom {}] }, venue = Venue([])
  for judge in 0..judges {
    venue.play(["{judge}: NICK {model.nick_of(judge)}", "{judge}: USER u 0 * :Judge"])
  }

  // With more of these, rooms fill up and close.
  moves: List<Move> = List.filled(6, Move.join) + [:invite, :invite, :invite, :close] + Move.all
  for turn in 0..400 {
    step = Step {
      judge: rng.below(judges),
      move: moves[rng.below(moves.size)],
      room: rng.below(room_spellings.size),
      nick: rng.below(nick_spellings.size),
      spelling: rng.below(2),
      verb: ["PRIVMSG", "NOTICE"][rng.below(2)],
      text: "text {turn}",
    }

    for line in model.lines_for(step) { _ = venue.send("{step.judge}", line) }
    told = model.play(step)
    for judge in 0..judges {
      if judge != step.judge {
        expect venue.heard("{judge}")
          == told.filter(each => each.to.has(judge)).map(each => each.line)
      }

      expect_same_view(edit venue, model, judge)
    }
  }
}
