// Plays random sessions on the chat and on a plain model of SPEC.md and NOTES.md. After each step,
// they must agree on who heard anything, and on what everyone can see of each room.
import random
import ./helpers { Venue, reply_text }

// The model knows a name by its row here, so it shares no case rule with the code.
const nick_spellings: List<List<Text>> = [
  ["a[", "A\{"],
  ["b]", "B}"],
  ["c\\", "C|"],
  ["d^", "D^"],
  ["e_", "E_"],
]

const room_spellings: List<List<Text>> = [["#r~", "#R^"], ["#r[", "#R\{"]]
const judges = 4

type Move =
  | join
  | part
  | say
  | topic
  | invite
  | kick
  | close
  | open
  | appoint
  | demote
  | nick
  | reconnect

// `nick` is a row of nick_spellings, which somebody may or may not hold.
data Step { judge: Int, move: Move, room: Int, nick: Int, spelling: Int, text: Text }

data ModelRoom {
  members: List<Int> = [],
  chairs: List<Int> = [],
  guests: List<Int> = [],
  is_closed: Bool = false,
  topic: Text = "",
  is_topic_secret: Bool = false,
}

data Model { nicks: List<Int>, rooms: List<ModelRoom> }

fn ModelRoom.drop(edit self, judge: Int) {
  @members.retain(each => each != judge)
  @chairs.retain(each => each != judge)
  @guests.retain(each => each != judge)
  if @members.is_empty() {
    self = ModelRoom {}
  } else if @chairs.is_empty() {
    @chairs = [@members[0]]
  }
}

// Returns who is told of the step. It doesn't matter whether that includes the one who took it.
fn Model.play(edit self, step: Step) -> List<Int> {
  holder = @nicks.find(step.nick)
  neighbors = @rooms.filter(room => room.members.has(step.judge)).flat_map(room => room.members)
  match step.move {
    :nick if holder is not none => []
    :nick => {
      @nicks[step.judge] = step.nick
      neighbors
    }
    :reconnect => {
      for edit room in @rooms { room.drop(step.judge) }
      neighbors
    }
    else => @rooms[step.room].play(step, holder)
  }
}

fn ModelRoom.play(edit self, step: Step, holder: Int?) -> List<Int> {
  judge = step.judge
  present = copy @members
  is_chair = @chairs.has(judge)
  if step.move is :join {
    if present.has(judge) or (@is_closed and not @guests.has(judge)) { return [] }
    if present.is_empty() { @chairs = [judge] }
    @guests.retain(each => each != judge)
    @members.push(judge)
    return present
  }

  if step.move is :invite and present.is_empty() and holder is some(guest) { return [guest] }
  if not present.has(judge) { return [] }
  match (step.move, holder) {
    (:part, _) => @drop(judge)
    (:say, _) => {}
    (:topic, _) => {
      @topic = step.text
      @is_topic_secret = @is_closed
    }
    (:invite, some(guest)) if not present.has(guest) and (is_chair or not @is_closed) => {
      if is_chair { @guests.push(guest) }
      return [guest]
    }
    (:close, _) if is_chair => @is_closed = true
    (:open, _) if is_chair => {
      if @is_closed { @guests = [] }
      if @is_topic_secret { @topic = "" }
      @is_closed = false
    }
    (:kick, some(target)) if is_chair => {
      @drop(target)
      if not present.has(target) { return [] }
    }
    (:appoint, some(target)) if is_chair and present.has(target) => @chairs.push_unique(target)
    (:demote, some(target)) if is_chair and present.has(target) and @chairs != [target] => {
      @chairs.retain(each => each != target)
    }
    else => return []
  }

  present
}

fn Model.nick_of(self, judge: Int) -> Text { nick_spellings[@nicks[judge]][0] }

fn Model.lines_for(self, step: Step) -> List<Text> {
  room = room_spellings[step.room][step.spelling]
  nick = nick_spellings[step.nick][step.spelling]
  match step.move {
    :join => ["JOIN {room}"]
    :part => ["PART {room} :{step.text}"]
    :say => ["PRIVMSG {room} :{step.text}"]
    :topic => ["TOPIC {room} :{step.text}"]
    :invite => ["INVITE {nick} {room}"]
    :kick => ["KICK {room} {nick} :{step.text}"]
    :close => ["MODE {room} +i"]
    :open => ["MODE {room} -i"]
    :appoint => ["MODE {room} +o {nick}"]
    :demote => ["MODE {room} -o {nick}"]
    // Everyone keeps to a nickname's first spelling, so that replies are easy to predict.
    :nick if @nicks.has(step.nick) and @nicks[step.judge] != step.nick => ["NICK {nick}"]
    :nick => ["NICK {nick_spellings[step.nick][0]}"]
    :reconnect => ["QUIT", "NICK {@nick_of(step.judge)}", "USER u 0 * :Judge"]
  }
}

fn expect_same_view(edit venue: Venue, model: Model, judge: Int) {
  for at, room in model.rooms {
    can_see = room.members.has(judge) or not room.is_closed
    nicks = room.members.map(id => (if room.chairs.has(id) { "@" } else { "" }) + model.nick_of(id))
    names = reply_text(venue.send("{judge}", "NAMES {room_spellings[at][1]}"), "353")
    topic = reply_text(venue.send("{judge}", "TOPIC {room_spellings[at][1]}"), "332")
    expect names == if can_see { nicks.join(" ") } else { "" }
    expect topic == if can_see { room.topic } else { "" }
  }
}

test "the chat agrees with a plain model" {
  set_time_limit(120s)
  var rng = random.new(each(0..40))
  var model = Model { nicks: [0, 1, 2, 3], rooms: [ModelRoom {}, ModelRoom {}] }, venue = Venue([])
  for judge in 0..judges {
    venue.play(["{judge}: NICK {model.nick_of(judge)}", "{judge}: USER u 0 * :Judge"])
  }

  // With more of these, rooms fill up and close.
  moves: List<Move> = [:join, :join, :join, :join, :invite, :invite, :close] + Move.all
  for turn in 0..300 {
    step = Step {
      judge: rng.below(judges),
      move: moves[rng.below(moves.size)],
      room: rng.below(room_spellings.size),
      nick: rng.below(nick_spellings.size),
      spelling: rng.below(2),
      text: "text {turn}",
    }

    for line in model.lines_for(step) { _ = venue.send("{step.judge}", line) }
    told = model.play(step)
    for judge in 0..judges {
      if judge != step.judge { expect venue.heard("{judge}").is_empty() != told.has(judge) }
      expect_same_view(edit venue, model, judge)
    }
  }
}
