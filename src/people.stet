// Who is connected, who has which nickname, and who has signed in as a judge.
import shared_state { Table, Visitor }
import ./names { Folded, differ_only_by_case, fold }
import ./password { Password }

// Stands for one connection, and is never used again. Everything that a person is allowed is
// recorded under this, and never under a nickname.
pub type ClientId = distinct Int

// What USER gave.
pub data Profile { user: List<u8>, real_name: List<u8> }

pub data Person {
  host: Text,
  nick: List<u8>? = none,
  profile: Profile? = none,
  password: Password? = none,  // what PASS gave
}

pub fn Person.is_registered(self) -> Bool { @nick is not none and @profile is not none }

// Replies call someone who has no nickname yet "*".
pub fn Person.name(self) -> List<u8> { @nick else "*" }

pub fn Person.details(self) -> read Profile {
  @profile else panic("only a registered person is seen by others")
}

// The "nick!user@host" that begins each line that this person causes.
pub fn Person.source(self) -> List<u8> {
  claim @signs_as(result)

  concat([@name(), "!", @details().user, "@{@host}"])
}

spec fn Person.signs_as(self, source: [u8]) -> Bool {
  opaque

  @profile is some(profile) and source == (@nick else "*") + "!" + profile.user + "@" + @host.bytes
}

// Which judge each connection has signed in as, whatever it's called now.
pub type SignedIn = Table<ClientId, Folded>

pub type People {
  by_id: Table<ClientId, Person> = Table(),
  by_nick: Table<Folded, ClientId> = Table(),
  next_id: Int = 1,
  pub readonly passwords: Frozen<Map<Folded, Password>>,  // for each judge of the present draw
  pub readonly signed_in: SignedIn = Table(),
}
  // Whoever is signed in as a judge gave that judge's present password.
  claim every id: ClientId {
    if @signed_in.get(id) is some(judge) { @gave_password_of(id, judge) }
  }

  // Whoever has a judge's nickname is signed in as that judge.
  claim every judge: Folded {
    if @passwords.has(judge) and @by_nick.get(judge) is some(id) { @signed_in.get(id) == judge }
  }

  // The tables by id and by nickname agree.
  claim every id: ClientId {
    if @by_id.get(id) is some(person) and person.nick is some(nick) {
      @by_nick.get(fold(nick)) == id
    }
  }
  claim every key: Folded {
    if @by_nick.get(key) is some(id) {
      @by_id.get(id) is some(person) and person.nick is some(nick) and fold(nick) == key
    }
  }
  claim every id: ClientId {
    if @by_id.has(id) { @has_issued(id) }
  }
  claim every method {
    every id: ClientId {
      if (old self).has_issued(id) { @has_issued(id) }
    }
  }

  // A server that has judges is never left with none, which would protect no nickname or room.
  claim every method { (old @passwords).is_empty() or not @passwords.is_empty() }

// Whether anyone has ever had this id, even if they've since left.
pub spec fn People.has_issued(self, id: ClientId) -> Bool { Int(id) < @next_id }

pub spec fn People.password_given(self, id: ClientId) -> Password? {
  if @by_id.get(id) is some(person) { person.password } else { none }
}

pub spec fn People.gave_password_of(self, id: ClientId, judge: Folded) -> Bool {
  @password_given(id) is some(given) and @passwords.get(judge) == given
}

// They're signed in as a judge who's gone or has a new password, or hold a new judge's nickname.
pub spec fn People.is_displaced_by(self, passwords: Map<Folded, Password>, id: ClientId) -> Bool {
  (@signed_in.get(id) is some(judge) and passwords.get(judge) != @passwords.get(judge))
    or (@by_id.get(id) is some(person)
      and person.nick is some(nick)
      and passwords.has(fold(nick))
      and not @passwords.has(fold(nick)))
}

pub spec fn People.goes_by(self, id: ClientId, name: [u8]) -> Bool {
  @by_id.get(id) is some(person) and person.nick is some(nick) and differ_only_by_case(nick, name)
}

// Unlike `goes_by`, this asks for the very spelling that others are shown.
pub spec fn People.is_called(self, id: ClientId, name: [u8]) -> Bool {
  @by_id.get(id) is some(person) and (person.nick else "*") == name
}

pub spec fn People.has_registered(self, id: ClientId) -> Bool {
  @by_id.get(id) is some(person) and person.nick is not none and person.profile is not none
}

// A nickname is reserved from the moment of NICK, but nobody can use it to reach its holder until
// they've registered.
pub spec fn People.answers_to(self, id: ClientId, name: [u8]) -> Bool {
  @goes_by(id, name) and @has_registered(id)
}

pub spec fn People.signs_as(self, id: ClientId, source: [u8]) -> Bool {
  @by_id.get(id) is some(person) and person.signs_as(source)
}

pub spec fn People.is_same_but_for(self, before: People, id: ClientId) -> Bool {
  identical(@passwords, before.passwords) and every other: ClientId {
    other == id
      or (@by_id.get(other) == before.by_id.get(other)
        and @signed_in.get(other) == before.signed_in.get(other))
  }
}

pub proof fn no_two_share_a_nickname(people: People, a: ClientId, b: ClientId, name: [u8]) {
  require people.goes_by(a, name), people.goes_by(b, name)
  claim a == b
}

pub fn People.new(passwords: Map<Folded, Password>) -> People {
  People { passwords: Frozen.of(passwords) }
}

pub fn People.visit_tables(edit self, edit visitor: Visitor) {
  @by_id.visit(edit visitor)
  @by_nick.visit(edit visitor)
  @signed_in.visit(edit visitor)
}

pub fn People.at(self, id: ClientId) -> read Person { @by_id.at(id) }

// Someone who has a nickname but hasn't finished registering isn't found.
pub fn People.find(self, nick: [u8]) -> ClientId? {
  claim every id: ClientId {
    (result == id) == (@goes_by(id, nick) and @by_id.at(id).is_registered())
  }

  id = try @by_nick.get(fold(nick))
  if @by_id.at(id).is_registered() { id } else { none }
}

pub fn People.add(edit self, host: Str) -> ClientId {
  // So a newcomer can't inherit anything that's recorded under an id.
  claim not (old self).has_issued(result) and @has_issued(result)

  id = ClientId(@next_id)
  @next_id += 1
  @by_id.put(id, Person { host })
  id
}

pub fn People.remove(edit self, id: ClientId) {
  if @by_id.at(id).nick is some(nick) { @by_nick.remove(fold(nick)) }
  @signed_in.remove(id)
  @by_id.remove(id)
}

// Returns false if someone else has that nickname, or it's another judge's.
pub fn People.rename(edit self, id: ClientId, nick: [u8]) -> Bool {
  claim result
    == ((not @passwords.has(fold(nick)) or @signed_in.get(id) == fold(nick))
      and every other: ClientId { other == id or not (old self).goes_by(other, nick) })
  claim if result {
    @by_id.get(id) is some(person) and person.nick == nick
  } else {
    identical(self, old self)
  }

  claim every other: ClientId { other == id or @by_id.get(other) == (old @by_id).get(other) }

  key = fold(nick)
  if @passwords.has(key) and @signed_in.get(id) != key { return false }
  if @by_nick.get(key) is some(holder) and holder != id { return false }
  person = copy @by_id.at(id)
  if person.nick is some(old_nick) { @by_nick.remove(fold(old_nick)) }
  @by_nick.put(key, id)
  @by_id.put(id, Person { ..person, nick: some(copy nick) })
  true
}

pub fn People.set_profile(edit self, id: ClientId, take profile: Profile) {
  @by_id.put(id, Person { ..@by_id.at(id), profile })
}

// Someone who has signed in keeps the password that they did it with.
pub fn People.set_password(edit self, id: ClientId, take password: Password) {
  if not @signed_in.has(id) { @by_id.put(id, Person { ..@by_id.at(id), password }) }
}

// Whether asking for this nickname is an attempt to sign in.
pub fn People.is_signing_in(self, id: ClientId, nick: [u8]) -> Bool {
  not @by_id.at(id).is_registered()
    and not @signed_in.has(id)
    and names.is_nick(nick)
    and @passwords.has(fold(nick))
}

pub fn People.knows_password(self, id: ClientId, judge: Folded) -> Bool {
  @by_id.at(id).password is some(given)
    and @passwords.get(judge) is some(wanted)
    and wanted.matches(given)
}

// Returns false if they gave a wrong password, or none.
pub fn People.sign_in(edit self, id: ClientId, judge: Folded) -> Bool {
  proved require not @signed_in.has(id)

  if not @knows_password(id, judge) { return false }
  @signed_in.put(id, judge)
  true
}

pub fn People.signed_in_as(self, judge: Folded) -> List<ClientId> {
  claim every id: ClientId { result.has(id) == (@signed_in.get(id) == judge) }

  found = @signed_in.keys_where((_, each) => each == judge)
  prove every id in found { @signed_in.get(id) == judge }
  found
}

// Those who can't stay connected once these are the judges' passwords. The newest come first, so
// that as they go, a room's chair isn't handed down through every one of them.
pub fn People.displaced_by(self, passwords: Map<Folded, Password>) -> List<ClientId> {
  claim every id: ClientId { result.has(id) == @is_displaced_by(passwords, id) }

  var found = @by_id.keys_where((id, person) => {
    judge = @signed_in.get(id)
    is_revoked = judge is some(own) and passwords.get(own) != @passwords.get(own)
    is_revoked or (person.nick is some(nick) and passwords.has(fold(nick)) and judge != fold(nick))
  })

  prove every id in found { @by_id.has(id) }
  prove every id in found { @is_displaced_by(passwords, id) }
  prove every id: ClientId {
    if @is_displaced_by(passwords, id) { @by_id.has(id) }
  }

  prove every id: ClientId {
    if @is_displaced_by(passwords, id) { found.has(id) }
  }

  found.sort_by(id => -Int(id))
  found
}

pub fn People.set_passwords(edit self, passwords: Map<Folded, Password>) {
  proved require not passwords.is_empty()
  require @displaced_by(passwords).is_empty()

  @passwords = Frozen.of(passwords)
}
