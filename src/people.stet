// Who is connected, and who has which nickname.
import shared_state { Table, Visitor }
import ./names { Folded, fold }

// Stands for one connection, and is never used again. Everything that a person is allowed is
// recorded under this, and never under a nickname.
pub type ClientId = distinct Int

// What USER gave.
pub data Profile { user: List<u8>, real_name: List<u8> }

pub data Person { host: Text, nick: List<u8>? = none, profile: Profile? = none }

pub fn Person.is_registered(self) -> Bool { @nick is not none and @profile is not none }

// Replies call someone who has no nickname yet "*".
pub fn Person.name(self) -> List<u8> { @nick else "*" }

pub fn Person.details(self) -> read Profile {
  @profile else panic("only a registered person is seen by others")
}

// The "nick!user@host" that begins each line that this person causes.
pub fn Person.source(self) -> List<u8> { concat([@name(), "!", @details().user, "@{@host}"]) }

pub type People {
  by_id: Table<ClientId, Person> = Table(),
  by_nick: Table<Folded, ClientId> = Table(),
  next_id: Int = 1,
}

pub fn People.new() -> People { People {} }

pub fn People.visit_tables(edit self, edit visitor: Visitor) {
  @by_id.visit(edit visitor)
  @by_nick.visit(edit visitor)
}

pub fn People.at(self, id: ClientId) -> read Person { @by_id.at(id) }

// Someone who has a nickname but hasn't finished registering isn't found.
pub fn People.find(self, nick: [u8]) -> ClientId? {
  id = try @by_nick.get(fold(nick))
  if @by_id.at(id).is_registered() { id } else { none }
}

pub fn People.add(edit self, host: Str) -> ClientId {
  id = ClientId(@next_id)
  @next_id += 1
  @by_id.put(id, Person { host })
  id
}

pub fn People.remove(edit self, id: ClientId) {
  if @by_id.at(id).nick is some(nick) { @by_nick.remove(fold(nick)) }
  @by_id.remove(id)
}

// Returns false if someone else has that nickname.
pub fn People.rename(edit self, id: ClientId, nick: [u8]) -> Bool {
  key = fold(nick)
  if @by_nick.get(key) is some(holder) and holder != id { return false }
  person = copy @by_id.at(id)
  if person.nick is some(old_nick) { @by_nick.remove(fold(old_nick)) }
  @by_nick.put(key, id)
  @by_id.put(id, Person { ..person, nick: some(copy nick) })
  true
}

pub fn People.set_profile(edit self, id: ClientId, take profile: Profile) {
  @by_id.put(id, Person { ..@by_id.at(id), profile })
}
