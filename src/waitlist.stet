// The strangers whose commands are waiting for a judge to catch up, and whose turn comes first.
import shared_state { Table, Visitor }
import ./people { ClientId }

type Place { judge: ClientId, number: Int }

pub type Waitlist { places: Table<ClientId, Place> = Table(), next_number: Int = 0 }

pub fn Waitlist.new() -> Waitlist { Waitlist {} }

pub fn Waitlist.visit_tables(edit self, edit visitor: Visitor) { @places.visit(edit visitor) }

// Someone who's already on the list keeps their place, even if it's now for another judge.
pub fn Waitlist.add(edit self, stranger: ClientId, judge: ClientId) {
  number = @places.get(stranger)?.number else @next_number
  @places.put(stranger, Place { judge, number })
  @next_number += 1
}

pub fn Waitlist.remove(edit self, stranger: ClientId) { @places.remove(stranger) }

// Those who have waited longest come first.
pub fn Waitlist.waiting_for(self, judge: ClientId) -> List<ClientId> {
  @places.keys_where((_, place) => place.judge == judge).sorted_by(id => @places.at(id).number)
}
