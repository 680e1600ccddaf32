// The simulated boats whose crews take part. A boat is given by her position in `boats`.
import ./area { Fix }
import ./blackout { Blackout }
import ./boat { Boat, all_carry_on }
import ./clock { Minute }
import ./contacts { Contacts }
import ./ledger { Notice }
import ./report { BeachId, BoatId, News }
import ./scenario { Scenario }
import ./swaps { Swaps }

pub type Fleet { pub readonly boats: List<Boat>, pub readonly contacts: Contacts, swaps: Swaps }
  claim every later in 0..@boats.size {
    every earlier in 0..later { @boats[earlier].id != @boats[later].id }
  }
  claim every method { all_carry_on(@boats, old @boats) }

pub fn Fleet.new(story: Scenario, small_memory: Size) -> Fleet {
  var boats = List<Boat>()
  for id, crew in story.crews {
    if crew.memory is some(capacity) { boats.push(Boat(BoatId(id), crew.speed, capacity)) }
  }

  contacts = Contacts(story, boats.map(boat => boat.id))
  Fleet { boats, contacts, swaps: Swaps(boats.size, small_memory) }
}

// Moves one boat to where the story has her, and makes her crew's entries for this minute.
pub fn Fleet.sail(edit self, index: Size, story: Scenario, now: Minute) {
  edit boat = @boats[index]
  crew = story.crew(boat.id)
  point = crew.track.point_at(now)
  @contacts.move(index, point)
  fix = Fix { at: now, square: point.square() }
  for entry in crew.entries_at(now) { boat.act(entry.action, fix) }
  boat.check_in(fix)
}

pub fn Fleet.find_contacts(edit self, index: Size, blackout: Blackout) {
  @contacts.find(index, blackout)
}

pub fn Fleet.neighbors(self, index: Size) -> [Size] { @contacts.radios[index].neighbors }

pub fn Fleet.stations_in_reach(self, index: Size) -> [BeachId] { @contacts.radios[index].stations }

pub fn Fleet.call_station(edit self, index: Size, station: BeachId) -> List<News> {
  @boats[index].call_station(station)
}

pub fn Fleet.pass_notices(edit self, index: Size, notices: [Notice]) {
  @swaps.pass_notices(edit @boats, index, notices)
}

// Returns the listeners who heard of a landing or an all-clear for the first time.
pub fn Fleet.swap_news(edit self, listeners: [Size]) -> List<Size> {
  @swaps.run(edit @boats, listeners, @contacts.radios)
}
