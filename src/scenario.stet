// An invented story to simulate: the coast, what each boat really does, and which contacts fail.
import ./boat { Action }
import ./chart { Chart, Coordinate, Knots, Square }
import ./clock { Minute }
import ./report { BeachId, BoatId, RunnerId }
import ./runner { Route }
import ./track { Track }

pub data Beach { name: Text, square: Square, has_station: Bool }
pub data Entry { at: Minute, action: Action }

// `memory` is none if the crew has opted out, and so neither sends nor carries anything.
pub data Crew {
  name: Text,
  home: BeachId,
  speed: Knots,
  memory: Size?,
  track: Track,
  entries: List<Entry> = [],
}

pub data NamedRunner { name: Text, route: Route }

pub type Node = boat(BoatId) | station(BeachId)

// From `from` until just before `until`, `node` can't reach `other`, or anyone if that's none.
pub data Outage { from: Minute, until: Minute, node: Node, other: Node? }

// How many miles a boat's radio reaches, to another boat and to a station's mast.
pub data Ranges { boats: Coordinate, shore: Coordinate }

// An id is a position in `beaches`, `crews` or `runners`.
pub data Scenario {
  sea: Chart,
  ranges: Ranges = Ranges { boats: 2, shore: 4 },
  beaches: List<Beach> = [],
  crews: List<Crew> = [],
  runners: List<NamedRunner> = [],
  outages: List<Outage> = [],
  bulletins: List<Minute> = [],
}

pub fn Scenario.beach(self, id: BeachId) -> read Beach { @beaches[Int(id)] }
pub fn Scenario.crew(self, id: BoatId) -> edit Crew { @crews[Int(id)] }
pub fn Scenario.runner(self, id: RunnerId) -> read NamedRunner { @runners[Int(id)] }

// A crew's entries are in order of time.
pub fn Crew.entries_through(self, now: Minute) -> [Entry] {
  @entries[..@entries.partition_point(entry => entry.at <= now)]
}

pub fn Crew.entries_at(self, now: Minute) -> [Entry] {
  so_far = @entries_through(now)
  so_far[so_far.partition_point(entry => entry.at < now)..]
}

pub fn Crew.next_entry(self, now: Minute) -> read Entry? {
  @entries.get(@entries_through(now).size)
}

// Where the boat is ashore after that minute's entries, or none if she's at sea.
pub fn Crew.beach_at(self, now: Minute) -> BeachId? {
  last = @entries_through(now).last() else return @home
  if last.action is :land(beach) { beach } else { none }
}
