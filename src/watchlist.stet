// The trips that may need a search, and the minute from which each is on the overdue list. A runner
// who is home looks at it every minute, so it answers for a boat without reading all of her trips.
import sorted { SortedMap }
import ./report { BoatId, Trip }

// One boat's trips, as the minute and the trip's number.
type Queue = SortedMap<(Int, Int), ()>

pub type Watchlist { pub readonly listed_from: Map<Trip, Int>, queues: Map<BoatId, Queue> }
  claim every _, queue in @queues { queue.is_valid() }
  claim every trip, from in @listed_from {
    @queues.get(trip.boat) is some(queue) and queue.has((from, trip.number))
  }
  claim every boat, queue in @queues {
    every entry in queue.entries() {
      @listed_from.get(Trip { boat, number: entry.key.1 }) == entry.key.0
    }
  }

pub fn Watchlist.new() -> Watchlist {
  claim result.listed_from.is_empty()

  Watchlist { listed_from: Map(), queues: Map() }
}

// With none, the trip is no longer watched.
pub fn Watchlist.set(edit self, trip: Trip, from: Int?) {
  claim every other: Trip {
    @listed_from.get(other) == if other == trip { from } else { (old @listed_from).get(other) }
  }

  // A check-in seldom changes anything.
  if @listed_from.get(trip) == from { return }

  edit queue = @queues.get_or_insert(trip.boat, SortedMap.new())
  if @listed_from.swap_remove(trip) is some(earlier) { _ = queue.remove((earlier, trip.number)) }
  if from is some(minute) {
    @listed_from[trip] = minute
    _ = queue.put((minute, trip.number), ())
  }
}

// One of the boat's trips that's on the list, if any is.
pub fn Watchlist.listed_trip(self, boat: BoatId, now: Int) -> Trip? {
  claim if result is some(trip) {
    trip.boat == boat and @listed_from.get(trip) is some(from) and from <= now
  } else {
    every trip, from in @listed_from { trip.boat != boat or from > now }
  }

  (from, number) = (try (try @queues.get(boat)).first()).key
  if from <= now { Trip { boat, number } } else { none }
}
