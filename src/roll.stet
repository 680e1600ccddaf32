// A roll of landed trips, which stations hand to boats. Distress outranks everything, so without it
// resolved notes would pass from boat to boat for good, until they filled every memory.
import ./report { BoatId, Trip }

// It takes one number for each boat, however long the season: how many of that boat's trips have
// landed, counting from its first with none left out.
pub data Roll { trips_landed: Map<BoatId, Size> = Map() }

pub fn Roll.count(self, boat: BoatId) -> Size { @trips_landed.get(boat) else 0 }

pub fn Roll.has(self, trip: Trip) -> Bool {
  claim result == (@trips_landed.get(trip.boat) is some(last) and 1 <= trip.number <= last)

  1 <= trip.number <= @count(trip.boat)
}

pub fn Roll.merge(edit self, other: Roll) {
  claim every trip: Trip { @has(trip) == ((old self).has(trip) or other.has(trip)) }

  for boat, count in other.trips_landed {
    invariant every id: BoatId {
      @count(id) == max((old self).count(id), if _rest.has(id) { 0 } else { other.count(id) })
    }

    if count > @count(boat) { @trips_landed[boat] = count }
  }
}
