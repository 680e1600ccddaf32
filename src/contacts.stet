// Who can hear whom by radio. A boat is given by her position in the fleet.
import ./blackout { Blackout }
import ./chart { Coordinate, Point }
import ./report { BeachId, BoatId }
import ./scenario { Ranges, Scenario }
import ./track

pub type Contacts { pub readonly radios: List<Radio>, masts: List<Mast>, ranges: Ranges }

// Where one boat is, and the boats and stations that she could reach when they were last found.
pub data Radio {
  boat: BoatId,
  point: Point,
  neighbors: List<Size> = [],
  stations: List<BeachId> = [],
}

type Mast { station: BeachId, point: Point }

pub fn Contacts.new(story: Scenario, boats: [BoatId]) -> Contacts {
  var masts = List<Mast>()
  for id, beach in story.beaches {
    if not beach.has_station { continue }
    masts.push(Mast { station: BeachId(id), point: track.middle(beach.square) })
  }

  radios = boats.map(boat => Radio { boat, point: story.crew(boat).track.point_at(0) })
  Contacts { radios, masts, ranges: story.ranges }
}

pub fn Contacts.move(edit self, index: Size, point: Point) { @radios[index].point = point }

// Finds one boat's neighbors and stations. All the boats have to have moved first.
pub fn Contacts.find(edit self, index: Size, blackout: Blackout) {
  (boat, point) = (@radios[index].boat, @radios[index].point)
  var neighbors = replace(edit @radios[index].neighbors, [])
  neighbors.clear()
  for other, radio in @radios {
    is_near = other != index and are_within(@ranges.boats, point, radio.point)
    if is_near and not blackout.separates(:boat(boat), :boat(radio.boat)) { neighbors.push(other) }
  }

  edit own = @radios[index]
  own.neighbors = neighbors
  own.stations.clear()
  for mast in @masts {
    is_near = are_within(@ranges.shore, point, mast.point)
    if is_near and not blackout.separates(:boat(boat), :station(mast.station)) {
      own.stations.push(mast.station)
    }
  }
}

fn are_within(miles: Coordinate, a: Point, b: Point) -> Bool {
  (east, south) = (a.east - b.east, a.south - b.south)
  range = miles * chart.arcseconds_per_square
  east * east + south * south <= range * range
}
