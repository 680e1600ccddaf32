// Where a boat really goes. Only the simulation knows this, and no station does.
import ./area { Fix }
import ./chart { Arcseconds, Coordinate, Point, Square, arcseconds_per_square }
import ./clock { Minute }

// The boat sails in a straight line from the middle of each waypoint's square to the next, and
// stays at the last.
pub type Track { waypoints: List<Fix> } where not waypoints.is_empty()

pub fn Track.new(start: Square) -> Track { Track { waypoints: [Fix { at: 0, square: start }] } }

pub fn Track.end(self) -> Fix { @waypoints[@waypoints.size - 1] }

pub fn Track.add(edit self, waypoint: Fix) {
  require waypoint.at > @end().at or waypoint == @end()

  @waypoints.push(waypoint)
}

pub fn Track.point_at(self, now: Minute) -> Point {
  passed = @waypoints.partition_point(waypoint => waypoint.at <= now)
  from = @waypoints[passed - 1]
  to = @waypoints.get(passed) else return middle(from.square)
  (start, end) = (middle(from.square), middle(to.square))
  (elapsed, duration) = (now - from.at, to.at - from.at)
  Point {
    east: start.east + ((end.east - start.east) * elapsed).floor_div(duration),
    south: start.south + ((end.south - start.south) * elapsed).floor_div(duration),
  }
}

pub fn middle(square: Square) -> Point {
  Point { east: halfway_across(square.column), south: halfway_across(square.row) }
}

fn halfway_across(line: Coordinate) -> Arcseconds {
  line * arcseconds_per_square - arcseconds_per_square / 2
}
