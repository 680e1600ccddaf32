// The squares that a boat could have reached since it was last heard of.
import ./chart { Chart, Coordinate, Knots, Point, Square, arcseconds_per_square }
import ./clock { Minute }

// A timed position.
pub data Fix { at: Minute, square: Square }

type Reach = Int where 0 <= it <= chart.max_knots * clock.max_days * clock.minutes_per_day

// Every square that has a point within `reach` arcseconds of some point of `center`.
pub data Area { center: Square, reach: Reach }

// The columns that are marked in one row, including both ends.
pub data Span { first: Coordinate, last: Coordinate }

// A fix that's dated after `now` limits where the boat can be just as an earlier one does.
pub fn reachable(fix: Fix, speed: Knots, now: Minute) -> Area {
  Area { center: fix.square, reach: speed * (now - fix.at).abs() }
}

// The arcseconds of open water between two rows or two columns. Neighbors have none, since a boat
// may have been at the very edge of the square that it reported.
fn gap(from: Coordinate, to: Coordinate) -> Int {
  max((from - to).abs() - 1, 0) * arcseconds_per_square
}

pub fn Area.has(self, square: Square) -> Bool {
  across = gap(@center.column, square.column)
  down = gap(@center.row, square.row)
  across * across + down * down <= @reach * @reach
}

// The part of a chart's row that's marked, or none if the area doesn't reach that row.
pub fn Area.span(self, sea: Chart, row: Coordinate) -> Span? {
  require sea.has(@center)

  claim every column: Coordinate {
    includes(result, column) == (column <= sea.columns and @has(Square { column, row }))
  }

  down = gap(@center.row, row)
  if down > @reach { return none }
  each_side = (@reach * @reach - down * down).isqrt() / arcseconds_per_square + 1
  Span {
    first: max(@center.column - each_side, 1),
    last: min(@center.column + each_side, sea.columns),
  }
}

// The span of each of a chart's rows, from north to south.
pub fn Area.spans(self, sea: Chart) -> List<Span?> {
  require sea.has(@center)

  claim result.size == sea.rows
  claim every square: Square {
    if square.row <= sea.rows {
      includes(result[square.row - 1], square.column) == (sea.has(square) and @has(square))
    }
  }

  List.filled_by(sea.rows, index => @span(sea, index + 1))
}

pub fn Area.fills(self, sea: Chart) -> Bool {
  @spans(sea).all(span => span == Span { first: 1, last: sea.columns })
}

// Whether the boat could have left the chart by sea, which is by any edge but the northern one.
pub fn Area.runs_off(self, sea: Chart) -> Bool {
  to_edge = min(min(@center.column - 1, sea.columns - @center.column), sea.rows - @center.row)
  to_edge * arcseconds_per_square <= @reach
}

pub spec fn includes(span: Span?, column: Int) -> Bool {
  span is some(marked) and marked.first <= column <= marked.last
}

// However a boat steers, it ends up no further away than its speed allows in a straight line.
pub spec fn is_within_speed(from: Point, to: Point, speed: Int, minutes: Int) -> Bool {
  east = to.east - from.east
  south = to.south - from.south
  east * east + south * south <= (speed * minutes) * (speed * minutes)
}

pub proof fn true_square_is_marked(
  sea: Chart,
  fix: Fix,
  speed: Knots,
  now: Minute,
  was_at: Point,
  is_at: Point,
) {
  require fix.square == was_at.square(), is_within_speed(was_at, is_at, speed, now - fix.at)
  require sea.has(was_at.square()), sea.has(is_at.square())

  claim reachable(fix, speed, now).has(is_at.square())
  claim includes(reachable(fix, speed, now).span(sea, is_at.square().row), is_at.square().column)

  gap_is_no_wider(was_at.east, is_at.east)
  gap_is_no_wider(was_at.south, is_at.south)
}

pub proof fn more_time_goes_further(from: Point, to: Point, speed: Knots, minutes: Int, more: Int) {
  require is_within_speed(from, to, speed, minutes), 0 <= minutes <= more

  claim is_within_speed(from, to, speed, more)
}

pub proof fn more_speed_goes_further(
  from: Point,
  to: Point,
  speed: Knots,
  more: Knots,
  minutes: Int,
) {
  require is_within_speed(from, to, speed, minutes), speed <= more

  claim is_within_speed(from, to, more, minutes)
}

proof fn gap_is_no_wider(from: chart.Arcseconds, to: chart.Arcseconds) {
  spec water = gap(from / arcseconds_per_square + 1, to / arcseconds_per_square + 1)
  claim water * water <= (to - from) * (to - from)

  prove 0 <= water <= (to - from).abs()
}
