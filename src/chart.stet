// The grid that everyone shares. A square is one nautical mile across, so a knot is one square an
// hour. Columns count from the west, and rows from the coast in the north.

// This many miles go around the Earth.
pub const max_side = 21_600
pub const max_knots = 200

// A nautical mile is 60 seconds of arc, so a knot is also one of those each minute.
pub const arcseconds_per_square = 60

pub type Coordinate = Int where 1 <= it <= max_side
pub type Knots = Int where 1 <= it <= max_knots

pub data Square { column: Coordinate, row: Coordinate }
pub data Chart { columns: Coordinate, rows: Coordinate }

pub Square is Shown {
  fn text(self) -> Text { "{@column},{@row}" }
}

pub fn Chart.has(self, square: Square) -> Bool { square.column <= @columns and square.row <= @rows }

pub type Arcseconds = Int where 0 <= it < max_side * arcseconds_per_square

// Where a boat really is, measured from the chart's northwest corner. Reports give only the square.
pub data Point { east: Arcseconds, south: Arcseconds }

pub fn Point.square(self) -> Square {
  Square { column: @east / arcseconds_per_square + 1, row: @south / arcseconds_per_square + 1 }
}
