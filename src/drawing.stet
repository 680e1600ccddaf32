// Draws a marked area on the chart, as text.
import ./area { Area }
import ./chart { Chart, Coordinate, Square }
import ./scenario { Beach }

// A chart with more squares than this on a side is drawn with several to a cell.
const max_cells = 40

// A cell's place in the drawing, counted from 0.
data Cell { column: Size, row: Size }

fn cell_of(square: Square, scale: Coordinate) -> Cell {
  Cell { column: (square.column - 1) / scale, row: (square.row - 1) / scale }
}

// A cell is marked if any of its squares is, so it's enough to try the one nearest the center.
fn is_marked(marked: Area, cell: Cell, scale: Coordinate) -> Bool {
  marked.has(Square {
    column: marked.center.column.clamp(cell.column * scale + 1, (cell.column + 1) * scale),
    row: marked.center.row.clamp(cell.row * scale + 1, (cell.row + 1) * scale),
  })
}

// A cell is two characters, so that a landmark never hides whether its square is marked.
pub fn draw(marked: Area, sea: Chart, beaches: [Beach]) -> Text {
  scale: Coordinate = max(sea.columns, sea.rows).ceil_div(max_cells)
  columns = sea.columns.ceil_div(scale)
  symbols = landmarks(marked, beaches, scale)
  var text = ruler(columns, scale)
  for row in 0..sea.rows.ceil_div(scale) {
    var line = "{row * scale + 1}".pad_start(5) + " "
    for column in 0..columns {
      cell = Cell { column, row }
      line.push(if is_marked(marked, cell, scale) { '#' } else { '.' })
      line.push_char(symbols.get(cell) else ' ')
    }

    text += "{line.trim_end()}\n"
  }

  text + legend(scale)
}

// Where several share a cell, the last position hides a station, and a station hides a beach.
fn landmarks(marked: Area, beaches: [Beach], scale: Coordinate) -> Map<Cell, Char> {
  var symbols = Map<Cell, Char>()
  for beach in beaches.sorted_by(beach => beach.has_station) {
    symbols[cell_of(beach.square, scale)] = if beach.has_station { 'S' } else { 'B' }
  }

  symbols[cell_of(marked.center, scale)] = 'X'
  symbols
}

const margin = "      "

fn ruler(columns: Int, scale: Int) -> Text {
  var line: Text = margin
  for column in 0..columns by 5 { line += "{column * scale + 1}".pad_end(10) }
  "{line.trim_end()}\n"
}

fn legend(scale: Int) -> Text {
  var text = "{margin}# could be here   X last news   S station   B beach\n"
  if scale > 1 {
    text += "{margin}Each mark stands for {scale} by {scale} squares.\n"
  }

  text
}
