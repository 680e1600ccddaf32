test "a small chart is drawn square by square" {
  marked = Area { center: Square { column: 4, row: 2 }, reach: 10 }
  beaches = [
    Beach { name: "Kalpa", square: Square { column: 1, row: 1 }, has_station: true },
    Beach { name: "Spit", square: Square { column: 5, row: 1 }, has_station: false },
  ]
  expect draw(marked, Chart { columns: 7, rows: 4 }, beaches).lines() == [
    "      1         6",
    "    1 .S. # # #B. .",
    "    2 . . # #X# . .",
    "    3 . . # # # . .",
    "    4 . . . . . . .",
    "      # could be here   X last news   S station   B beach",
  ]
}

test "a square of the area is drawn as marked, at any scale" (
  marked: Area,
  square: Square,
  corner: Square,
) {
  sea = Chart {
    columns: max(corner.column, max(square.column, marked.center.column)),
    rows: max(corner.row, max(square.row, marked.center.row)),
  }

  scale = (max(sea.columns, sea.rows) + 39) / 40
  drawn = draw(marked, sea, [])
  mark = drawn.lines()[1 + (square.row - 1) / scale][6 + (square.column - 1) / scale * 2]
  if marked.has(square) { expect mark == '#' } else if scale == 1 { expect mark == '.' }
}

test "on a large chart, a mark is set only if it covers some of the area" {
  marked = Area { center: Square { column: 4, row: 2 }, reach: 10 }
  rows = draw(marked, Chart { columns: 41, rows: 6 }, []).lines()[1..4].map(line => "{line}")
  expect rows.map(row => "{row[..13]}") == ["    1 . #X# .", "    3 . # # .", "    5 . . . ."]
  expect rows.sum(row => row.count("#")) == 4
}
