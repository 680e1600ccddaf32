const sea = Chart { columns: 20, rows: 20 }
const noon = Fix { at: 720, square: Square { column: 10, row: 10 } }

fn widths(area: Area) -> List<Int> {
  var found = List<Int>()
  for row in 1..=sea.rows {
    if area.span(sea, row) is some(span) { found.push(span.last - span.first + 1) }
  }

  found
}

test "a boat that has just reported may already be in a neighboring square" {
  expect widths(reachable(noon, 4, 721)) == [3, 3, 3]
}

test "an hour at three knots marks a rounded area" {
  expect widths(reachable(noon, 3, 780)) == [3, 7, 7, 9, 9, 9, 7, 7, 3]
}

test "a fix from the future still marks an area" {
  expect reachable(noon, 3, 660) == reachable(noon, 3, 780)
}

test "the longest silence at the top speed marks the whole chart" {
  area = reachable(Fix { ..noon, at: 0 }, 200, 14_399_999)
  expect widths(area) == List.filled(20, 20)
}

test "an area runs off the chart once it could have a square beyond the edge" {
  expect not reachable(noon, 9, 779).runs_off(sea)
  expect reachable(noon, 9, 780).runs_off(sea)
}

test "an area runs off by the west, the east or the south, but not by the coast" {
  (column, row, is_by_open_sea) =
    each((2, 10, true), (19, 10, true), (10, 19, true), (10, 1, false))
  fix = Fix { at: 0, square: Square { column, row } }
  expect not reachable(fix, 1, 59).runs_off(sea)
  expect reachable(fix, 1, 60).runs_off(sea) == is_by_open_sea
}

test "an area fills the chart only once it reaches the furthest corner" {
  expect not reachable(noon, 4, 720 + 190).fills(sea)
  expect reachable(noon, 4, 720 + 191).fills(sea)
}
