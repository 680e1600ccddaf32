test "a boat moves steadily between waypoints, and stays at the last" {
  var track = Track(Square { column: 9, row: 1 })
  track.add(track.end())
  track.add(Fix { at: 60, square: track.end().square })
  track.add(Fix { at: 180, square: Square { column: 1, row: 5 } })
  times: List<Minute> = [0, 60, 67, 68, 120, 180, 9000]
  expect times.map(now => "{track.point_at(now).square()}").join(" ")
    == "9,1 9,1 9,1 8,1 5,3 1,5 1,5"
}
