import ./clearance { Point }

// The corners are (along, across) in metres, and every strip is a metre wide.
fn sides_of(corners: [(Int, Int)]) -> List<Side> {
  points = corners.map(((along, across)) => Point { along: along * 1000, across: across * 1000 })
  List.filled_by(points.size, at => Side {
    from: points[at],
    to: points[(at + 1) % points.size],
    strip: 1000,
  })
}

const usual = Grid { row_spacing: 2000, vine_spacing: 1000, turning_room: 5000 }

test "a rectangle is planted right up to its margins and its turning room" {
  rows = plant(sides_of([(0, 0), (30, 0), (30, 6), (0, 6)]), 1000, usual)
  expect rows.map(row => row.across) == [1000, 3000, 5000]
  expect rows.all(row => row.stretches == [Stretch { first: 5000, last: 25_000, vines: 21 }])
}

test "a notch cuts a row in two, with room to turn on both sides of it" {
  notched = sides_of([(0, 0), (60, 0), (60, 10), (40, 10), (40, 4), (20, 4), (20, 10), (0, 10)])
  rows = plant(notched, 1000, usual)
  expect rows.map(row => row.vines()) == [51, 51, 22, 22, 22]
  expect rows[2].stretches.map(stretch => (stretch.first, stretch.last))
    == [(5000, 15_000), (45_000, 55_000)]
}

test "a row through two corners is planted only between them" {
  diamond = sides_of([(0, 21), (21, 0), (42, 21), (21, 42)])
  expect plant_row(diamond, 21_000, usual).stretches
    == [Stretch { first: 5000, last: 37_000, vines: 33 }]
}

test "vines keep their spacing where a corner's margin just nicks a row" {
  spiked = sides_of([(0, 0), (40, 0), (40, 10), (21, 10), (20, 4), (19, 10), (0, 10)])

  // The margin covers the row from 19.858 m to 20.142 m.
  row = plant_row(spiked, 3010, Grid { ..usual, turning_room: 4500 })
  expect row.stretches.map(stretch => (stretch.first, stretch.last))
    == [(4500, 19_500), (20_500, 35_500)]
}

test "a plot that's all turning room has no rows" {
  expect plant(sides_of([(0, 0), (9, 0), (9, 20), (0, 20)]), 1000, usual).is_empty()
  expect plant([], 1000, usual).is_empty()
}
