import ./clearance { Point }

// The corners are (along, across) in metres, and every strip is a metre wide.
fn sides_of(corners: [(Int, Int)]) -> List<Side> {
  points = corners.map(((along, across)) => Point { along: along * 1000, across: across * 1000 })
  List.filled_by(points.size, at => Side {
    from: points[at],
    to: points[(at + 1) % points.size],
    strip: 1000,
  })
}

const usual = Grid { row_spacing: 2000, vine_spacing: 1000, turning_room: 5000 }

test "a rectangle is planted right up to its margins and its turning room" {
  rows = plant(sides_of([(0, 0), (30, 0), (30, 6), (0, 6)]), [], 1000, usual)
  expect rows.map(row => row.across) == [1000, 3000, 5000]
  ground = Ground { start: 5000, end: 25_000 }
  expect rows.all(
    row => row.stretches == [Stretch { first: 5000, last: 25_000, vines: 21, ground }]
  )
}

test "a notch cuts a row in two, with room to turn on both sides of it" {
  notched = sides_of([(0, 0), (60, 0), (60, 10), (40, 10), (40, 4), (20, 4), (20, 10), (0, 10)])
  rows = plant(notched, [], 1000, usual)
  expect rows.map(row => row.vines()) == [51, 51, 22, 22, 22]
  expect rows[2].stretches.map(stretch => (stretch.first, stretch.last))
    == [(5000, 15_000), (45_000, 55_000)]
}

test "a row through two corners is planted only between them" {
  diamond = sides_of([(0, 21), (21, 0), (42, 21), (21, 42)])
  ground = Ground { start: 5000, end: 37_000 }
  expect plant_row(diamond, [], 21_000, usual).stretches
    == [Stretch { first: 5000, last: 37_000, vines: 33, ground }]
}

test "vines keep their spacing where a corner's margin just nicks a row" {
  spiked = sides_of([(0, 0), (40, 0), (40, 10), (21, 10), (20, 4), (19, 10), (0, 10)])

  // The margin covers the row from 19.858 m to 20.142 m.
  row = plant_row(spiked, [], 3010, Grid { ..usual, turning_room: 4500 })
  expect row.stretches.map(stretch => (stretch.first, stretch.last))
    == [(4500, 19_500), (20_500, 35_500)]
}

test "a plot that's all turning room has no rows" {
  expect plant(sides_of([(0, 0), (9, 0), (9, 20), (0, 20)]), [], 1000, usual).is_empty()
  expect plant([], [], 1000, usual).is_empty()
}

const field = [(0, 0), (100, 0), (100, 20), (0, 20)]

fn passed(corners: [(Int, Int)]) -> Footprint {
  Footprint { sides: sides_of(corners), turning_room: 0 }
}

fn turned_at(corners: [(Int, Int)]) -> Footprint {
  Footprint { sides: sides_of(corners), turning_room: 5000 }
}

// The ends of each stretch of the row down the middle of the field, which is 5 m to 95 m if whole.
fn middle_row(footprints: [Footprint]) -> List<(Int, Int)> {
  plant_row(sides_of(field), footprints, 10_000, usual).stretches
    .map(stretch => (stretch.first, stretch.last))
}

test "a row loses a point's or a line's clearance, and the turning room if the tractor turns" {
  shape: List<(Int, Int)> = each([(50, 10)], [(50, -5), (50, 25)], [(50, 10), (50, 25)])
  expect middle_row([passed(shape)]) == [(5000, 49_000), (51_000, 95_000)]
  expect middle_row([turned_at(shape)]) == [(5000, 44_000), (56_000, 95_000)]
}

test "a row that only touches the clearance is left whole" {
  shape: List<(Int, Int)> = each([(50, 9)], [(20, 11), (60, 11)], [(50, 11), (60, 15), (40, 15)])
  expect middle_row([turned_at(shape)]) == [(5000, 95_000)]
}

test "an area is bare inside, even where another overlaps it, lies in it or is the same" {
  pond = [(20, 5), (60, 5), (60, 15), (20, 15)]
  end = each(40, 60, 70)
  other = passed([(each(20, 30), 5), (20, 15), (end, 15), (end, 5)])
  expect middle_row([passed(pond), other]) == [(5000, 19_000), (max(end, 60) * 1000 + 1000, 95_000)]
}

test "no vine stands in the middle of an area that's just twice as wide as its clearance" {
  expect middle_row([passed([(49, 5), (51, 5), (51, 15), (49, 15)])])
    == [(5000, 48_000), (52_000, 95_000)]
}

test "a bay in an area is planted if it has room" {
  horseshoe = [(20, 2), (50, 2), (50, 15), (40, 15), (40, 5), (30, 5), (30, 15), (20, 15)]
  expect middle_row([passed(horseshoe)]) == [(5000, 19_000), (31_000, 39_000), (51_000, 95_000)]
  expect middle_row([turned_at(horseshoe)]) == [(5000, 14_000), (56_000, 95_000)]
}

test "an area across the boundary or around it opens no ground outside the plot" {
  expect middle_row([passed([(80, 5), (150, 5), (150, 15), (80, 15)]), passed([(200, 10)])])
    == [(5000, 79_000)]
  expect middle_row([passed([(-50, -50), (150, -50), (150, 50), (-50, 50)])]).is_empty()
}

test "a stretch's ground runs from one shadow to the next, wherever its vines start and stop" {
  grid = Grid { ..usual, vine_spacing: 4000 }
  row = plant_row(sides_of(field), [passed([(50, 10)])], 10_000, grid)
  expect row.stretches == [
    Stretch { first: 5000, last: 49_000, vines: 12, ground: Ground { start: 5000, end: 49_000 } },
    Stretch {
      first: 53_000,
      last: 93_000,
      vines: 11,
      ground: Ground { start: 51_000, end: 95_000 },
    },
  ]
}
