import ./samples { corners }

// A pentagon whose rows follow the side that starts at this corner.
fn following(side: Size) -> Plot {
  Plot {
    name: "A",
    corners: corners([(0, 0), (100, 0), (100, 50), (50, 70), (0, 50)]),
    planting: Planting { direction: :along_side(side) },
  }
}

fn start_of_side(plot: Plot) -> Corner {
  :along_side(side) = plot.planting.direction else panic("the rows follow no side")
  plot.corners[side]
}

test "rows keep to their side when a corner is added" {
  var plot = following(each(0..5))
  start = start_of_side(plot)
  plot.insert_corner(each(0..=5), Corner { east: 1, north: 1 })
  expect start_of_side(plot) == start
}

test "when a corner is deleted, rows keep to their side or to the one that replaces it" {
  (side, removed) = (each(0..5), each(0..5))
  var plot = following(side)
  start = plot.corners[if removed == side { (side + 4) % 5 } else { side }]
  plot.remove_corner(removed)
  expect start_of_side(plot) == start
}
