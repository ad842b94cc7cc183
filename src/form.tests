import ./samples { corners }

// A pentagon whose rows follow the side that starts at this corner.
fn following(side: Size) -> Plot {
  Plot {
    name: "A",
    corners: corners([(0, 0), (100, 0), (100, 50), (50, 70), (0, 50)]),
    planting: Planting { direction: :along_side(side) },
  }
}

fn start_of_side(plot: Plot) -> Corner {
  :along_side(side) = plot.planting.direction else panic("the rows follow no side")
  plot.corners[side]
}

test "rows keep to their side when a corner is added" {
  var plot = following(each(0..5))
  start = start_of_side(plot)
  plot.insert_corner(each(0..=5), Corner { east: 1, north: 1 })
  expect start_of_side(plot) == start
}

test "when a corner is deleted, rows keep to their side or to the one that replaces it" {
  (side, removed) = (each(0..5), each(0..5))
  var plot = following(side)
  start = plot.corners[if removed == side { (side + 4) % 5 } else { side }]
  plot.remove_corner(removed)
  expect start_of_side(plot) == start
}

// On so small a grid, corners are often typed again, or fall in a line.
type Post = Int where 0 <= it <= 2
type Edit = add(at: u8, east: Post, north: Post) | delete(at: u8)
type Edits = List<Edit> where it.size <= 12

// In hundredths of a degree, whichever end of the rows it's taken from.
fn line_of_rows(plot: Plot) -> Int? {
  laid_out = layout.lay_out(plot.corners, plot.planting) catch _ { return none }
  laid_out.axes.bearing().units % 18_000
}

test "however corners come and go, any rows run as they did at first" (side: Post, edits: Edits) {
  var plot = Plot {
    name: "A",
    corners: corners([(0, 0), (20, 0), (20, 10)]),
    planting: Planting { direction: :along_side(side) },
  }

  first = line_of_rows(plot)
  for step in edits {
    count = plot.corners.size
    match step {
      :add(at, east, north) =>
        plot.insert_corner(Int(at) % (count + 1), corners([(east * 10, north * 10)])[0])
      :delete(at) => if count > 0 { plot.remove_corner(Int(at) % count) }
    }

    if line_of_rows(plot) is some(line) { expect line == first }
  }
}
