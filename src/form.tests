import ./fields { Field }
import ./samples { corners }

// A pentagon whose rows follow the side that starts at this corner.
fn following(side: Size) -> Plot {
  Plot {
    name: "A",
    corners: corners([(0, 0), (100, 0), (100, 50), (50, 70), (0, 50)]),
    planting: Planting { direction: :along_side(side) },
  }
}

fn start_of_side(plot: Plot) -> Corner {
  :along_side(side) = plot.planting.direction else panic("the rows follow no side")
  plot.corners[side]
}

test "rows keep to their side when a corner is added, unless it's between that side's ends" {
  (side, at) = (each(0..5), each(0..=5))
  var plot = following(side)
  start = start_of_side(plot)
  plot.change_corners(:insert(at, Corner { east: 1, north: 1 }))
  if at == side + 1 or (side, at) == (4, 0) {
    expect plot.planting.direction == :cleared
  } else {
    expect start_of_side(plot) == start
  }
}

test "rows keep to their side when a corner is deleted, unless it's one of that side's ends" {
  (side, removed) = (each(0..5), each(0..5))
  var plot = following(side)
  start = start_of_side(plot)
  plot.change_corners(:remove(removed))
  if removed == side or removed == (side + 1) % 5 {
    expect plot.planting.direction == :cleared
  } else {
    expect start_of_side(plot) == start
  }
}

test "a new plot needs no direction, even if its first two corners are corrected" {
  [a, b, c] = corners([(0, 0), (100, 0), (100, 50)]) else panic("there are three")
  var plot = Plot { name: "A", corners: [a, b] }
  removed = each(0, 1)
  plot.change_corners(:remove(removed))
  plot.change_corners(:insert(1, [a, b][removed]))
  plot.change_corners(:insert(each(1, 2), c))
  expect plot.planting == Planting {}
}

fn direction_after_starting_again(typed: [(Int, Int)]) -> layout.Direction {
  var plot = following(0)
  for at in reverse 0..5 { plot.change_corners(:remove(at)) }
  for at, corner in corners(typed) { plot.change_corners(:insert(at, corner)) }
  plot.planting.direction
}

test "a plot that's emptied from its last corner and typed again asks only if its rows would turn" {
  expect direction_after_starting_again([(0, 0), (80, 0), (80, 50), (0, 50)]) == :along_side(0)
  expect direction_after_starting_again([(0, 0), (0, 50), (80, 50), (80, 0)]) == :along_side(1)
  expect direction_after_starting_again([(0, 0), (80, 5), (80, 50), (0, 60)]) == :cleared
}

test "rows go with their side if it's moved while the plot has no other corner" {
  var plot = following(0)
  for at in reverse 2..5 { plot.change_corners(:remove(at)) }
  plot.change_corners(:move(each(0, 1), Corner { east: 50, north: 5 }))
  plot.change_corners(:insert(2, Corner { east: 100, north: 50 }))
  expect plot.planting.direction == :along_side(0)
}

test "the direction is asked for again if the side that's remembered has no length" {
  var plot = Plot {
    name: "A",
    corners: corners([(0, 0), (100, 0), (100, 0)]),
    planting: Planting { direction: :along_side(1) },
  }

  for _ in 0..2 { plot.change_corners(:remove(0)) }
  for at, corner in corners([(100, 50), (0, 50)]) { plot.change_corners(:insert(at + 1, corner)) }
  expect plot.planting.direction == :cleared
}

test "corners at opposite ends of the coordinates' range can be retyped" {
  far = 10_000_000
  var plot = Plot { name: "A", corners: corners([(-far, -far), (far, far), (far, -far)]) }
  plot.change_corners(:remove(2))
  plot.change_corners(:insert(1, corners([(-far, far)])[0]))
  expect plot.planting.direction == :along_side(2)
}

// On so small a grid, corners are often typed again, or fall in a line.
type Post = Int where 0 <= it <= 2
type Edit = add(at: u8, east: Post, north: Post) | delete(at: u8) | accept_direction
type Edits = List<Edit> where it.size <= 12

// In hundredths of a degree, whichever end of the rows it's taken from.
fn line_of_rows(plot: Plot) -> Int? {
  laid_out = layout.lay_out(plot.corners, plot.obstacles, plot.planting) catch _ { return none }
  laid_out.axes.bearing().units % 18_000
}

// Opens the row direction, and presses Enter on what it shows.
fn accept_direction(edit plot: Plot) {
  var entered = Form { plots: [plot] }
  Field.direction.set(edit entered, 0, Field.direction.get(entered, 0)) catch _ {}
  plot = copy entered.plots[0]
}

test "however corners come and go, any rows run as they did at first" (side: Post, edits: Edits) {
  var plot = Plot {
    name: "A",
    corners: corners([(0, 0), (20, 0), (20, 10)]),
    planting: Planting { direction: :along_side(side) },
  }

  first = line_of_rows(plot)
  for step in edits {
    count = plot.corners.size
    match step {
      :add(at, east, north) =>
        plot.change_corners(:insert(Int(at) % (count + 1), corners([(east * 10, north * 10)])[0]))
      :delete(at) => if count > 0 { plot.change_corners(:remove(Int(at) % count)) }
      :accept_direction => accept_direction(edit plot)
    }

    if line_of_rows(plot) is some(line) { expect line == first }
  }
}
