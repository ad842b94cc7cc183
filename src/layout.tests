import math { pi, tau }
import ./samples { corners }

const rectangle = [(0, 0), (100, 0), (100, 50), (0, 50)]

fn counts(layout: Layout) -> List<Int> { layout.rows.map(row => row.vines()) }

fn first_vine(layout: Layout) -> (Metres, Metres) {
  layout.axes.position(layout.rows[0].stretches[0].first, layout.rows[0].across)
}

test "a rectangle has the count that an adviser would get by hand" {
  // 47 m between the margins takes 19 rows, and 88 m between the strips takes 89 vines.
  lengthwise = lay_out(corners(rectangle), Planting {})
  expect counts(lengthwise) == List.filled(19, 89) and lengthwise.vines() == 1691
  expect lengthwise.axes.bearing() == 270 and first_vine(lengthwise) == (94, 1.5)

  northward = lay_out(corners(rectangle), Planting { direction: :bearing(each(0, 360)) })
  expect counts(northward) == List.filled(39, 39)
  expect northward.axes.bearing() == 0 and first_vine(northward) == (1.5, 6)
}

test "turning a plot, or moving it to national coordinates, doesn't change its count" {
  turned = [(0, 0), (80, 60), (50, 100), (-30, 40)]
  moved = corners(turned.map(((east, north)) => (east + 840_000, north + 6_660_000)))
  planting = Planting { direction: :along_side(each(0, 2)) }
  expect counts(lay_out(moved, planting)) == List.filled(19, 89)
  expect counts(lay_out(moved.reversed(), planting)) == List.filled(19, 89)
}

test "a side has a turning strip from 30° up" {
  at_thirty = lay_out(corners(rectangle), Planting { direction: :bearing(each(30, 60, 150, 210)) })
  expect at_thirty.sides.map(side => side.strip) == [6000, 6000, 6000, 6000]
  below = lay_out(corners(rectangle), Planting { direction: :bearing(29.99) })
  expect below.sides.map(side => side.strip) == [6000, 1500, 6000, 1500]
}

test "a row follows the chosen side even if the plot extends behind it" {
  shape = corners([(0, 0), (200, 0), (200, 51), (100, 51), (100, 100), (0, 100)])
  layout = lay_out(shape, Planting { direction: :along_side(2) })
  expect layout.rows.any(row => row.across == 1500) and layout.rows[0].across == -46_000
}

test "a plot isn't laid out if its outline or its direction is wrong" {
  expect lay_out([], Planting {}) fails :outline(:too_few_corners)
  expect lay_out(corners(rectangle), Planting { direction: :along_side(4) }) fails :no_such_side(4)
}

// What follows is a surveyor's check of a layout. It works in metres east and north, and shares no
// geometry with the program.
type Spot = (F64, F64)

fn minus(a: Spot, b: Spot) -> Spot { (a.0 - b.0, a.1 - b.1) }
fn dot(a: Spot, b: Spot) -> F64 { a.0 * b.0 + a.1 * b.1 }
fn cross(a: Spot, b: Spot) -> F64 { a.0 * b.1 - a.1 * b.0 }
fn length(a: Spot) -> F64 { dot(a, a).sqrt() }

fn distance_to_segment(spot: Spot, a: Spot, b: Spot) -> F64 {
  line = minus(b, a)
  if length(line) == 0.0 { return length(minus(spot, a)) }
  share = (dot(minus(spot, a), line) / dot(line, line)).clamp(0.0, 1.0)
  length(minus(minus(spot, a), (line.0 * share, line.1 * share)))
}

// Whether a vine may stand here, with every clearance made longer by `slack`.
fn may_plant(spot: Spot, shape: [Corner], planting: Planting, heading: Spot, slack: F64) -> Bool {
  posts = shape.map(corner => (F64(corner.east), F64(corner.north)))
  room = max(F64(planting.turning_room) + slack, 0.0)
  ahead = (spot.0 + heading.0 * room, spot.1 + heading.1 * room)
  behind = (spot.0 - heading.0 * room, spot.1 - heading.1 * room)
  var winding = 0.0
  for at, a in posts {
    b = posts[(at + 1) % posts.size]
    (to_a, to_b, side) = (minus(a, spot), minus(b, spot), minus(b, a))
    winding += cross(to_a, to_b).atan2(dot(to_a, to_b))

    gap = distance_to_segment(spot, a, b)
    if gap < F64(planting.side_margin) + slack { return false }
    if cross(heading, side).abs() + slack >= length(side) / 2.0 and gap < room { return false }

    // The tractor's run along the row mustn't cross the side.
    if straddles(cross(heading, to_a), cross(heading, to_b), slack)
        and straddles(
          cross(side, minus(ahead, a)) / length(side),
          cross(side, minus(behind, a)) / length(side),
          slack,
        ) {
      return false
    }
  }

  winding.abs() > pi
}

fn straddles(a: F64, b: F64, slack: F64) -> Bool { min(a, b) < slack and max(a, b) > -slack }

fn spot_at(layout: Layout, along: Int, across: Int) -> Spot {
  (east, north) = layout.axes.position(along, across)
  (F64(east), F64(north))
}

// A jagged plot, with corners from 5 m to 56 m from its middle.
fn star(radii: [u8]) -> List<Corner> {
  List.filled_by(radii.size, at => {
    angle = tau * F64(at) / F64(radii.size)
    centimetres = 500.0 + 20.0 * F64(radii[at] *% 101)
    Corner {
      east: Metres.units(nearest(centimetres * angle.cos())),
      north: Metres.units(nearest(centimetres * angle.sin())),
    }
  })
}

test "a surveyor finds every vine in a good spot, and no good ground left bare" (
  radii: [u8; 9],
  bearing: Bearing,
  lengths: [u8; 4],
) {
  shape = star(radii)
  planting = Planting {
    direction: :bearing(bearing),
    row_spacing: Metres.units(200 + Int(lengths[0])),
    vine_spacing: Metres.units(80 + Int(lengths[1])),
    turning_room: Metres.units(3 * Int(lengths[2])),
    side_margin: Metres.units(1 + Int(lengths[3])),
  }

  heading = (F64(bearing).to_radians().sin(), F64(bearing).to_radians().cos())
  layout = lay_out(shape, planting)
  (step, row_step) = (planting.vine_spacing.units * 10, planting.row_spacing.units * 10)

  // Positions are given to the centimetre, so that's the slack.
  for row in layout.rows {
    for stretch in row.stretches {
      for vine in 0..stretch.vines {
        spot = spot_at(layout, stretch.first + vine * step, row.across)
        expect may_plant(spot, shape, planting, heading, -0.01)
      }
    }
  }

  for across in first_row(layout.sides.map(side => side.from), planting)..120_000 by row_step {
    stretches = layout.rows.filter(row => row.across == across).flat_map(row => row.stretches)
    for along in -120_000..120_000 by 1500 {
      if not stretches.any(stretch => stretch.first - step < along < stretch.last + step) {
        expect not may_plant(spot_at(layout, along, across), shape, planting, heading, 0.02)
      }
    }
  }
}
