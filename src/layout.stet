// Turns a plot to face along its rows, gives each side its strip, and plants it around its
// obstacles.
import json { Json }
import ./centring
import ./clearance { Point, Side }
import ./obstacles { Obstacle }
import ./outline { Corner, Flaw }
import ./rows { Costs, Footprint, Grid, Row }
import ./units { Bearing, Margin, Metres, Spacing, TurningRoom }

pub type Direction =
  // A side has the index of the corner where it starts.
  | along_side(Size)
  | bearing(Bearing)
  // The side that the rows followed is gone, so the adviser has to give another direction.
  | cleared
  // Deletions have left too few corners to have sides. The rows ran between these two.
  | remembered(from: Corner, to: Corner)

// Forms have been saved with this spelling.
Direction is Json { remembered as "paused" }

// Where a stretch's vines stand on its ground, if that has some length left over.
pub table Placement | title: Str {
  from_start        | "from start"
  centred           | "centred"
}

pub data Planting {
  direction: Direction = :along_side(0),
  row_spacing: Spacing = 2.5,
  vine_spacing: Spacing = 1,
  turning_room: TurningRoom = 6,
  side_margin: Margin = 1.5,
  placement: Placement = :from_start,
}

// Where the rows are measured from, and the unit vector that they run along. `across` is to the
// right of that. A vector of any other length would stretch the plot, and its clearances with it.
pub type Axes { origin: Corner, east: F64, north: F64 }
  where east.abs() <= 1.001
    and north.abs() <= 1.001
    and (east * east + north * north - 1.0).abs() <= 1e-13

pub type Layout {
  pub readonly axes: Axes,
  pub readonly sides: List<Side>,
  pub readonly footprints: List<Footprint>,
  pub readonly rows: List<Row>,
  pub readonly costs: Costs,
}

pub type Problem =
  | outline(Flaw)
  | no_such_side(Size)
  | no_direction(also: Flaw?)
  | unfinished_obstacle(name: Text, flaw: obstacles.Flaw)

pub fn Problem.message(self) -> Text {
  match self {
    :outline(flaw) => flaw.message()
    :no_such_side(side) => "The rows follow side {side + 1}, which the plot doesn't have."
    :no_direction(also) => {
      request = "The row direction was cleared. Enter it on page 3."
      if also is some(flaw) { "{request} {flaw.message()}" } else { request }
    }
    :unfinished_obstacle(name, flaw) => "Obstacle {name}: {flaw.message()}"
  }
}

// The side meets the rows at 30° or more, since it rises by at least half its length.
spec fn ends_rows(side: Side) -> Bool {
  run = side.to.along - side.from.along
  rise = side.to.across - side.from.across
  4 * rise * rise >= run * run + rise * rise
}

// Walking this far along the rows and across them ends within `slack` millimetres of `place`, both
// east and north.
spec fn Axes.leads_to(self, along: Int, across: Int, place: (Metres, Metres), slack: F64) -> Bool {
  east = F64(place.0.units - @origin.east.units) * 10.0
  north = F64(place.1.units - @origin.north.units) * 10.0
  (F64(along) * @east + F64(across) * @north - east).abs() <= slack
    and (F64(along) * @north - F64(across) * @east - north).abs() <= slack
}

// Rounding may move a point half a millimetre along the rows, and as much across them.
spec fn Axes.is_at_corner(self, point: Point, corner: Corner) -> Bool {
  opaque
  @leads_to(point.along, point.across, (corner.east, corner.north), 1.1)
}

// The sides join the obstacle's own corners, and each has its clearance. If the tractor turns
// there, it has the plot's full turning room.
spec fn Axes.is_footprint_of(
  self,
  footprint: Footprint,
  obstacle: Obstacle,
  planting: Planting,
) -> Bool {
  opaque
  footprint.sides.size == obstacle.corners.size
    and not obstacle.corners.is_empty()
    and rows.is_ring(footprint.sides)
    and (if obstacle.tractor is :turns {
      footprint.turning_room == planting.turning_room.units * 10
    })
    and every at, side in footprint.sides {
      @is_at_corner(side.from, obstacle.corners[at]) and side.strip == obstacle.clearance.units * 10
    }
}

spec fn is_placed(planted: [Row], planting: Planting) -> Bool {
  spacing = planting.vine_spacing.units * 10
  every row in planted {
    match planting.placement {
      :from_start => rows.is_from_start(row.stretches, spacing)
      :centred => centring.is_centred(row.stretches, spacing)
    }
  }
}

// The sides join the plot's own corners. Each has the margin, and the turning room if rows end
// there. The vines are inside those sides, and clear of them and of every obstacle, at the
// planting's spacings. A plot with no direction has no layout.
pub spec fn follows(
  layout: Layout,
  corners: [Corner],
  avoided: [Obstacle],
  planting: Planting,
) -> Bool {
  sides = layout.sides
  grid = Grid {
    row_spacing: planting.row_spacing.units * 10,
    vine_spacing: planting.vine_spacing.units * 10,
    turning_room: planting.turning_room.units * 10,
  }

  planting.direction is :along_side(_) | :bearing(_)
    and rows.is_sound(layout.rows, sides, layout.footprints, grid)
    and is_placed(layout.rows, planting)
    and layout.footprints.size == avoided.size
    and (every at, footprint in layout.footprints {
      layout.axes.is_footprint_of(footprint, avoided[at], planting)
    })
    and sides.size == corners.size
    and every at, side in sides {
      layout.axes.is_at_corner(side.from, corners[at])
        and side.to == sides[(at + 1) % sides.size].from
        and side.strip >= planting.side_margin.units * 10
        and if ends_rows(side) { side.strip >= grid.turning_room }
    }
}

pub fn lay_out(corners: [Corner], avoided: [Obstacle], planting: Planting) -> Layout {
  claim if succeeds { follows(result, corners, avoided, planting) }

  if outline.find_flaw(corners) is some(flaw) {
    // The change that clears a direction may spoil the outline too, and mustn't be hidden by that.
    fail if planting.direction is :cleared {
      Problem.no_direction(flaw)
    } else {
      Problem.outline(flaw)
    }
  }

  axes = axes_for(corners, planting.direction)
  footprints = axes.footprints(avoided, corners, planting)
  points = corners.map(corner => axes.point(corner))
  sides = List.filled_by(
    points.size,
    at => side_between(points[at], points[(at + 1) % points.size], planting),
  )
  grid = Grid {
    row_spacing: millimetres(planting.row_spacing),
    vine_spacing: millimetres(planting.vine_spacing),
    turning_room: millimetres(planting.turning_room),
  }

  first = first_row(points, planting)
  planted = rows.plant(sides, footprints, first, grid)
  Layout {
    axes,
    sides,
    footprints,
    rows: match planting.placement {
      :from_start => planted
      :centred => centring.centre(planted, grid.vine_spacing)
    },
    costs: rows.costs(sides, footprints, first, grid),
  }
}

// Centring changes no count and no cost, and neither moves a row sideways nor renumbers it.
pub proof fn centring_only_slides(corners: [Corner], avoided: [Obstacle], planting: Planting) {
  spec from_start = Planting { ..planting, placement: :from_start }
  spec slid = Planting { ..planting, placement: :centred }
  claim if lay_out(corners, avoided, from_start) returns before {
    if lay_out(corners, avoided, slid) returns after {
      centring.only_slides(before.rows, after.rows)
        and rows.vines_in(after.rows) == rows.vines_in(before.rows)
        and after.costs == before.costs
        and identical(after.axes, before.axes)
    }
  }

  if lay_out(corners, avoided, from_start) returns before {
    if lay_out(corners, avoided, slid) returns after {
      centring.sliding_keeps_count(before.rows, after.rows)
    }
  }
}

pub fn Layout.vines(self) -> Size {
  claim result == rows.vines_in(@rows)

  @rows.sum(row => row.vines())
}

pub fn Layout.turns_at(self, side: Size) -> Bool {
  has_turning_strip(@sides[side].from, @sides[side].to)
}

fn millimetres(length: Metres) -> Int { length.units * 10 }

// Rounding a side's ends to the millimetre could tip one at exactly 30° either way, so it's given
// the benefit of this many.
const rounding_allowance = 2

fn has_turning_strip(from: Point, to: Point) -> Bool {
  run = to.along - from.along
  rise = (to.across - from.across).abs() + rounding_allowance
  3 * rise * rise >= run * run
}

fn side_between(from: Point, to: Point, planting: Planting) -> Side {
  strip = if has_turning_strip(from, to) {
    max(planting.turning_room, planting.side_margin)
  } else {
    planting.side_margin
  }

  Side { from, to, strip: millimetres(strip) }
}

fn Axes.footprints(
  self,
  avoided: [Obstacle],
  corners: [Corner],
  planting: Planting,
) -> List<Footprint> {
  claim if succeeds {
    result.size == avoided.size and every at, footprint in result {
      rows.is_ring(footprint.sides) and @is_footprint_of(footprint, avoided[at], planting)
    }
  }

  var footprints = List<Footprint>()
  for obstacle in avoided {
    if obstacle.find_flaw(corners) is some(flaw) {
      fail Problem.unfinished_obstacle(obstacle.name, flaw)
    }

    footprints.push(@footprint(obstacle, planting))
  }

  footprints
}

fn Axes.footprint(self, obstacle: Obstacle, planting: Planting) -> Footprint {
  claim if not obstacle.corners.is_empty() { @is_footprint_of(result, obstacle, planting) }

  points = obstacle.corners.map(corner => @point(corner))
  strip = millimetres(obstacle.clearance)
  Footprint {
    sides: List.filled_by(points.size, at => Side {
      from: points[at],
      to: points[(at + 1) % points.size],
      strip,
    }),
    turning_room: match obstacle.tractor {
      :turns => millimetres(planting.turning_room)
      :passes => 0
    },
  }
}

// One row runs a margin away from the side that the rows follow, or else from the leftmost corner.
fn first_row(points: [Point], planting: Planting) -> Int {
  leftmost = points.map(point => point.across).min() else panic("a sound outline has corners")
  edge = if planting.direction is :along_side(_) { 0 } else { leftmost }
  leftmost
    + (edge + millimetres(planting.side_margin) - leftmost) % millimetres(planting.row_spacing)
}

fn axes_for(corners: [Corner], direction: Direction) -> Axes {
  match direction {
    :bearing(degrees) => {
      angle = F64(degrees).to_radians()
      Axes { origin: corners[0], east: angle.sin(), north: angle.cos() }
    }
    :along_side(side) => {
      if side >= corners.size { fail Problem.no_such_side(side) }
      (a, b) = (corners[side], corners[(side + 1) % corners.size])

      // Keep the plot on the right, so that rows are numbered away from this side.
      if outline.is_clockwise(corners) { axes_toward(a, b) } else { axes_toward(b, a) }
    }
    :cleared | :remembered(_, _) => fail Problem.no_direction(none)
  }
}

fn axes_toward(origin: Corner, target: Corner) -> Axes {
  length = outline.distance(origin, target)
  Axes {
    origin,
    east: F64(target.east - origin.east) / length,
    north: F64(target.north - origin.north) / length,
  }
}

fn Axes.point(self, corner: Corner) -> Point {
  claim @is_at_corner(result, corner)

  east = F64((corner.east - @origin.east).units) * 10.0
  north = F64((corner.north - @origin.north).units) * 10.0
  along = nearest(east * @east + north * @north)
  across = nearest(east * @north - north * @east)
  proof turning_back_undoes_turning(@east, @north, east, north, F64(along), F64(across))
  Point { along, across }
}

// Returns (east, north), in the coordinates that the corners were given in.
pub fn Axes.position(self, along: Int, across: Int) -> (Metres, Metres) {
  // No two coordinates are this far apart.
  require along.abs() <= 100_000_000_000, across.abs() <= 100_000_000_000
  claim @leads_to(along, across, result, 5.01)

  east = F64(along) * @east + F64(across) * @north
  north = F64(along) * @north - F64(across) * @east
  (
    @origin.east + Metres.units(nearest(east / 10.0)),
    @origin.north + Metres.units(nearest(north / 10.0)),
  )
}

pub fn Axes.bearing(self) -> Bearing {
  units.Degrees.units(nearest(@east.atan2(@north).to_degrees() * 100.0).floor_mod(36_000))
}

fn nearest(number: F64) -> Int {
  claim F64(result) == number.round()

  number.round().to_int() else panic("a plot's measurements are finite")
}

// (x, y) was turned to face along the unit vector (e, n), and rounded. Turning it back gives (x, y)
// again, but for the two roundings.
proof fn turning_back_undoes_turning(e: F64, n: F64, x: F64, y: F64, along: F64, across: F64) {
  require e.abs() <= 1.001, n.abs() <= 1.001, (e * e + n * n - 1.0).abs() <= 1e-13
  require x.abs() <= 3e10, y.abs() <= 3e10, along.abs() <= 1e11, across.abs() <= 1e11
  require (along - (x * e + y * n)).abs() <= 0.501, (across - (x * n - y * e)).abs() <= 0.501
  claim (along * e + across * n - x).abs() <= 1.1
  claim (along * n - across * e - y).abs() <= 1.1

  (ahead, aside) = (x * e + y * n, x * n - y * e)
  prove (ahead * e + aside * n - x).abs() <= 0.01
  prove (ahead * n - aside * e - y).abs() <= 0.01

  // Each rounding is scaled by a part of the unit vector, which can't make it grow.
  prove ((along - ahead) * e).abs() <= 0.51
  prove ((along - ahead) * n).abs() <= 0.51
  prove ((across - aside) * e).abs() <= 0.51
  prove ((across - aside) * n).abs() <= 0.51
  prove (along * e - ahead * e).abs() <= 0.52
  prove (along * n - ahead * n).abs() <= 0.52
  prove (across * e - aside * e).abs() <= 0.52
  prove (across * n - aside * n).abs() <= 0.52
}
