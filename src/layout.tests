import math { pi, tau }
import ./obstacles { Tractor }
import ./samples { corners, obstacle, pond, reeds, stream, track, walnut }

const rectangle = [(0, 0), (100, 0), (100, 50), (0, 50)]

fn counts(layout: Layout) -> List<Int> { layout.rows.map(row => row.vines()) }

fn first_vine(layout: Layout) -> (Metres, Metres) {
  layout.axes.position(layout.rows[0].stretches[0].first, layout.rows[0].across)
}

test "a rectangle has the count that an adviser would get by hand" {
  // 47 m between the margins takes 19 rows, and 88 m between the strips takes 89 vines.
  lengthwise = lay_out(corners(rectangle), [], Planting {})
  expect counts(lengthwise) == List.filled(19, 89) and lengthwise.vines() == 1691
  expect lengthwise.axes.bearing() == 270 and first_vine(lengthwise) == (94, 1.5)

  northward = lay_out(corners(rectangle), [], Planting { direction: :bearing(each(0, 360)) })
  expect counts(northward) == List.filled(39, 39)
  expect northward.axes.bearing() == 0 and first_vine(northward) == (1.5, 6)
}

test "turning a plot, or moving it to national coordinates, doesn't change its count" {
  turned = [(0, 0), (80, 60), (50, 100), (-30, 40)]
  moved = corners(turned.map(((east, north)) => (east + 840_000, north + 6_660_000)))
  planting = Planting { direction: :along_side(each(0, 2)) }
  expect counts(lay_out(moved, [], planting)) == List.filled(19, 89)
  expect counts(lay_out(moved.reversed(), [], planting)) == List.filled(19, 89)
}

test "a side has a turning strip from 30° up" {
  at_thirty =
    lay_out(corners(rectangle), [], Planting { direction: :bearing(each(30, 60, 150, 210)) })
  expect at_thirty.sides.map(side => side.strip) == [6000, 6000, 6000, 6000]
  below = lay_out(corners(rectangle), [], Planting { direction: :bearing(29.99) })
  expect below.sides.map(side => side.strip) == [6000, 1500, 6000, 1500]
}

test "a row follows the chosen side even if the plot extends behind it" {
  shape = corners([(0, 0), (200, 0), (200, 51), (100, 51), (100, 100), (0, 100)])
  layout = lay_out(shape, [], Planting { direction: :along_side(2) })
  expect layout.rows.any(row => row.across == 1500) and layout.rows[0].across == -46_000
}

test "a plot isn't laid out if its outline or its direction is wrong" {
  expect lay_out([], [], Planting {}) fails :outline(:too_few_corners)
  expect lay_out(corners(rectangle), [], Planting {
    direction: :along_side(4),
  }) fails :no_such_side(4)
}

fn around(avoided: [Obstacle], planting: Planting = Planting {}) -> Layout {
  lay_out(corners(rectangle), avoided, planting)
}

// Each stretch of the row with this number: its vines, and how far east it starts and ends.
fn stretches_of(layout: Layout, number: Int) -> List<(Int, Metres, Metres)> {
  row = layout.rows[number - 1]
  row.stretches.map(
    stretch => (
      Int(stretch.vines),
      layout.axes.position(stretch.first, row.across).0,
      layout.axes.position(stretch.last, row.across).0,
    )
  )
}

test "a track cuts every row, and takes the plot's turning room too if the tractor turns there" {
  number = each(1..=19)
  passing = around([track()])
  expect stretches_of(passing, number) == [(43, 94, 52), (43, 48, 6)] and passing.vines() == 1634

  turning = Obstacle { ..track(), tractor: :turns }
  expect stretches_of(around([turning]), number) == [(37, 94, 58), (37, 42, 6)]
  expect around([turning], Planting { turning_room: 4 }).vines() == 1558
}

test "a tree cuts the rows that run into its clearance, and not those that touch it" {
  touching = around([walnut()])
  expect stretches_of(touching, 10) == [(56, 94, 39), (16, 21.5, 6.5)]
  expect stretches_of(touching, each(9, 11)) == [(89, 94, 6)] and touching.vines() == 1674

  cutting = around([Obstacle { ..walnut(), clearance: 2.51 }])
  expect stretches_of(cutting, each(9, 11)).map(stretch => stretch.0) == [58, 18]
  expect cutting.vines() == 1648
}

test "rows that touch the clearance are whole on a plot that's turned, too" {
  turned = corners([(0, 0), (80, 60), (50, 100), (-30, 40)])
  tree = Obstacle { ..walnut(), corners: [Corner { east: 9.6, north: 37.2 }] }
  expect counts(lay_out(turned, [tree], Planting {})) == counts(around([walnut()]))
}

test "obstacles may lie inside one another and overlap" {
  expect stretches_of(around([pond()]), each(4..=12)).map(stretch => stretch.0) == [17, 27]
  expect around([pond()]).vines() == 1286 and around([pond(), reeds()]).vines() == 1286
  expect around([pond(), reeds(), track()]).vines() == 1256
}

fn stake(east: units.Coordinate) -> Obstacle {
  Obstacle {
    name: "Stake",
    corners: [Corner { east, north: 24 }],
    clearance: 0.1,
    tractor: :passes,
  }
}

test "a cut row starts again at the first clear spot that's a spacing after the vine before" {
  expect stretches_of(around([stake(60)]), 10) == [(34, 94, 61), (54, 59.9, 6.9)]
  expect stretches_of(around([stake(60.5)]), 10) == [(34, 94, 61), (55, 60, 6)]
  expect around([stake(60)]).vines() == 1690 and around([stake(60.5)]).vines() == 1691
}

test "an obstacle outside the plot can take a whole row, and the others don't move" {
  layout = around([stream(), obstacle("Well", [(900, 900)])])
  expect counts(layout) == List.filled(18, 89) and first_vine(layout) == (94, 4)
}

test "an obstacle costs what deleting it alone would give back" {
  expect around([]).costs == Costs { alone: [], together: 0 }
  expect around([track()]).costs == Costs { alone: [57], together: 57 }
  expect around([track(), track()]).costs == Costs { alone: [0, 0], together: 57 }
  expect around([pond(), reeds(), track()]).costs == Costs { alone: [306, 0, 30], together: 435 }
  expect around([stream(), stake(60.5)]).costs == Costs { alone: [89, 0], together: 89 }
}

test "an unfinished obstacle is never skipped" {
  expect around([track(), obstacle("Hut", []), pond()]) fails :unfinished_obstacle(
    "Hut",
    :no_corner,
  )
}

const centred = Planting { placement: :centred }

test "centring shares the length that's left over between the two ends of each row" {
  number = each(1..=19)
  expect stretches_of(around([], Planting { vine_spacing: 1.2 }), number) == [(74, 94, 6.4)]
  expect stretches_of(around([], Planting { ..centred, vine_spacing: 1.2 }), number)
    == [(74, 93.8, 6.2)]
  expect stretches_of(around([], centred), number) == [(89, 94, 6)]
}

test "each stretch of a row that a tree cuts is centred on its own ground" {
  layout = around([walnut()], centred)
  expect stretches_of(layout, 10) == [(56, 93.75, 38.75), (16, 21.25, 6.25)]
  for number in 1..=19 {
    expect number == 10 or stretches_of(layout, number) == [(89, 94, 6)]
  }

  expect layout.vines() == 1674 and layout.costs.alone == [17]
}

test "a track costs the same whether or not the rows are centred" {
  crossing = Obstacle { ..track(), corners: corners([(40, -10), (40, 60)]) }
  from_start = around([crossing], Planting { vine_spacing: 1.2 })
  slid = around([crossing], Planting { ..centred, vine_spacing: 1.2 })
  number = each(1..=19)
  expect stretches_of(from_start, number) == [(44, 94, 42.4), (27, 38, 6.8)]
  expect stretches_of(slid, number) == [(44, 93.8, 42.2), (27, 37.6, 6.4)]
  for layout in [from_start, slid] { expect layout.vines() == 1349 and layout.costs.alone == [57] }
}

test "rows of different lengths each slide by their own amount" {
  shape = corners([(0, 0), (100, 0), (70, 40), (0, 40)])
  planting = Planting { row_spacing: 2, side_margin: 2 }
  slid = lay_out(shape, [], Planting { ..planting, placement: :centred })
  expect stretches_of(slid, 1) == [(86, 91, 6)] and stretches_of(slid, 2) == [(84, 89.25, 6.25)]
  expect stretches_of(slid, 3) == [(83, 88, 6)]
  expect slid.vines() == 1373 and slid.rows.size == 19
  expect counts(slid) == counts(lay_out(shape, [], planting))
}

test "a centred row of one vine has it in the middle" {
  shape: List<Corner> = [
    Corner { east: 0, north: 0 },
    Corner { east: 12.8, north: 0 },
    Corner { east: 12.8, north: 10 },
    Corner { east: 0, north: 10 },
  ]
  (from_start, slid) = (lay_out(shape, [], Planting {}), lay_out(shape, [], centred))
  number = each(1..=3)
  expect from_start.rows.size == 3 and stretches_of(from_start, number) == [(1, 6.8, 6.8)]
  expect slid.rows.size == 3 and stretches_of(slid, number) == [(1, 6.4, 6.4)]
}

test "centring never brings the vines on either side of a stake closer than their spacing" {
  // Centred on their own ground, they would stand at 60.8 and 60.2.
  expect stretches_of(around([stake(60.5)], centred), 10) == [(34, 94, 61), (55, 60, 6)]
  expect stretches_of(around([stake(60)], centred), 10) == [(34, 93.55, 60.55), (54, 59.45, 6.45)]
}

// What follows is a surveyor's check of a layout. It works in metres east and north, and shares no
// geometry with the program.
type Spot = (F64, F64)

fn post(corner: Corner) -> Spot { (F64(corner.east), F64(corner.north)) }
fn minus(a: Spot, b: Spot) -> Spot { (a.0 - b.0, a.1 - b.1) }
fn dot(a: Spot, b: Spot) -> F64 { a.0 * b.0 + a.1 * b.1 }
fn cross(a: Spot, b: Spot) -> F64 { a.0 * b.1 - a.1 * b.0 }
fn length(a: Spot) -> F64 { dot(a, a).sqrt() }

fn distance_to_segment(spot: Spot, a: Spot, b: Spot) -> F64 {
  line = minus(b, a)
  if length(line) == 0.0 { return length(minus(spot, a)) }
  share = (dot(minus(spot, a), line) / dot(line, line)).clamp(0.0, 1.0)
  length(minus(minus(spot, a), (line.0 * share, line.1 * share)))
}

// Whether a vine may stand here, with every clearance made longer by `slack`.
fn may_plant(spot: Spot, shape: [Corner], planting: Planting, heading: Spot, slack: F64) -> Bool {
  posts = shape.map(post)
  room = max(F64(planting.turning_room) + slack, 0.0)
  ahead = (spot.0 + heading.0 * room, spot.1 + heading.1 * room)
  behind = (spot.0 - heading.0 * room, spot.1 - heading.1 * room)
  var winding = 0.0
  for at, a in posts {
    b = posts[(at + 1) % posts.size]
    (to_a, to_b, side) = (minus(a, spot), minus(b, spot), minus(b, a))
    winding += cross(to_a, to_b).atan2(dot(to_a, to_b))

    gap = distance_to_segment(spot, a, b)
    if gap < F64(planting.side_margin) + slack { return false }
    if cross(heading, side).abs() + slack >= length(side) / 2.0 and gap < room { return false }

    // The tractor's run along the row mustn't cross the side.
    if straddles(cross(heading, to_a), cross(heading, to_b), slack)
        and straddles(
          cross(side, minus(ahead, a)) / length(side),
          cross(side, minus(behind, a)) / length(side),
          slack,
        ) {
      return false
    }
  }

  winding.abs() > pi
}

fn straddles(a: F64, b: F64, slack: F64) -> Bool { min(a, b) < slack and max(a, b) > -slack }

fn distance_between_segments(a: Spot, b: Spot, c: Spot, d: Spot) -> F64 {
  (first, second) = (minus(b, a), minus(d, c))
  if straddles(cross(first, minus(c, a)), cross(first, minus(d, a)), -1e-6)
      and straddles(cross(second, minus(a, c)), cross(second, minus(b, c)), -1e-6) {
    return 0.0
  }

  min(
    min(distance_to_segment(a, c, d), distance_to_segment(b, c, d)),
    min(distance_to_segment(c, a, b), distance_to_segment(d, a, b)),
  )
}

// Whether a vine here, and the tractor's run past it, keep their distance from the obstacle.
fn keeps_off(spot: Spot, avoided: Obstacle, planting: Planting, heading: Spot, slack: F64) -> Bool {
  room = if avoided.tractor is :turns { max(F64(planting.turning_room) + slack, 0.0) } else { 0.0 }
  ahead = (spot.0 + heading.0 * room, spot.1 + heading.1 * room)
  behind = (spot.0 - heading.0 * room, spot.1 - heading.1 * room)
  var winding = 0.0
  for at, corner in avoided.corners {
    (a, b) = (post(corner), post(avoided.corners[(at + 1) % avoided.corners.size]))
    (to_a, to_b) = (minus(a, spot), minus(b, spot))
    winding += cross(to_a, to_b).atan2(dot(to_a, to_b))
    if distance_between_segments(behind, ahead, a, b) <= F64(avoided.clearance) + slack {
      return false
    }
  }

  winding.abs() < pi
}

fn is_good_spot(
  spot: Spot,
  shape: [Corner],
  avoided: [Obstacle],
  planting: Planting,
  heading: Spot,
  slack: F64,
) -> Bool {
  may_plant(spot, shape, planting, heading, slack)
    and avoided.all(one => keeps_off(spot, one, planting, heading, slack))
}

fn spot_at(layout: Layout, along: Int, across: Int) -> Spot {
  (east, north) = layout.axes.position(along, across)
  (F64(east), F64(north))
}

// The line that NOTES.md says the rows are spaced from: a spot on it, and the way that it runs.
data Baseline { start: Spot, heading: Spot }

fn Baseline.new(shape: [Corner], direction: Direction) -> Baseline {
  posts = shape.map(post)
  match direction {
    :cleared | :remembered(_, _) => panic("a plot with no direction has no rows to survey")
    :bearing(degrees) => {
      heading = (F64(degrees).to_radians().sin(), F64(degrees).to_radians().cos())
      leftmost = posts.min_by(spot => cross(spot, heading)) else panic("there are no corners")
      Baseline { start: leftmost, heading }
    }
    :along_side(side) => {
      start = posts[side]
      line = minus(posts[(side + 1) % posts.size], start)
      var area_on_left = 0.0
      for at, spot in posts {
        area_on_left += cross(minus(spot, start), minus(posts[(at + 1) % posts.size], start))
      }

      scale = if area_on_left > 0.0 { -length(line) } else { length(line) }
      Baseline { start, heading: (line.0 / scale, line.1 / scale) }
    }
  }
}

fn Baseline.ahead(self, spot: Spot) -> F64 { dot(minus(spot, @start), @heading) }
fn Baseline.right(self, spot: Spot) -> F64 { cross(minus(spot, @start), @heading) }

fn Baseline.spot(self, ahead: F64, right: F64) -> Spot {
  (
    @start.0 + ahead * @heading.0 + right * @heading.1,
    @start.1 + ahead * @heading.1 - right * @heading.0,
  )
}

fn Baseline.beyond(self, spot: Spot, distance: F64) -> Spot {
  @spot(@ahead(spot) + distance, @right(spot))
}

// The surveyor is told only where each vine stands. That's to the centimetre, which sets the slack.
// The plot has to be under 120 m wide.
fn survey(shape: [Corner], planting: Planting, avoided: [Obstacle] = []) {
  for placement in Placement.all {
    survey_vines(shape, Planting { ..planting, placement }, avoided)
  }

  survey_centring(shape, Planting { ..planting, placement: :centred }, avoided)
}

fn survey_vines(shape: [Corner], planting: Planting, avoided: [Obstacle]) {
  layout = lay_out(shape, avoided, planting)
  base = Baseline(shape, planting.direction)
  stated = F64(layout.axes.bearing()).to_radians()
  expect length(minus((stated.sin(), stated.cos()), base.heading)) < 0.0051.to_radians()

  (margin, row_step) = (F64(planting.side_margin), F64(planting.row_spacing))
  step = F64(planting.vine_spacing)

  // How far ahead each vine is, by how many row spacings it's to the right of the margin.
  var found = Map<Int, List<F64>>()
  for row in layout.rows {
    first = spot_at(layout, row.stretches[0].first, row.across)
    line = nearest((base.right(first) - margin) / row_step)
    expect found.all((earlier, _) => earlier < line)
    edit vines = found.get_or_insert(line, [])
    for stretch in row.stretches {
      for vine in 0..stretch.vines {
        spot = spot_at(layout, stretch.first + vine * planting.vine_spacing.units * 10, row.across)
        expect is_good_spot(spot, shape, avoided, planting, base.heading, -0.01)
        expect (base.right(spot) - (margin + F64(line) * row_step)).abs() < 0.01
        if vines.last() is some(previous) { expect base.ahead(spot) - previous > step - 0.015 }

        // A vine is just a spacing after the one before, or else at the edge of the good ground.
        if planting.placement is :from_start or vine > 0 {
          expect (vines.last() is some(previous) and base.ahead(spot) - previous < step + 0.015)
            or not is_good_spot(spot, shape, avoided, planting, base.heading, 0.02)
        }

        vines.push(base.ahead(spot))
      }
    }
  }

  reach = nearest(120.0 / row_step)
  for line in -reach..=reach {
    vines = found.get(line) else []
    for sample in -80..80 {
      ahead = 1.5 * F64(sample)
      if not vines.any(vine => (vine - ahead).abs() < step + 0.01) {
        spot = base.spot(ahead, margin + F64(line) * row_step)
        expect not is_good_spot(spot, shape, avoided, planting, base.heading, 0.02)
      }
    }
  }
}

const pace = 0.02

// Paces out from both ends of each stretch at once. The good ground mustn't run out at one end
// while it carries on at the other, unless the next stretch is in the way there.
fn survey_centring(shape: [Corner], planting: Planting, avoided: [Obstacle]) {
  layout = lay_out(shape, avoided, planting)
  base = Baseline(shape, planting.direction)
  step = F64(planting.vine_spacing)
  for row in layout.rows {
    ends = row.stretches.flat_map(stretch => [
      spot_at(layout, stretch.first, row.across),
      spot_at(layout, stretch.last, row.across),
    ])
    for at, end in ends {
      (other_end, outward, neighbour) = if at % 2 == 0 {
        (ends[at + 1], -pace, ends.get(at - 1))
      } else {
        (ends[at - 1], pace, ends.get(at + 1))
      }

      if neighbour is some(vine) and length(minus(vine, end)) < step + 0.015 { continue }
      var paces = 0.0
      while is_good_spot(
        base.beyond(end, paces * outward),
        shape,
        avoided,
        planting,
        base.heading,
        0.02,
      ) {
        spot = base.beyond(other_end, -paces * outward)
        expect is_good_spot(spot, shape, avoided, planting, base.heading, -0.01)
        paces += 1.0
      }
    }
  }
}

// Where a plot's middle is.
table Site      | east: Metres | north: Metres {
  local_grid    | 0            | 0
  lambert_93    | 840_123.45   | 6_660_987.65
  edge_of_range | -9_999_900   | 9_999_900
}

// A jagged plot, with corners from 5 m to 56 m from its middle.
fn star(radii: [u8], site: Site, is_clockwise: Bool) -> List<Corner> {
  List.filled_by(radii.size, at => {
    angle = tau * F64(if is_clockwise { -at } else { at }) / F64(radii.size)
    centimetres = 500.0 + 20.0 * F64(radii[at] *% 101)
    Corner {
      east: site.east + Metres.units(nearest(centimetres * angle.cos())),
      north: site.north + Metres.units(nearest(centimetres * angle.sin())),
    }
  })
}

type SideOfStar = Int where 0 <= it < 9

test "a surveyor finds every vine in a good spot, and no good ground left bare" (
  radii: [u8; 9],
  site: Site,
  is_clockwise: Bool,
  bearing: Bearing,
  side: SideOfStar,
  lengths: [u8; 4],
) {
  for direction in [Direction.bearing(bearing), Direction.along_side(side)] {
    survey(star(radii, site, is_clockwise), Planting {
      direction,
      row_spacing: Metres.units(200 + Int(lengths[0])),
      vine_spacing: Metres.units(80 + Int(lengths[1])),
      turning_room: Metres.units(3 * Int(lengths[2])),
      side_margin: Metres.units(1 + Int(lengths[3])),
    })
  }
}

test "a surveyor agrees for each side of a Lambert-93 plot, whichever way round it's entered" {
  shape = star([2, 7, 4, 5, 9, 2, 1, 10, 12], :lambert_93, each(false, true))
  planting = Planting { direction: :along_side(each(0..9)) }
  expect lay_out(shape, [], planting).vines() > 1000
  survey(shape, planting)
}

type Depth = Int where 1 <= it <= 40
type Eighth = Int where 0 <= it < 8
type HalfMetres = Int where 1 <= it <= 12

// Five strips of land side by side, each 12 m wide. On a star, a row hardly ever runs exactly along
// a side or through a corner, but here it often does.
fn comb(depths: [Depth; 5]) -> List<Corner> {
  var pegs: List<(Int, Int)> = [(60, 0), (0, 0)]
  for at, depth in depths { pegs.extend([(12 * at, depth), (12 * at + 12, depth)]) }
  pegs.dedup()
  corners(pegs)
}

test "a surveyor agrees on plots with square corners and round measurements" (
  depths: [Depth; 5],
  eighth: Eighth,
  room: HalfMetres,
  margin: HalfMetres,
) {
  for direction in [Direction.bearing(units.Degrees(45 * eighth)), Direction.along_side(eighth)] {
    survey(comb(depths), Planting {
      direction,
      turning_room: Metres.units(50 * (room - 1)),
      side_margin: Metres.units(50 * margin),
    })
  }
}

type CornerCount = Int where 1 <= it <= 7

// A point, a line or a jagged area, anywhere on a star or just off it.
data Blot {
  middle: (u8, u8),
  radii: [u8; 7],
  count: CornerCount,
  is_clockwise: Bool,
  clearance: u8,
  tractor: Tractor,
}

type Blots = List<Blot> where 1 <= it.size <= 5

fn Blot.obstacle(self, site: Site) -> Obstacle {
  east = Metres.units(31 * (Int(@middle.0 *% 59 +% 128) - 128))
  north = Metres.units(31 * (Int(@middle.1 *% 59 +% 128) - 128))
  Obstacle {
    name: "Blot",
    corners: star(@radii[..@count], :local_grid, @is_clockwise).map(corner => Corner {
      east: site.east + east + Metres.units(corner.east.units / 3),
      north: site.north + north + Metres.units(corner.north.units / 3),
    }),
    clearance: Metres.units(1 + Int(@clearance)),
    tractor: @tractor,
  }
}

test "a surveyor agrees on a jagged plot with jagged obstacles" (
  radii: [u8; 9],
  blots: Blots,
  site: Site,
  bearing: Bearing,
  side: SideOfStar,
  room: u8,
) {
  for direction in [Direction.bearing(bearing), Direction.along_side(side)] {
    planting = Planting { direction, turning_room: Metres.units(3 * Int(room)) }
    survey(star(radii, site, false), planting, blots.map(blot => blot.obstacle(site)))
  }
}

// Obstacles between these few pegs often share corners and sides, overlap, or just touch a row.
type Peg = Int where 0 <= it < 25
type Pegs = List<Peg> where 1 <= it.size <= 6
data Pegged { pegs: Pegs, clearance: HalfMetres, tractor: Tractor }
type Peggings = List<Pegged> where 1 <= it.size <= 5

// It keeps as many of the pegs as make a finished obstacle.
fn Pegged.obstacle(self) -> Obstacle {
  var made = Obstacle {
    ..obstacle("Pegged", @pegs.map(peg => (peg % 5 * 18 - 6, peg / 5 * 10 - 1))),
    clearance: Metres.units(50 * @clearance),
    tractor: @tractor,
  }

  while made.find_flaw([]) is not none { _ = made.corners.pop() }
  made
}

test "a surveyor agrees on obstacles with round measurements" (
  peggings: Peggings,
  eighth: Eighth,
  room: HalfMetres,
) {
  for direction in [Direction.bearing(units.Degrees(45 * eighth)), Direction.along_side(eighth)] {
    planting = Planting { direction, turning_room: Metres.units(50 * (room - 1)) }
    survey(comb([40, 40, 15, 40, 30]), planting, peggings.map(pegged => pegged.obstacle()))
  }
}

// Lays the whole plot out again without each obstacle, and without them all.
fn check_costs(shape: [Corner], avoided: [Obstacle], planting: Planting) {
  (layout, bare) = (lay_out(shape, avoided, planting), lay_out(shape, [], planting))
  expect layout.costs.together == bare.vines() - layout.vines()
  expect layout.costs.alone.size == avoided.size
  for at, cost in layout.costs.alone {
    expect cost
      == lay_out(shape, avoided[..at] + avoided[at + 1..], planting).vines() - layout.vines()
  }

  expect layout.rows.all(row => bare.rows.any(whole => whole.across == row.across))
  expect lay_out(shape, avoided.reversed(), planting).rows == layout.rows
}

test "the costs are those of planting again, and obstacles in any order move no row" (
  blots: Blots,
  peggings: Peggings,
  bearing: Bearing,
  spacing: HalfMetres,
) {
  avoided =
    blots.map(blot => blot.obstacle(:local_grid)) + peggings.map(pegged => pegged.obstacle())
  for direction in [Direction.bearing(bearing), Direction.along_side(0)] {
    check_costs(comb([40, 40, 15, 40, 30]), avoided, Planting {
      direction,
      vine_spacing: Metres.units(50 * spacing),
    })
  }
}

// Each row's place across the plot, its cuts, and the vines in each of its stretches.
fn tally(layout: Layout) -> List<(Int, Size, List<Size>)> {
  layout.rows.map(row => (row.across, row.cuts, row.stretches.map(stretch => stretch.vines)))
}

test "centring changes no count and no cost, and moves no row" (
  radii: [u8; 9],
  blots: Blots,
  planting: Planting,
  bearing: Bearing,
) {
  (shape, avoided) =
    (star(radii, :local_grid, false), blots.map(blot => blot.obstacle(:local_grid)))
  for given in [planting, Planting {}] {
    turned = Planting { ..given, direction: :bearing(bearing) }
    from_start = lay_out(shape, avoided, Planting { ..turned, placement: :from_start })
    slid = lay_out(shape, avoided, Planting { ..turned, placement: :centred })
    expect tally(slid) == tally(from_start)
      and slid.costs == from_start.costs
      and slid.axes == from_start.axes
  }
}

// In tenths of a metre, from 50 m east.
type Tenths = Int where 0 <= it <= 80
type Stakes = List<Tenths> where 1 <= it.size <= 5

test "a surveyor agrees on a row that stakes cut by less than the vine spacing" (
  stakes: Stakes,
  spacing: HalfMetres,
) {
  avoided = stakes.map(tenths => stake(Metres.units(5000 + 10 * tenths)))
  strip = corners([(0, 22), (100, 22), (100, 26), (0, 26)])
  survey(strip, Planting { vine_spacing: Metres.units(30 * spacing), side_margin: 2 }, avoided)
}
