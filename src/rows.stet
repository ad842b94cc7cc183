// Lays rows across a plot, and places the vines on each. Lengths are as in clearance.stet.
import ./clearance { Shadow, Side, Width, crosses_behind, is_off_strip, leaves_room }

pub data Grid { row_spacing: Width, vine_spacing: Width, turning_room: Size }

// An obstacle's sides, with its clearance as their strips. A point has one side of no length, and a
// line has two, there and back. The turning room is 0 where the tractor passes.
pub data Footprint { sides: List<Side>, turning_room: Size }

// An unbroken piece of a row where a vine may stand, even at either end.
pub data Ground { start: Int, end: Int }

// Vines that follow one another at the vine spacing, from `first` to `last`.
pub data Stretch { first: Int, last: Int, vines: Size, ground: Ground }

// A row has several stretches if the boundary or an obstacle cuts into it. `cuts` is the number of
// obstacles that split it or shorten it. Only the map needs that, to choose which rows it draws.
pub data Row { across: Int, stretches: List<Stretch>, cuts: Size }

pub fn Row.vines(self) -> Size { @stretches.sum(stretch => stretch.vines) }

pub spec fn vines_in(rows: [Row]) -> Int {
  rows.sum(row => row.stretches.sum(stretch => stretch.vines))
}

// Each side ends where the next begins, and the last where the first does.
pub spec fn is_ring(sides: [Side]) -> Bool {
  every at, side in sides {
    side.to == sides[if at + 1 == sides.size { 0 } else { at + 1 }].from
  }
}

// A spot is inside a ring of sides if a straight walk away from it crosses them an odd number of
// times.
spec fn is_inside(sides: [Side], along: Int, row: Int) -> Bool {
  sides.count(side => crosses_behind(side, along, row)) % 2 == 1
}

spec fn is_clear(sides: [Side], along: Int, row: Int, turning_room: Int) -> Bool {
  every side in sides {
    is_off_strip(side, along, row) and leaves_room(side, along, row, turning_room)
  }
}

spec fn is_off_obstacle(sides: [Side], along: Int, row: Int) -> Bool {
  opaque
  not is_inside(sides, along, row) and every side in sides { is_off_strip(side, along, row) }
}

// The vine is off the obstacle and its clearance, and so is its row for the turning room either
// way.
spec fn Footprint.spares(self, along: Int, row: Int) -> Bool {
  every spot: Int {
    if (spot - along).abs() <= @turning_room { is_off_obstacle(@sides, spot, row) }
  }
}

// Each stretch is just long enough for the vines that it counts, is on its own ground, and comes a
// full spacing after those before it.
pub spec fn is_well_spaced(stretches: [Stretch], spacing: Int) -> Bool {
  every at, stretch in stretches {
    stretch.vines >= 1
      and stretch.last - stretch.first == (stretch.vines - 1) * spacing
      and stretch.ground.start <= stretch.first <= stretch.last <= stretch.ground.end
      and every earlier in 0..at { stretches[earlier].last + spacing <= stretch.first }
  }
}

// The stretch at this index is exactly a spacing after the one before it.
pub spec fn is_tight(stretches: [Stretch], at: Int, spacing: Int) -> Bool {
  0 < at < stretches.size and stretches[at - 1].last + spacing == stretches[at].first
}

// No stretch could stand further back.
pub spec fn is_from_start(stretches: [Stretch], spacing: Int) -> Bool {
  every at, stretch in stretches {
    stretch.first == stretch.ground.start or is_tight(stretches, at, spacing)
  }
}

spec fn is_sound_row(row: Row, sides: [Side], footprints: [Footprint], grid: Grid) -> Bool {
  is_well_spaced(row.stretches, grid.vine_spacing) and every stretch in row.stretches {
    every along in stretch.ground.start..=stretch.ground.end {
      is_inside(sides, along, row.across)
        and is_clear(sides, along, row.across, grid.turning_room)
        and every footprint in footprints { footprint.spares(along, row.across) }
    }
  }
}

// Every vine is inside the plot and clear of the strips and of each obstacle, and no two are closer
// than their spacing.
pub spec fn is_sound(rows: [Row], sides: [Side], footprints: [Footprint], grid: Grid) -> Bool {
  every at, row in rows {
    is_sound_row(row, sides, footprints, grid)
      and every earlier in 0..at { rows[earlier].across + grid.row_spacing <= row.across }
  }
}

// Returns the rows from left to right, without those that have no room for a vine.
pub fn plant(sides: [Side], footprints: [Footprint], first_row: Int, grid: Grid) -> List<Row> {
  proved require every footprint in footprints { is_ring(footprint.sides) }
  claim is_sound(result, sides, footprints, grid)
  claim every row in result { is_from_start(row.stretches, grid.vine_spacing) }

  far_edge = find_far_edge(sides) else return []
  var rows = List<Row>(), across = first_row
  while across < far_edge {
    next = plant_row(sides, footprints, across, grid)
    if not next.stretches.is_empty() { rows.push(next) }
    across += grid.row_spacing
  }

  rows
}

fn find_far_edge(sides: [Side]) -> Int? { sides.map(side => side.from.across).max() }

fn plant_row(sides: [Side], footprints: [Footprint], across: Int, grid: Grid) -> Row {
  proved require every footprint in footprints { is_ring(footprint.sides) }
  claim result.across == across and is_sound_row(result, sides, footprints, grid)
  claim is_from_start(result.stretches, grid.vine_spacing)

  barriers = all_barriers_on(sides, footprints, across, grid.turning_room)
  stretches = fill_between(barriers, grid.vine_spacing)
  Row { across, cuts: count_cuts(barriers, stretches, grid.vine_spacing), stretches }
}

// A row is planted from its start, so an obstacle that holds back the first vine ends right at it.
// The last vine can fall up to a spacing short of one that stops it, so only that end looks
// further.
fn count_cuts(barriers: [Barrier], stretches: [Stretch], spacing: Width) -> Size {
  (some(front), some(back)) = (stretches.first(), stretches.last()) else return 0
  near = barriers.filter(
    barrier => barrier.shadow.end >= front.first and barrier.shadow.start < back.last + spacing
  )
  owners_of(near).size
}

// The vines that `plant` would gain without each footprint alone, and without them all.
pub data Costs { alone: List<Size>, together: Size }

// Planting the whole plot again for each of many obstacles would be slow, so this only fills the
// rows that each one cuts.
pub fn costs(sides: [Side], footprints: [Footprint], first_row: Int, grid: Grid) -> Costs {
  proved require every footprint in footprints { is_ring(footprint.sides) }

  var found = Costs { alone: List.filled(footprints.size, 0), together: 0 }
  if footprints.is_empty() { return found }
  far_edge = find_far_edge(sides) else return found
  for across in first_row..far_edge by grid.row_spacing {
    barriers = all_barriers_on(sides, footprints, across, grid.turning_room)
    left = count_between(barriers, grid.vine_spacing)
    for owner in owners_of(barriers) {
      others = barriers.filter(barrier => barrier.owner != some(owner))
      found.alone[owner] += count_between(others, grid.vine_spacing) - left
    }

    boundary = barriers.filter(barrier => barrier.owner is none)
    found.together += count_between(boundary, grid.vine_spacing) - left
  }

  found
}

fn count_between(barriers: [Barrier], spacing: Width) -> Size {
  proved require is_in_order(barriers)

  fill_between(barriers, spacing).sum(stretch => stretch.vines)
}

// A shadow on a row, and whether the row enters or leaves a ring of sides there. `owner` is the
// index of the footprint that it's for, if it isn't the boundary's.
data Barrier { shadow: Shadow, is_crossing: Bool, owner: Size? = none }
  where shadow.start < shadow.end

fn owners_of(barriers: [Barrier]) -> Set<Size> {
  Set.of(barriers.filter_map(barrier => barrier.owner))
}

spec fn is_unshaded(barriers: [Barrier], along: Int) -> Bool {
  every barrier in barriers { not (barrier.shadow.start < along < barrier.shadow.end) }
}

spec fn crossings_behind(barriers: [Barrier], along: Int) -> Int {
  barriers.count(barrier => barrier.is_crossing and barrier.shadow.end <= along)
}

spec fn is_in_order(barriers: [Barrier]) -> Bool {
  every at, barrier in barriers {
    every earlier in 0..at { barriers[earlier].shadow.start <= barrier.shadow.start }
  }
}

// Outside their shadows, the barriers tell all that there is to know about the sides.
spec fn stands_for(barriers: [Barrier], sides: [Side], row: Int, turning_room: Int) -> Bool {
  every along: Int {
    if is_unshaded(barriers, along) {
      is_clear(sides, along, row, turning_room)
        and crossings_behind(barriers, along)
          == sides.count(side => crosses_behind(side, along, row))
    }
  }
}

fn barriers_on(sides: [Side], row: Int, turning_room: Size) -> List<Barrier> {
  claim is_in_order(result) and stands_for(result, sides, row, turning_room)
  claim result.count(barrier => barrier.is_crossing) == sides.count(side => side.crosses(row))

  var barriers = List<Barrier>()
  for at, side in sides {
    invariant stands_for(barriers, sides[..at], row, turning_room)
    invariant barriers.count(barrier => barrier.is_crossing)
      == sides[..at].count(passed => passed.crosses(row))

    if side.shadow(row, turning_room) is some(shadow) {
      barriers.push(Barrier { shadow, is_crossing: side.crosses(row) })
    }
  }

  barriers.sort_by(barrier => barrier.shadow.start)
  barriers
}

// The boundary's barriers and the obstacles'. Only the boundary's count as crossings, or two
// obstacles that overlap would cancel out.
fn all_barriers_on(
  sides: [Side],
  footprints: [Footprint],
  row: Int,
  turning_room: Size,
) -> List<Barrier> {
  proved require every footprint in footprints { is_ring(footprint.sides) }
  claim is_in_order(result) and stands_for(result, sides, row, turning_room)
  claim fences_off(result, footprints, row)

  var barriers = barriers_on(sides, row, turning_room)
  for at, footprint in footprints {
    invariant fences_off(barriers, footprints[..at], row)

    barriers.append(footprint.barriers(row, at))
  }

  barriers.sort_by(barrier => barrier.shadow.start)
  barriers
}

spec fn fences_off(barriers: [Barrier], footprints: [Footprint], row: Int) -> Bool {
  every along: Int {
    if is_unshaded(barriers, along) {
      every footprint in footprints { footprint.spares(along, row) }
    }
  }
}

// These shade all that the obstacle takes from the row, including its inside.
fn Footprint.barriers(self, row: Int, owner: Size) -> List<Barrier> {
  proved require is_ring(@sides)
  claim every barrier in result { not barrier.is_crossing }
  claim every along: Int {
    if is_unshaded(result, along) { @spares(along, row) }
  }

  obstacle_shadows(@sides, row).map(shadow => Barrier {
    shadow: Shadow { start: shadow.start - @turning_room, end: shadow.end + @turning_room },
    is_crossing: false,
    owner,
  })
}

// The parts of the row that are inside these sides or on their strips. They may overlap.
fn obstacle_shadows(sides: [Side], row: Int) -> List<Shadow> {
  proved require is_ring(sides)
  claim every along: Int {
    if is_outside(result, along) { is_off_obstacle(sides, along, row) }
  }

  edges = barriers_on(sides, row, 0)
  proof ring_crosses_evenly(sides, row)
  var shadows = List<Shadow>(), start = 0, crossings = 0
  for at, edge in edges {
    invariant crossings == edges[..at].count(passed => passed.is_crossing)
    invariant every along: Int {
      if is_outside(shadows, along) {
        is_unshaded(edges[..at], along)
          and if crossings_behind(edges[..at], along) % 2 == 1 {
            crossings % 2 == 1 and along > start
          }
      }
    }

    // While the row is inside, each shadow reaches back to where it came in.
    if crossings % 2 == 0 { start = edge.shadow.start }
    shadows.push(Shadow { start, end: edge.shadow.end })
    if edge.is_crossing { crossings += 1 }
  }

  shadows
}

// A ring ends on the side of the row where it began.
proof fn ring_crosses_evenly(sides: [Side], row: Int) {
  require is_ring(sides)
  claim sides.count(side => side.crosses(row)) % 2 == 0

  if not sides.is_empty() { crossings_up_to(sides, row, sides.size - 1) }
}

proof fn crossings_up_to(sides: [Side], row: Int, last: Int) {
  require is_ring(sides), 0 <= last < sides.size
  claim (sides[..last + 1].count(side => side.crosses(row)) % 2 == 0)
    == ((sides[0].from.across <= row) == (sides[last].to.across <= row))

  if last > 0 { crossings_up_to(sides, row, last - 1) }
}

spec fn is_outside(shadows: [Shadow], along: Int) -> Bool {
  every shadow in shadows { not (shadow.start < along < shadow.end) }
}

// Walks along a row, and plants each gap between shadows that's inside the plot.
fn fill_between(barriers: [Barrier], spacing: Width) -> List<Stretch> {
  proved require is_in_order(barriers)
  claim is_well_spaced(result, spacing) and is_from_start(result, spacing)
  claim every stretch in result { is_open(barriers, stretch.ground) }

  entry = barriers.first() else return []
  var stretches = List<Stretch>(), start = entry.shadow.end, first = start, crossings = 0
  for at, barrier in barriers {
    invariant crossings == barriers[..at].count(passed => passed.is_crossing)
    invariant every passed in barriers[..at] { passed.shadow.end <= start }
    invariant first == start
      or (stretches.last() is some(before) and first == before.last + spacing)

    // No later shadow reaches back onto ground that's been planted.
    invariant every stretch in stretches {
      stretch.last + spacing <= first and is_open(barriers, stretch.ground)
    }

    if crossings % 2 == 1 and first <= barrier.shadow.start {
      steps = (barrier.shadow.start - first) / spacing
      last = first + steps * spacing
      ground = Ground { start, end: barrier.shadow.start }
      stretches.push(Stretch { first, last, vines: steps + 1, ground })

      // The next shadow may be shorter than the spacing.
      first = last + spacing
    }

    start = max(start, barrier.shadow.end)
    first = max(first, start)
    if barrier.is_crossing { crossings += 1 }
  }

  stretches
}

spec fn is_open(barriers: [Barrier], ground: Ground) -> Bool {
  every along in ground.start..=ground.end {
    is_unshaded(barriers, along) and crossings_behind(barriers, along) % 2 == 1
  }
}
