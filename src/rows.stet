// Lays rows across a plot, and places the vines on each. Lengths are as in clearance.stet.
import ./clearance { Shadow, Side, Width, crosses_behind, is_off_strip, leaves_room }

pub data Grid { row_spacing: Width, vine_spacing: Width, turning_room: Size }

// Vines that follow one another at the vine spacing, from `first` to `last`.
pub data Stretch { first: Int, last: Int, vines: Size }

// A row has several stretches if the boundary cuts into it.
pub data Row { across: Int, stretches: List<Stretch> }

pub fn Row.vines(self) -> Size { @stretches.sum(stretch => stretch.vines) }

// A spot is inside the plot if a straight walk away from it crosses the boundary an odd number of
// times.
spec fn is_inside(sides: [Side], along: Int, row: Int) -> Bool {
  sides.count(side => crosses_behind(side, along, row)) % 2 == 1
}

spec fn is_clear(sides: [Side], along: Int, row: Int, turning_room: Int) -> Bool {
  every side in sides {
    is_off_strip(side, along, row) and leaves_room(side, along, row, turning_room)
  }
}

// Each stretch is just long enough for the vines that it counts, and comes a full spacing after
// those before it.
spec fn is_well_spaced(stretches: [Stretch], spacing: Int) -> Bool {
  every at, stretch in stretches {
    stretch.vines >= 1
      and stretch.last - stretch.first == (stretch.vines - 1) * spacing
      and every earlier in 0..at { stretches[earlier].last + spacing <= stretch.first }
  }
}

spec fn is_sound_row(row: Row, sides: [Side], grid: Grid) -> Bool {
  is_well_spaced(row.stretches, grid.vine_spacing) and every stretch in row.stretches {
    every along in stretch.first..=stretch.last {
      is_inside(sides, along, row.across) and is_clear(sides, along, row.across, grid.turning_room)
    }
  }
}

// Every vine is inside the plot and clear of the strips, and no two are closer than their spacing.
pub spec fn is_sound(rows: [Row], sides: [Side], grid: Grid) -> Bool {
  every at, row in rows {
    is_sound_row(row, sides, grid)
      and every earlier in 0..at { rows[earlier].across + grid.row_spacing <= row.across }
  }
}

// Returns the rows from left to right, without those that have no room for a vine.
pub fn plant(sides: [Side], first_row: Int, grid: Grid) -> List<Row> {
  claim is_sound(result, sides, grid)

  far_edge = sides.map(side => side.from.across).max() else return []
  var rows = List<Row>(), across = first_row
  while across < far_edge {
    next = plant_row(sides, across, grid)
    if not next.stretches.is_empty() { rows.push(next) }
    across += grid.row_spacing
  }

  rows
}

fn plant_row(sides: [Side], across: Int, grid: Grid) -> Row {
  claim result.across == across and is_sound_row(result, sides, grid)

  obstacles = obstacles_on(sides, across, grid.turning_room)
  Row { across, stretches: fill_between(obstacles, grid.vine_spacing) }
}

// A side's shadow on a row, and whether the row enters or leaves the plot there.
data Obstacle { shadow: Shadow, is_crossing: Bool } where shadow.start < shadow.end

spec fn is_unshaded(obstacles: [Obstacle], along: Int) -> Bool {
  every obstacle in obstacles { not (obstacle.shadow.start < along < obstacle.shadow.end) }
}

spec fn crossings_behind(obstacles: [Obstacle], along: Int) -> Int {
  obstacles.count(obstacle => obstacle.is_crossing and obstacle.shadow.end <= along)
}

spec fn is_in_order(obstacles: [Obstacle]) -> Bool {
  every at, obstacle in obstacles {
    every earlier in 0..at { obstacles[earlier].shadow.start <= obstacle.shadow.start }
  }
}

// Outside their shadows, the obstacles tell all that there is to know about the sides.
spec fn stands_for(obstacles: [Obstacle], sides: [Side], row: Int, turning_room: Int) -> Bool {
  every along: Int {
    if is_unshaded(obstacles, along) {
      is_clear(sides, along, row, turning_room)
        and crossings_behind(obstacles, along)
          == sides.count(side => crosses_behind(side, along, row))
    }
  }
}

fn obstacles_on(sides: [Side], row: Int, turning_room: Size) -> List<Obstacle> {
  claim is_in_order(result) and stands_for(result, sides, row, turning_room)

  var obstacles = List<Obstacle>()
  for at, side in sides {
    invariant stands_for(obstacles, sides[..at], row, turning_room)

    if side.shadow(row, turning_room) is some(shadow) {
      obstacles.push(Obstacle { shadow, is_crossing: side.crosses(row) })
    }
  }

  obstacles.sort_by(obstacle => obstacle.shadow.start)
  obstacles
}

// Walks along a row, and plants each gap between shadows that's inside the plot.
fn fill_between(obstacles: [Obstacle], spacing: Width) -> List<Stretch> {
  proved require is_in_order(obstacles)
  claim is_well_spaced(result, spacing)
  claim every stretch in result { is_open(obstacles, stretch.first, stretch.last) }

  entry = obstacles.first() else return []
  var stretches = List<Stretch>(), first = entry.shadow.end, crossings = 0
  for at, obstacle in obstacles {
    invariant crossings == obstacles[..at].count(passed => passed.is_crossing)
    invariant every passed in obstacles[..at] { passed.shadow.end <= first }
    invariant every stretch in stretches {
      stretch.last + spacing <= first and is_open(obstacles, stretch.first, stretch.last)
    }

    if crossings % 2 == 1 and first <= obstacle.shadow.start {
      steps = (obstacle.shadow.start - first) / spacing
      last = first + steps * spacing
      stretches.push(Stretch { first, last, vines: steps + 1 })

      // The next shadow may be shorter than the spacing.
      first = last + spacing
    }

    first = max(first, obstacle.shadow.end)
    if obstacle.is_crossing { crossings += 1 }
  }

  stretches
}

spec fn is_open(obstacles: [Obstacle], first: Int, last: Int) -> Bool {
  every along in first..=last {
    is_unshaded(obstacles, along) and crossings_behind(obstacles, along) % 2 == 1
  }
}
