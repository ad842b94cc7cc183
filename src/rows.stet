// Lays rows across a plot, and places the vines on each. Lengths are as in clearance.stet.
import ./clearance { Shadow, Side, Width, crosses_behind, is_off_strip, leaves_room }

pub data Grid { row_spacing: Width, vine_spacing: Width, turning_room: Size }

// Vines that follow one another at the vine spacing, from `first` to `last`.
pub data Stretch { first: Int, last: Int, vines: Size }

// A row has several stretches if the boundary cuts into it.
pub data Row { across: Int, stretches: List<Stretch> }

pub fn Row.vines(self) -> Size { @stretches.sum(stretch => stretch.vines) }

// A spot is inside the plot if a straight walk away from it crosses the boundary an odd number of
// times.
spec fn is_inside(sides: [Side], along: Int, row: Int) -> Bool {
  sides.count(side => crosses_behind(side, along, row)) % 2 == 1
}

spec fn is_clear(sides: [Side], along: Int, row: Int, turning_room: Int) -> Bool {
  every side in sides {
    is_off_strip(side, along, row) and leaves_room(side, along, row, turning_room)
  }
}

// Each stretch is just long enough for the vines that it counts, and comes a full spacing after
// those before it.
spec fn is_well_spaced(stretches: [Stretch], spacing: Int) -> Bool {
  every at, stretch in stretches {
    stretch.vines >= 1
      and stretch.last - stretch.first == (stretch.vines - 1) * spacing
      and every earlier in 0..at { stretches[earlier].last + spacing <= stretch.first }
  }
}

spec fn is_sound_row(row: Row, sides: [Side], grid: Grid) -> Bool {
  is_well_spaced(row.stretches, grid.vine_spacing) and every stretch in row.stretches {
    every along in stretch.first..=stretch.last {
      is_inside(sides, along, row.across) and is_clear(sides, along, row.across, grid.turning_room)
    }
  }
}

// Every vine is inside the plot and clear of the strips, and no two are closer than their spacing.
pub spec fn is_sound(rows: [Row], sides: [Side], grid: Grid) -> Bool {
  every at, row in rows {
    is_sound_row(row, sides, grid)
      and every earlier in 0..at { rows[earlier].across + grid.row_spacing <= row.across }
  }
}

// Returns the rows from left to right, without those that have no room for a vine.
pub fn plant(sides: [Side], first_row: Int, grid: Grid) -> List<Row> {
  claim is_sound(result, sides, grid)

  far_edge = sides.map(side => side.from.across).max() else return []
  var rows = List<Row>(), across = first_row
  while across < far_edge {
    next = plant_row(sides, across, grid)
    if not next.stretches.is_empty() { rows.push(next) }
    across += grid.row_spacing
  }

  rows
}

fn plant_row(sides: [Side], across: Int, grid: Grid) -> Row {
  claim result.across == across and is_sound_row(result, sides, grid)

  barriers = barriers_on(sides, across, grid.turning_room)
  Row { across, stretches: fill_between(barriers, grid.vine_spacing) }
}

// A side's shadow on a row, and whether the row enters or leaves the plot there.
data Barrier { shadow: Shadow, is_crossing: Bool } where shadow.start < shadow.end

spec fn is_unshaded(barriers: [Barrier], along: Int) -> Bool {
  every barrier in barriers { not (barrier.shadow.start < along < barrier.shadow.end) }
}

spec fn crossings_behind(barriers: [Barrier], along: Int) -> Int {
  barriers.count(barrier => barrier.is_crossing and barrier.shadow.end <= along)
}

spec fn is_in_order(barriers: [Barrier]) -> Bool {
  every at, barrier in barriers {
    every earlier in 0..at { barriers[earlier].shadow.start <= barrier.shadow.start }
  }
}

// Outside their shadows, the barriers tell all that there is to know about the sides.
spec fn stands_for(barriers: [Barrier], sides: [Side], row: Int, turning_room: Int) -> Bool {
  every along: Int {
    if is_unshaded(barriers, along) {
      is_clear(sides, along, row, turning_room)
        and crossings_behind(barriers, along)
          == sides.count(side => crosses_behind(side, along, row))
    }
  }
}

fn barriers_on(sides: [Side], row: Int, turning_room: Size) -> List<Barrier> {
  claim is_in_order(result) and stands_for(result, sides, row, turning_room)

  var barriers = List<Barrier>()
  for at, side in sides {
    invariant stands_for(barriers, sides[..at], row, turning_room)

    if side.shadow(row, turning_room) is some(shadow) {
      barriers.push(Barrier { shadow, is_crossing: side.crosses(row) })
    }
  }

  barriers.sort_by(barrier => barrier.shadow.start)
  barriers
}

// Walks along a row, and plants each gap between shadows that's inside the plot.
fn fill_between(barriers: [Barrier], spacing: Width) -> List<Stretch> {
  proved require is_in_order(barriers)
  claim is_well_spaced(result, spacing)
  claim every stretch in result { is_open(barriers, stretch.first, stretch.last) }

  entry = barriers.first() else return []
  var stretches = List<Stretch>(), first = entry.shadow.end, crossings = 0
  for at, barrier in barriers {
    invariant crossings == barriers[..at].count(passed => passed.is_crossing)
    invariant every passed in barriers[..at] { passed.shadow.end <= first }
    invariant every stretch in stretches {
      stretch.last + spacing <= first and is_open(barriers, stretch.first, stretch.last)
    }

    if crossings % 2 == 1 and first <= barrier.shadow.start {
      steps = (barrier.shadow.start - first) / spacing
      last = first + steps * spacing
      stretches.push(Stretch { first, last, vines: steps + 1 })

      // The next shadow may be shorter than the spacing.
      first = last + spacing
    }

    first = max(first, barrier.shadow.end)
    if barrier.is_crossing { crossings += 1 }
  }

  stretches
}

spec fn is_open(barriers: [Barrier], first: Int, last: Int) -> Bool {
  every along in first..=last {
    is_unshaded(barriers, along) and crossings_behind(barriers, along) % 2 == 1
  }
}
