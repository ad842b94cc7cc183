// All that the adviser has entered, which may not be enough for an order yet.
import json { Json }
import unicode
import ./bundles { BundleSize }
import ./layout { Planting }
import ./obstacles { Obstacle }
import ./outline { Corner, CornerChange }
import ./tables { Drought, Vigour }
import ./units { ChlorosisIndex, Percent }

pub data Form {
  customer: Text = "",
  spare_rate: Percent = 3,
  bundle_size: BundleSize = 25,
  plots: List<Plot> = [],
  // The last --tables that the order was opened with, as it was given.
  tables_folder: Text? = none,
}

Form is Json { is_saved = true }

// The soil has no defaults, since a figure that was forgotten would let any rootstock pass.
pub data Plot {
  name: Text,
  corners: List<Corner> = [],
  obstacles: List<Obstacle> = [],
  planting: Planting = Planting {},
  grape: Text? = none,
  active_lime: Percent? = none,
  total_lime: Percent? = none,
  ipc: ChlorosisIndex? = none,
  drought: Drought? = none,
  vigour: Vigour = :medium,
  // With no choice of the adviser's, the plot gets the best recommendation.
  chosen_rootstock: Text? = none,
}

// No plot is added or lost, and only the one at this index may have changed.
pub spec fn keeps_other_plots(before: Form, after: Form, at: Int) -> Bool {
  after.plots.size == before.plots.size
    and every other, plot in after.plots { other == at or plot == before.plots[other] }
}

// Whether this name may replace the one at this index. The order tells plots apart only by their
// names, and a plot's obstacles too.
pub fn is_free_name(names: [Text], at: Size, name: Str) -> Bool {
  claim if result {
    not name.is_blank() and every other, taken in names {
      other == at or unicode.name_key(taken) != unicode.name_key(name)
    }
  }

  key = unicode.name_key(name)
  for other, taken in names {
    if other != at and unicode.name_key(taken) == key { return false }
  }

  not name.is_blank()
}

// It's been cut down to too few corners to have sides, and its rows are to run as they did.
pub fn Plot.remembers_rows(self) -> Bool {
  @planting.direction is :remembered(_, _) and @corners.size < 3
}

// The corners at the ends of the side that the rows follow, if the plot has that side.
spec fn Plot.followed_side(self) -> (Corner, Corner)? {
  if @corners.size >= 3 and @planting.direction is :along_side(side) and side < @corners.size {
    (@corners[side], @corners[if side + 1 == @corners.size { 0 } else { side + 1 }])
  } else {
    none
  }
}

// Both lines have a direction, and it's the same one or its opposite.
spec fn run_alike(first: (Corner, Corner), second: (Corner, Corner)) -> Bool {
  ((a, b), (c, d)) = (first, second)
  a != b
    and c != d
    and (b.east.units - a.east.units) * (d.north.units - c.north.units)
      == (b.north.units - a.north.units) * (d.east.units - c.east.units)
}

// Rows keep to the side that they followed, or run as the plot remembered, unless the adviser is
// asked again. Any other direction stays as it is, even a side that the plot doesn't have yet.
spec fn keeps_rows_from_turning(before: Plot, after: Plot) -> Bool {
  if before.followed_side() is some(was) {
    match after.planting.direction {
      :along_side(_) => after.followed_side() == was
      :remembered(from, to) => (from, to) == was and after.corners.size < 3
      :cleared => true
      :bearing(_) => false
    }
  } else if before.planting.direction is :remembered(from, to)
      and after.planting != before.planting {
    after.planting.direction is :cleared
      or (after.followed_side() is some(now) and run_alike(now, (from, to)))
  } else {
    after.planting == before.planting
  }
}

// Unlike an obstacle, a plot has a row direction that has to keep up with its corners.
pub fn Plot.change_corners(edit self, change: CornerChange) {
  match change {
    :insert(at, corner) => @insert_corner(at, corner)
    :move(at, corner) => @move_corner(at, corner)
    :remove(at) => @remove_corner(at)
  }
}

// A corner between the ends of the rows' side clears their direction. Otherwise they keep to that
// side, whose number may change.
pub fn Plot.insert_corner(edit self, at: Size, corner: Corner) {
  claim keeps_rows_from_turning(old self, self)
  claim if @corners.size >= 3 { @planting.direction is not :remembered(_, _) }

  count = @corners.size
  @corners.insert(at, corner)
  edit direction = @planting.direction
  if direction is :along_side(side) and side < count and count >= 3 {
    if at % count == (side + 1) % count {
      direction = :cleared
    } else if at <= side {
      direction = :along_side(side + 1)
    }
  } else if direction is :remembered(from, to) and @corners.size >= 3 {
    parallel = outline.find_parallel_side(@corners, from, to)
    direction = if parallel is some(side) { :along_side(side) } else { :cleared }
  }
}

// Deleting either end of the rows' side clears their direction.
pub fn Plot.remove_corner(edit self, at: Size) {
  claim keeps_rows_from_turning(old self, self)

  count = @corners.size
  edit direction = @planting.direction
  if direction is :along_side(side) and side < count and count >= 3 {
    end = (side + 1) % count
    if at == side or at == end {
      direction = :cleared
    } else if count == 3 {
      direction = :remembered(@corners[side], @corners[end])
    } else if at < side {
      direction = :along_side(side - 1)
    }
  }

  @corners.remove(at)
}

// Rows go with their side when one of its ends is moved.
pub fn Plot.move_corner(edit self, at: Size, corner: Corner) {
  was = replace(edit @corners[at], corner)
  if edit @planting.direction is :remembered(from, to) {
    if from == was { from = corner } else if to == was { to = corner }
  }
}
