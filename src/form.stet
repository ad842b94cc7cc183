// All that the adviser has entered, which may not be enough for an order yet.
import json { Json }
import unicode
import ./bundles { BundleSize }
import ./layout { Direction, Planting }
import ./obstacles { Obstacle }
import ./outline { Corner, CornerChange }
import ./tables { Drought, Vigour }
import ./units { ChlorosisIndex, Percent }

pub data Form {
  customer: Text = "",
  spare_rate: Percent = 3,
  bundle_size: BundleSize = 25,
  plots: List<Plot> = [],
  // The last --tables that the order was opened with, as it was given.
  tables_folder: Text? = none,
}

Form is Json { is_saved = true }

// The soil has no defaults, since a figure that was forgotten would let any rootstock pass.
pub data Plot {
  name: Text,
  corners: List<Corner> = [],
  obstacles: List<Obstacle> = [],
  planting: Planting = Planting {},
  grape: Text? = none,
  active_lime: Percent? = none,
  total_lime: Percent? = none,
  ipc: ChlorosisIndex? = none,
  drought: Drought? = none,
  vigour: Vigour = :medium,
  // With no choice of the adviser's, the plot gets the best recommendation.
  chosen_rootstock: Text? = none,
}

// No plot is added or lost, and only the one at this index may have changed.
pub spec fn keeps_other_plots(before: Form, after: Form, at: Int) -> Bool {
  after.plots.size == before.plots.size
    and every other, plot in after.plots { other == at or plot == before.plots[other] }
}

// Whether this name may replace the one at this index. The order tells plots apart only by their
// names, and a plot's obstacles too.
pub fn is_free_name(names: [Text], at: Size, name: Str) -> Bool {
  claim if result {
    not name.is_blank() and every other, taken in names {
      other == at or unicode.name_key(taken) != unicode.name_key(name)
    }
  }

  key = unicode.name_key(name)
  for other, taken in names {
    if other != at and unicode.name_key(taken) == key { return false }
  }

  not name.is_blank()
}

// It's been cut down to too few corners to have sides, and its rows are to run as they did.
pub fn Plot.remembers_rows(self) -> Bool {
  claim result == (@planting.direction is :remembered(_, _) and @corners.size < 3)

  @planting.direction is :remembered(_, _) and not outline.has_sides(@corners)
}

// The corners at the ends of the side that the rows follow, if the plot has that side.
spec fn Plot.followed_side(self) -> (Corner, Corner)? {
  if @corners.size >= 3 and @planting.direction is :along_side(side) and side < @corners.size {
    (@corners[side], @corners[if side + 1 == @corners.size { 0 } else { side + 1 }])
  } else {
    none
  }
}

// Both lines have a direction, and it's the same one or its opposite.
spec fn run_alike(first: (Corner, Corner), second: (Corner, Corner)) -> Bool {
  ((a, b), (c, d)) = (first, second)
  a != b
    and c != d
    and (b.east.units - a.east.units) * (d.north.units - c.north.units)
      == (b.north.units - a.north.units) * (d.east.units - c.east.units)
}

// Rows keep to the side that they followed, or run as the plot remembered, unless the adviser is
// asked again. Any other direction stays as it is, even a side that the plot doesn't have yet.
spec fn keeps_rows_from_turning(before: Plot, after: Plot) -> Bool {
  if before.followed_side() is some(was) {
    match after.planting.direction {
      :along_side(_) => after.followed_side() == was
      :remembered(from, to) => (from, to) == was and after.corners.size < 3
      :cleared => true
      :bearing(_) => false
    }
  } else if before.planting.direction is :remembered(from, to)
      and after.planting != before.planting {
    after.planting.direction is :cleared
      or (after.followed_side() is some(now) and run_alike(now, (from, to)))
  } else {
    after.planting == before.planting
  }
}

// Unlike an obstacle, a plot has a row direction that has to keep up with its corners.
pub fn Plot.change_corners(edit self, change: CornerChange) {
  claim if change is :insert(_, _) | :remove(_) { keeps_rows_from_turning(old self, self) }
  claim if change is :insert(_, _) and @corners.size >= 3 {
    @planting.direction is not :remembered(_, _)
  }

  before = copy @corners
  change.apply(edit @corners)
  match @planting.direction {
    :along_side(side) if outline.has_side(before, side) =>
      @planting.direction = follow_side(side, change, before)
    :remembered(from, to) =>
      @planting.direction = follow_remembered(from, to, change, before, @corners)
    // A side that the plot didn't have yet keeps its number.
    :along_side(_) | :bearing(_) | :cleared => {}
  }
}

// Rows keep to their side, whose number may change, and are cleared if it's split or loses an end.
// If only its two ends are left, the plot has no sides, and remembers the rows instead.
fn follow_side(side: Size, change: CornerChange, before: [Corner]) -> Direction {
  count = before.size
  end = (side + 1) % count
  match change {
    // The corners make a ring, so after the last is the same place as before the first.
    :insert(at, _) if at % count == end => :cleared
    :insert(at, _) if at <= side => :along_side(side + 1)
    :remove(at) if at == side or at == end => :cleared
    :remove(_) if count == 3 => :remembered(before[side], before[end])
    :remove(at) if at < side => :along_side(side - 1)
    :insert(_, _) | :remove(_) | :move(_, _) => :along_side(side)
  }
}

// Remembered rows go with either end that's moved. Once the plot has sides again, they follow one
// that's parallel, or are cleared if there's none.
fn follow_remembered(
  from: Corner,
  to: Corner,
  change: CornerChange,
  before: [Corner],
  after: [Corner],
) -> Direction {
  match change {
    :move(at, corner) if before[at] == from => :remembered(corner, to)
    :move(at, corner) if before[at] == to => :remembered(from, corner)
    :insert(_, _) if outline.has_sides(after) => {
      parallel = outline.find_parallel_side(after, from, to)
      if parallel is some(side) { :along_side(side) } else { :cleared }
    }
    :insert(_, _) | :remove(_) | :move(_, _) => :remembered(from, to)
  }
}
