// All that the adviser has entered, which may not be enough for an order yet.
import json { Json }
import unicode
import ./bundles { BundleSize }
import ./layout { Planting }
import ./outline { Corner }
import ./tables { Drought, Vigour }
import ./units { ChlorosisIndex, Percent }

pub data Form {
  customer: Text = "",
  spare_rate: Percent = 3,
  bundle_size: BundleSize = 25,
  plots: List<Plot> = [],
  // The last --tables that the order was opened with, as it was given.
  tables_folder: Text? = none,
}

Form is Json { is_saved = true }

// The soil has no defaults, since a figure that was forgotten would let any rootstock pass.
pub data Plot {
  name: Text,
  corners: List<Corner> = [],
  planting: Planting = Planting {},
  grape: Text? = none,
  active_lime: Percent? = none,
  total_lime: Percent? = none,
  ipc: ChlorosisIndex? = none,
  drought: Drought? = none,
  vigour: Vigour = :medium,
  // With no choice of the adviser's, the plot gets the best recommendation.
  chosen_rootstock: Text? = none,
}

// No plot is added or lost, and only the one at this index may have changed.
pub spec fn keeps_other_plots(before: Form, after: Form, at: Int) -> Bool {
  after.plots.size == before.plots.size
    and every other, plot in after.plots { other == at or plot == before.plots[other] }
}

// Whether the plot at this index may have this name. The order tells plots apart only by their
// names.
pub fn is_free_name(plots: [Plot], at: Size, name: Str) -> Bool {
  key = unicode.name_key(name)
  for other, plot in plots {
    if other != at and unicode.name_key(plot.name) == key { return false }
  }

  not name.is_blank()
}

// The corners at the ends of the side that the rows follow, if the plot has that side.
spec fn Plot.followed_side(self) -> (Corner, Corner)? {
  if @corners.size >= 3 and @planting.direction is :along_side(side) and side < @corners.size {
    (@corners[side], @corners[if side + 1 == @corners.size { 0 } else { side + 1 }])
  } else {
    none
  }
}

// A bearing is kept, and rows that followed a side aren't moved to another.
spec fn keeps_rows_from_turning(before: Plot, after: Plot) -> Bool {
  if before.planting.direction is :bearing(_) { return after.planting == before.planting }
  if before.followed_side() is some(was) and after.followed_side() is some(now) { now == was }
}

// Rows that follow a side keep to it as the corners before it come and go.
pub fn Plot.insert_corner(edit self, at: Size, corner: Corner) {
  claim keeps_rows_from_turning(old self, self)

  if @planting.direction is :along_side(side) and at <= side < @corners.size {
    @planting.direction = :along_side(side + 1)
  }

  @corners.insert(at, corner)
}

// The two sides at the corner become one, and rows that followed either of them follow that.
pub fn Plot.remove_corner(edit self, at: Size) {
  claim keeps_rows_from_turning(old self, self)

  if @planting.direction is :along_side(side) and at <= side < @corners.size {
    if side > 0 {
      @planting.direction = :along_side(side - 1)
    } else if @corners.size > 3 {
      @planting.direction = :along_side(@corners.size - 2)
    }
  }

  @corners.remove(at)
}
