// All that the adviser has entered, which may not be enough for an order yet.
import ./bundles { BundleSize }
import ./layout { Planting }
import ./outline { Corner }
import ./tables { Drought, Vigour }
import ./units { ChlorosisIndex, Percent }

pub data Form {
  customer: Text = "",
  spare_rate: Percent = 3,
  bundle_size: BundleSize = 25,
  plots: List<Plot> = [],
}

// The soil has no defaults, since a figure that was forgotten would let any rootstock pass.
pub data Plot {
  name: Text,
  corners: List<Corner> = [],
  planting: Planting = Planting {},
  grape: Text? = none,
  active_lime: Percent? = none,
  total_lime: Percent? = none,
  ipc: ChlorosisIndex? = none,
  drought: Drought? = none,
  vigour: Vigour = :medium,
  // With no choice of the adviser's, the plot gets the best recommendation.
  chosen_rootstock: Text? = none,
}
