// Turns a count of vines into whole bundles.
import ./units { Percent }

pub type BundleSize = Int where 1 <= it <= 1_000_000

pub data Packing { vines: Size, spares: Int, bundles: Int, left_over: Int }

// A percentage is kept in hundredths, so this many of them make the whole.
const whole = 10_000

// The spares are the rate's share of the vines, rounded up to a whole plant. The bundles hold the
// vines and the spares, with less than one bundle left over.
pub spec fn is_packed_right(packing: Packing, spare_rate: Percent, size: BundleSize) -> Bool {
  (packing.spares - 1) * 100 * 100 < packing.vines * spare_rate.units <= packing.spares * 100 * 100
    and packing.bundles * size == packing.vines + packing.spares + packing.left_over
    and 0 <= packing.left_over < size
}

pub fn pack(vines: Size, spare_rate: Percent, size: BundleSize) -> Packing {
  claim result.vines == vines and is_packed_right(result, spare_rate, size)

  // The grower is never short of plants, and never pays for a bundle that they could do without.
  claim result.bundles * size * 10_000 >= vines * (10_000 + spare_rate.units)
  claim (result.bundles - 1) * size * 10_000 < vines * (10_000 + spare_rate.units)

  spares = (vines * spare_rate.units).ceil_div(whole)
  bundles = (vines + spares).ceil_div(size)
  Packing { vines, spares, bundles, left_over: bundles * size - vines - spares }
}

expect pack(1000, 2.5, 25) == Packing { vines: 1000, spares: 25, bundles: 41, left_over: 0 }
expect pack(1001, 2.5, 25) == Packing { vines: 1001, spares: 26, bundles: 42, left_over: 23 }
expect pack(1, 0, 25) == Packing { vines: 1, spares: 0, bundles: 1, left_over: 24 }
expect pack(0, 100, 25) == Packing { vines: 0, spares: 0, bundles: 0, left_over: 0 }
