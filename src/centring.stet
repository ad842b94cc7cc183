// Slides each stretch of vines along its row to the middle of its ground.
import ./clearance { Width }
import ./rows { Row, Stretch }

// Each stretch has as much ground before it as after, to the millimetre, unless it's only a spacing
// from the stretch that's in its way.
pub spec fn is_centred(stretches: [Stretch], spacing: Int) -> Bool {
  every at in 0..stretches.size { is_settled(stretches, at, spacing) }
}

spec fn is_settled(stretches: [Stretch], at: Int, spacing: Int) -> Bool {
  stretch = stretches[at]
  excess = (stretch.ground.end - stretch.last) - (stretch.first - stretch.ground.start)
  (excess <= 1 or rows.is_tight(stretches, at + 1, spacing))
    and (excess >= 0 or rows.is_tight(stretches, at, spacing))
}

spec fn has_same_vines(before: [Stretch], after: [Stretch]) -> Bool {
  after.size == before.size and every at, stretch in after {
    stretch.vines == before[at].vines and stretch.ground == before[at].ground
  }
}

// Each row keeps its number and its place across the plot, and each stretch its vines and its
// ground.
pub spec fn only_slides(before: [Row], after: [Row]) -> Bool {
  after.size == before.size and every at, row in after {
    row.across == before[at].across and has_same_vines(before[at].stretches, row.stretches)
  }
}

pub proof fn sliding_keeps_count(before: [Row], after: [Row]) {
  require only_slides(before, after)
  claim rows.vines_in(after) == rows.vines_in(before)

  if not before.is_empty() {
    last = before.size - 1
    sliding_keeps_count(before[..last], after[..last])
  }
}

pub fn centre(planted: [Row], spacing: Width) -> List<Row> {
  proved require every row in planted {
    rows.is_well_spaced(row.stretches, spacing) and rows.is_from_start(row.stretches, spacing)
  }

  claim only_slides(planted, result)
  claim every row in result {
    rows.is_well_spaced(row.stretches, spacing) and is_centred(row.stretches, spacing)
  }

  planted.map(row => Row { ..row, stretches: centre_stretches(row.stretches, spacing) })
}

// Across a gap that's shorter than the spacing, two stretches may not both reach their middles, and
// the spacing comes first. They can only slide forward, so the last goes first, to make room.
fn centre_stretches(stretches: [Stretch], spacing: Width) -> List<Stretch> {
  proved require rows.is_well_spaced(stretches, spacing), rows.is_from_start(stretches, spacing)
  claim has_same_vines(stretches, result)
  claim rows.is_well_spaced(result, spacing) and is_centred(result, spacing)

  var slid = copy stretches
  for at, stretch in reverse stretches {
    // The row is well spaced after every slide. Without these two, the proof needs a long search.
    invariant has_same_vines(stretches, slid) and rows.is_well_spaced(slid, spacing)
    invariant every waiting in 0..at { slid[waiting] == stretches[waiting] }

    // A stretch that's past its middle was pushed there by the one before, which then can't slide.
    invariant every done in at..slid.size { is_settled(slid, done, spacing) }

    (before, after) = (stretch.first - stretch.ground.start, stretch.ground.end - stretch.last)
    var shift = max((after - before) / 2, 0)
    if slid.get(at + 1) is some(next) { shift = min(shift, next.first - spacing - stretch.last) }
    slid[at] = Stretch { ..stretch, first: stretch.first + shift, last: stretch.last + shift }
  }

  slid
}
