// Slides each stretch of vines along its row to the middle of its ground.
import ./clearance { Width }
import ./rows { Row, Stretch }

// `planted` is as `rows.plant` leaves it, with each stretch as far back as it can stand.
pub fn centre(planted: [Row], spacing: Width) -> List<Row> {
  planted.map(row => Row { ..row, stretches: centre_stretches(row.stretches, spacing) })
}

// Across a gap that's shorter than the spacing, two stretches may not both reach their middles, and
// the spacing comes first. They can only slide forward, so the last goes first, to make room.
fn centre_stretches(stretches: [Stretch], spacing: Width) -> List<Stretch> {
  var slid = copy stretches
  for at, stretch in reverse stretches {
    (before, after) = (stretch.first - stretch.ground.start, stretch.ground.end - stretch.last)
    var shift = max((after - before) / 2, 0)
    if slid.get(at + 1) is some(next) { shift = min(shift, next.first - spacing - stretch.last) }
    slid[at] = Stretch { ..stretch, first: stretch.first + shift, last: stretch.last + shift }
  }

  slid
}
