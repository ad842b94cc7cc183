import ./rows { Ground }

const spacing = 1000

// Plants each (start, end) of ground from its first spot that's a spacing after the vine before.
fn planted_on(grounds: [(Int, Int)]) -> List<Stretch> {
  var stretches = List<Stretch>()
  for (start, end) in grounds {
    first = if stretches.last() is some(before) { max(start, before.last + spacing) } else { start }
    if first > end { continue }
    steps = (end - first) / spacing
    last = first + steps * spacing
    stretches.push(Stretch { first, last, vines: steps + 1, ground: Ground { start, end } })
  }

  stretches
}

fn centred_on(grounds: [(Int, Int)]) -> List<(Int, Int)> {
  centre_stretches(planted_on(grounds), spacing).map(stretch => (stretch.first, stretch.last))
}

test "each stretch is centred on its own ground" {
  expect centred_on([(0, 5400), (9000, 12_900)]) == [(200, 5200), (9450, 12_450)]
  expect centred_on([(-5401, 0)]) == [(-5201, -201)]
  expect centred_on([]).is_empty()
}

test "one vine stands in the middle, and a stretch with no length left over stays where it is" {
  expect centred_on([(0, 800), (3000, 3000), (5000, 9000)])
    == [(400, 400), (3000, 3000), (5000, 9000)]
}

test "a stretch may slide into the room that the next one leaves" {
  expect centred_on([(0, 5400), (5600, 10_900)]) == [(200, 5200), (6250, 10_250)]
}

test "across a short gap, a stretch slides only as far as the spacing allows" {
  // The first would be centred at 300, and the second at 6100.
  expect centred_on([(0, 5600), (5700, 10_500)]) == [(100, 5100), (6100, 10_100)]

  // The second would have to slide back, and the first has no room to make way.
  expect centred_on([(0, 5400), (5600, 10_000)]) == [(0, 5000), (6000, 10_000)]
}

test "the other stretches of such a row are still centred" {
  expect centred_on([(-9000, -3200), (0, 5400), (5600, 10_000), (15_000, 20_600)])
    == [(-8600, -3600), (0, 5000), (6000, 10_000), (15_300, 20_300)]
}

// A gap and then some ground, in tenths of the spacing.
type Tenths = Int where 0 <= it <= 25
type Pieces = List<(Tenths, Tenths)> where it.size <= 6

fn keeps_spacing(stretches: [Stretch]) -> Bool {
  for at in 1..stretches.size {
    if stretches[at].first - stretches[at - 1].last < spacing { return false }
  }

  true
}

test "the spacing is always kept, and every stretch is centred whenever that keeps it too" (
  pieces: Pieces,
) {
  var grounds = List<(Int, Int)>(), end = 0
  for (gap, length) in pieces {
    start = end + 100 * (gap + 1)
    end = start + 100 * length
    grounds.push((start, end))
  }

  planted = planted_on(grounds)
  ideal = planted.map(stretch => {
    (middle, half) = ((stretch.ground.start + stretch.ground.end) / 2, (stretch.vines - 1) * 500)
    Stretch { ..stretch, first: middle - half, last: middle + half }
  })

  slid = centre_stretches(planted, spacing)
  expect keeps_spacing(slid) and (slid == ideal) == keeps_spacing(ideal)
}
