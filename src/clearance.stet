// Works out which part of a row one side of the plot rules out.
//
// Lengths are whole millimetres, measured along the rows and across them, so a row is just a value
// of `across`. Everything is rounded away from the side.

pub data Point { along: Int, across: Int }

pub type Width = Int where it >= 1

// No vine may stand nearer to a side than the width of its strip.
pub data Side { from: Point, to: Point, strip: Width }

// The part of a row that a side rules out. A vine may stand at either end, but not between them.
pub data Shadow { start: Int, end: Int }

// The terms below speak of every point of a side, as the one that's `part / whole` of the way from
// one end to the other. This is how far `at` is past that point on one axis, times `whole`.
spec fn offset(at: Int, from: Int, to: Int, part: Int, whole: Int) -> Int {
  (whole - part) * (at - from) + part * (at - to)
}

spec fn square(n: Int) -> Int { n * n }

spec fn is_far_from_point(side: Side, along: Int, row: Int, part: Int, whole: Int) -> Bool {
  square(offset(along, side.from.along, side.to.along, part, whole))
      + square(offset(row, side.from.across, side.to.across, part, whole))
    >= square(side.strip * whole)
}

// No point of the side is nearer to the vine than the strip's width.
pub spec fn is_off_strip(side: Side, along: Int, row: Int) -> Bool {
  every whole: Int {
    every part in 0..=whole { is_far_from_point(side, along, row, part, whole) }
  }
}

// Wherever the side meets the vine's row, that's at least `room` ahead of the vine or behind it.
pub spec fn leaves_room(side: Side, along: Int, row: Int, room: Int) -> Bool {
  every whole: Int {
    every part in 0..=whole {
      if offset(row, side.from.across, side.to.across, part, whole) == 0 {
        ahead = offset(along, side.from.along, side.to.along, part, whole)
        ahead >= room * whole or -ahead >= room * whole
      }
    }
  }
}

// Whether someone who walks back along the row from this spot crosses the side. A corner that's
// exactly on the row counts as lying to its left.
pub spec fn crosses_behind(side: Side, along: Int, row: Int) -> Bool {
  (a, b) = (side.from, side.to)
  turn = (along - a.along) * (b.across - a.across) - (row - a.across) * (b.along - a.along)
  (a.across <= row < b.across and turn > 0) or (b.across <= row < a.across and turn < 0)
}

pub fn Side.crosses(self, row: Int) -> Bool { (@from.across <= row) != (@to.across <= row) }

// Returns none if the side is too far from the row to matter.
pub fn Side.shadow(self, row: Int, turning_room: Size) -> Shadow? {
  claim every along: Int {
    if not (result is some(shadow) and shadow.start < along < shadow.end) {
      is_off_strip(self, along, row)
        and leaves_room(self, along, row, turning_room)
        and crosses_behind(self, along, row)
          == (@crosses(row) and result is some(passed) and passed.end <= along)
    }
  }

  left = min(@from.across, @to.across)
  right = max(@from.across, @to.across)
  if row <= left - @strip or row >= right + @strip {
    prove every along: Int { is_off_strip(self, along, row) } by {
      fence_keeps_off(self, along, row, 0, if row < left { -1 } else { 1 }, @strip)
    }

    return none
  }

  var start = -@strip_reach(row, -1), end = @strip_reach(row, 1)
  if left <= row <= right {
    start = min(start, -@turn_reach(row, -1, turning_room))
    end = max(end, @turn_reach(row, 1, turning_room))
  }

  Shadow { start, end }
}

// Forward or backward along a row. A position times its heading says how far it is in that
// direction.
type Heading = Int where it == 1 or it == -1

// How far, in this heading, the turning room extends from where the side last meets the row. Even
// with no turning room, that's past the side and not on it.
fn Side.turn_reach(self, row: Int, heading: Heading, room: Size) -> Int {
  require min(@from.across, @to.across) <= row <= max(@from.across, @to.across)
  claim every along: Int {
    if heading * along >= result {
      leaves_room(self, along, row, room)
        and crosses_behind(self, along, row) == (@crosses(row) and heading == 1)
    }
  }

  near = (row - @from.across).abs()
  far = (row - @to.across).abs()
  meeting = if near + far == 0 {
    max(heading * @from.along, heading * @to.along)
  } else {
    (heading * (far * @from.along + near * @to.along)).ceil_div(near + far)
  }

  reach = meeting + max(room, 1)
  prove every along: Int {
    if heading * along >= reach {
      leaves_room(self, along, row, room)
        and crosses_behind(self, along, row) == (@crosses(row) and heading == 1)
    }
  } by {
    if heading * along >= reach {
      if near + far == 0 {
        past_side_on_row(self, along, row, heading, room)
      } else {
        past_crossing(self, along, row, heading, room, near, far)
      }
    }
  }

  reach
}

// How far, in this heading, the side's strip covers the row. The strip is a band with round ends,
// so the row leaves it through one of the ends or through the straight edge.
fn Side.strip_reach(self, row: Int, heading: Heading) -> Int {
  claim every along: Int {
    if heading * along >= result { is_off_strip(self, along, row) }
  }

  past_ends = min(@past_end(@from, row, heading), @past_end(@to, row, heading))
  rise = @to.across - @from.across
  if rise == 0 { return past_ends }
  aside = heading * rise.sign() * (@from.along - @to.along)
  min(past_ends, @past_fence(row, heading, rise.abs(), aside))
}

fn Side.past_end(self, end: Point, row: Int, heading: Heading) -> Int {
  claim every along: Int {
    if heading * along >= result { is_off_strip(self, along, row) }
  }

  aside = row - end.across
  @past_fence(row, heading, root_up(max(@strip * @strip - aside * aside, 1)), aside)
}

// Sets a straight fence against the strip, facing `ahead` in this heading and `aside` across the
// rows, and returns how far along the row it stands. The whole strip is behind the fence whichever
// way that faces, so a poor choice could waste ground but could never put a vine on the strip.
fn Side.past_fence(self, row: Int, heading: Heading, ahead: Int, aside: Int) -> Int {
  require ahead > 0
  claim every along: Int {
    if heading * along >= result { is_off_strip(self, along, row) }
  }

  depth = root_up(i128(@strip * @strip) * (ahead * ahead + aside * aside))
  furthest = max(
    ahead * heading * @from.along + aside * (@from.across - row),
    ahead * heading * @to.along + aside * (@to.across - row),
  )
  fence = (furthest + depth).ceil_div(ahead)
  prove every along: Int {
    if heading * along >= fence { is_off_strip(self, along, row) }
  } by {
    if heading * along >= fence {
      fence_keeps_off(self, along, row, ahead * heading, aside, depth)
    }
  }

  fence
}

// The square root, rounded up.
fn root_up(n: i128) -> Int {
  claim result >= 0 and result * result >= n

  var root = F64(n).sqrt().floor().to_int(0, Int.max_value()) else panic("no root of {n} fits")
  while i128(root) * root < n { root += 1 }
  root
}

// A vine that's a strip's width beyond both ends of a side, in some direction (a, b), is that far
// from all of it.
proof fn fence_keeps_off(side: Side, along: Int, row: Int, a: Int, b: Int, depth: Int) {
  require a != 0 or b != 0
  require depth >= 0, depth * depth >= side.strip * side.strip * (a * a + b * b)
  require a * (along - side.from.along) + b * (row - side.from.across) >= depth
  require a * (along - side.to.along) + b * (row - side.to.across) >= depth
  claim is_off_strip(side, along, row)

  prove every whole: Int {
    every part in 0..=whole { is_far_from_point(side, along, row, part, whole) }
  } by {
    x = offset(along, side.from.along, side.to.along, part, whole)
    y = offset(row, side.from.across, side.to.across, part, whole)

    // The first end weighs less, the further along the side the point is.
    scaling_keeps_order(
      depth,
      a * (along - side.from.along) + b * (row - side.from.across),
      whole - part,
    )

    // The other end has the rest of the weight.
    scaling_keeps_order(depth, a * (along - side.to.along) + b * (row - side.to.across), part)

    // A point of the side is a weighted mean of its ends, so the vine is as far beyond it too.
    prove a * x + b * y >= depth * whole
    no_shorter_than_projection(x, y, a, b, depth * whole, side.strip * whole)
  }
}

// The Cauchy-Schwarz inequality.
proof fn no_shorter_than_projection(x: Int, y: Int, a: Int, b: Int, depth: Int, length: Int) {
  require a != 0 or b != 0
  require a * x + b * y >= depth >= 0, depth * depth >= length * length * (a * a + b * b)
  claim square(x) + square(y) >= square(length)

  prove (x * x + y * y) * (a * a + b * b) == square(a * x + b * y) + square(a * y - b * x)
  prove square(a * x + b * y) >= depth * depth

  scaling_keeps_order(x * x + y * y, length * length, a * a + b * b)
}

// A vine that's far enough past both ends of a side that lies along its row leaves room to turn.
proof fn past_side_on_row(side: Side, along: Int, row: Int, heading: Heading, room: Size) {
  require heading * (along - side.from.along) >= room, heading * (along - side.to.along) >= room
  claim leaves_room(side, along, row, room)
}

// Any other side meets the row at just one point, which is `near / (near + far)` of the way along
// it.
proof fn past_crossing(
  side: Side,
  along: Int,
  row: Int,
  heading: Heading,
  room: Size,
  near: Int,
  far: Int,
) {
  require min(side.from.across, side.to.across) <= row <= max(side.from.across, side.to.across)
  require near == (row - side.from.across).abs(),
    far == (row - side.to.across).abs(),
    near + far > 0
  require heading * (far * (along - side.from.along) + near * (along - side.to.along))
    >= max(room, 1) * (near + far)
  claim leaves_room(side, along, row, room)
  claim crosses_behind(side, along, row) == (side.crosses(row) and heading == 1)

  past = heading * (far * (along - side.from.along) + near * (along - side.to.along))
  prove past > 0 and past >= room * (near + far)
  prove every whole: Int {
    every part in 0..=whole {
      if offset(row, side.from.across, side.to.across, part, whole) == 0 {
        heading * offset(along, side.from.along, side.to.along, part, whole) >= room * whole
      }
    }
  } by {
    if offset(row, side.from.across, side.to.across, part, whole) == 0 {
      prove part * (near + far) == whole * near
      scaling_keeps_order(room * (near + far), past, whole)
    }
  }
}
