// A plot's corners, in order around it, and whether they really enclose one piece of ground.
import ./units { Coordinate, Metres }

pub data Corner { east: Coordinate, north: Coordinate }

// What the adviser can do to a list of corners, whether it's a plot's or an obstacle's.
pub type CornerChange = insert(at: Size, Corner) | move(at: Size, Corner) | remove(at: Size)

pub fn CornerChange.apply(self, edit corners: List<Corner>) {
  match self {
    :insert(at, corner) => corners.insert(at, corner)
    :move(at, corner) => corners[at] = corner
    :remove(at) => _ = corners.remove(at)
  }
}

// Corners that are further apart than this come from a slip, such as a digit left out.
const max_extent: Metres = 10_000

// Corners and sides count from 0 here. A side has the number of the corner where it starts.
pub type Flaw =
  | too_few_corners
  | too_far_apart(Size, Size)
  | same_corner(Size, Size)
  | sides_meet(Size, Size)
  | no_area

pub fn Flaw.message(self) -> Text {
  match self {
    :too_few_corners => "The plot needs at least three corners."
    :too_far_apart(a, b) => "Corners {a + 1} and {b + 1} are over 10 km apart."
    :same_corner(a, b) => "Corners {a + 1} and {b + 1} are the same."
    :sides_meet(a, b) => "The sides after corners {a + 1} and {b + 1} cross or touch."
    :no_area => "The corners are all in a line."
  }
}

// Two corners enclose nothing, so the line between them doesn't count as a side.
pub fn has_sides(corners: [Corner]) -> Bool { corners.size >= 3 }

pub fn has_side(corners: [Corner], side: Size) -> Bool {
  has_sides(corners) and side < corners.size
}

pub fn find_flaw(corners: [Corner]) -> Flaw? {
  count = corners.size
  if not has_sides(corners) { return :too_few_corners }
  if find_flawed_pair(corners) is some(flaw) { return flaw }

  for b in 2..count {
    after_b = (b + 1) % count
    for a in 0..b - 1 {
      if a != after_b and sides_meet(corners[a], corners[a + 1], corners[b], corners[after_b]) {
        return :sides_meet(a, b)
      }
    }
  }

  if doubled_area(corners) == 0 { :no_area } else { none }
}

// Finds two corners that are the same, or too far apart.
pub fn find_flawed_pair(corners: [Corner]) -> Flaw? {
  for b in 0..corners.size {
    for a in 0..b {
      if corners[a] == corners[b] { return :same_corner(a, b) }
      if are_too_far_apart(corners[a], corners[b]) { return :too_far_apart(a, b) }
    }
  }

  none
}

pub fn are_too_far_apart(a: Corner, b: Corner) -> Bool { distance(a, b) > F64(max_extent) }

// In metres.
pub fn distance(a: Corner, b: Corner) -> F64 { F64(b.east - a.east).hypot(F64(b.north - a.north)) }

// The first side that runs parallel to the line between these two corners, if they make one.
pub fn find_parallel_side(corners: [Corner], from: Corner, to: Corner) -> Size? {
  if from == to { return none }
  (east, north) = ((to.east - from.east).units, (to.north - from.north).units)
  for side, a in corners {
    b = corners[(side + 1) % corners.size]
    if a != b and (b.east - a.east).units * north == (b.north - a.north).units * east {
      return side
    }
  }

  none
}

// Twice the triangle's area in square centimetres, which is negative if it runs clockwise.
fn turn(a: Corner, b: Corner, c: Corner) -> Int {
  (b.east - a.east).units * (c.north - a.north).units
    - (b.north - a.north).units * (c.east - a.east).units
}

fn sides_meet(a: Corner, b: Corner, c: Corner, d: Corner) -> Bool {
  (separates(a, b, c, d) and separates(c, d, a, b))
    or is_on_side(c, a, b)
    or is_on_side(d, a, b)
    or is_on_side(a, c, d)
    or is_on_side(b, c, d)
}

fn separates(from: Corner, to: Corner, a: Corner, b: Corner) -> Bool {
  turn(from, to, a).sign() * turn(from, to, b).sign() < 0
}

fn is_on_side(corner: Corner, from: Corner, to: Corner) -> Bool {
  turn(from, to, corner) == 0
    and min(from.east, to.east) <= corner.east <= max(from.east, to.east)
    and min(from.north, to.north) <= corner.north <= max(from.north, to.north)
}

fn doubled_area(corners: [Corner]) -> Int {
  var total = 0
  for at in 2..corners.size { total += turn(corners[0], corners[at - 1], corners[at]) }
  total
}

pub fn is_clockwise(corners: [Corner]) -> Bool { doubled_area(corners) < 0 }

// To the square metre, as the land register gives it.
pub type Hectares = Decimal(4)

pub fn area(corners: [Corner]) -> Hectares {
  Hectares.units((doubled_area(corners).abs() + 10_000) / 20_000)
}
