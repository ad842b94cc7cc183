import ./samples { corners }

test "an L-shaped plot is sound whichever way round it's entered" {
  shape = corners([(0, 0), (200, 0), (200, 50), (100, 50), (100, 100), (0, 100)])
  expect find_flaw(shape) is none and find_flaw(shape.reversed()) is none
  expect area(shape) == 1.5 and area(shape.reversed()) == 1.5
  expect not is_clockwise(shape) and is_clockwise(shape.reversed())
}

test "a corner may be partway along a straight boundary" {
  expect find_flaw(corners([(0, 0), (5, 0), (7, 0), (10, 0), (10, 10)])) is none
}

test "corners that don't enclose one piece of ground are refused" {
  expect find_flaw(corners([(0, 0), (10, 0)])) == :too_few_corners
  expect find_flaw(corners([(0, 0), (10, 10), (5, 5)])) == :no_area
  expect find_flaw(corners([(0, 0), (10, 0), (10, 10), (0, 0)])) == :same_corner(0, 3)
  expect find_flaw(corners([(0, 0), (10, 0), (0, 10), (10, 10)])) == :sides_meet(1, 3)
}

test "a boundary that touches itself or doubles back is refused" {
  expect find_flaw(corners([(0, 0), (10, 0), (10, 10), (5, 0), (0, 10)])) == :sides_meet(0, 2)
  expect find_flaw(corners([(0, 0), (10, 0), (5, 0), (5, 5)])) == :sides_meet(0, 2)
}

test "a digit that's left out of a coordinate is noticed" {
  slipped = corners([(840_000, 6_660_000), (840_100, 666_000), (840_100, 6_660_100)])
  expect find_flaw(slipped) == :too_far_apart(0, 1)
}

// One of nine pegs, in a square with a metre between them.
type Peg = Int where 0 <= it < 9

// Sides that run between pegs can only meet at a whole number of these steps along each.
const steps = 120

fn walk_repeats_a_place(pegs: [Peg]) -> Bool {
  var visited = Set<(Int, Int)>()
  for at, from in pegs {
    to = pegs[(at + 1) % pegs.size]
    for step in 0..steps {
      east = from % 3 * (steps - step) + to % 3 * step
      north = from / 3 * (steps - step) + to / 3 * step
      if not visited.add((east, north)) { return true }
    }
  }

  false
}

// Tries these pegs as an outline, and each way to go on from them to at most five.
fn check_outlines_from(pegs: [Peg]) {
  is_sound = pegs.size >= 3 and not walk_repeats_a_place(pegs)
  expect (find_flaw(corners(pegs.map(peg => (peg % 3, peg / 3)))) is none) == is_sound
  if pegs.size == 5 { return }
  for peg in 0..9 {
    if not pegs.has(peg) { check_outlines_from(pegs + [peg]) }
  }
}

test "an outline is accepted just when a walk round it passes no place twice" {
  check_outlines_from([])
}

test "corners may be 10 km apart, and no more" {
  expect find_flaw(corners([(0, 0), (6000, 0), (6000, 8000)])) is none
  expect find_flaw(corners([(0, 0), (6000, 0), (6000, 8001)])) == :too_far_apart(0, 2)
}
