import ./samples { corners }

test "an L-shaped plot is sound whichever way round it's entered" {
  shape = corners([(0, 0), (200, 0), (200, 50), (100, 50), (100, 100), (0, 100)])
  expect find_flaw(shape) is none and find_flaw(shape.reversed()) is none
  expect area(shape) == 1.5 and area(shape.reversed()) == 1.5
  expect not is_clockwise(shape) and is_clockwise(shape.reversed())
}

test "a corner may be partway along a straight boundary" {
  expect find_flaw(corners([(0, 0), (5, 0), (7, 0), (10, 0), (10, 10)])) is none
}

test "corners that don't enclose one piece of ground are refused" {
  expect find_flaw(corners([(0, 0), (10, 0)])) == :too_few_corners
  expect find_flaw(corners([(0, 0), (10, 10), (5, 5)])) == :no_area
  expect find_flaw(corners([(0, 0), (10, 0), (10, 10), (0, 0)])) == :same_corner(0, 3)
  expect find_flaw(corners([(0, 0), (10, 0), (0, 10), (10, 10)])) == :sides_meet(1, 3)
}

test "a boundary that touches itself or doubles back is refused" {
  expect find_flaw(corners([(0, 0), (10, 0), (10, 10), (5, 0), (0, 10)])) == :sides_meet(0, 2)
  expect find_flaw(corners([(0, 0), (10, 0), (5, 0), (5, 5)])) == :sides_meet(0, 2)
}

test "a digit that's left out of a coordinate is noticed" {
  slipped = corners([(840_000, 6_660_000), (840_100, 666_000), (840_100, 6_660_100)])
  expect find_flaw(slipped) == :too_far_apart(0, 1)
}
