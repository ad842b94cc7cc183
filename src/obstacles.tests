import ./samples { finished_plot, obstacle }

fn flaw_of(pairs: [(Int, Int)]) -> Flaw? {
  obstacle("Hut", pairs).find_flaw(finished_plot().corners)
}

test "a point, a line and an area either way round are finished, in the plot or out of it" {
  expect flaw_of([(900, 900)]) is none and flaw_of([(0, 0), (100, 0)]) is none
  expect flaw_of(each([(-5, 0), (9, 0), (0, 9)], [(0, 9), (9, 0), (-5, 0)])) is none
}

test "an unfinished obstacle says what's wrong with it" {
  expect flaw_of([]) == :no_corner
  expect flaw_of([(5, 5), (5, 5)]) == :outline(:same_corner(0, 1))
  expect flaw_of([(0, 0), (9, 0), (0, 9), (0, 0)]) == :outline(:same_corner(0, 3))
  expect flaw_of([(10, 10), (20, 20), (20, 10), (10, 20)]) == :outline(:sides_meet(0, 2))
  expect flaw_of([(0, 0), (10, 0), (10, 10), (5, 0), (0, 10)]) == :outline(:sides_meet(0, 2))
  expect flaw_of([(0, 0), (5, 5), (9, 9)]) == :outline(:no_area)
  expect flaw_of([(0, 0), (5, 5), (7, 7), (9, 9)]) == :outline(:sides_meet(1, 3))
}

test "a corner may be 10 km from each of its own and of the plot's, and no more" {
  expect flaw_of([(-5000, 0), (5000, 0)]) is none
  expect flaw_of([(-5000, 0), (5001, 0)]) == :outline(:too_far_apart(0, 1))
  expect flaw_of([(6000, 8000)]) is none
  expect flaw_of([(50, 50), (6000, 8001)]) == :far_from_plot(1, 0)
  expect flaw_of([(843_000, 6_665_000)]) == :far_from_plot(0, 0)
}
