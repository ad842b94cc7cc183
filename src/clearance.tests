fn side(from: (Int, Int), to: (Int, Int), strip: Width) -> Side {
  Side {
    from: Point { along: from.0, across: from.1 },
    to: Point { along: to.0, across: to.1 },
    strip,
  }
}

test "a side that's square to the row keeps vines off its strip" {
  expect side((0, 0), (0, 50_000), 6000).shadow(20_000, 6000) == Shadow { start: -6000, end: 6000 }
}

test "a slanting strip covers more of the row than its width" {
  expect side((0, 0), (40_000, 30_000), 6000).shadow(15_000, 6000)
    == Shadow { start: 10_000, end: 30_000 }
}

test "a strip is round at its ends" {
  headland = side((0, 0), (0, 50_000), 5000)
  expect headland.shadow(-3000, 5000) == Shadow { start: -4000, end: 4000 }
  expect headland.shadow(each(-5000, 55_000), 5000) is none
}

test "a row that runs into a narrow strip still stops a turning room short" {
  expect side((0, 0), (120_000, 50_000), 500).shadow(25_000, 6000)
    == Shadow { start: 54_000, end: 66_000 }
  expect side((0, 0), (30_000, 0), 500).shadow(0, 6000) == Shadow { start: -6000, end: 36_000 }
}

test "a root is rounded up, and no further" (n: u32) {
  root = Int(n) * 1000 + 2
  expect root_up(i128(root) * root - each(0, 1)) == root
  expect root_up(i128(root) * root + 1) == root + 1
}
