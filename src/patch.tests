import ./helpers { area, lettuce, peas, stay }

fn count_in(width: Int, height: Int, across: Length, down: Length) -> Size {
  Patch { ..peas(), area: area(-10, 7, width, height), spacing: Spacing { across, down } }.count()
}

test "only whole plants are counted" {
  expect count_in(120, 90, 30, 30) == 12
  expect count_in(119, 89, 30, 30) == 6
  expect count_in(100, 100, 10, 40) == 20

  // There's soil enough for many here, but the strip is too narrow for any.
  expect count_in(1000, 29, 30, 30) == 0
}

test "the largest patch is counted exactly" {
  whole = area(-1_000_000, -1_000_000, 2_000_000, 2_000_000)
  expect Patch { ..peas(), area: whole, spacing: Spacing { across: 1, down: 1 } }.count()
    == 4_000_000_000_000
}

test "lettuce can follow peas the next day, but not on their last day" {
  expect not peas().clashes_with(lettuce())
  expect peas().clashes_with(Patch { ..lettuce(), stay: stay("2027-06-30", "2027-08-31") })
}

test "neighbors may share an edge, but not a centimeter" {
  expect not peas().clashes_with(Patch { ..peas(), area: area(100, 0, 50, 50) })
  expect peas().clashes_with(Patch { ..peas(), area: area(99, 99, 50, 50) })
}
