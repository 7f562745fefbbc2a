import ./helpers { area, crop, lettuce, peas, stay }

test "lettuce follows peas, and then the peas can't be kept in for longer" {
  var plantings = Plantings()
  plantings.put(peas())
  plantings.put(lettuce())
  late_peas = Patch { ..peas(), stay: stay("2027-04-01", "2027-07-01") }
  expect plantings.put(late_peas, replacing: 0) fails Refusal.taken(lettuce())
  expect plantings.patches == [peas(), lettuce()]
}

test "a patch can move onto ground that it holds itself" {
  var plantings = Plantings()
  plantings.put(peas())
  nudged = Patch { ..peas(), area: area(10, 0, 100, 100) }
  plantings.put(nudged, replacing: 0)
  expect plantings.patches == [nudged]
}

test "a crop that stays over winter holds its ground in the next year, until it's removed" {
  var plantings = Plantings()
  garlic = crop("Garlic", :allium, "2026-10-15", "2027-07-10")
  plantings.put(garlic)
  expect plantings.put(peas()) fails Refusal.taken(garlic)
  plantings.remove(0)
  plantings.put(peas())
}
