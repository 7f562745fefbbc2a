import ./helpers { crop, peas }

fn names(search: Str, patches: [Patch]) -> List<Text> {
  matching(search, patches).map(crop => crop.name)
}

test "a crop that she has grown is offered once, as she last entered it" {
  wide = Patch { ..peas(), crop: "PEAS", spacing: Spacing { across: 8, down: 50 } }
  expect matching(" peas ", [peas(), wide]) == [as_grown(wide)]
}

test "an exact name comes first, and a new one last" {
  chickpeas = crop("Chickpeas", :legume, "2026-05-01", "2026-08-01")
  expect names("peas", [chickpeas]) == ["Peas", "Chickpeas"]
  expect names("Pea", [chickpeas]) == ["Chickpeas", "Peas", "Pea"]
}

test "her own crop is found, however its accent was typed" {
  mache = crop("M\u{e2}che", :aster, "2026-09-01", "2026-12-01")
  expect matching("Ma\u{302}che", [mache]) == [as_grown(mache)]
}

test "there's always something to choose" (search: Text) {
  expect not matching(search, []).is_empty()
}
