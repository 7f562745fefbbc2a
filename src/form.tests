import ./helpers { area, peas, stay }

fn filled() -> Form { Form.of(peas(), none) }

test "any patch reads back from its form" (patch: Patch) {
  named = Patch { ..patch, crop: "Peas" }
  expect Form.of(named, none).patch() == named
}

test "the last day can be a length of time" {
  expect Form { ..filled(), last: "2w" }.patch().stay == stay("2027-04-01", "2027-04-14")
  expect Form { ..filled(), last: " 1 d" }.patch().stay == stay("2027-04-01", "2027-04-01")
}

test "each mistake is named" {
  expect Form { ..filled(), crop: " " }.patch() fails :no_crop
  expect Form { ..filled(), across: each("", "0", "-5", "2.5") }.patch() fails :bad_spacing
  expect Form { ..filled(), down: "9999999" }.patch() fails :too_large
  expect Form { ..filled(), first: "2027-02-29" }.patch() fails :bad_first_day
  expect Form { ..filled(), last: each("w", "-1d", "4000000000w") }.patch() fails :bad_last_day
  expect Form { ..filled(), last: each("0d", "2027-03-31") }.patch() fails :backwards
}

test "only a new patch grows to fit a plant" {
  expect Form { ..filled(), across: "150" }.patch().area == peas().area
  expect Form { ..filled(), across: "150", may_grow: true }.patch().area == area(0, 0, 150, 150)
}
