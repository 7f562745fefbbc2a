import ./helpers { area, crop, day, peas, sown, stay }

fn stays(patches: [Patch], year: Year) -> List<Stay> { due(patches, year).map(patch => patch.stay) }

test "only what was planted the year before is repeated, on its ground and with its dates" {
  autumn = crop("Garlic", :allium, "2026-10-15", "2027-07-10")
  expect due([autumn, peas()], 2028) == [Patch { ..peas(), stay: stay("2028-04-01", "2028-06-30") }]
  expect due([autumn, peas()], each(0, 2026, 2029)).is_empty()
}

test "a leap day moves as it does with >" {
  expect stays([crop("Kale", :brassica, "2028-02-29", "2028-03-10")], 2029)
    == [stay("2029-02-28", "2029-03-10")]
  expect stays([sown("Garlic", "2027-10-20", area(0, 0, 60, 60))], 2028)
    == [stay("2028-10-20", "2029-07-11")]
}

test "a patch that was cut short is repeated for its full number of days, and isn't cut short" {
  expect due([peas().cleared_on(day("2027-04-10"))], 2028) == due([peas()], 2028)
  garlic = sown("Garlic", "2027-10-20", area(0, 0, 60, 60)).cleared_on(day("2027-11-01"))
  expect stays([garlic], 2028) == [stay("2028-10-20", "2029-07-12")]
}

test "a patch that's still in the ground on its new first day is skipped, by its real last day" {
  expect due([crop("Kale", :brassica, "2027-04-01", "2028-04-01")], 2028).is_empty()
  expect due([crop("Kale", :brassica, "2027-04-01", "2028-03-31")], 2028).size == 1
  lost = sown("Strawberries", "2027-04-01", area(0, 0, 60, 60)).cleared_on(day("2027-06-01"))
  expect stays([lost], 2028).map(again => again.days()) == [156 * 7]
}

test "a repeat that would run past the calendar's end is skipped" {
  winter = crop("Kale", :brassica, "9998-10-01", "9999-01-01")
  expect due([winter, winter.cleared_on(day("9998-10-02"))], 9999).is_empty()
  expect due([crop("Kale", :brassica, "9998-10-01", "9998-12-31")], 9999).size == 1
}

fn salad(first: Str, width: Int = 60) -> Patch { sown("Lettuce", first, area(0, 0, width, 60)) }

test "a patch stands in for one of its own crop, however the name was typed" {
  grown = Patch { ..salad("2027-04-01"), crop: "M\u{e2}che" }
  (name, left) = each(("MA\u{302}CHE", 1), ("Mache", 2))
  expect due([grown, grown, Patch { ..salad("2028-09-01"), crop: name }], 2028).size == left
}

test "the nearest pair is matched first, whichever patch was added first" {
  grown = [salad("2027-04-01"), salad("2027-05-01"), salad("2027-06-15")]
  expect due(grown + [salad("2028-05-10"), salad("2028-05-02")], 2028) == [salad("2028-04-01")]
}

test "area decides only between pairs that are as near in first day" {
  grown = [salad("2027-05-01", 100), salad("2027-05-03", 50)]
  expect due(grown + [salad("2028-05-02", 60)], 2028) == [salad("2028-05-01", 100)]
  expect due(grown + [salad("2028-05-01", 50)], 2028) == [salad("2028-05-03", 50)]
}

test "a skipped patch uses up no stand-in" {
  standing = crop("Lettuce", :aster, "2027-05-01", "2028-06-01")
  expect due([standing, salad("2027-09-01"), salad("2028-05-01")], 2028).is_empty()
}

test "in a tie, a patch stands in for the one that it's just like, even if it was turned" {
  long = sown("Peas", "2027-04-01", area(0, 0, 180, 40))
  planted = sown("Peas", "2028-04-01", area(0, 0, 120, 60)).turned() else panic("it's in range")
  expect due([long, sown("Peas", "2027-04-01", area(0, 0, 120, 60)), planted], 2028)
    == due([long], 2028)
}

test "planting one of two alike doesn't move another patch's stand-in" {
  grown = [salad("2027-05-01"), salad("2027-05-03"), salad("2027-05-01"), salad("2028-05-02")]
  expect due(grown, 2028) == [salad("2028-05-03"), salad("2028-05-01")]
  expect due(grown + [salad("2028-05-01")], 2028) == [salad("2028-05-03")]
}
