import ./beds { Bed }
import ./garden { Garden }
import ./helpers { area, crop, day, garden_with, home_bed, lettuce }

fn cabbage() -> Patch { crop("Cabbage", :brassica, "2025-05-01", "2025-10-10") }
fn kale(first: Str) -> Patch { crop("Kale", :brassica, first, "2030-12-31") }

fn warning(garden: Garden, patch: Patch) -> Patch? {
  garden.relatives_of(patch, none).recent_under(patch.area)
}

test "the rest ends the day after its anniversary" {
  garden = garden_with([cabbage()])
  expect warning(garden, kale("2025-10-11")) == cabbage()
  expect warning(garden, kale("2028-10-10")) == cabbage()
  expect warning(garden, kale("2028-10-11")) is none
}

test "a leap day, and the end of the calendar" {
  expect is_resting(day("2024-02-29"), 1, day("2025-02-28"))
  expect not is_resting(day("2024-02-29"), 1, day("2025-03-01"))
  expect is_resting(day("9998-06-01"), 99, day("9999-12-31"))
}

test "a rest agrees with the calendar's own arithmetic" (cleared: Date, rest: RestYears, off: i8) {
  anniversary = cleared.plus_months(12 * rest) else return
  date = anniversary.plus_days(off) else return
  expect is_resting(cleared, rest, date) == (cleared < date and off <= 0)
}

test "a crop in between doesn't hide a relative, and isn't one" {
  garden = garden_with([lettuce(), cabbage()])
  expect warning(garden, kale("2027-09-01")) == cabbage()
  expect warning(garden, crop("Leeks", :allium, "2027-09-01", "2027-12-01")) is none
}

test "only the soil that grew the relative is blamed, however the bed is redrawn" {
  var garden = garden_with([cabbage()])
  _ = garden.change_bed(2027, home_bed(), Bed { name: "New", area: area(90, 0, 300, 120) })
  expect warning(garden, Patch { ..kale("2027-05-01"), area: area(90, 0, 50, 50) }) == cabbage()
  expect warning(garden, Patch { ..kale("2027-05-01"), area: area(100, 0, 50, 50) }) is none
}

test "the gardener's own rest is used" {
  var garden = garden_with([cabbage()])
  garden.rests[:brassica] = 1
  expect warning(garden, kale("2027-05-01")) is none
}

test "another family's rest makes no difference" {
  var garden = garden_with([cabbage()])
  garden.rests[:legume] = each(0, 99)
  expect warning(garden, kale("2028-10-10")) == cabbage()
  expect warning(garden, kale("2028-10-11")) is none
}

test "a relative that's planned for later is told apart, and a patch isn't its own relative" {
  garden = garden_with([cabbage()])
  radish = crop("Radish", :brassica, "2024-04-01", "2024-05-01")
  expect garden.relatives_of(radish, none) == Relatives { recent: [], upcoming: [cabbage()] }
  expect garden.relatives_of(kale("2026-05-01"), 0) == Relatives { recent: [], upcoming: [] }
}
