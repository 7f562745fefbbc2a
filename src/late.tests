import time { Date }
import ./beds { Bed }
import ./dates { Stay }
import ./helpers { area, crop, day, garden_with, home_bed, lettuce, peas, share_soil, stay }
import ./repeats

fn stays(garden: Garden) -> List<Stay> { garden.plantings.patches.map(patch => patch.stay) }

test "the extra week can't run into a patch that starts a few days later" {
  gap = each(2..=8)
  later = Patch { ..lettuce(), stay: stay("2027-07-0{gap - 1}", "2027-08-31") }
  var garden = garden_with([Patch { ..peas(), stay: stay("2027-04-01", "2027-06-29") }, later])
  if gap <= 7 {
    expect give_week(edit garden, 0) fails Refusal.taken(later)
  } else {
    expect give_week(edit garden, 0) == 0
    expect stays(garden) == [stay("2027-04-01", "2027-07-06"), later.stay]
  }
}

test "a follow-on crop can't be moved into a patch that stays, but it can pass over one" {
  cress = crop("Cress", :brassica, "2027-07-01", "2027-07-02", area(0, 0, 200, 100))
  beside = crop("Radishes", :brassica, "2027-07-04", "2027-07-07", area(100, 0, 100, 100))
  var garden = garden_with([peas(), cress, beside])
  expect give_week(edit garden, 0) == 1
  expect stays(garden)[1..] == [stay("2027-07-08", "2027-07-09"), beside.stay]

  longer = Patch { ..beside, stay: stay("2027-07-04", "2027-07-08") }
  garden = garden_with([peas(), cress, longer])
  expect give_week(edit garden, 0) fails Refusal.taken(longer)
  expect garden == garden_with([peas(), cress, longer])
}

test "only a first day that moves into a new year needs a bed" {
  kale = crop("Kale", :brassica, "2027-07-01", "2027-12-28")
  var garden = garden_with([peas(), kale])
  _ = garden.change_bed(each(2027, 2028), home_bed(), none)
  expect give_week(edit garden, 0) == 1
  expect give_week(edit garden, 1) == 0
  expect stays(garden)[1] == stay("2027-07-08", "2028-01-11")
}

test "a follow-on crop can't pass the calendar's end" {
  leeks = crop("Leeks", :allium, "9999-08-01", "9999-12-25")
  var garden = garden_with([crop("Peas", :legume, "9999-04-01", "9999-07-31"), leeks])
  expect give_week(edit garden, 0) fails :end_of_calendar
}

test "a late patch is repeated with its new days, or with those from before a longer cut" {
  (cleared, last) = each(("06-30", "07-07"), ("06-27", "07-04"), ("04-10", "06-30"))
  var garden = garden_with([peas().cleared_on(day("2027-{cleared}"))])
  _ = give_week(edit garden, 0)
  expect repeats.due(garden.plantings.patches, 2028)
    == [Patch { ..peas(), stay: stay("2028-04-01", "2028-{last}") }]
}

test "across 29 February, a late patch is repeated on its dates as any other is" {
  var garden = garden_with([crop("Garlic", :allium, "2027-10-20", "2028-07-11")])
  _ = give_week(edit garden, 0)
  expect repeats.due(garden.plantings.patches, 2028)[0].stay == stay("2028-10-20", "2029-07-18")
}

// A slow version of what NOTES.md says under "A late crop". Returns the new patches and how many
// moved, or none if it's refused.
fn plainly(garden: Garden, index: Size) -> (List<Patch>, Size)? {
  had = garden.plantings.patches
  var moved = List<Patch>()
  for _ in had {
    moved = had.filter(patch => ([had[index]] + moved).any(earlier => {
      time.days_between(earlier.stay.last, patch.stay.first) == 1
        and share_soil(earlier.area, patch.area)
    }))
  }

  var now = copy had
  now[index].stay.last = try had[index].stay.last.plus_days(7)
  if now[index].days_before_cut is some(days) and now[index].stay.days() >= days {
    now[index].days_before_cut = none
  }

  for edit patch in now {
    if not moved.has(patch) { continue }
    year = patch.stay.first.year
    patch.stay = Stay {
      first: try patch.stay.first.plus_days(7),
      last: try patch.stay.last.plus_days(7),
    }

    beds = garden.beds.in_year(patch.stay.first.year)
    if patch.stay.first.year != year and not beds.any(bed => bed.area.contains(patch.area)) {
      return none
    }
  }

  for at, one in now {
    for other in now[..at] {
      shares_days = max(one.stay.first, other.stay.first) <= min(one.stay.last, other.stay.last)
      if shares_days and share_soil(one.area, other.area) { return none }
    }
  }

  (now, moved.size)
}

// There are few of everything, and a sowing starts just after an earlier one, so that most gardens
// have follow-on crops and near misses.
type OneOfFour = Int where 0 <= it <= 3

data Sowing {
  after: u8,
  gap: OneOfFour,
  length: OneOfFour,
  left: OneOfFour,
  is_wide: Bool,
  cut: OneOfFour,
}

fn garden_from(start: Date, sowings: [Sowing]) -> Garden {
  var garden = garden_with([])
  for sowing in sowings {
    ends = [start] + stays(garden).map(planted => planted.last)
    first = ends[ends.size - 1 - sowing.after % ends.size].plus_days([1, 1, 2, 8][sowing.gap])
      else continue
    days = [1, 2, 7, 15][sowing.length]
    last = first.plus_days(days - 1) else continue
    place = area(sowing.left * 50, 0, if sowing.is_wide { 150 } else { 50 }, 100)
    days_before_cut = if sowing.cut == 0 { none } else { some(days + 5 + sowing.cut) }
    patch = Patch { ..peas(), stay: Stay { first, last }, area: place, days_before_cut }
    garden.plant(patch) catch _taken {}
  }

  garden
}

test "another week does what a plain version does, for each patch in turn" (sowings: List<Sowing>) {
  start = day(each("2027-12-10", "2028-02-15", "9999-12-01"))
  var garden = garden_from(start, sowings.first_items(12))
  if each(false, true) {
    _ = garden.change_bed(2028, home_bed(), Bed { ..home_bed(), area: area(0, 0, 150, 120) })
  }

  for index in 0..garden.plantings.patches.size {
    had = copy garden
    count = give_week(edit garden, index) catch _ {
      expect plainly(had, index) is none and garden == had
      continue
    }

    expect plainly(had, index) == (garden.plantings.patches, count)
    expect garden.beds == had.beds and garden.rests == had.rests
  }
}
