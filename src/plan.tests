import ./families { Family }
import ./helpers { area, crop, day, garden_of, north, south, sown, square, stay }
import ./plain { Sowing, small_garden }

fn planned(patches: [Patch]) -> List<Patch> {
  Plan(garden_of([north(), south()], patches), 2028).patches()
}

test "strawberries are skipped, and peas that were cleared early get their full days" {
  lost = square("Peas", "2027-04-01", 0, 200).cleared_on(day("2027-04-10"))
  garlic = square("Garlic", "2027-10-20", 120, 0)
  expect planned([square("Strawberries", "2027-04-01", 0, 0), garlic, lost]) == [
    Patch { ..garlic, area: area(0, 200, 120, 120), stay: stay("2028-10-20", "2029-07-11") },
    square("Peas", "2028-04-01", 120, 200),
  ]
}

test "cabbage keeps off amber ground, and stays where it was if its family needs no rest" {
  grown = [square("Cabbage", "2027-04-01", 0, 0), square("Turnips", "2030-04-01", 120, 0)]
  var garden = garden_of([north(), south()], grown)
  expect Plan(garden, 2028).patches() == [square("Cabbage", "2028-04-01", 0, 200)]
  garden.rests[:brassica] = 0
  expect Plan(garden, 2028).patches() == [square("Cabbage", "2028-04-01", 0, 0)]
}

fn strip(first: Str, left: Int, top: Int) -> Patch {
  sown("Lettuce", first, area(left, top, 60, 120))
}

test "a lettuce that's already planted stands in for May's" {
  grown = [strip("2027-04-01", 0, 0), strip("2027-05-01", 60, 0), strip("2027-06-01", 120, 0)]
  expect planned(grown + [Patch { ..strip("2028-05-08", 0, 200), crop: "lettuce" }])
    == [strip("2028-04-01", 180, 0), strip("2028-06-01", 60, 200)]
}

test "of two that stay as long, the larger chooses first" {
  expect planned([strip("2027-04-01", 0, 200), square("Lettuce", "2027-04-01", 60, 200)])
    == [strip("2028-04-01", 120, 0), square("Lettuce", "2028-04-01", 0, 0)]
}

// Gives ground to one repeat after another, by planting each in a copy of the garden.
fn plain_rows(take garden: Garden, wanted: [Patch]) -> List<Row> {
  var rows = wanted.map(repeat => Row { repeat, planned: none })
  var waiting = List.filled_by(wanted.size, index => index)
  while not waiting.is_empty() {
    var next = waiting[0]
    for index in waiting {
      if priority(wanted[index]) > priority(wanted[next]) { next = index }
    }

    waiting.retain(index => index != next)
    rows[next].planned = plain.placed(garden, wanted[next])
    if rows[next].planned is some(patch) { garden.plant(patch) }
  }

  rows
}

fn priority(patch: Patch) -> (Int, Int) {
  (time.days_between(patch.stay.first, patch.stay.last), patch.area.width() * patch.area.height())
}

test "the repeats choose as a plain version has them, with any row left out" (
  sowings: List<Sowing>,
  choice: u8,
) {
  garden = small_garden(sowings)
  plan = Plan(garden, 2028)
  wanted = repeats.due(garden.plantings.patches, 2028)
  expect plan.rows == plain_rows(garden, wanted)
  if wanted.is_empty() { return }
  out = choice % wanted.size
  expect plan.without(out, garden).rows == plain_rows(garden, wanted[..out] + wanted[out + 1..])
}

// The relatives that the panel would warn of, earlier or later.
fn warnings(garden: Garden, index: Size) -> List<Patch> {
  patch = garden.plantings.patches[index]
  relatives = garden.relatives_of(patch, index)
  (relatives.recent + relatives.upcoming).filter(other => other.area.overlaps(patch.area))
}

test "a plan changes nothing that was there, adds no warning, and leaves no more to plant" (
  sowings: List<Sowing>,
) {
  before = small_garden(sowings)
  had = before.plantings.patches
  plan = Plan(before, 2028)
  var after = copy before
  plan.plant_in(edit after)
  expect after.plantings.patches == had + plan.patches()
  expect after.beds == before.beds and after.rests == before.rests
  for index in 0..after.plantings.patches.size {
    expect warnings(after, index) == if index < had.size { warnings(before, index) } else { [] }
  }

  again = Plan(after, 2028)
  expect again.patches().is_empty() and again.rows.size == plan.count_leftovers()
}

// These are one crop and one size, so they tie whenever their first days allow.
fn manure(first: Str, family: Family, left: Int) -> Patch {
  crop("Green manure", family, first, "{first.first_bytes(4)}-06-01", area(left, 0, 30, 30))
}

test "planning again finds nothing, however the stand-ins tie" {
  // The kale turns the whole bed red for its relatives, so that they're left over.
  var patches: List<Patch> = [crop("Kale", :brassica, "2026-05-01", "2026-10-01", north().area)]
  for left in [0, 30, 60] {
    patches.push(manure(each("2027-05-01", "2027-05-03"), each(:legume, :brassica), left))
  }

  if each(false, true) {
    patches.push(manure(each("2028-05-01", "2028-05-02"), each(:legume, :brassica), 90))
  }

  var garden = garden_of([north()], patches)
  plan = Plan(garden, 2028)
  plan.plant_in(edit garden)
  again = Plan(garden, 2028)
  expect again.patches().is_empty() and again.rows.size == plan.count_leftovers()
}
