import system { FakeDisk }
import ./beds { Bed }
import ./helpers { area, garden_with, home_bed, lettuce, north, peas, south }
import ./patch { Patch }

with Fs, Disk, FileInfo, FileControl = FakeDisk.new()

test "any garden reads back as it was saved" (garden: Garden) {
  var file = GardenFile()
  file.save(".", garden)
  expect load(".")?.garden == garden
}

test "an older garden opens with no patch counted as cut short" {
  place = `"area": {"left": 0, "top": 0, "right": 100, "bottom": 100}`
  details = `"crop": "Peas", "family": "legume", "spacing": {"across": 25, "down": 25}`
  days = `"stay": {"first": "2027-04-01", "last": "2027-06-30"}`
  io.save("garden.json", `{"plantings": {"patches": [{` + "{details}, {days}, {place}" + `}]}}`)
  expect load(".") is some(found)
    and found.garden.plantings.patches == [Patch { ..peas(), days_before_cut: none }]
}

test "a file that breaks a rule, or has a field that a save would drop, is refused" {
  text = to_text(garden_with([peas(), lettuce()]))
  (from, to) = each(
    ("2027-07-01", "2027-06-30"),
    ("2027-08-31", "2027-01-01"),
    (`"across": 25`, `"across": 0`),
    (`"right": 100`, `"right": 0`),
    (`"crop"`, `"days_before_cut": 0, "crop"`),
    (`"crop"`, `"variety": "Alderman", "crop"`),
  )
  io.save("garden.json", text.replace(from, to))
  expect load(".") fails json.Error { .. }
}

test "a power cut in a save leaves the old garden or the new one" {
  before = garden_with([peas()])
  var after = garden_with([peas(), lettuce()])
  _ = after.change_bed(2028, home_bed(), Bed { ..home_bed(), name: "Renamed" })
  var file = GardenFile()
  file.save(".", before)
  Disk.power_loss_after = each(0..10)
  was_saved = {
    file.save(".", after)
    true
  } catch _ {
    false
  }

  Disk.restart(each(0..10))
  found = load(".")?.garden
  expect found == after or (found == before and not was_saved)
}

test "a file that can no longer be opened is left alone" {
  var file = GardenFile()
  file.save(".", garden_with([]))
  Fs.denied = ["garden.json"]
  file.save(".", garden_with([peas()]))
  expect Fs.files["garden.json"] == to_text(garden_with([]))
  expect Fs.files["garden-conflict-1.json"] == to_text(garden_with([peas()]))
}

test "saves that fail at any step aren't taken for something else's change" {
  var file = GardenFile()
  file.save(".", garden_with([]))
  is_replaced = each(false, true)
  if is_replaced { io.save("garden.json", "another's") }
  for patch in [peas(), lettuce()] {
    Fs.failing_changes = [each(0..10)]
    file.save(".", garden_with([patch])) catch _ {}
  }

  Fs.failing_changes = []
  last = garden_with([peas(), lettuce()])
  file.save(".", last)
  expect file.name() == if is_replaced { "garden-conflict-1.json" } else { "garden.json" }
  expect Fs.files[file.name()] == to_text(last)
}

data OlderLayout { since: Int, beds: List<Bed> }
OlderLayout is json.Json

// What a later year may have of North.
fn norths() -> List<List<Bed>> {
  [[], [north()], [Bed { ..north(), name: "Top" }], [Bed { ..north(), area: area(0, 0, 240, 160) }]]
}

test "in an older garden, a bed that differs in a later year counts as changed there" {
  years = [[north()], each(norths()), each(norths())].map(beds => beds + [south()])
  layouts = List.filled_by(3, at => json.encode(OlderLayout { since: 2027 + at, beds: years[at] }))
  io.save("garden.json", `{"beds": {"layouts": [` + layouts.join(", ") + `]}}`)
  var garden = load(".")?.garden else panic("it was just saved")
  if each(false, true) { garden = json.decode_saved<Garden>(to_text(garden)) }
  for at, beds in years { expect garden.beds.in_year(2027 + at) == beds }

  differs = years.find_where(beds => not beds.has(north()))
  expect garden.change_bed(2027, north(), none) == differs.map(at => 2027 + at)
  expect garden.change_bed(2027, south(), none) is none
  for at, beds in years {
    is_reached = at < (differs else years.size)
    expect garden.beds.in_year(2027 + at) == beds.filter(bed => bed != south() and not is_reached)
  }
}
