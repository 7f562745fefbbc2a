import system { FakeDisk }
import ./beds { Bed }
import ./helpers { garden_with, home_bed, lettuce, peas }
import ./patch { Patch }

with Fs, Disk, FileInfo, FileControl = FakeDisk.new()

test "any garden reads back as it was saved" (garden: Garden) {
  save(".", garden)
  expect load(".") == garden
}

test "an older garden opens with no patch counted as cut short" {
  place = `"area": {"left": 0, "top": 0, "right": 100, "bottom": 100}`
  details = `"crop": "Peas", "family": "legume", "spacing": {"across": 25, "down": 25}`
  days = `"stay": {"first": "2027-04-01", "last": "2027-06-30"}`
  io.save("garden.json", `{"plantings": {"patches": [{` + "{details}, {days}, {place}" + `}]}}`)
  expect load(".") is some(found)
    and found.plantings.patches == [Patch { ..peas(), days_before_cut: none }]
}

test "a file that breaks a rule, or has a field that a save would drop, is refused" {
  text = to_text(garden_with([peas(), lettuce()]))
  (from, to) = each(
    ("2027-07-01", "2027-06-30"),
    ("2027-08-31", "2027-01-01"),
    (`"across": 25`, `"across": 0`),
    (`"right": 100`, `"right": 0`),
    (`"crop"`, `"days_before_cut": 0, "crop"`),
    (`"crop"`, `"variety": "Alderman", "crop"`),
  )
  io.save("garden.json", text.replace(from, to))
  expect load(".") fails json.Error { .. }
}

test "a power cut in a save leaves the old garden or the new one" {
  before = garden_with([peas()])
  var after = garden_with([peas(), lettuce()])
  after.change_bed(2028, home_bed(), Bed { ..home_bed(), name: "Renamed" })
  save(".", before)
  Disk.power_loss_after = each(0..10)
  was_saved = {
    save(".", after)
    true
  } catch _ {
    false
  }

  Disk.restart(each(0..10))
  found = load(".")
  expect found == after or (found == before and not was_saved)
}
