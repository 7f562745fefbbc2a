// These tests draw and change beds by the keys, and look at the years before and after.
import json
import time
import ./beds { Bed }
import ./driver { Driver, erase, escape, on_the_peas }
import ./garden { Garden }
import ./helpers { Few, area, crop, garden_with, home_bed, north, peas, south, square }
import ./patch { Patch }

test "a bed is drawn, sized and named" {
  var driver = Driver()
  expect driver.press("bljLLK").contains("2.8 × 1 m")
  _ = driver.press("\r By the shed \r")
  expect driver.app.beds() == [Bed { name: "By the shed", area: area(20, 20, 280, 100) }]
}

test "a bed that isn't named gets a number" {
  var driver = Driver()
  _ = driver.press("b\r\rJJb\r{escape}")
  expect driver.app.beds().map(bed => bed.name) == ["Bed 1", "Bed 2"]
}

test "a bed can't be put down on another, and Esc leaves the garden as it was" {
  var driver = Driver(garden_with([]))
  expect driver.press("b\r").contains("That would overlap Home.")
  _ = driver.press("{escape}Bll{escape}")
  expect driver.app.beds() == [home_bed()] and driver.app.hand is :empty
}

test "a redrawn bed leaves its patches where they are, and says so" {
  var driver = Driver(garden_with([peas()]))
  expect driver.press("Bl\r").contains("1 patch is now outside the beds.")
  expect driver.patches() == [peas()]
}

test "she's told when last autumn's crop is left outside, by redrawing or by removing" {
  var driver = Driver(garden_with([crop("Garlic", :allium, "2026-10-15", "2027-07-10")]))
  expect driver.press(each("Bl\r", "X")).contains("1 patch is now outside the beds.")
}

test "a bed isn't blamed for a patch that was outside already" {
  var driver = Driver(garden_with([peas()]))
  expect not driver.press("XJJb\r\rBL\r").contains("outside the beds")
}

// There are few years and places, so that a change often meets a patch.
data Sowing { place: Few, year: Few, winters: Few }
data Redrawing { year: Few, kind: u8 }

fn has_bed(garden: Garden, patch: Patch, year: time.Year) -> Bool {
  garden.beds.in_year(year).any(bed => bed.area.contains(patch.area))
}

test "any change to a bed tells of just the patches that it leaves outside" (
  sowings: List<Sowing>,
  redrawings: List<Redrawing>,
) {
  var garden = garden_with([])
  for sowing in sowings {
    (year, place) = (2026 + sowing.year, area(sowing.place * 100, 0, 100, 100))
    leeks = crop("Leeks", :allium, "{year}-05-01", "{year + sowing.winters}-06-01", place)
    garden.plant(leeks) catch _taken {}
  }

  var driver = Driver(garden)
  for redrawing in redrawings.first_items(6) {
    before = copy driver.app.garden()
    driver.app.cursor = area(140, 0, 20, 20)
    keys = ["Bl\r", "Bh\r", "BH\r", "BL\r", "X"][redrawing.kind % 5]
    screen = driver.press("{escape}g{2026 + redrawing.year}\r{keys}")
    count = driver.patches().count(patch => [2026, 2027, 2028, 2029, 2030].any(year => {
      patch.stay.touches_year(year)
        and has_bed(before, patch, year)
        and not has_bed(driver.app.garden(), patch, year)
    }))

    expect screen.contains("now outside") == (count > 0)
    expect count == 0
      or screen.contains(" {count.with_noun("patch is", "patches are")} now outside")
  }
}

test "a bed is renamed and removed, and an earlier year still has it" {
  var driver = Driver(garden_with([peas()]))
  expect driver.press(">r{erase}Salads\r").contains("Salads")
  expect driver.press(">X").contains("No bed here")
  expect driver.press("<<").contains("Home")
}

test "last year keeps the beds that were drawn for it, before anything is planted" {
  var driver = Driver()
  _ = driver.press("<b\rOld\r>{each("BL\r", "r!\r", "X")}<")
  expect driver.app.beds() == [Bed { name: "Old", area: area(0, 0, 240, 120) }]
}

test "the calendar waits while a bed is held" {
  var driver = Driver(garden_with([]))
  expect driver.press("B>").contains("1 May 2027")
}

fn Driver.beds_in(self, year: time.Year) -> List<Bed> {
  @app.garden().beds.in_year(year).sorted_by(bed => bed.area.top)
}

// North is drawn in 2027 and South in 2028. The calendar is back in 2027, with the cursor on North.
fn with_south_from_2028() -> Driver {
  var driver = Driver()
  _ = driver.press("b\rNorth\r>JJb\rSouth\r<KK")
  driver
}

fn herbs(top: Int) -> Bed { Bed { name: "Herbs", area: area(0, top, 240, 120) } }

test "a bed that was stopped reaches later years once it's moved to free ground" {
  var first = with_south_from_2028()
  screen = first.press("JJb\rHerbs\r")
  var driver = first.reopened()
  moved = driver.press("JJB{"j".repeat(10)}\r")
  expect driver.beds_in(2027) == [north(), herbs(400)]
  for year in 2028..=2029 {
    expect driver.beds_in(year) == [north(), south(), herbs(400)]
  }

  expect screen.contains("The change stops at 2028.") and not moved.contains("stops")
  _ = driver.press("u")
  expect driver.beds_in(2027) == [north(), herbs(200)]
  for year in 2028..=2029 { expect driver.beds_in(year) == [north(), south()] }
}

test "a bed that was stretched too far can still be shortened or removed in later years" {
  var driver = with_south_from_2028()
  screen = driver.press("BJJJJJ\r")
  expect driver.beds_in(2028) == [north(), south()]
  if each(true, false) {
    _ = driver.press("BKKK\r")
    expect driver.beds_in(2028) == [Bed { ..north(), area: area(0, 0, 240, 160) }, south()]
  } else {
    _ = driver.press("X")
    expect driver.beds_in(2028) == [south()]
  }

  expect screen.contains("The change stops at 2028.")
}

test "a change stops where she changed that bed herself, and says so with what it leaves outside" {
  var driver = Driver()
  _ = driver.press("b\rNorth\rg2028-04-01\rppeas\r\r\r>r{erase}Top\r")
  expect driver.press("<X").contains("The change stops at 2029. 1 patch is now outside the beds.")
  expect driver.beds_in(2028).is_empty()
    and driver.beds_in(2029) == [Bed { ..north(), name: "Top" }]
}

test "she's still told where a new bed stops if she keeps its offered name" {
  var driver = with_south_from_2028()
  expect driver.press("JJb\r{each("", "\r", escape)}").contains("The change stops at 2028.")
}

test "her own change in a later year holds, even once the bed is the same in both" {
  var driver = with_south_from_2028()
  _ = driver.press(">>r{erase}Top\r<<r{erase}Top\r")
  driver = driver.reopened()
  expect driver.press("X").contains("The change stops at 2029.")
  expect driver.beds_in(2028) == [south()] and driver.beds_in(2029)[0].name == "Top"
}

test "a change that was undone, or that earlier years got too, stops nothing" {
  var driver = Driver()
  _ = driver.press("b\rNorth\r{each(">r!\ru<", "Bl\r<")}")
  expect driver.press("X").contains("Removed North.") and driver.beds_in(2029).is_empty()
}

test "a bed that all earlier years got is moved in every year, with no stop" {
  var driver = Driver()
  expect not driver.press("b\rNorth\r<Bl\r").contains("stops")
  for year in 2025..=2028 {
    expect driver.beds_in(year) == [Bed { ..north(), area: area(20, 0, 240, 120) }]
  }
}

test "a blank name leaves a bed's name as it was" {
  var driver = on_the_peas()
  expect driver.press("r{erase}   \ru").contains("Nothing to undo.")
  expect driver.beds_in(2027) == [north()]
}

test "in an older garden, a new name holds until the year in which the bed had been moved" {
  saved = """
    \{"beds": \{"layouts": [
      \{"since": 0, "beds": [
        \{"name": "West", "area": \{"left": -240, "top": -120, "right": 0, "bottom": 0}}]},
      \{"since": 2029, "beds": [
        \{"name": "West", "area": \{"left": -240, "top": -120, "right": 0, "bottom": 0}},
        \{"name": "East", "area": \{"left": 100, "top": 0, "right": 340, "bottom": 120}}]},
      \{"since": 2031, "beds": [
        \{"name": "West", "area": \{"left": -260, "top": -120, "right": -20, "bottom": 0}},
        \{"name": "East", "area": \{"left": 100, "top": 0, "right": 340, "bottom": 120}}]}
    ]}}
    """
  var garden = json.decode_saved<Garden>(saved)
  garden.plant(square("Peas", "2027-04-01", -240, -120))
  var driver = Driver(garden)
  expect driver.press(">hkr{erase}Shed\r").contains("The change stops at 2031.")

  west = Bed { name: "West", area: area(-240, -120, 240, 120) }
  (shed, east) = (Bed { ..west, name: "Shed" }, Bed { name: "East", area: area(100, 0, 240, 120) })
  expect driver.beds_in(2027) == [west] and driver.beds_in(2028) == [shed]
  for year in 2029..=2030 { expect driver.beds_in(year) == [shed, east] }
  expect driver.beds_in(2031) == [Bed { ..west, area: area(-260, -120, 240, 120) }, east]
}

test "a bed isn't offered a name that a later year has" {
  var driver = Driver()
  _ = driver.press("b\r\r>JJb\r\r<JJb\r\r")
  expect driver.beds_in(2028).map(bed => bed.name) == ["Bed 1", "Bed 2", "Bed 3"]
}

type Chore = draw | move | stretch | rename | remove
data Work { chore: Chore, year: Few, row: Few, reopens: Bool }

test "every later year gets a change, or she's told of the first that doesn't" (works: [Work; 12]) {
  var driver = with_south_from_2028()
  for step, work in works {
    if work.reopens { driver = driver.reopened() }
    year = 2027 + work.year
    _ = driver.press("{escape}g{year}\r")
    driver.app.cursor = area(0, work.row * 200, 20, 20)
    had = copy driver.app.garden().beds
    if work.chore is not :draw and driver.app.bed_here() is none { continue }
    screen = driver.press(match work.chore {
      :draw => "b\r"
      :move => "B{"j".repeat(10)}\r"
      :stretch => "BJJJJJ\r"
      :rename => "r{erase}Name {step}\r"
      :remove => "X"
    })

    came = driver.beds_in(year).filter(bed => not had.in_year(year).has(bed))
    went = had.in_year(year).filter(bed => not driver.beds_in(year).has(bed))
    var is_stopped = false
    for later in year + 1..=2030 {
      if screen.contains("The change stops at {later}.") { is_stopped = true }
      now = driver.app.garden().beds.in_year(later)
      if is_stopped {
        expect now == had.in_year(later)
      } else {
        expect came.all(bed => now.has(bed)) and not went.any(bed => now.has(bed))
      }
    }
  }
}

test "the offered name has the lowest number that no bed has in any year" (works: [Work; 12]) {
  var driver = Driver()
  for work in works {
    _ = driver.press("g{2027 + work.year}\r")
    driver.app.cursor = area(0, work.row * 200, 20, 20)
    if driver.app.bed_here() is none {
      _ = driver.press("b\r\r")
    } else {
      _ = driver.press(if work.chore is :rename { "r{erase}Bed {work.row + 1}\r" } else { "X" })
    }

    names = [2026, 2027, 2028, 2029].flat_map(year => driver.beds_in(year).map(bed => bed.name))
    lowest = List.filled_by(20, at => "Bed {at + 1}").first_where(name => not names.has(name))
    _ = driver.press("g{2027 + work.row}\rb")
    expect driver.app.hand is :bed(sketch) and lowest == sketch.bed.name
    _ = driver.press(escape)
  }
}
