import time { Date }
import ./dates { Stay }
import ./driver { Driver, down, erase, escape, left }
import ./helpers { area, crop, day, garden_with, lettuce, peas }

// Returns the corner of each square that's red, in centimeters.
fn red_ground(app: App) -> List<(Int, Int)> {
  var frame = Frame.new((60, 16)), corners = List<(Int, Int)>()
  draw(edit frame, app)
  reds = [palette.too_recent.background, palette.under_hand(palette.too_recent).background]
  for row, runs in frame.runs() {
    var column = 0
    for run in runs {
      for _ in run.text.chars {
        if column % 2 == 0 and reds.has(run.style.background) {
          corners.push((app.camera.left + column / 2 * 20, app.camera.top + row * 20))
        }

        column += 1
      }
    }
  }

  corners
}

fn beans() -> Patch {
  crop("Beans", :legume, "2026-05-15", "2026-09-30", area(200, 20, 40, 40))
}

test "ground is red only while a relative is carried" {
  var driver = Driver(garden_with([beans(), peas(), lettuce()]))
  expect red_ground(driver.app).is_empty()
  _ = driver.press("\r")
  expect red_ground(driver.app) == [(200, 20), (220, 20), (200, 40), (220, 40)]
  _ = driver.press(">>")
  expect red_ground(driver.app).is_empty()
  _ = driver.press("{escape}g2027-07-01\r\r")
  expect driver.app.hand is :patch(_) and red_ground(driver.app).is_empty()
}

test "the same ground is red after its bed is redrawn and renamed" {
  var driver = Driver(garden_with([beans(), peas()]))
  _ = driver.press("BhLLJ\rr{erase}Big bed\rl\r")
  expect driver.app.beds().map(bed => bed.name) == ["Big bed"]
  expect red_ground(driver.app) == [(200, 20), (220, 20), (200, 40), (220, 40)]
}

test "a patch may go on red ground, and keeps its warning" {
  var driver = Driver(garden_with([beans(), peas()]))
  expect not driver.press("\rlllll").contains("Beans grew here")
  expect driver.press("l").contains("! Beans grew here until 30")
  expect driver.press("\r").contains("! Beans grew here") and driver.app.hand is :empty
  expect driver.press("g2026-06-01\rllllj").contains("? Peas follows too soon")
}

test "the panel names the latest relative before a patch, and the first one after it" {
  patches: List<Patch> = [
    crop("Vetch", :legume, "2025-07-01", "2025-08-31"),
    crop("Clover", :legume, "2026-07-01", "2026-08-31"),
    crop("Lupins", :legume, "2026-07-01", "2026-10-31", area(200, 0, 100, 100)),
    peas(),
    crop("Soy", :legume, "2027-08-01", "2027-09-30", area(200, 0, 100, 100)),
    crop("Lentils", :legume, "2028-04-01", "2028-06-30"),
    crop("Beans", :legume, "2029-04-01", "2029-06-30"),
  ]
  var driver = Driver(garden_with(if each(false, true) { patches.reversed() } else { patches }))
  screen = driver.press(each("", "\r"))
  expect screen.contains("! Clover grew here until 31") and screen.contains("rests 2")
  expect screen.contains("? Lentils follows too soon,") and screen.contains("1 Apr 2028")
}

test "the ground is no longer red once the family's rest is shortened" {
  var driver = Driver(garden_with([beans(), peas()]))
  expect driver.press("\r>R{down.repeat(8)}{left}").contains("Pea family          1 year")
  _ = driver.press(escape)
  expect driver.app.hand is :patch(_) and red_ground(driver.app).is_empty()
}

test "the soil view shows each spot's latest family, whatever order they were entered in" {
  var driver = Driver(garden_with([lettuce(), peas(), beans()]))
  _ = driver.press("v>")
  var frame = Frame.new((60, 16))
  draw(edit frame, driver.app)
  expect frame.text().contains("ttuce f") and frame.text().count("Pea") == 1
  expect not driver.press("<").contains("ttuce f")
}

test "names aren't cut by the cursor, or in the soil view by a later patch" {
  narrow = Patch { ..lettuce(), area: area(0, 0, 40, 100) }
  var driver = Driver(garden_with([peas(), narrow]))
  expect driver.press("").contains("[]Peas")
  expect driver.press("v>").contains("[]ttPea fa")
}

test "a square is red if any part of it is" {
  off_grid = Patch { ..beans(), area: area(195, 19, 26, 26) }
  var driver = Driver(garden_with([off_grid, peas()]))
  _ = driver.press("\r")
  expect red_ground(driver.app) == [0, 20, 40].flat_map(y => [180, 200, 220].map(x => (x, y)))
}

// There are few of each thing, so that patches often meet.
type Small = Int where 0 <= it <= 5
data Sowing { is_legume: Bool, x: Small, y: Small, size: Small, year: Small, month: Small }

fn Sowing.patch(self) -> Patch {
  first = Date { year: 2022 + @year, month: 1 + @month * 2, day: 15 }
  Patch {
    ..peas(),
    family: if @is_legume { :legume } else { :brassica },
    spacing: patch.Spacing { across: 10, down: 10 },
    stay: Stay { first, last: first.plus_months(2) else panic("it's in range") },
    area: area(@x * 20, @y * 20, 20 + @size * 20, 40),
  }
}

test "the red squares are those that a plain reading of the rule gives" (
  past: List<Sowing>,
  next: Sowing,
) {
  var garden = garden_with([])
  for sowing in past {
    garden.plantings.put(sowing.patch()) catch _taken {}
  }

  held = next.patch()
  var expected = List<(Int, Int)>()
  for y in 0..200 by 20 {
    for x in 0..300 by 20 {
      is_red = garden.plantings.patches.any(other => {
        months = if held.family is :legume { 24 } else { 36 }
        rested = other.stay.last.plus_months(months) else panic("it's in range")
        other.family == held.family
          and other.area.left <= x < other.area.right
          and other.area.top <= y < other.area.bottom
          and other.stay.last < held.stay.first <= rested
      })

      if is_red { expected.push((x, y)) }
    }
  }

  hand = app.Hand.patch(Carried { patch: held, original: none })
  expect red_ground(App { ..App(garden, held.stay.first), hand }) == expected
}
