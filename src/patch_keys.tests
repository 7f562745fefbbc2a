// These tests start, carry, edit, clear and delete patches by the keys.
import time { Date }
import ./dates { Stay }
import ./driver { Driver, down, erase, escape, left }
import ./helpers { area, crop, garden_with, lettuce, peas, stay }
import ./patch { Patch }

test "a patch is moved and resized, and its count follows" {
  var driver = Driver(garden_with([peas()]))
  expect driver.press("\rllL").contains("16 plants (4 × 4)")
  expect driver.press("L").contains("20 plants (5 × 4)")
  expect driver.patches() == [peas()]
  _ = driver.press("\r")
  expect driver.patches() == [Patch { ..peas(), area: area(40, 0, 140, 100) }]
}

test "a patch stays in the hand if it's off the bed, too small or on taken ground" {
  var driver = Driver(garden_with([peas(), lettuce()]))
  expect driver.press("\rk\r").contains("has to lie inside one bed")
  expect driver.press("jHHHH\r").contains("Not one whole plant fits")
  expect driver.press("L.\r").contains("That ground is taken: Lettuce, 1 Jul – 31 Aug 2027.")
  _ = driver.press(escape)
  expect driver.patches() == [peas(), lettuce()]
}

test "a copy is carried into next year" {
  var driver = Driver(garden_with([peas()]))
  _ = driver.press("y>\r")
  expect driver.patches() == [peas(), Patch { ..peas(), stay: stay("2028-04-01", "2028-06-30") }]
}

test "a patch that's put off a month and brought back still has its last day" {
  var driver = Driver(garden_with([lettuce()]))
  _ = driver.press("n\r}\{\r")
  expect driver.patches() == [lettuce()]
}

test "a copy has the same dates in another year, whether she turns to it or types it" {
  garlic = crop("Garlic", :allium, "2027-10-15", "2028-07-10")
  var driver = Driver(garden_with([garlic]))
  _ = driver.press("ny{each(">", "g2028\r")}\r")
  expect driver.patches() == [garlic, Patch { ..garlic, stay: stay("2028-10-15", "2029-07-10") }]
}

test "typing a year moves a patch of any season as turning to it does" {
  first = Date { year: each(2027, 2028), month: each(1..=12), day: 15 }
  last = first.plus_days(200) else panic("it's in range")
  years = each(-1, 1, 2)
  patch = Patch { ..peas(), stay: Stay { first, last } }
  var driver = Driver(garden_with([patch]))
  _ = driver.press("g{first}\r\rg{first.year + years}\r\r")
  expect patch.stay.shifted(:months(12 * years)) == driver.patches()[0].stay
}

test "a patch turns with its rows" {
  rows = Patch {
    ..peas(),
    area: area(0, 0, 120, 40),
    spacing: patch.Spacing { across: 5, down: 40 },
  }

  var driver = Driver(garden_with([rows]))
  screen = driver.press("\ro\r")
  expect screen.contains("24 plants (1 × 24)") and screen.contains("40 × 5 cm apart")
}

test "clearing ends a patch on this day, and deleting forgets it" {
  var driver = Driver(garden_with([peas()]))
  _ = driver.press("c")
  expect driver.patches()
    == [Patch { ..peas(), stay: stay("2027-04-01", "2027-05-01"), days_before_cut: 91 }]
  expect driver.press(".x").contains("Nothing grows here on this day.")
  _ = driver.press(",x")
  expect driver.patches().is_empty()
}

test "moving, editing, clearing and deleting touch only the patch under the cursor" {
  chosen = Patch { ..peas(), crop: "Chosen", area: area(100, 0, 100, 100) }
  east = Patch { ..peas(), crop: "East", area: area(200, 0, 100, 100) }
  follow_on = Patch { ..lettuce(), area: chosen.area }
  var driver = Driver(garden_with([peas(), chosen, east, follow_on]))
  (keys, changed) = each(
    ("\rj\r", Patch { ..chosen, area: area(100, 20, 100, 100) }),
    ("e!\r\r", Patch { ..chosen, crop: "Chosen!" }),
    ("c", Patch { ..chosen, stay: stay("2027-04-01", "2027-05-01"), days_before_cut: 91 }),
  )
  _ = driver.press("L{keys}")
  expect driver.patches() == [peas(), changed, east, follow_on]
  _ = driver.press("x")
  expect driver.patches() == [peas(), east, follow_on]
}

test "the calendar is on a carried patch's first day" {
  var driver = Driver(garden_with([peas()]))
  expect driver.press("\r").contains("Thu 1 Apr 2027")
  expect driver.press("]").contains("Thu 8 Apr 2027")
}

test "a new patch is typed in, carried and put down" {
  var driver = Driver(garden_with([]))
  screen = driver.press("lpOca\r{down}{left}{down}{erase}20\t30{down}{down}{erase}4w")
  expect screen.contains("1 May – 28 May 2027, 28 days")
  _ = driver.press("\r\r")
  expect driver.patches() == [
    Patch {
      crop: "Oca",
      family: :rose,
      spacing: patch.Spacing { across: 20, down: 30 },
      stay: stay("2027-05-01", "2027-05-28"),
      area: area(20, 0, 60, 60),
    },
  ]
}

test "an edit that runs into the follow-on crop is refused, and a shorter one isn't" {
  var driver = Driver(garden_with([peas(), lettuce()]))
  expect driver.press("e{down.repeat(5)}{erase}20w\r\r").contains("That ground is taken")
  expect driver.press("e{down.repeat(5)}{erase}soon\r").contains("Write the last day as in")
  _ = driver.press("{erase}1w\r\r")
  expect driver.patches() == [Patch { ..peas(), stay: stay("2027-04-01", "2027-04-07") }, lettuce()]
}

test "lettuce follows peas in the same soil" {
  var driver = Driver(garden_with([peas()]))
  _ = driver.press("flett\r\r\r")
  expect driver.patches() == [peas(), Patch { ..lettuce(), stay: stay("2027-07-01", "2027-09-01") }]
}

test "a follow-on crop doesn't spread past that soil to fit a plant" {
  narrow = Patch { ..peas(), area: area(0, 0, 60, 60) }
  var driver = Driver(garden_with([narrow]))
  expect driver.press("fsquash\r\r\r").contains("Not one whole plant fits")
  expect driver.patches() == [narrow]
}

test "a crop is chosen with the arrows, and a new search starts from the top" {
  var driver = Driver(garden_with([]))
  _ = driver.press("p{down.repeat(9)}beans{down}\r\r\r")
  expect driver.patches().map(patch => patch.crop) == ["French beans"]
}
