// These tests give a crop another week by the keys.
import ./calendar
import ./driver { Driver, escape }
import ./helpers { area, crop, day, garden_of, north, south, sown, square, stay }
import ./patch { Patch }

fn on(date: Str, patches: [Patch]) -> Driver {
  var driver = Driver(garden_of([north(), south()], patches))
  _ = driver.press("g{date}\r")
  driver
}

fn Driver.stays(self) -> List<Text> { @patches().map(patch => patch.stay.label()) }

fn peas_in_2028() -> Patch { square("Peas", "2028-04-01", 0, 0) }

fn succession() -> List<Patch> {
  [peas_in_2028(), square("Lettuce", "2028-07-01", 0, 0), square("Spinach", "2028-09-02", 0, 0)]
}

test "each w moves the follow-on crops a week, and each u takes back one w" {
  var driver = on("2028-06-15", succession())
  cursor = driver.app.cursor
  expect driver.press("w").contains("the last day is now 7 Jul 2028. 2 follow-on crops moved.")
  once: List<Text> = ["1 Apr – 7 Jul 2028", "8 Jul – 8 Sep 2028", "9 Sep – 3 Nov 2028"]
  expect driver.stays() == once
  _ = driver.press("w")
  expect driver.stays() == ["1 Apr – 14 Jul 2028", "15 Jul – 15 Sep 2028", "16 Sep – 10 Nov 2028"]
  expect driver.app.day == day("2028-06-15") and driver.app.cursor == cursor
  _ = driver.press("u")
  expect driver.stays() == once
  _ = driver.press("u")
  expect driver.patches() == succession()
}

test "the crop before a late one stays, and only the late one is offered with more days" {
  var driver = on("2028-08-01", succession())
  expect driver.press("w").contains(" 1 follow-on crop moved.")
  expect driver.stays() == ["1 Apr – 30 Jun 2028", "1 Jul – 8 Sep 2028", "9 Sep – 3 Nov 2028"]
  expect driver.offer("Lettuce").days == 70 and driver.offer("Spinach").days == 56
}

test "a crop that follows two moved patches moves once" {
  var driver = on("2028-06-15", [
    sown("Peas", "2028-04-01", north().area),
    square("Lettuce", "2028-07-01", 0, 0),
    square("Lettuce", "2028-07-01", 120, 0),
    sown("Spinach", "2028-09-02", north().area),
  ])
  expect driver.press("w").contains(" 3 follow-on crops moved.")
  expect driver.stays()[1..] == ["8 Jul – 8 Sep 2028", "8 Jul – 8 Sep 2028", "9 Sep – 3 Nov 2028"]
}

test "crops that start the next day in other soil stay" {
  lettuce = crop("Lettuce", :aster, "2028-07-01", "2028-08-18", area(120, 0, 120, 120))
  var driver = on("2028-06-15", [peas_in_2028(), lettuce, square("Rocket", "2028-07-01", 0, 200)])
  expect driver.press("w").contains(" 0 follow-on crops moved.")
  expect driver.stays() == ["1 Apr – 7 Jul 2028", "1 Jul – 18 Aug 2028", "1 Jul – 18 Aug 2028"]
}

test "a cut patch keeps its days from before the cut until it's that long again" {
  (cleared, last, offered) = each(("2028-04-10", "17 Apr", 91), ("2028-06-27", "4 Jul", 95))
  var driver = on(cleared, [peas_in_2028()])
  expect driver.press("cw").contains("the last day is now {last} 2028.")
  expect driver.offer("Peas").days == offered
}

fn in_south(name: Str, first: Str, last: Str) -> Patch {
  Patch { ..square(name, "2028-01-01", 0, 200), stay: stay(first, last) }
}

fn on_the_kale() -> Driver {
  kale = in_south("Kale", "2028-06-01", "2028-12-27")
  var driver = on("2028-12-01", [kale, in_south("Garlic", "2028-12-28", "2029-09-19")])
  _ = driver.press("JJ")
  driver
}

test "a follow-on crop that moves into a new year counts in that year's totals" {
  var driver = on_the_kale()
  expect calendar.text(driver.app.garden(), 2028).contains("32  Garlic")
  _ = driver.press("w")
  expect driver.stays() == ["1 Jun 2028 – 3 Jan 2029", "4 Jan – 26 Sep 2029"]
  expect not calendar.text(driver.app.garden(), 2028).contains("Garlic")
  expect calendar.text(driver.app.garden(), 2029).contains("32  Garlic")
}

test "a follow-on crop can't move into a year in which its bed is gone" {
  var driver = on_the_kale()
  _ = driver.press(">X<")
  had = copy driver.app.history
  expect driver.press("w").contains("A follow-on crop wouldn't be inside a bed in 2029: Garlic.")
  expect driver.app.garden() == had.garden.value and driver.app.history.revision == had.revision
}

test "a crop can be kept until the calendar's last day, and no longer" {
  var driver = on("9999-12-01", [in_south("Leeks", "9999-08-01", "9999-12-24")])
  expect driver.press("JJw").contains("the last day is now 31 Dec 9999.")
  expect driver.press("w").contains("That's the end of the calendar.")
  expect driver.stays() == ["1 Aug – 31 Dec 9999"]
}

test "a patch that's in the way is named, and nothing changes" {
  var driver = on("2028-06-15", [peas_in_2028(), square("Lettuce", "2028-07-04", 0, 0)])
  expect driver.press("w").contains("That ground is taken: Lettuce, 4 Jul – 4 Sep 2028.")
  expect driver.press("u").contains("Nothing to undo.")
}

test "a rotation warning goes by the new dates, and doesn't stop w" {
  var driver = on("2028-06-15", [peas_in_2028(), square("Broad beans", "2030-07-04", 0, 0)])
  expect not driver.press("").contains("? Broad beans")
  screen = driver.press("w")
  expect screen.contains("7 Jul 2028.") and screen.contains("? Broad beans follows")
}

test "on bare ground w answers as c does, and with full hands it does nothing" {
  var driver = on("2028-03-31", [peas_in_2028()])
  expect driver.press("w").contains("Nothing grows here on this day.")
  expect driver.press(".{each("\r", "B")}w{escape}u").contains("Nothing to undo.")
}

test "the new last day and the count are on the screen, however long the crop's name" {
  var driver = on("2028-06-15", [Patch { ..peas_in_2028(), crop: "Peas".repeat(30) }])
  expect driver.press("w").contains("7 Jul 2028. 0 follow-on crops moved.")
}
