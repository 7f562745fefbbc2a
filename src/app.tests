// These tests type keys, as the gardener would.
import ./driver { Driver, erase, escape }
import ./helpers { area, garden_with, home_bed, peas }

test "a bed is drawn, sized and named" {
  var driver = Driver()
  expect driver.press("bljLLK").contains("2.8 × 1 m")
  _ = driver.press("\r By the shed \r")
  expect driver.app.beds() == [Bed { name: "By the shed", area: area(20, 20, 280, 100) }]
}

test "a bed that isn't named gets a number" {
  var driver = Driver()
  _ = driver.press("b\r\rJJb\r{escape}")
  expect driver.app.beds().map(bed => bed.name) == ["Bed 1", "Bed 2"]
}

test "a bed can't be put down on another, and Esc leaves the garden as it was" {
  var driver = Driver(garden_with([]))
  expect driver.press("b\r").contains("That would overlap Home.")
  _ = driver.press("{escape}Bll{escape}")
  expect driver.app.beds() == [home_bed()] and driver.app.hand is :empty
}

test "a redrawn bed leaves its patches where they are, and says so" {
  var driver = Driver(garden_with([peas()]))
  expect driver.press("Bl\r").contains("1 patch is now outside the beds.")
  expect driver.app.garden().plantings.patches == [peas()]
}

test "a bed is renamed and removed, and an earlier year still has it" {
  var driver = Driver(garden_with([peas()]))
  expect driver.press(">r{erase}Salads\r").contains("Salads")
  expect driver.press(">X").contains("No bed here")
  expect driver.press("<<").contains("Home")
}

test "the calendar waits while a bed is held" {
  var driver = Driver(garden_with([]))
  expect driver.press("B>").contains("1 May 2027")
}

test "changes are undone and redone in order, and a new change ends the redoing" {
  var driver = Driver(garden_with([]))
  _ = driver.press("r{erase}Salads\rX")
  expect driver.press("u").contains("Salads")
  expect driver.press("u").contains("Home")
  expect driver.press("u").contains("Nothing to undo.")
  expect driver.press("U").contains("Salads")
  expect driver.press("r!\rU").contains("Nothing to redo.")
}

test "a change that's refused isn't a step to undo" {
  var driver = Driver(garden_with([]))
  expect driver.press("b\r{escape}B\ru").contains("Nothing to undo.")
}
