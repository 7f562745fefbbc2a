// These tests are about undo, and what holds whatever she types. The files that end in _keys.tests
// each try one part of the program by its keys.
import ./driver { Driver, erase, errands, escape }
import ./helpers { garden_with, lettuce, peas, share_soil }

test "changes are undone and redone in order, and a new change ends the redoing" {
  var driver = Driver(garden_with([]))
  _ = driver.press("r{erase}Salads\rX")
  expect driver.press("u").contains("Salads")
  expect driver.press("u").contains("Home")
  expect driver.press("u").contains("Nothing to undo.")
  expect driver.press("U").contains("Salads")
  expect driver.press("r!\rU").contains("Nothing to redo.")
}

test "a change that's refused isn't a step to undo" {
  var driver = Driver(garden_with([]))
  expect driver.press("b\r{escape}B\ru").contains("Nothing to undo.")
}

test "no keys put two crops on one spot, or let a change to the beds touch a patch" (
  choices: List<u8>,
) {
  var driver = Driver(garden_with([peas(), lettuce()]))
  all_errands = errands()
  for choice in choices.first_items(60) {
    before = copy driver.app.garden()
    errand = all_errands[choice % all_errands.size]
    _ = driver.press(errand)
    patches = driver.patches()
    for index, one in patches {
      for other in patches[..index] {
        expect max(one.stay.first, other.stay.first) > min(one.stay.last, other.stay.last)
          or not share_soil(one.area, other.area)
      }
    }

    if errand.size == 1 and driver.app.garden().beds != before.beds {
      expect patches == before.plantings.patches
    }
  }

  while driver.app.history.undo() {}
  expect driver.app.garden() == garden_with([peas(), lettuce()])
}
