// These tests are about what the bottom line says, and when that goes away.
import ./driver { Driver, erase, escape, on_the_peas }
import ./helpers { crop, day, garden_of, north }

test "Delete, u and U each say what they did" {
  var driver = on_the_peas()
  expect driver.press("\x1b[3~")
    .contains("Deleted Peas, as if it had never grown. u brings it back.")
  expect driver.press("u").contains("Undone. U redoes it.")
  expect driver.press("U").contains("Redone.")
}

test "a key that needs a bed says so if there's none" {
  var driver = on_the_peas()
  expect driver.press("JJ{each("B", "r", "X")}").contains("There's no bed here.")
}

test "a mistake in a dialog is told until Esc closes it" {
  var driver = on_the_peas()
  (keys, message) =
    each(("gsoon\r", "That isn't a date or a year."), ("e{erase}\r", "The crop needs a name."))
  expect driver.press(keys).lines()[22].contains(message)
  expect driver.press("x").lines()[22].contains(message)
  screen = driver.press(escape)
  expect not screen.contains(message) and screen.contains("1 May 2027")
  expect driver.app.dialog is :closed
}

test "the calendar says why it won't turn while a bed is held" {
  var driver = on_the_peas()
  screen = driver.press("B{each(">", "g2029\r")}")
  expect screen.contains("Put the bed down first, since it belongs to this year's layout.")
  expect screen.contains("1 May 2027") and driver.app.hand is :bed(_)
}

test "nothing can follow a crop that stays until the calendar's end" {
  var driver = Driver(garden_of([north()], [crop("Leeks", :allium, "9999-08-01", "9999-12-31")]))
  expect driver.press("g9999-12-01\rf").contains("That's the end of the calendar.")
  expect driver.app.dialog is :closed and driver.app.day == day("9999-12-01")
}

const alt_x = "\x1bx"
const ctrl_b = "\x02"

test "a message goes at the next key on the map, unless that has Alt or Ctrl" {
  var driver = on_the_peas()
  expect driver.press("u{each("", alt_x, ctrl_b)}").contains("Nothing to undo.")
  expect not driver.press(each("l", "z", "?", escape)).contains("Nothing to undo.")
}

test "the message that a first q replaces doesn't come back" {
  var driver = on_the_peas()
  expect driver.press("B>q").contains("The bed isn't put down.")
  screen = driver.press(each(alt_x, ctrl_b))
  expect not screen.contains("isn't put down") and not screen.contains("Put the bed down")
}
