import ./driver { Driver }

test "the cursor moves by a square, or by five with Shift" {
  var driver = Driver()
  expect driver.press("ll\x1b[B").contains("at 0.4, 0.2 m")
  expect driver.press("H\x1b[1;2A").contains("at -0.6, -0.8 m")
}

test "zooming keeps the cursor on the same ground, and stops at each end" {
  var driver = Driver()
  expect driver.press("lll+++").contains("at 0.6, 0 m · squares of 5 cm")
  expect driver.press("-----").contains("at 0, 0 m · squares of 100 cm")
}

test "the map scrolls to keep the cursor in sight" {
  var driver = Driver()
  expect driver.press(each("L", "H", "J", "K").repeat(20)).contains("[]")
}

test "a screen of any size can be drawn" (columns: u8, rows: u8) {
  var driver = Driver()
  driver.session.resize((Int(columns), Int(rows)))
  _ = driver.frame()
}
