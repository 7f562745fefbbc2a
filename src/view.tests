import ./app { Carried }
import ./driver { Driver, escape, on_the_peas }
import ./helpers { area, garden_with, lettuce, peas }
import ./patch { Patch, Spacing }

test "the cursor moves by a square, or by five with Shift" {
  var driver = Driver()
  expect driver.press("ll\x1b[B").contains("at 0.4, 0.2 m")
  expect driver.press("H\x1b[1;2A").contains("at -0.6, -0.8 m")
}

test "zooming keeps the cursor on the same ground, and stops at each end" {
  var driver = Driver()
  expect driver.press("lll+++").contains("at 0.6, 0 m · squares of 5 cm")
  expect driver.press("-----").contains("at 0, 0 m · squares of 100 cm")
}

test "the map scrolls to keep the cursor in sight" {
  var driver = Driver()
  expect driver.press(each("L", "H", "J", "K").repeat(20)).contains("[]")
}

test "a screen of any size can be drawn" (columns: u8, rows: u8) {
  var driver = Driver(garden_with([peas(), lettuce()]))
  driver.session.resize((Int(columns), Int(rows)))
  _ = driver.frame()
}

test "the calendar turns by days, weeks, months and years" {
  var driver = Driver()
  expect driver.press("..,]][").contains("Sun 9 May 2027")
  expect driver.press("}}\{<<>").contains("Tue 9 Jun 2026")
  expect driver.press("t").contains("Sat 1 May 2027")
}

test "= zooms in, and Page Down and Page Up turn the year" {
  var driver = on_the_peas()
  expect driver.press("=").contains("squares of 10 cm")
  expect driver.press("\x1b[6~").contains("1 May 2028")
  expect driver.press("\x1b[5~").contains("1 May 2027")
}

test "patches appear and clear as the calendar turns" {
  var driver = Driver(garden_with([peas(), lettuce()]))
  expect driver.press("").contains("Pea family, 1 × 1 m")
  expect driver.press("n").contains("Thu 1 Jul 2027")
    and driver.press("").contains("Lettuce family")
  expect driver.press(",").contains("Pea family")
  expect not driver.press("nnn").contains("•") and driver.press("").contains("Wed 1 Sep 2027")
  expect driver.press("NNN").contains("Thu 1 Apr 2027")
}

test "the map has a dot for each plant that's counted" {
  patch = Patch { ..peas(), area: area(20, 0, 200, 120), spacing: Spacing { across: 45, down: 50 } }
  var driver = Driver(garden_with([patch]))
  expect driver.press("").count("•") == 8
  expect driver.press("l").contains("8 plants (4 × 2)")
}

test "no dot stands in the strip that's too narrow for a whole plant, at either zoom" {
  patch = Patch { ..peas(), area: area(20, 20, 85, 80), spacing: Spacing { across: 30, down: 45 } }
  var driver = Driver(garden_with([patch]))
  expect driver.press(each("", "+")).count("•") == 2
}

test "a date or a year can be typed" {
  var driver = Driver()
  expect driver.press("g2028-02-29\r").contains("Tue 29 Feb 2028")
  expect driver.press("g2025\r").contains("Fri 28 Feb 2025")
  expect driver.press("g2027-02-30\r").contains("That isn't a date or a year.")
  expect driver.press("{escape}g9999-12-31\r.>").contains("31 Dec 9999")
}

test "the panel lists what a spot has grown, the latest first" {
  var driver = Driver(garden_with([lettuce(), peas()]))
  expect not driver.press("").contains("Last grew")
  screen = driver.press(">")
  expect screen.contains("Last grew: Lettuce family")
  expect screen.cut_text("Aug 2027 Lettuce").1 is some(below) and below.contains("Jun 2027 Peas")
  expect not driver.press("L").contains("Last grew")
}

test "the panel remembers all of the soil under a carried patch, and not just its corner" {
  var driver = Driver(garden_with([Patch { ..peas(), area: area(80, 60, 100, 60) }, lettuce()]))
  expect not driver.press("n").contains("Last grew")
  expect driver.press("\r").contains("Last grew: Pea family")
}

test "the ruler of months has the crops of the ground under the cursor" {
  var driver = Driver(garden_with([peas(), lettuce()]))
  ruler = driver.press("").lines()[2]
  expect ruler.contains("━Peas━") and ruler.contains("━Lettuce━")
  expect not driver.press("L").lines()[2].contains("━")
}

test "a patch that's put off isn't what its own soil last grew" {
  var driver = Driver(garden_with([peas(), lettuce()]))
  expect driver.press("n\r>").contains("Last grew: Pea family")
}

test "a patch that's picked up leaves nothing of itself behind on the screen" (choices: List<u8>) {
  keys = "hjklHJKL+-][}\{><o".char_list()
  var lifted = Driver(garden_with([peas(), lettuce()])), new = Driver(garden_with([lettuce()]))
  _ = lifted.press("\r")
  (new.app.hand, new.app.day) = (:patch(Carried { patch: peas(), original: none }), lifted.app.day)
  for choice in choices.first_items(20) {
    key = "{keys[choice % keys.size]}"
    expect lifted.press(key) == new.press(key)
  }
}

test "the list of keys fits on a small terminal, and takes the keys while it's open" {
  var driver = Driver()
  screen = driver.press("?b")
  expect screen.contains("undo, redo") and not screen.contains("…") and driver.app.hand is :empty
  expect screen.contains("give it another week") and screen.contains("taken on one of its days")
  expect not driver.press(escape).contains("undo, redo")
}

test "? opens the list of keys, and closes it" {
  var driver = on_the_peas()
  expect driver.press("?").contains("undo, redo") and not driver.press("?").contains("undo, redo")
}

test "the complaint about a date goes once it's corrected" {
  var driver = Driver()
  expect not driver.press("g2027-02-3\r\x7f03\r").contains("That isn't")
}

test "the file that's saved to is named whatever is open" {
  var driver = Driver(garden_with([peas()]))
  driver.app.conflict_file = "garden-conflict-12.json"
  screen = driver.press(each("", "?", "P", ">A", "R", "e", "p", "\r"))
  expect screen.contains("garden.json changed or can't be read. Saving to garden-conflict-12.json.")
}
