// These tests plan 2028 by the keys.
import ./beds { Bed }
import ./calendar
import ./driver { Driver, down, escape }
import ./helpers { area, crop, garden_of, north, south, sown, square }
import ./patch { Patch, Spacing }

fn in_2028(patches: [Patch], beds: [Bed] = [north(), south()]) -> Driver {
  var driver = Driver(garden_of(beds, patches))
  _ = driver.press(">")
  driver
}

// Returns the list's rows, with single spaces between their words.
fn rows(screen: Str) -> List<Text> {
  lines = screen.lines().filter(line => line.contains(" – "))
  lines.map(line => line.replace("│", " ").words().list().join(" "))
}

test "the list changes nothing until Enter plants it, and one u undoes that" {
  grown: List<Patch> = [
    square("Peas", "2027-04-01", 0, 0),
    square("Lettuce", "2027-07-01", 0, 0),
    square("Cabbage", "2027-04-01", 120, 0),
  ]
  var driver = in_2028(grown)
  screen = driver.press("A")
  expect screen.contains("Plan for 2028") and screen.contains("3 with good ground, 0 without")
  expect rows(screen) == [
    "Peas 1 Apr – 30 Jun 2028 72 plants North",
    "Cabbage 1 Apr – 18 Aug 2028 4 plants North",
    "Lettuce 1 Jul – 1 Sep 2028 16 plants North",
  ]
  expect driver.press("{escape}u").contains("Nothing to undo.") and driver.patches() == grown
  expect driver.press("A\r").contains("3 patches planted, 0 left over.")
  expect driver.patches()
    == grown + [
      square("Peas", "2028-04-01", 120, 0),
      square("Lettuce", "2028-07-01", 120, 0),
      square("Cabbage", "2028-04-01", 0, 0),
    ]
  printed = calendar.text(driver.app.garden(), 2028)
  expect printed.contains(" 92  in all") and not printed.contains("Too soon")
  expect driver.press("A").contains("nothing to repeat") and driver.app.dialog is :closed
  _ = driver.press("u")
  expect driver.patches() == grown
}

fn crowded() -> List<Patch> {
  [sown("Cabbage", "2027-04-01", north().area), square("Turnips", "2027-09-01", 0, 0)]
}

test "a leftover is listed first and marked, and Enter plants only the others" {
  var driver = in_2028(crowded())
  screen = driver.press("A")
  expect screen.contains("1 with good ground, 1 without")
  expect rows(screen) == [
    "Turnips 1 Sep – 2 Nov 2028 32 plants ! Leftover",
    "Cabbage 1 Apr – 18 Aug 2028 10 plants South",
  ]
  expect driver.press("\r").contains("1 patch planted, 1 left over.")
  expect driver.patches() == crowded() + [sown("Cabbage", "2028-04-01", south().area)]
  expect rows(driver.press("A")) == ["Turnips 1 Sep – 2 Nov 2028 32 plants ! Leftover"]
}

test "if none has ground, Enter changes nothing and isn't a step to undo" {
  var driver = in_2028(crowded(), [north()])
  expect driver.press("A\r").contains("0 patches planted, 2 left over.")
  expect driver.press("u").contains("Nothing to undo.") and driver.patches() == crowded()
}

test "y hands her a leftover on last year's ground, and she can plant it though it's red" {
  var driver = in_2028(crowded())
  screen = driver.press("A\rAy")
  expect screen.contains("Fri 1 Sep 2028") and screen.contains("! Turnips grew here")
  expect driver.patches().size == 3
  _ = driver.press("\r")
  expect driver.patches()[3..] == [square("Turnips", "2028-09-01", 0, 0)]
}

test "y hands her any other row on its planned ground, and plants nothing" {
  var driver = in_2028(crowded())
  _ = driver.press("A{down}y")
  expect driver.patches() == crowded()
  _ = driver.press("\r")
  expect driver.patches() == crowded() + [sown("Cabbage", "2028-04-01", south().area)]
}

test "x leaves the cabbage out, so that the turnips get its ground" {
  var driver = in_2028(crowded())
  expect rows(driver.press("A{down}x")) == ["Turnips 1 Sep – 2 Nov 2028 32 plants South"]
  expect driver.press("\r").contains("1 patch planted, 0 left over.")
  expect driver.patches() == crowded() + [square("Turnips", "2028-09-01", 0, 200)]
  expect rows(driver.press("A")) == ["Cabbage 1 Apr – 18 Aug 2028 10 plants ! Leftover"]
}

test "what x left out is forgotten when the list closes" {
  var driver = in_2028(crowded())
  whole = driver.press("A")
  expect driver.press("{down}x{each("", "y")}{escape}A") == whole
}

test "the list stays open once it's empty, so one x too many deletes no patch" {
  patches = crowded() + [square("Peas", "2028-04-01", 0, 0)]
  var driver = in_2028(patches)
  expect driver.press("A{down}xxxy").contains("0 with good ground, 0 without")
  _ = driver.press(each("\r", escape))
  expect driver.app.dialog is :closed and driver.app.hand is :empty and driver.patches() == patches
}

test "carrots are turned to fill the bed at the side" {
  side = Bed { name: "Side", area: area(300, 0, 120, 240) }
  var driver = in_2028([sown("Carrots", "2027-04-01", north().area)], [north(), side])
  expect rows(driver.press("A")) == ["Carrots 1 Apr – 7 Jul 2028 288 plants Side"]
  _ = driver.press("\r")
  expect driver.patches()[1] == Patch {
    ..sown("Carrots", "2028-04-01", side.area),
    spacing: Spacing { across: 20, down: 5 },
  }
}

test "A waits for empty hands" {
  var driver = in_2028(crowded())
  before = driver.press(each("b", "ppeas\r\r"))
  expect driver.press("A") == before
}

test "a long list scrolls, and long names leave the dates and counts whole" {
  bed = Bed { name: "The long bed by the shed, past the water butt", area: area(0, 0, 4000, 100) }
  grown = List.filled_by(40, n => {
    name = "{n} Purple sprouting broccoli, the early kind"
    crop(name, :other, "2027-10-20", "2028-07-11", area(n * 100, 0, 100, 100))
  })

  var driver = in_2028(grown, [bed])
  shown = rows(driver.press("A"))
  expect shown.size >= 16 and shown[0].starts_with("0 Purple sprout")
  expect shown.all(row => row.contains(" 20 Oct 2028 – 11 Jul 2029 16 plants The long bed"))
  screen = driver.press(down.repeat(39))
  expect screen.contains("39 Purple") and screen.contains("40 with good ground")
  expect screen.contains("Esc cancels")
}

test "the list can be drawn on a screen of any size" (width: u8, height: u8) {
  var driver = in_2028(crowded())
  driver.session.resize((Int(width), Int(height)))
  _ = driver.press("A{down}x")
}

fn with_seedless() -> Driver {
  var garden = garden_of([north(), south()], [square("Peas", "2027-04-01", 0, 0)])
  garden.plantings.put(sown("Squash", "2027-05-01", area(120, 0, 60, 60))) catch _ {
    panic("it's free")
  }

  Driver(garden)
}

test "a patch from the file that has no room for a plant is named, and can be left out" {
  var driver = with_seedless()
  expect driver.press(">A\r").contains("Squash: Not one whole plant fits")
  expect driver.app.dialog is :plan(_) and driver.patches().size == 2
  expect not driver.press("{down}x").contains("Squash")
  expect driver.press("\r").contains("1 patch planted")
}

test "the list's problem goes when she leaves it" {
  var driver = with_seedless()
  expect driver.press(">A\r").contains("Squash: Not one")
  expect not driver.press(each("y", escape)).contains("Squash: Not one")
}

test "the help has both keys" {
  var driver = Driver()
  screen = driver.press("?")
  expect screen.contains("plan this year from last") and screen.contains("move it to good ground")
}
