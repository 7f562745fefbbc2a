// These tests give a crop its family, and a family its rest, by the keys.
import ./driver { Driver, down, erase, escape, left, on_the_peas, right }
import ./families { Family }
import ./helpers { crop, garden_with }

fn with_two_sungolds() -> Driver {
  var driver = Driver(garden_with([]))
  _ = driver.press("g2027-05-15\rpTomato Sungold\r\r\rlllpsungold\r{erase}tomato sungold\r\rhhh")
  expect driver.patches().map(patch => patch.crop) == ["Tomato Sungold", "tomato sungold"]
  driver
}

fn Driver.families(self) -> List<Family> { @patches().map(patch => patch.family) }

// The keys that edit a patch's family, and leave the patch in her hand.
fn change_family(from: Family, to: Family) -> Text {
  steps = Int(to) - Int(from)
  "e{down}{if steps < 0 { left.repeat(-steps) } else { right.repeat(steps) }}\r"
}

test "a family that's given to one patch goes to its crop's other, and one u undoes both" {
  var driver = with_two_sungolds()
  screen = driver.press("{change_family(:other, :nightshade)}\r")
  expect driver.offer("Tomato Sungold").family is :nightshade
  expect screen.contains("1 other patch changed to the Potato family.")
  expect driver.press(">pTomato Sungold\r\r").contains("! Tomato Sungold grew here")
  expect driver.press("jjj").count("! ".repeat(6)) == 3
  _ = driver.press("{escape}u")
  expect driver.families() == [:other, :other]
}

test "a family that's refused or canceled goes to no patch" {
  var driver = with_two_sungolds()
  _ = driver.press(change_family(:other, :nightshade))
  if each(false, true) {
    expect driver.press("lll\r").contains("That ground is taken")
  }

  _ = driver.press(escape)
  expect driver.families() == [:other, :other]
}

test "a copy, a new patch or a renamed one gives its family to no other" {
  var driver = with_two_sungolds()
  start = each("yjjj", "pTomato Sungold\r\rjjj", "e F1\r")
  screen = driver.press("{start}{change_family(:other, :nightshade)}\r")
  expect driver.families().count(family => family is :nightshade) == 1
  expect not screen.contains("other patch")
}

test "green manure keeps each family that she has named" {
  var driver = Driver(garden_with([]))
  sown: List<Family> = [:brassica, :other, :other, :grass]
  for index, family in sown {
    keys = change_family(driver.offer("Green manure").family, family)
    _ = driver.press("g{2024 + index}-09-01\rpGreen manure\r\r{keys}\r")
  }

  expect driver.families() == sown
  expect driver.press("<{change_family(:other, :legume)}\r").contains(" 1 other patch changed")
  expect driver.families() == [:brassica, :legume, :legume, :grass]
  expect not driver.press("{change_family(:legume, :buckwheat)}\r").contains("other patch")
  expect driver.families() == [:brassica, :legume, :buckwheat, :grass]
}

test "the screen counts the patches of earlier and later years, however long their name" {
  name = "Oca".repeat(30)
  patches = [2026, 2027, 2028].map(year => crop(name, :other, "{year}-04-01", "{year}-10-01"))
  var driver = Driver(garden_with(patches))
  expect driver.press("{change_family(:other, :rose)}\r").contains(" 2 other patches changed")
}

test "a rest is changed for the chosen family alone, and stops at none" {
  var driver = Driver()
  expect driver.press("R{down.repeat(8)}{right}{right}").contains("Pea family          4 years")
  _ = driver.press("{down}{left}{left}")
  for family in Family.all {
    expect driver.app.garden().rest(family) == match family {
      :legume => 4
      :mint => 0
      else => family.usual_rest
    }
  }
}

test "a rest stops at 99 years, and a key that changes nothing isn't a step to undo" {
  var driver = on_the_peas()
  expect driver.press("R{right.repeat(100)}").contains("Onion family        99 years")
  _ = driver.press("{escape}u")
  expect driver.app.garden().rest(:allium) == 98
}
