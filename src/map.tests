import time { Date }
import ./dates { Stay }
import ./driver { Driver, down, erase, escape, left }
import ./helpers { area, crop, day, garden_with, lettuce, peas, share_soil, stay }

// Returns the corner of each square of a 60 by 16 map, in centimeters, a row at a time.
fn corners_in_sight(app: App) -> List<(Int, Int)> {
  scale = app.cursor.width()
  left_edge = app.camera.left - app.camera.left.floor_mod(scale)
  top_edge = app.camera.top - app.camera.top.floor_mod(scale)
  List.filled_by(30 * 16, at => (left_edge + at % 30 * scale, top_edge + at / 30 * scale))
}

// Returns the corner of each square that has the background of one of these styles.
fn ground_in(app: App, styles: [Style]) -> List<(Int, Int)> {
  var frame = Frame.new((60, 16)), matches = List<Bool>(), corners = List<(Int, Int)>()
  draw(edit frame, app)
  backgrounds = styles.map(style => style.background)
  for runs in frame.runs() {
    for run in runs {
      matches.grow_by(run.text.char_count(), backgrounds.has(run.style.background))
    }
  }

  for at, corner in corners_in_sight(app) {
    expect matches[at * 2] == matches[at * 2 + 1]
    if matches[at * 2] { corners.push(corner) }
  }

  corners
}

fn red_ground(app: App) -> List<(Int, Int)> {
  ground_in(app, [palette.too_recent, palette.under_hand(palette.too_recent)])
}

// Returns the corner of each square that has this mark, which shows even without colors.
fn ground_marked(app: App, mark: Char) -> List<(Int, Int)> {
  var frame = Frame.new((60, 16)), corners = List<(Int, Int)>()
  draw(edit frame, app)
  cells = frame.runs().flat_map(runs => runs.flat_map(run => run.text.char_list()))
  for at, corner in corners_in_sight(app) {
    if cells[at * 2..at * 2 + 2].has(mark) { corners.push(corner) }
  }

  corners
}

fn beans() -> Patch {
  crop("Beans", :legume, "2026-05-15", "2026-09-30", area(200, 20, 40, 40))
}

test "ground is red only while a relative is carried" {
  var driver = Driver(garden_with([beans(), peas(), lettuce()]))
  expect red_ground(driver.app).is_empty()
  _ = driver.press("\r")
  expect red_ground(driver.app) == [(200, 20), (220, 20), (200, 40), (220, 40)]
  _ = driver.press(">>")
  expect red_ground(driver.app).is_empty()
  _ = driver.press("{escape}g2027-07-01\r\r")
  expect driver.app.hand is :patch(_) and red_ground(driver.app).is_empty()
}

test "the bottom line speaks of red ground for turnips after cabbage, and not for carrots" {
  var driver = Driver(garden_with([]))
  expect driver.press("g2026-04-01\rpcabbage\r\r\r").contains("1 Apr – 18 Aug 2026")
  turnips = driver.press(">pturnips\r\r")
  expect turnips.contains("Cabbage family, 0.6") and turnips.contains("Red ground grew relatives")
  expect red_ground(driver.app) == [0, 20, 40].flat_map(y => [0, 20, 40].map(x => (x, y)))
  carrots = driver.press("{escape}pcarrots\r\r")
  expect red_ground(driver.app).is_empty() and carrots.contains("Calendar keys move its dates.")
  expect not carrots.contains("Red ground")
}

test "the bottom line speaks of red that's out of sight, and not of amber or a patch's own ground" {
  var driver = Driver(garden_with([peas()]))
  expect not driver.press(each("\r>", "y<")).contains("Red ground")
  var garden = garden_with([peas()])
  garden.plantings.put(Patch { ..beans(), area: area(5000, 0, 40, 40) })
  var far = Driver(garden)
  expect far.press("\r").contains("Red ground") and red_ground(far.app).is_empty()
}

test "the same ground is red after its bed is redrawn and renamed" {
  var driver = Driver(garden_with([beans(), peas()]))
  _ = driver.press("BhLLJ\rr{erase}Big bed\rl\r")
  expect driver.app.beds().map(bed => bed.name) == ["Big bed"]
  expect red_ground(driver.app) == [(200, 20), (220, 20), (200, 40), (220, 40)]
}

test "ground is amber where a relative follows too soon" {
  next_year = Patch { ..beans(), stay: stay("2028-05-15", "2028-09-30") }
  var driver = Driver(garden_with([next_year, peas()]))
  _ = driver.press("\r")
  expect ground_in(driver.app, [palette.too_soon]) == [(200, 20), (220, 20), (200, 40), (220, 40)]
}

test "ground is shown as taken only if another crop has it on one of the patch's days" {
  radish = crop("Radish", :brassica, "2027-06-30", "2027-07-31", area(120, 0, 40, 40))
  var driver = Driver(garden_with([peas(), lettuce(), radish]))
  expect not driver.press("\rl").contains("is taken")
  expect ground_in(driver.app, [palette.taken]) == [(120, 0), (140, 0), (120, 20), (140, 20)]
  expect ground_in(driver.app, [palette.blocked]).is_empty()
  expect driver.press("l").contains("That ground is taken: Radish")
  expect ground_in(driver.app, [palette.blocked]).size == 25
}

test "a patch that's put off isn't warned about itself, but its copy is" {
  var driver = Driver(garden_with([crop("Kale", :brassica, "2027-04-01", "2027-06-30")]))
  expect not driver.press("\r>").contains("grew here")
  screen = driver.press("{escape}<y>")
  expect screen.contains("! Kale grew here") and screen.contains("rests 3")
}

test "a patch may go on red ground, and keeps its warning" {
  var driver = Driver(garden_with([beans(), peas()]))
  expect not driver.press("\rlllll").contains("Beans grew here")
  expect driver.press("l").contains("! Beans grew here until 30")
  expect driver.press("\r").contains("! Beans grew here") and driver.app.hand is :empty
  expect driver.press("g2026-06-01\rllllj").contains("? Peas follows too soon")
}

test "the panel names the latest relative before a patch, and the first one after it" {
  patches: List<Patch> = [
    crop("Vetch", :legume, "2025-07-01", "2025-08-31"),
    crop("Clover", :legume, "2026-07-01", "2026-08-31"),
    crop("Lupins", :legume, "2026-07-01", "2026-10-31", area(200, 0, 100, 100)),
    peas(),
    crop("Soy", :legume, "2027-08-01", "2027-09-30", area(200, 0, 100, 100)),
    crop("Lentils", :legume, "2028-04-01", "2028-06-30"),
    crop("Beans", :legume, "2029-04-01", "2029-06-30"),
  ]
  var driver = Driver(garden_with(if each(false, true) { patches.reversed() } else { patches }))
  screen = driver.press(each("", "\r"))
  expect screen.contains("! Clover grew here until 31") and screen.contains("rests 2")
  expect screen.contains("? Lentils follows too soon,") and screen.contains("1 Apr 2028")
}

test "the ground is no longer red once the family's rest is shortened" {
  var driver = Driver(garden_with([beans(), peas()]))
  expect driver.press("\r>R{down.repeat(8)}{left}").contains("Pea family          1 year")
  _ = driver.press(escape)
  expect driver.app.hand is :patch(_) and red_ground(driver.app).is_empty()
}

test "a bed's outline is crossed while it's on another bed, and not while it's on itself" {
  var driver = Driver(garden_with([]))
  (keys, is_blocked) = each(("b", true), ("JJb", false), ("Bl", false), ("JJb\r\rBkkkkk", true))
  screen = driver.press(keys)
  expect screen.contains("xxxx") == is_blocked and screen.contains("####") != is_blocked
}

test "the soil view shows each spot's latest family, whatever order they were entered in" {
  var driver = Driver(garden_with([lettuce(), peas(), beans()]))
  _ = driver.press("v>")
  var frame = Frame.new((60, 16))
  draw(edit frame, driver.app)
  expect frame.text().contains("[]Lettuce ") and frame.text().count("Pea") == 1
  expect not driver.press("<").contains("Lettuce ")
}

test "the soil view has a crop from its first day" {
  var driver = Driver(garden_with([peas()]))
  expect driver.press("vN").contains("~") and not driver.press(",").contains("~")
}

test "names aren't cut by the cursor, or in the soil view by a later patch" {
  narrow = Patch { ..lettuce(), area: area(0, 0, 40, 100) }
  var driver = Driver(garden_with([peas(), narrow]))
  expect driver.press("").contains("[]Peas")
  expect driver.press("v>").contains("[]LePea fa")
}

test "the soil view shows both the cursor and the family, with the cursor on a patch's corner" {
  var driver = Driver(garden_with([]))
  expect driver.press("g2026-04-01\rpcabbage\r\rLLLLL\r").contains("1.6 × 0.6 m")
  expect driver.press(">v").contains("[]Cabbage family")
}

test "wherever the cursor is, it never has the first square of a soil label" {
  wide = Patch { ..peas(), stay: stay("1999-04-01", "1999-06-30"), area: area(0, 0, 200, 100) }
  scale = each(10, 20, 50)
  shown = App {
    ..App(garden_with([wide, lettuce()]), day("2028-01-01")),
    shows_soil: true,
    cursor: area(each(-1..=200 / scale) * scale, each(-1..=2) * scale, scale, scale),
  }

  var frame = Frame.new((60, 16))
  draw(edit frame, shown)
  for start in ["[]", "Le", "20", "Pe", "19"] { expect frame.text().count(start) == 1 }
}

test "a square is red if any part of it is" {
  off_grid = Patch { ..beans(), area: area(195, 19, 26, 26) }
  var driver = Driver(garden_with([off_grid, peas()]))
  _ = driver.press("\r")
  expect red_ground(driver.app) == [0, 20, 40].flat_map(y => [180, 200, 220].map(x => (x, y)))
}

test "a carried patch doesn't hide the red in a square that it only shares" {
  next_door = Patch { ..beans(), area: area(50, 0, 50, 50) }
  var driver = Driver(garden_with([next_door, Patch { ..peas(), area: area(0, 0, 50, 50) }]))
  expect not driver.press("\r--").contains("Beans grew here")
  expect red_ground(driver.app) == [(0, 0)]
}

test "red ground has its mark under a close-sown patch, and where it's taken" {
  dense = Patch { ..peas(), spacing: patch.Spacing { across: 3, down: 15 } }
  kale = crop("Kale", :brassica, "2027-04-01", "2027-12-01", beans().area)
  var driver = Driver(garden_with([beans(), dense, kale]))
  _ = driver.press("\r{"l".repeat(each(10, 0))}")
  expect ground_marked(driver.app, '!') == [(200, 20), (220, 20), (200, 40), (220, 40)]
}

test "zooming leaves the red on the same soil" {
  var driver = Driver(garden_with([beans(), peas()]))
  _ = driver.press("\r+")
  expect red_ground(driver.app)
    == [20, 30, 40, 50].flat_map(y => [200, 210, 220, 230].map(x => (x, y)))
  _ = driver.press("--")
  expect red_ground(driver.app) == [(200, 0), (200, 50)]
  _ = driver.press("-")
  expect red_ground(driver.app) == [(200, 0)]
}

// There are few of each thing, so that patches often meet.
type Small = Int where 0 <= it <= 5
data Sowing { is_legume: Bool, x: Small, y: Small, size: Small, year: Small, month: Small }

// A `step` that isn't the map's scale puts the patch's edges inside squares.
fn Sowing.patch(self, step: Int) -> Patch {
  first = Date { year: 2022 + @year, month: 1 + @month * 2, day: 15 }
  Patch {
    ..peas(),
    family: if @is_legume { :legume } else { :brassica },
    spacing: patch.Spacing { across: 10, down: 10 },
    stay: Stay { first, last: first.plus_months(2) else panic("it's in range") },
    area: area(@x * step, @y * step, step + @size * step, 2 * step),
  }
}

test "the red squares are those that a plain reading of the rule gives" (
  past: List<Sowing>,
  next: Sowing,
  lifted: Small?,
  legume_rest: Small?,
  scrolled: (i8, i8),
) {
  step = each(20, 13)
  var garden = garden_with([])
  if legume_rest is some(years) { garden.rests[:legume] = years }
  for sowing in past {
    garden.plantings.put(sowing.patch(step)) catch _taken {}
  }

  held = next.patch(step)
  var others = copy garden.plantings.patches, original: Size? = none
  if lifted is some(index) and index < others.size {
    others.remove(index)
    original = index
  }

  too_recent = others.filter(other => {
    years = if held.family is :legume { legume_rest else 2 } else { 3 }
    rested = other.stay.last.plus_months(years * 12) else panic("it's in range")
    other.family == held.family and other.stay.last < held.stay.first <= rested
  })

  // The bottom line tells of red ground wherever that is, unless it has a refusal to give.
  var driver = Driver(garden)
  driver.app.hand = :patch(Carried { patch: held, original })
  expect driver.press("").contains("Red ground")
    == (not too_recent.is_empty() and garden.refusal(held, original) is none)

  for scale in [5, 10, 20, 50, 100] {
    shown = App {
      ..App(garden, held.stay.first),
      hand: :patch(Carried { patch: held, original }),
      cursor: area(0, 0, scale, scale),
      camera: camera.Camera { left: Int(scrolled.0) - 20, top: Int(scrolled.1) - 20 },
    }

    expect red_ground(shown) == corners_in_sight(shown).filter(((x, y)) => {
      too_recent.any(other => share_soil(other.area, area(x, y, scale, scale)))
    })

    // No warning is told by its color alone.
    expect ground_marked(shown, '!') == red_ground(shown)
    expect ground_marked(shown, '?')
      == ground_in(shown, [palette.too_soon, palette.under_hand(palette.too_soon)])
  }
}
