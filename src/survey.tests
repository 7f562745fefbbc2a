import ./app { Carried }
import ./beds { Bed }
import ./driver { Driver }
import ./helpers { area, crop, garden_of, garden_with, north, peas, south, sown }
import ./patch { Spacing }
import ./plain { Sowing, small_garden }

fn Driver.held(self) -> Patch {
  :patch(carried) = @app.hand else panic("she isn't carrying a patch")
  carried.patch
}

fn carrying(garden: Garden, patch: Patch) -> Driver {
  var driver = Driver(garden)
  (driver.app.hand, driver.app.day) = (:patch(Carried { patch, original: none }), patch.stay.first)
  driver
}

test "a moves tomatoes past red and taken ground, until they're too wide for any" {
  garden = garden_of(
    [north(), south()],
    [
      sown("Potatoes", "2027-04-01", area(0, 0, 100, 120)),
      sown("Peas", "2028-04-01", area(100, 0, 40, 120)),
    ],
  )
  var driver = Driver(garden)
  _ = driver.press("g2028-05-15\rptomatoes\r\ra")
  expect driver.held() == sown("Tomatoes", "2028-05-15", area(140, 0, 60, 60))
  expect not driver.press("a").contains("no good ground")
  expect driver.held().area == area(140, 0, 60, 60)
  _ = driver.press("LLLa")
  expect driver.held().area == area(0, 200, 120, 60)
  expect driver.press("LLLLLLLa").contains("There's no good ground")
  expect driver.held().area == area(0, 200, 260, 60) and driver.app.garden() == garden
}

test "a finds the same centimeter at any zoom, and the map follows" {
  far = Bed { name: "Far", area: area(5003, -7001, 240, 120) }
  var driver = Driver(garden_of([far], []))
  expect driver.press("ppeas\r\r{each("++", "", "--")}a").contains("Far")
  expect driver.held().area == area(5003, -7001, 60, 60)
}

test "a keeps off a relative's ground up to the last day of its rest, and no longer" {
  garden = garden_with([crop("Beans", :legume, "2027-10-01", "2028-01-01")])
  (first, left) = each(("2030-01-01", 100), ("2030-01-02", 0))
  var driver = carrying(garden, crop("Peas", :legume, first, "2030-06-30"))
  _ = driver.press("a")
  expect driver.held().area == area(left, 0, 100, 100)
}

test "a patch that's picked up isn't in its own way, but it's in its copy's" {
  var driver = Driver(garden_with([peas()]))
  _ = driver.press("\rka\r")
  expect driver.app.garden() == garden_with([peas()])
  _ = driver.press("ya")
  expect driver.held().area == area(100, 0, 100, 100)
}

test "a patch that its bed has left behind isn't on good ground" {
  var driver = Driver(garden_with([peas()]))
  _ = driver.press("Bl\rh\ra")
  expect driver.held().area == area(20, 0, 100, 100)
}

test "a patch is turned with its rows, even where o has no room to turn it" {
  side = Bed { name: "Side", area: area(0, 0, 120, 240) }
  carrots = sown("Carrots", "2027-04-01", area(0, each(0, 999_880), 240, 120))
  var driver = carrying(garden_of([side], []), carrots)
  _ = driver.press("a")
  expect driver.held()
    == Patch { ..carrots, area: side.area, spacing: Spacing { across: 20, down: 5 } }
}

test "a does nothing to a bed, or with empty hands" {
  var driver = Driver(garden_with([peas()]))
  before = driver.press(each("", "B"))
  expect driver.press("a") == before
}

test "a goes where trying every centimeter would, and says so only if there's nowhere" (
  sowings: List<Sowing>,
  carried: Sowing,
) {
  garden = small_garden(sowings)
  var driver = carrying(garden, carried.patch())
  driver.app.find_good_ground()
  expected = plain.placed(garden, carried.patch())
  expect driver.held() == (expected else carried.patch())
  expect (driver.app.notice is :problem(_)) == (expected is none)
}
