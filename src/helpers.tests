// Short ways for tests to write values.
import time { Date }
import ./beds { Bed }
import ./crops
import ./dates { Stay }
import ./families { Family }
import ./garden { Garden }
import ./ground { Area }
import ./patch { Patch, Spacing }

// Generated tests draw from these few, so that things often meet.
pub type Few = Int where 0 <= it <= 2

pub fn area(left: Int, top: Int, width: Int, height: Int) -> Area {
  Area.of(left, top, left + width, top + height) else panic("that isn't an area")
}

// The tests' own way to tell, which doesn't rely on Area.overlaps.
pub fn share_soil(a: Area, b: Area) -> Bool {
  max(a.left, b.left) < min(a.right, b.right) and max(a.top, b.top) < min(a.bottom, b.bottom)
}

pub fn day(text: Str) -> Date { Date.parse(text) else panic("that isn't a date") }

pub fn stay(first: Str, last: Str) -> Stay { Stay { first: day(first), last: day(last) } }

// A square meter at the origin, unless `place` says otherwise.
pub fn crop(name: Str, family: Family, first: Str, last: Str, place: Area? = none) -> Patch {
  Patch {
    crop: name,
    family,
    spacing: Spacing { across: 25, down: 25 },
    stay: stay(first, last),
    area: place else area(0, 0, 100, 100),
  }
}

pub fn peas() -> Patch { crop("Peas", :legume, "2027-04-01", "2027-06-30") }
pub fn lettuce() -> Patch { crop("Lettuce", :aster, "2027-07-01", "2027-08-31") }

pub fn home_bed() -> Bed { Bed { name: "Home", area: area(0, 0, 300, 120) } }

// A garden with the one bed.
pub fn garden_with(patches: [Patch]) -> Garden { garden_of([home_bed()], patches) }

pub fn garden_of(beds: [Bed], patches: [Patch]) -> Garden {
  var garden = Garden {}
  for bed in beds {
    _ = garden.change_bed(2027, none, bed) catch _ { panic("{bed.name} can't go there") }
  }

  for patch in patches {
    garden.plant(patch) catch _ { panic("{patch.crop} can't go there") }
  }

  garden
}

// A built-in crop with its own figures.
pub fn sown(name: Str, first: Str, place: Area) -> Patch {
  usual = crops.matching(name, [])[0]
  last = day(first).plus_days(usual.days - 1) else panic("that's past the calendar's end")
  Patch { ..crop(name, usual.family, first, "{last}", place), spacing: usual.spacing }
}

pub fn square(name: Str, first: Str, left: Int, top: Int) -> Patch {
  sown(name, first, area(left, top, 120, 120))
}

pub fn north() -> Bed { Bed { name: "North", area: area(0, 0, 240, 120) } }
pub fn south() -> Bed { Bed { name: "South", area: area(0, 200, 240, 120) } }
