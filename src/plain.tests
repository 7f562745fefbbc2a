// Slow, plain versions of the rules about good ground, and small gardens to try them on.
import time { Date }
import ./beds { Bed }
import ./dates { Stay }
import ./families { Family }
import ./garden { Garden }
import ./helpers { Few, area, garden_of, share_soil }
import ./patch { Patch, Spacing }

// Whether the later patch would go in on or before the day that the earlier one's soil has rested.
fn is_too_close(garden: Garden, earlier: Patch, later: Patch) -> Bool {
  rest = if earlier.family == later.family { garden.rest(later.family) } else { 0 }
  later.stay.first <= (earlier.stay.last.plus_months(12 * rest) else panic("it's in range"))
}

pub fn is_on_good_ground(garden: Garden, patch: Patch) -> Bool {
  garden.bed_of(patch) is not none and not garden.plantings.patches.any(other => {
    share_soil(other.area, patch.area)
      and is_too_close(garden, other, patch)
      and is_too_close(garden, patch, other)
  })
}

// Tries every centimeter of a small garden, and then every one with the patch turned.
pub fn placed(garden: Garden, patch: Patch) -> Patch? {
  if is_on_good_ground(garden, patch) { return patch }
  for way in [patch, patch.turned() else panic("it's in range")] {
    for top in -2..7 {
      for left in -3..6 {
        moved = Patch { ..way, area: area(left, top, way.area.width(), way.area.height()) }
        if is_on_good_ground(garden, moved) { return moved }
      }
    }
  }

  none
}

// There are few of everything, so that patches often meet and tie.
type Spot = Int where 0 <= it <= 5

pub data Sowing {
  name: Few,
  family: Few,
  year: Few,
  start: Few,
  length: Few,
  left: Spot,
  top: Spot,
  width: Few,
  height: Few,
}

pub fn Sowing.patch(self) -> Patch {
  first = Date { year: [2027, 2028, 2030][@year], month: 2, day: [14, 21, 28][@start] }
  last = first.plus_days([6, 13, 365][@length]) else panic("it's in range")
  Patch {
    crop: ["Kale", "kale", "Oca"][@name],
    family: [Family.brassica, :aster, :other][@family],
    spacing: Spacing { across: 1, down: 1 + @height / 2 },
    stay: Stay { first, last },
    area: area(@left - 3, @top - 2, 1 + @width, 1 + @height),
  }
}

// The beds touch, and weren't drawn from the top down. Until 2028 there was one large bed, so a
// patch of 2027 may lie across two of them or outside them all.
pub fn small_garden(sowings: [Sowing]) -> Garden {
  field = Bed { name: "Field", area: area(-3, -2, 9, 9) }
  var garden = garden_of([field], [Sowing.first().patch()])
  _ = garden.change_bed(2028, field, none) catch _ { panic("removing is never refused") }
  for place in [area(-3, 1, 3, 2), area(0, -2, 2, 4), area(-3, -2, 3, 3)] {
    _ = garden.change_bed(2028, none, Bed { name: "Bed", area: place }) catch _ {
      panic("it's free")
    }
  }

  for sowing in sowings.first_items(24) {
    garden.plant(sowing.patch()) catch _refused {}
  }

  garden
}

fn Sowing.first() -> Sowing {
  Sowing { name: 0, family: 0, year: 0, start: 0, length: 0, left: 0, top: 0, width: 0, height: 1 }
}
