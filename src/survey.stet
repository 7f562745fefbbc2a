// Finds good ground for a patch: inside one bed, with none of it taken, red or amber.
import time { Year }
import ./families { RestYears }
import ./garden { Garden }
import ./ground { Area, Length }
import ./patch { Patch, Spacing }
import ./room { Room, is_no_later }
import ./rotation { comes_too_soon, is_resting }

// One year's beds, each with the patches that have some of its soil and could still matter that
// year. They're sorted into beds once, since a plan looks for ground many times.
pub type Survey { plots: List<Plot> }

data Plot { bed: Area, patches: List<Patch> }

pub spec fn Survey.is_good(self, patch: Patch, rest: RestYears) -> Bool {
  any plot in @plots { plot.is_good(patch, rest) }
}

spec fn Plot.is_good(self, patch: Patch, rest: RestYears) -> Bool {
  @bed.contains(patch.area) and every other in @patches { get_along(patch, other, rest) }
}

// The patch at `lifted` is in her hand, so it's in nobody's way.
pub fn Survey.new(garden: Garden, year: Year, lifted: Size? = none) -> Survey {
  claim every patch: Patch {
    if patch.stay.first.year == year {
      result.is_good(patch, garden.rest(patch.family)) == is_on_good_ground(garden, patch, lifted)
    }
  }

  var survey = Survey {
    plots: garden.beds.in_year(year).map(bed => Plot { bed: bed.area, patches: [] }),
  }

  for index, patch in garden.plantings.patches {
    invariant every other: Patch {
      other.stay.first.year != year
        or survey.is_good(other, garden.rest(other.family))
          == (garden.beds.in_year(year).any(bed => bed.area.contains(other.area))
            and every i in 0..index {
              lifted == some(i)
                or get_along(other, garden.plantings.patches[i], garden.rest(other.family))
            })
    }

    has_rested = patch.stay.last.year + garden.rest(patch.family) < year
    if lifted != some(index) and not has_rested { survey.add(patch) }
  }

  survey
}

// Counts the patch as planted.
pub fn Survey.add(edit self, patch: Patch) {
  claim every other: Patch {
    every rest: RestYears {
      @is_good(other, rest) == ((old self).is_good(other, rest) and get_along(other, patch, rest))
    }
  }

  for edit plot in @plots {
    if plot.bed.overlaps(patch.area) { plot.patches.push(patch) }
  }
}

// Returns the patch on good ground, or none if it has none either way round. `rest` is its
// family's.
pub fn Survey.place(self, patch: Patch, rest: RestYears) -> Patch? {
  claim if @is_good(patch, rest) { result == patch }
  claim if result is some(placed) { @is_good(placed, rest) and is_either_way(placed, patch) }
  claim every other: Patch {
    if is_either_way(other, patch) and @is_good(other, rest) {
      result is some(placed) and (placed == patch or is_preferred(placed, other, patch))
    }
  }

  rooms = @plots.map(plot => plot.room_for(patch, rest))
  if rooms.any(room => room.fits(patch.area)) { return patch }
  (width, height) = (patch.area.width(), patch.area.height())
  if first_gap(rooms, width, height) is some(area) { return Patch { ..patch, area } }

  // This doesn't use Patch.turned, which refuses near the edge of the map.
  Patch { ..patch, area: try first_gap(rooms, height, width), spacing: patch.spacing.turned() }
}

fn Plot.room_for(self, patch: Patch, rest: RestYears) -> Room {
  claim every other: Patch {
    if other.stay == patch.stay and other.family == patch.family {
      result.fits(other.area) == @is_good(other, rest)
    }
  }

  var obstacles = List<Area>()
  for at, other in @patches {
    invariant every area: Area {
      obstacles.has(area) == any passed in @patches[..at] {
        passed.area == area and spoils_ground(passed, patch, rest)
      }
    }

    if spoils_ground(other, patch, rest) { obstacles.push(other.area) }
  }

  Room(@bed, obstacles)
}

// Whether the other patch's ground is taken, red or amber for this one.
fn spoils_ground(other: Patch, patch: Patch, rest: RestYears) -> Bool {
  other.stay.overlaps(patch.stay)
    or (other.family == patch.family
      and (is_resting(other.stay.last, rest, patch.stay.first)
        or is_resting(patch.stay.last, rest, other.stay.first)))
}

fn first_gap(rooms: [Room], width: Length, height: Length) -> Area? {
  claim if result is some(gap) {
    gap.width() == width and gap.height() == height and any room in rooms { room.fits(gap) }
  }

  claim every other: Area {
    if other.width() == width
        and other.height() == height
        and any room in rooms { room.fits(other) } {
      result is some(gap) and is_no_later(gap, other)
    }
  }

  rooms.filter_map(room => room.first_gap(width, height)).min_by(gap => (gap.top, gap.left))
}

pub spec fn is_on_good_ground(garden: Garden, patch: Patch, lifted: Size?) -> Bool {
  patches = garden.plantings.patches
  garden.beds.in_year(patch.stay.first.year).any(bed => bed.area.contains(patch.area))
    and every i in 0..patches.size {
      lifted == some(i) or get_along(patch, patches[i], garden.rest(patch.family))
    }
}

// Whether neither is in the other's way, or gives it a rotation warning.
pub spec fn get_along(one: Patch, other: Patch, rest: RestYears) -> Bool {
  not one.clashes_with(other)
    and not (one.area.overlaps(other.area)
      and (comes_too_soon(one, other, rest) or comes_too_soon(other, one, rest)))
}

// Whether `placed` is the same patch, apart from where it is and which way round.
pub spec fn is_either_way(placed: Patch, patch: Patch) -> Bool {
  is_moved(placed, patch) or is_turned(placed, patch)
}

spec fn is_moved(placed: Patch, patch: Patch) -> Bool {
  placed == Patch { ..patch, area: placed.area }
    and placed.area.width() == patch.area.width()
    and placed.area.height() == patch.area.height()
}

spec fn is_turned(placed: Patch, patch: Patch) -> Bool {
  spacing = Spacing { across: patch.spacing.down, down: patch.spacing.across }
  placed == Patch { ..patch, area: placed.area, spacing }
    and placed.area.width() == patch.area.height()
    and placed.area.height() == patch.area.width()
}

// Of two places for a patch, one that doesn't turn it comes first, and then the topmost, leftmost.
pub spec fn is_preferred(one: Patch, other: Patch, patch: Patch) -> Bool {
  if is_moved(one, patch) == is_moved(other, patch) {
    is_no_later(one.area, other.area)
  } else {
    is_moved(one, patch)
  }
}
