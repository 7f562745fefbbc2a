// Finds good ground for a patch: inside one bed, with none of it taken, red or amber.
import time { Year }
import ./families { RestYears }
import ./garden { Garden }
import ./ground { Area, Length }
import ./patch { Patch }
import ./room { Room }
import ./rotation { is_resting }

// One year's beds, each with the patches of every year that have some of its soil. They're sorted
// into beds once, since a plan looks for ground many times.
pub type Survey { plots: List<Plot> }

data Plot { bed: Area, patches: List<Patch> }

// The patch at `lifted` is in her hand, so it's in nobody's way.
pub fn Survey.new(garden: Garden, year: Year, lifted: Size? = none) -> Survey {
  var survey = Survey {
    plots: garden.beds.in_year(year).map(bed => Plot { bed: bed.area, patches: [] }),
  }

  for index, patch in garden.plantings.patches {
    if lifted != some(index) { survey.add(patch) }
  }

  survey
}

// Counts the patch as planted.
pub fn Survey.add(edit self, patch: Patch) {
  for edit plot in @plots {
    if plot.bed.overlaps(patch.area) { plot.patches.push(patch) }
  }
}

// Returns the patch on good ground, or none if it has none either way round. `rest` is its
// family's.
pub fn Survey.place(self, patch: Patch, rest: RestYears) -> Patch? {
  rooms = @plots.map(plot => plot.room_for(patch, rest))
  if rooms.any(room => room.fits(patch.area)) { return patch }
  (width, height) = (patch.area.width(), patch.area.height())
  if first_gap(rooms, width, height) is some(area) { return Patch { ..patch, area } }

  // This doesn't use Patch.turned, which refuses near the edge of the map.
  Patch { ..patch, area: try first_gap(rooms, height, width), spacing: patch.spacing.turned() }
}

fn Plot.room_for(self, patch: Patch, rest: RestYears) -> Room {
  var obstacles = List<Area>()
  for other in @patches {
    if spoils_ground(other, patch, rest) { obstacles.push(other.area) }
  }

  Room(@bed, obstacles)
}

// Whether the other patch's ground is taken, red or amber for this one.
fn spoils_ground(other: Patch, patch: Patch, rest: RestYears) -> Bool {
  other.stay.overlaps(patch.stay)
    or (other.family == patch.family
      and (is_resting(other.stay.last, rest, patch.stay.first)
        or is_resting(patch.stay.last, rest, other.stay.first)))
}

fn first_gap(rooms: [Room], width: Length, height: Length) -> Area? {
  rooms.filter_map(room => room.first_gap(width, height)).min_by(gap => (gap.top, gap.left))
}
