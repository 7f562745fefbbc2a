// Giving a late crop another week, and putting off the crops that are waiting for its soil.
import ./follow_ons
import ./garden { Garden, Refusal }
import ./patch { Patch }

// Why a patch can't have another week. `no_bed` has a follow-on crop on its new dates.
pub type Obstacle = end_of_calendar | no_bed(Patch) | taken(Patch)

pub fn Obstacle.message(self) -> Text {
  match self {
    :end_of_calendar => "That's the end of the calendar."
    :no_bed(moved) =>
      "A follow-on crop wouldn't be inside a bed in {moved.stay.first.year}: {moved.crop}."
    :taken(holder) => Refusal.taken(holder).message()
  }
}

// Returns how many follow-on crops moved.
pub fn give_week(edit garden: Garden, index: Size) -> Size {
  require index < garden.plantings.patches.size

  is_follow_on = follow_ons.of(garden.plantings.patches, index)
  var patches = List<Patch>()
  for at, patch in garden.plantings.patches {
    patches.push(
      if at == index {
        patch.kept_longer(7) else fail Obstacle.end_of_calendar
      } else if is_follow_on[at] {
        put_off(patch, garden)
      } else {
        patch
      }
    )
  }

  garden.plantings.replace_all(patches) catch taken { fail Obstacle.taken(taken.holder) }
  is_follow_on.count(is_moved => is_moved)
}

fn put_off(patch: Patch, garden: Garden) -> Patch {
  stay = patch.stay.shifted(:days(7)) else fail Obstacle.end_of_calendar
  moved = Patch { ..patch, stay }
  if stay.first.year != patch.stay.first.year and garden.bed_of(moved) is none {
    fail Obstacle.no_bed(moved)
  }

  moved
}
