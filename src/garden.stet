// The whole garden, through all of its years.
import time { Year }
import ./beds { Bed, Beds }
import ./patch { Patch }
import ./plantings { Plantings }

pub data Garden { beds: Beds = Beds(), plantings: Plantings = Plantings() }

// Why a patch can't go where it is.
pub type Refusal = outside_beds | no_room_for_a_plant | taken(Patch)

pub fn Garden.refusal(self, patch: Patch, replacing: Size?) -> Refusal? {
  require if replacing is some(index) { index < @plantings.patches.size }

  // A patch that a redrawn bed has left behind can still be edited where it stands.
  is_staying = replacing is some(index) and @plantings.patches[index].area == patch.area
  if not is_staying and @bed_of(patch) is none { return :outside_beds }
  if patch.count() == 0 { return :no_room_for_a_plant }
  :taken(try @plantings.obstacle(patch, replacing))
}

// Adds the patch, or puts it in place of the one at `replacing`.
pub fn Garden.plant(edit self, patch: Patch, replacing: Size? = none) {
  require if replacing is some(index) { index < @plantings.patches.size }

  if @refusal(patch, replacing) is some(reason) { fail reason }
  @plantings.put(patch, replacing) catch taken { fail Refusal.taken(taken.holder) }
}

// Returns the bed that the patch is in, in the year that it's planted.
pub fn Garden.bed_of(self, patch: Patch) -> Bed? { @beds.around(patch.area, patch.stay.first.year) }

// Draws, redraws, renames or removes a bed, from this year on.
pub fn Garden.change_bed(edit self, year: Year, before: Bed?, after: Bed?) {
  // The soil remembers the same crops in the same places.
  claim identical(self, Garden { ..old self, beds: @beds })

  // With no past to preserve, the change reaches back too, so that the gardener can draw her beds
  // today and then fill in what they grew last year.
  has_past = @plantings.patches.any(patch => patch.stay.first.year < year)
  @beds.change(if has_past { year } else { @beds.drawn_since(year) }, before, after)
}
