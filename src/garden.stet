// The whole garden, through all of its years.
import json { Json }
import time { Year }
import unicode
import ./beds { Bed, Beds }
import ./families { Family, RestYears }
import ./patch { Patch }
import ./plantings { Plantings, is_free, is_in_the_way, patch_in_the_way }
import ./refusal { Refusal }
import ./rotation { Relatives, comes_too_soon, is_among }

pub data Garden {
  beds: Beds = Beds(),
  plantings: Plantings = Plantings(),
  // The rests that the gardener has chosen in place of the usual ones.
  rests: Map<Family, RestYears> = Map(),
}

pub Garden is Json { is_saved = true }

// Returns why the patch can't be put down where it is.
pub fn Garden.refusal(self, patch: Patch, replacing: Size?) -> Refusal? {
  require if replacing is some(index) { index < @plantings.patches.size }

  claim (result is none) == may_plant(self, patch, replacing)

  // The reason that she's given is true, so free ground is never called taken.
  claim match result {
    none => true
    some(:outside_beds) => not is_placed(self, patch, replacing)
    some(:no_room_for_a_plant) => not has_room(patch)
    some(:taken(holder)) => is_in_the_way(holder, @plantings.patches, patch, replacing)
    some(:end_of_calendar | :follow_on_outside_beds(_)) => false
  }

  // A patch that a redrawn bed has left behind can still be edited where it stands.
  is_staying = replacing is some(index)
    and @plantings.patches[index].area == patch.area
    and @plantings.patches[index].stay.first.year == patch.stay.first.year
  if not is_staying and @bed_of(patch) is none { return :outside_beds }
  if patch.count() == 0 { return :no_room_for_a_plant }
  :taken(try patch_in_the_way(@plantings.patches, patch, replacing))
}

pub spec fn may_plant(garden: Garden, patch: Patch, replacing: Size?) -> Bool {
  is_placed(garden, patch, replacing)
    and has_room(patch)
    and is_free(garden.plantings.patches, patch, replacing)
}

// Whether the patch is inside a bed of its first year, or else has kept its ground and that year.
spec fn is_placed(garden: Garden, patch: Patch, replacing: Size?) -> Bool {
  year = patch.stay.first.year
  garden.beds.in_year(year).any(bed => bed.area.contains(patch.area))
    or (replacing is some(index)
      and garden.plantings.patches.get(index) is some(was)
      and was.area == patch.area
      and was.stay.first.year == year)
}

spec fn has_room(patch: Patch) -> Bool {
  patch.area.left + patch.spacing.across <= patch.area.right
    and patch.area.top + patch.spacing.down <= patch.area.bottom
}

// Adds the patch, or puts it in place of the one at `replacing`.
pub fn Garden.plant(edit self, patch: Patch, replacing: Size? = none) {
  require if replacing is some(index) { index < @plantings.patches.size }

  spec had = old @plantings.patches
  claim succeeds == may_plant(old self, patch, replacing)
  claim if fails Refusal(reason) { (old self).refusal(patch, replacing) == reason }

  // Nothing changes but the patches, and those only if it's accepted.
  claim identical(self, Garden { ..old self, plantings: @plantings })
  claim if fails { @plantings.patches == had }
  claim if succeeds { is_put_down(had, @plantings.patches, patch, replacing) }

  // No other patch loses a family that she gave it, which would take its warnings away.
  claim every i in 0..had.size {
    if replacing != some(i) and had[i].family is not :other { @plantings.patches[i] == had[i] }
  }

  if @refusal(patch, replacing) is some(reason) { fail reason }
  gives_family = replacing is some(index)
    and @plantings.patches[index].family is :other
    and patch.family is not :other
    and @plantings.patches[index].is_of(patch.crop)
  @plantings.put(patch, replacing)
  if gives_family { @plantings.give_family(patch.crop, patch.family) }
}

// Whether `now` is `had` with that very patch put down. The others are as they were, except that if
// it was "Other" and has kept its name, that crop's "Other" patches all have its family.
pub spec fn is_put_down(had: [Patch], now: [Patch], patch: Patch, replacing: Size?) -> Bool {
  index = replacing else return now == had + [patch]
  index < had.size and now.size == had.size and every i in 0..had.size {
    if i == index {
      now[i] == patch
    } else if is_other_of(had[index], patch.crop) and is_other_of(had[i], patch.crop) {
      now[i] == Patch { ..had[i], family: patch.family }
    } else {
      now[i] == had[i]
    }
  }
}

spec fn is_other_of(patch: Patch, crop: Str) -> Bool {
  patch.family is :other and unicode.name_key(patch.crop) == unicode.name_key(crop)
}

// Returns the bed that the patch is in, in the year that it's planted.
pub fn Garden.bed_of(self, patch: Patch) -> Bed? { @beds.around(patch.area, patch.stay.first.year) }

// Counts the patches that a former bed held, in any of their years, and that no bed holds now.
pub fn Garden.count_stranded(self, former: Beds) -> Size {
  @plantings.patches.count(patch => {
    for year in patch.stay.first.year..=patch.stay.last.year {
      if @beds.around(patch.area, year) is none and former.around(patch.area, year) is not none {
        return true
      }
    }

    false
  })
}

// Draws, redraws, renames or removes a bed, from this year on. Returns the later year at which that
// stops, if there's one.
pub fn Garden.change_bed(edit self, year: Year, before: Bed?, after: Bed?) -> Year? {
  // The soil remembers the same crops in the same places.
  claim identical(self, Garden { ..old self, beds: @beds })

  // Once anything has been planted or drawn, the years before a change keep their beds.
  claim if @plantings.patches.any(patch => patch.stay.first.year < year)
      or (old @beds).has_layout_before(year) {
    every earlier: Year {
      if earlier < year { @beds.in_year(earlier) == (old @beds).in_year(earlier) }
    }
  }

  // This year gets just that change.
  spec had = (old @beds).in_year(year)
  claim if succeeds {
    every bed: Bed {
      @beds.in_year(year).has(bed) == (after == some(bed) or (had.has(bed) and before != some(bed)))
    }
  }

  has_past =
    @plantings.patches.any(patch => patch.stay.first.year < year) or @beds.has_layout_before(year)
  stop = @beds.change(year, before, after)

  // With no past to preserve, the beds reach back too, so that the gardener can draw them today and
  // then fill in what they grew last year.
  if not has_past { @beds.reach_back(year) }
  stop
}

pub fn Garden.rest(self, family: Family) -> RestYears {
  claim if @rests.has(family) { result == @rests[family] } else { result == family.usual_rest }

  @rests.get(family) else family.usual_rest
}

pub fn Garden.relatives_of(self, patch: Patch, own_index: Size?) -> Relatives {
  // Every year's patches are looked at, and judged by the rest of this patch's own family.
  spec rest = @rest(patch.family)
  claim every other: Patch {
    result.recent.has(other)
      == (is_among(other, @plantings.patches, own_index) and comes_too_soon(other, patch, rest))
  }

  claim every other: Patch {
    result.upcoming.has(other)
      == (is_among(other, @plantings.patches, own_index) and comes_too_soon(patch, other, rest))
  }

  rotation.relatives_of(patch, @rest(patch.family), @plantings.patches, own_index)
}

// Rotation warnings follow the soil, whatever becomes of the beds.
pub proof fn beds_never_change_a_warning(
  garden: Garden,
  other_beds: Beds,
  patch: Patch,
  own_index: Size?,
) {
  claim Garden { ..garden, beds: other_beds }.relatives_of(patch, own_index)
    == garden.relatives_of(patch, own_index)
}

// Choosing a rest for one family never adds or hides a warning for another.
pub proof fn other_rests_never_change_a_warning(
  garden: Garden,
  other_rests: Map<Family, RestYears>,
  patch: Patch,
  own_index: Size?,
) {
  require other_rests.get(patch.family) == garden.rests.get(patch.family)

  claim Garden { ..garden, rests: other_rests }.relatives_of(patch, own_index)
    == garden.relatives_of(patch, own_index)
}
