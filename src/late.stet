// Giving a late crop another week, and putting off the crops that are waiting for its soil.
import time { Date }
import ./follow_ons
import ./garden { Garden }
import ./patch { Patch }
import ./refusal { Refusal }

// Returns how many follow-on crops moved.
pub fn give_week(edit garden: Garden, index: Size) -> Size {
  require index < garden.plantings.patches.size

  spec had = (old garden).plantings.patches
  spec moves = follow_ons.of(had, index)
  claim identical(garden, Garden { ..old garden, plantings: garden.plantings })
  claim if fails { garden.plantings.patches == had }
  claim if succeeds {
    has_had_week(old garden, garden.plantings.patches, index, moves)
  }

  claim if succeeds { result == moves.count(is_moved => is_moved) }

  // It's refused only for a reason that's true, so never for a rotation warning.
  claim if fails Refusal(reason) {
    any i in 0..had.size {
      (i == index or moves[i]) and match reason {
        :end_of_calendar => had[i].stay.last.plus_days(7) is none
        :follow_on_outside_beds(moved) =>
          moves[i] and is_put_off(had[i], moved) and loses_bed(garden, had[i], moved)
        :taken(holder) => runs_into(had[i], moves[i], holder)
        :outside_beds | :no_room_for_a_plant => false
      }
    }
  }

  // Patches that move never get in each other's way.
  claim if fails Refusal(:taken(holder)) {
    any i in 0..had.size { had[i] == holder and i != index and not moves[i] }
  }

  is_follow_on = follow_ons.of(garden.plantings.patches, index)
  var patches = List<Patch>()
  for at, patch in garden.plantings.patches {
    invariant patches.size == at and every i in 0..at {
      is_redated(garden, had[i], patches[i], i == index, is_follow_on[i])
    }

    patches.push(
      if at == index {
        patch.kept_longer(7) else fail Refusal.end_of_calendar
      } else if is_follow_on[at] {
        put_off(patch, garden)
      } else {
        patch
      }
    )
  }

  // The follow-on crops all move alike, and they all started after the late patch's last day.
  prove every i in 0..had.size {
    every j in 0..had.size {
      if i != j and (i == index or is_follow_on[i]) and (j == index or is_follow_on[j]) {
        not patches[i].clashes_with(patches[j])
      }
    }
  } by {
    prove not had[i].clashes_with(had[j]) or i == j
  }

  garden.plantings.replace_all(patches)
  is_follow_on.count(is_moved => is_moved)
}

fn put_off(patch: Patch, garden: Garden) -> Patch {
  stay = patch.stay.shifted(:days(7)) else fail Refusal.end_of_calendar
  moved = Patch { ..patch, stay }
  if stay.first.year != patch.stay.first.year and garden.bed_of(moved) is none {
    fail Refusal.follow_on_outside_beds(moved)
  }

  moved
}

// Whether `now` is the garden's patches once the one at `index` has had another week. `moves`
// marks its follow-on crops.
pub spec fn has_had_week(garden: Garden, now: [Patch], index: Size, moves: [Bool]) -> Bool {
  had = garden.plantings.patches
  index < had.size
    and now.size == had.size == moves.size
    and every i in 0..had.size { is_redated(garden, had[i], now[i], i == index, moves[i]) }
}

spec fn is_redated(
  garden: Garden,
  was: Patch,
  now: Patch,
  is_late: Bool,
  is_follow_on: Bool,
) -> Bool {
  if is_late {
    is_kept_longer(was, now)
  } else if is_follow_on {
    is_put_off(was, now) and not loses_bed(garden, was, now)
  } else {
    now == was
  }
}

spec fn is_week_after(day: Date, later: Date) -> Bool { time.days_between(day, later) == 7 }

// It's offered with its new number of days, unless it had more before it was cut short.
spec fn is_kept_longer(was: Patch, now: Patch) -> Bool {
  now == Patch { ..was, stay: now.stay, days_before_cut: now.days_before_cut }
    and now.stay.first == was.stay.first
    and is_week_after(was.stay.last, now.stay.last)
    and if was.days_before_cut is some(days) and now.stay.days() < days {
      now.days_before_cut == days
    } else {
      now.days_before_cut is none
    }
}

spec fn is_put_off(was: Patch, now: Patch) -> Bool {
  now == Patch { ..was, stay: now.stay }
    and is_week_after(was.stay.first, now.stay.first)
    and now.stay.days() == was.stay.days()
}

spec fn loses_bed(garden: Garden, was: Patch, now: Patch) -> Bool {
  year = now.stay.first.year
  year != was.stay.first.year
    and not garden.beds.in_year(year).any(bed => bed.area.contains(now.area))
}

// Whether the holder has some of the patch's ground on one of the patch's new days.
spec fn runs_into(patch: Patch, is_moved: Bool, holder: Patch) -> Bool {
  patch.area.overlaps(holder.area)
    and time.days_between(patch.stay.last, holder.stay.first) <= 7
    and time.days_between(patch.stay.first, holder.stay.last) >= if is_moved { 7 } else { 0 }
}
