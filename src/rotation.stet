// What the soil remembers. This looks only at where patches stood, and knows nothing of beds.
import time { Date }
import ./families { RestYears }
import ./ground { Area }
import ./patch { Patch }

// Whether ground that was last held on `cleared` is still resting on `day`. It rests up to and
// including the anniversary.
pub fn is_resting(cleared: Date, rest: RestYears, day: Date) -> Bool {
  claim result == (cleared < day and as_number(day) <= as_number(cleared) + rest * 10_000)

  // However the months fall, too few seasons are always caught, and enough are never blamed.
  claim if cleared < day and day.year - cleared.year < rest { result }
  claim if day.year - cleared.year > rest or rest == 0 { not result }

  years = day.year - cleared.year
  is_past_anniversary =
    day.month > cleared.month or (day.month == cleared.month and day.day > cleared.day)
  cleared < day and (years < rest or (years == rest and not is_past_anniversary))
}

// 6 January 2027 is 20270106.
spec fn as_number(day: Date) -> Int { day.year * 10_000 + day.month * 100 + day.day }

// The relatives of one patch that are too close to it in time, wherever they are.
pub data Relatives {
  // These grew too recently, so their ground is red.
  recent: List<Patch>,
  // These are planned too soon afterward, so the patch would turn their ground red.
  upcoming: List<Patch>,
}

// `own_index` is the patch's place in `patches`, if it has one, since it isn't its own relative.
pub fn relatives_of(
  patch: Patch,
  rest: RestYears,
  patches: [Patch],
  own_index: Size?,
) -> Relatives {
  claim every other: Patch {
    result.recent.has(other)
      == (is_among(other, patches, own_index) and comes_too_soon(other, patch, rest))
  }

  claim every other: Patch {
    result.upcoming.has(other)
      == (is_among(other, patches, own_index) and comes_too_soon(patch, other, rest))
  }

  var recent = List<Patch>(), upcoming = List<Patch>()
  for index, other in patches {
    if own_index == some(index) or other.family != patch.family { continue }
    if is_resting(other.stay.last, rest, patch.stay.first) { recent.push(other) }
    if is_resting(patch.stay.last, rest, other.stay.first) { upcoming.push(other) }
  }

  Relatives { recent, upcoming }
}

pub spec fn is_among(patch: Patch, patches: [Patch], except: Size?) -> Bool {
  any i in 0..patches.size { except != some(i) and patches[i] == patch }
}

pub spec fn comes_too_soon(earlier: Patch, later: Patch, rest: RestYears) -> Bool {
  earlier.family == later.family and is_resting(earlier.stay.last, rest, later.stay.first)
}

// Returns the relative that the area's soil has to wait longest for.
pub fn Relatives.recent_under(self, area: Area) -> Patch? {
  claim (result is none) == every other in @recent { not other.area.overlaps(area) }
  claim if result is some(named) { @recent.has(named) and named.area.overlaps(area) }

  // She's never given an earlier date than the one that she has to count from.
  claim if result is some(named) {
    every other in @recent {
      if other.area.overlaps(area) { other.stay.last <= named.stay.last }
    }
  }

  @recent.filter(other => other.area.overlaps(area)).max_by(other => other.stay.last)
}

// Returns the relative that needs the area's soil soonest.
pub fn Relatives.upcoming_under(self, area: Area) -> Patch? {
  claim (result is none) == every other in @upcoming { not other.area.overlaps(area) }
  claim if result is some(named) { @upcoming.has(named) and named.area.overlaps(area) }
  claim if result is some(named) {
    every other in @upcoming {
      if other.area.overlaps(area) { named.stay.first <= other.stay.first }
    }
  }

  @upcoming.filter(other => other.area.overlaps(area)).min_by(other => other.stay.first)
}

// Returns what has grown in the area and been cleared before that day, the latest first. The patch
// at `lifted` is in her hand, so it's no part of the soil's past.
pub fn grown_before(day: Date, area: Area, patches: [Patch], lifted: Size?) -> List<Patch> {
  claim every patch: Patch {
    result.has(patch)
      == (is_among(patch, patches, lifted) and patch.stay.last < day and patch.area.overlaps(area))
  }

  claim every i in 1..result.size { result[i - 1].stay.last >= result[i].stay.last }

  var grown = List<Patch>()
  for index, patch in patches {
    if lifted != some(index) and patch.stay.last < day and patch.area.overlaps(area) {
      grown.push(patch)
    }
  }

  grown.sorted_by(patch => patch.stay.last).reversed()
}
