// Which of last year's patches are still to be repeated this year.
import time { Year }
import unicode
import ./dates { Stay }
import ./families { Family }
import ./ground { Length }
import ./patch { Patch }

// Returns the repeats on their old ground, in the order that their originals were added.
pub fn due(patches: [Patch], year: Year) -> List<Patch> {
  claim every repeat in result { repeat.stay.first.year == year }

  repeats = patches.filter(patch => patch.stay.first.year == year - 1).filter_map(repeat_of)
  without_stand_ins(repeats, patches.filter(patch => patch.stay.first.year == year))
}

// Returns none if the patch is still in the ground a year on, or the calendar ends too soon.
fn repeat_of(patch: Patch) -> Patch? {
  var stay = try patch.stay.shifted(:months(12))
  if patch.stay.includes(stay.first) { return none }
  if patch.days_before_cut is some(days) {
    stay = try Stay.of(stay.first, try stay.first.plus_days(days - 1))
  }

  Patch { ..patch, stay, days_before_cut: none }
}

// All that matters about a patch when it looks for ground, which leaves out where it is and which
// way round. Each side is a length and the spacing along it.
data Likeness { crop: Text, family: Family, stay: Stay, sides: List<(Length, Length)> }

fn likeness(patch: Patch) -> Likeness {
  sides: List<(Length, Length)> = [
    (patch.area.width(), patch.spacing.across),
    (patch.area.height(), patch.spacing.down),
  ]
  Likeness {
    crop: unicode.name_key(patch.crop),
    family: patch.family,
    stay: patch.stay,
    sides: sides.sorted(),
  }
}

// A planted patch, and a repeat that it could stand in for. The lowest rank is matched first.
data Pair { planted: Size, repeat: Size, rank: (Int, Int, Bool, Size) }

// How ties are broken matters. Once a plan is accepted, each of its patches has to stand in for its
// own repeat or one just like it, and leave the other pairs as they were. Otherwise it could take a
// leftover's place, and be planned a second time. So a patch prefers a repeat that it's just like,
// and repeats that are alike share one rank, which is the position of the first of them.
fn without_stand_ins(repeats: [Patch], planted: [Patch]) -> List<Patch> {
  claim every repeat in result { repeats.has(repeat) }

  wanted = repeats.map(likeness)
  first_alike = wanted.map(one => wanted.find(one) else panic("it's like itself"))
  var pairs = List<Pair>()
  for p, patch in planted {
    own = likeness(patch)
    for r, repeat in repeats {
      if own.crop != wanted[r].crop { continue }
      days_apart = time.days_between(patch.stay.first, repeat.stay.first).abs()
      area_apart = (patch.area.size() - repeat.area.size()).abs()
      rank = (days_apart, area_apart, own != wanted[r], first_alike[r])
      pairs.push(Pair { planted: p, repeat: r, rank })
    }
  }

  var is_used = List.filled(planted.size, false), is_skipped = List.filled(repeats.size, false)
  for pair in pairs.sorted_by(pair => pair.rank) {
    if is_used[pair.planted] or is_skipped[pair.repeat] { continue }
    (is_used[pair.planted], is_skipped[pair.repeat]) = (true, true)
  }

  var left = List<Patch>()
  for r, repeat in repeats {
    if not is_skipped[r] { left.push(repeat) }
  }

  left
}
