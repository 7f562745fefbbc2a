// The draft of a year: last year's patches again, each on good ground if there is any.
import time { Year }
import ./garden { Garden }
import ./patch { Patch }
import ./refusal { Refusal }
import ./repeats
import ./rotation { comes_too_soon }
import ./survey { Survey, get_along, is_either_way, is_on_good_ground }

// `repeat` is on last year's ground, and `planned` is on the ground that it chose. A leftover has
// none.
pub data Row { repeat: Patch, planned: Patch? }

pub fn Row.patch(self) -> Patch { @planned else @repeat }

// The rows are in the order that their originals were added.
pub type Plan { pub readonly year: Year, pub readonly rows: List<Row> }
  claim every row in @rows { row.repeat.stay.first.year == @year }

pub fn Plan.new(garden: Garden, year: Year) -> Plan {
  claim has_good_ground(result.rows, garden) and leftovers_have_none(result.rows, garden)

  draft(garden, year, repeats.due(garden.plantings.patches, year))
}

// Has the other rows choose again.
pub fn Plan.without(self, index: Size, garden: Garden) -> Plan {
  require index < @rows.size

  claim has_good_ground(result.rows, garden) and leftovers_have_none(result.rows, garden)

  var wanted = @rows.map(row => row.repeat)
  wanted.remove(index)
  draft(garden, @year, wanted)
}

fn draft(garden: Garden, year: Year, wanted: [Patch]) -> Plan {
  proved require every repeat in wanted { repeat.stay.first.year == year }

  claim result.rows.map(row => row.repeat) == wanted
  claim has_good_ground(result.rows, garden) and leftovers_have_none(result.rows, garden)

  var survey = Survey(garden, year), rows = wanted.map(repeat => Row { repeat, planned: none })
  var turns = List.filled_by(wanted.size, index => index)
  turns.sort_by(index => (-wanted[index].stay.days(), -wanted[index].area.size(), index))
  prove every i in 0..wanted.size { turns.has(i) }
  for turn, index in turns {
    invariant rows.size == wanted.size and every i in 0..rows.size {
      rows[i].repeat == wanted[i] and (turns[..turn].has(i) or rows[i].planned is none)
    }

    invariant every patch: Patch {
      if patch.stay.first.year == year {
        survey.is_good(patch, garden.rest(patch.family))
          == is_good_beside(rows, garden, patch, none)
      }
    }

    invariant has_good_ground(rows, garden)
    invariant every i in turns[..turn] {
      rows[i].planned is not none or has_no_ground(wanted[i], rows, garden)
    }

    planned = survey.place(wanted[index], garden.rest(wanted[index].family)) else continue
    survey.add(planned)
    rows[index].planned = planned
  }

  Plan { year, rows }
}

// Whether the patch is on good ground once the rows are planted, apart from the one that's its own.
spec fn is_good_beside(rows: [Row], garden: Garden, patch: Patch, own: Int?) -> Bool {
  is_on_good_ground(garden, patch, none) and every i in 0..rows.size {
    if own != some(i) and rows[i].planned is some(other) {
      get_along(patch, other, garden.rest(patch.family))
    }
  }
}

spec fn has_good_ground(rows: [Row], garden: Garden) -> Bool {
  every i in 0..rows.size {
    if rows[i].planned is some(patch) {
      is_either_way(patch, rows[i].repeat) and is_good_beside(rows, garden, patch, i)
    }
  }
}

spec fn leftovers_have_none(rows: [Row], garden: Garden) -> Bool {
  every row in rows {
    row.planned is not none or has_no_ground(row.repeat, rows, garden)
  }
}

spec fn has_no_ground(repeat: Patch, rows: [Row], garden: Garden) -> Bool {
  every patch: Patch {
    not (is_either_way(patch, repeat) and is_good_beside(rows, garden, patch, none))
  }
}

pub fn Plan.patches(self) -> List<Patch> { @rows.filter_map(row => row.planned) }
pub fn Plan.count_leftovers(self) -> Size { @rows.count(row => row.planned is none) }

// Returns the indexes of the rows as they're shown: the leftovers first, and each kind by first
// day.
pub fn Plan.listed(self) -> List<Size> {
  indexes = List<Size>.filled_by(@rows.size, index => index)
  indexes.sorted_by(index => (@rows[index].planned is not none, @rows[index].repeat.stay.first))
}

// Only a patch with no room for a plant is refused, and that takes a file that was edited by hand.
pub data Refused { crop: Text, reason: Refusal }

pub fn Plan.plant_in(self, edit garden: Garden) {
  // No bed, rest or existing patch is changed.
  spec had = (old garden).plantings.patches
  claim identical(garden, Garden { ..old garden, plantings: garden.plantings })
  claim if succeeds { garden.plantings.patches == had + @patches() }

  for patch in @patches() {
    garden.plant(patch) catch reason { fail Refused { crop: patch.crop, reason } }
  }
}

// No patch of a plan gets a rotation warning, or gives one to any other, old or new.
pub proof fn adds_no_warning(plan: Plan, garden: Garden, planned: Patch, other: Patch) {
  require has_good_ground(plan.rows, garden), plan.patches().has(planned)
  require garden.plantings.patches.has(other) or plan.patches().has(other)

  claim if planned.area.overlaps(other.area) {
    not comes_too_soon(other, planned, garden.rest(planned.family))
      and not comes_too_soon(planned, other, garden.rest(other.family))
  }
}
