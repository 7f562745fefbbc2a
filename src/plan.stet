// The draft of a year: last year's patches again, each on good ground if there is any.
import time { Year }
import ./garden { Garden, Refusal }
import ./patch { Patch }
import ./repeats
import ./survey { Survey }

// `repeat` is on last year's ground, and `planned` is on the ground that it chose. A leftover has
// none.
pub data Row { repeat: Patch, planned: Patch? }

pub fn Row.patch(self) -> Patch { @planned else @repeat }

// The rows are in the order that their originals were added.
pub type Plan { pub readonly year: Year, pub readonly rows: List<Row> }

pub fn Plan.new(garden: Garden, year: Year) -> Plan {
  draft(garden, year, repeats.due(garden.plantings.patches, year))
}

// Has the other rows choose again.
pub fn Plan.without(self, index: Size, garden: Garden) -> Plan {
  require index < @rows.size

  var wanted = @rows.map(row => row.repeat)
  wanted.remove(index)
  draft(garden, @year, wanted)
}

fn draft(garden: Garden, year: Year, wanted: [Patch]) -> Plan {
  var survey = Survey(garden, year), rows = wanted.map(repeat => Row { repeat, planned: none })
  var turns = List.filled_by(wanted.size, index => index)
  turns.sort_by(index => (-wanted[index].stay.days(), -wanted[index].area.size(), index))
  for index in turns {
    planned = survey.place(wanted[index], garden.rest(wanted[index].family)) else continue
    survey.add(planned)
    rows[index].planned = planned
  }

  Plan { year, rows }
}

pub fn Plan.patches(self) -> List<Patch> { @rows.filter_map(row => row.planned) }
pub fn Plan.count_leftovers(self) -> Size { @rows.count(row => row.planned is none) }

// Returns the indexes of the rows as they're shown: the leftovers first, and each kind by first
// day.
pub fn Plan.listed(self) -> List<Size> {
  indexes = List<Size>.filled_by(@rows.size, index => index)
  indexes.sorted_by(index => (@rows[index].planned is not none, @rows[index].repeat.stay.first))
}

// Only a patch with no room for a plant is refused, and that takes a file that was edited by hand.
pub data Refused { crop: Text, reason: Refusal }

pub fn Plan.plant_in(self, edit garden: Garden) {
  for patch in @patches() {
    garden.plant(patch) catch reason { fail Refused { crop: patch.crop, reason } }
  }
}
