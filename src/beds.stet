// The beds, as they were drawn in each year. No patch refers to a bed, so nothing here can move
// one.
import json { Json }
import time { Year }
import ./ground { Area }

pub data Bed { name: Text, area: Area }

// The beds from one year on, until the next layout.
type Layout { since: Year, beds: List<Bed> }
  where every i in 0..beds.size {
    every j in 0..i { not beds[i].area.overlaps(beds[j].area) }
  }

pub type Beds { layouts: List<Layout> }
  where every i in 1..layouts.size { layouts[i - 1].since < layouts[i].since }

pub Layout is Json
pub Beds is Json

// The bed that's already on that ground.
pub data Overlap { other: Bed }

pub fn Beds.new() -> Beds { Beds { layouts: [] } }

pub fn Beds.in_year(self, year: Year) -> List<Bed> {
  if @layouts.last_where(layout => layout.since <= year) is some(layout) { layout.beds } else { [] }
}

// Returns the first year of the layout that this year has.
pub fn Beds.drawn_since(self, year: Year) -> Year {
  @layouts.last_where(layout => layout.since <= year)?.since else 0
}

// Returns the bed that has all of the area in it.
pub fn Beds.around(self, area: Area, year: Year) -> Bed? {
  @in_year(year).first_where(bed => bed.area.contains(area))
}

// Replaces `before` with `after` from this year on. Leave out one to add or remove a bed. A later
// year with a layout of its own gets the change too, up to the first in which it makes no sense.
pub fn Beds.change(edit self, year: Year, before: Bed?, after: Bed?) {
  require has_or_none(@in_year(year), before)

  current = @in_year(year)
  if obstacle(current, before, after) is some(other) { fail Overlap { other } }

  var layouts = @layouts.filter(layout => layout.since < year), is_spreading = true
  layouts.push(Layout { since: year, beds: replaced(current, before, after) })
  for later in @layouts.filter(layout => layout.since > year) {
    is_spreading = is_spreading
      and has_or_none(later.beds, before)
      and obstacle(later.beds, before, after) is none
    beds = if is_spreading { replaced(later.beds, before, after) } else { later.beds }
    layouts.push(Layout { since: later.since, beds })
  }

  @layouts = layouts
}

fn has_or_none(beds: [Bed], bed: Bed?) -> Bool { beds.has(bed else return true) }

// Returns a bed that's in the way of `after`. The one that it replaces isn't.
pub fn obstacle(beds: [Bed], before: Bed?, after: Bed?) -> Bed? {
  area = try after?.area
  beds.first_where(bed => before != some(bed) and bed.area.overlaps(area))
}

fn replaced(beds: [Bed], before: Bed?, after: Bed?) -> List<Bed> {
  var kept = beds.filter(bed => before != some(bed))
  if after is some(bed) { kept.push(bed) }
  kept
}
