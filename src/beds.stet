// The beds, as they were drawn in each year. No patch refers to a bed, so nothing here can move
// one.
part beds_proofs

import json { Json }
import time { Year }
import ./ground { Area }

pub data Bed { name: Text, area: Area }

// The beds from one year on, until the next layout.
type Layout { since: Year, beds: List<Bed> }
  where every i in 0..beds.size {
    every j in 0..i { not beds[i].area.overlaps(beds[j].area) }
  }

pub type Beds { layouts: List<Layout> }
  where every i in 1..layouts.size { layouts[i - 1].since < layouts[i].since }

pub Layout is Json
pub Beds is Json

// The bed that's already on that ground.
pub data Overlap { other: Bed }

pub fn Beds.new() -> Beds { Beds { layouts: [] } }

pub fn Beds.in_year(self, year: Year) -> List<Bed> {
  claim result == beds_in(@layouts, year, [])

  if @layouts.last_where(layout => layout.since <= year) is some(layout) { layout.beds } else { [] }
}

// The beds of the last layout to have begun by this year, or `otherwise` if none has.
spec fn beds_in(layouts: [Layout], year: Year, otherwise: [Bed]) -> [Bed] {
  last = layouts.last() else return otherwise
  if last.since <= year { last.beds } else { beds_in(layouts[..layouts.size - 1], year, otherwise) }
}

// Whether the gardener has changed the beds in an earlier year. The layout of year 0 doesn't count,
// since that's where `reach_back` puts its copy.
pub fn Beds.were_changed_before(self, year: Year) -> Bool {
  @layouts.any(layout => 0 < layout.since < year)
}

// Gives all earlier years the beds of this one.
// allow(slow-guard): it runs once for a change by hand, on one gardener's beds.
pub fn Beds.reach_back(edit self, year: Year) {
  claim every any_year: Year {
    @in_year(any_year) == (old self).in_year(max(any_year, year))
  }

  first = Layout { since: 0, beds: @in_year(year) }
  prove every y: Year {
    beds_in([first] + @layouts.filter(layout => layout.since >= max(year, 1)), y, [])
      == beds_in(@layouts, max(y, year), [])
  } by {
    first_stands_in(@layouts, first, year, y)
  }

  @layouts = [first] + @layouts.filter(layout => layout.since >= max(year, 1))
}

// Returns the bed that has all of the area in it.
pub fn Beds.around(self, area: Area, year: Year) -> Bed? {
  @in_year(year).first_where(bed => bed.area.contains(area))
}

// Replaces `before` with `after` from this year on. Leave out one to add or remove a bed. A later
// year with a layout of its own gets the change too, up to the first in which it makes no sense.
pub fn Beds.change(edit self, year: Year, before: Bed?, after: Bed?) {
  require has_or_none(@in_year(year), before)

  // It's refused only if another of this year's beds is on that ground.
  spec had = (old self).in_year(year)
  claim fails
    == (after is some(drawn)
      and had.any(bed => before != some(bed) and bed.area.overlaps(drawn.area)))
  claim if fails { self == old self }

  // Earlier years keep their beds.
  claim every earlier: Year {
    if earlier < year { @in_year(earlier) == (old self).in_year(earlier) }
  }

  // This year gets just that change.
  claim if succeeds {
    every bed: Bed {
      @in_year(year).has(bed) == (after == some(bed) or (had.has(bed) and before != some(bed)))
    }
  }

  // No other bed comes or goes, in any year.
  claim every any_year: Year {
    every bed: Bed {
      before == some(bed)
        or after == some(bed)
        or @in_year(any_year).has(bed) == (old self).in_year(any_year).has(bed)
    }
  }

  current = @in_year(year)
  if obstacle(current, before, after) is some(other) { fail Overlap { other } }

  var layouts = @layouts.filter(layout => layout.since < year), is_spreading = true
  layouts.push(Layout { since: year, beds: replaced(current, before, after) })
  laters = @layouts.filter(layout => layout.since > year)

  // The two filters lose nothing that the years on each side depend on. The loop then keeps the
  // new layouts in step with the old ones.
  prove every y: Year {
    if y < year { beds_in(layouts, y, []) == beds_in(@layouts, y, []) }
  } by {
    only_earlier_count(@layouts, year, y)
  }

  prove every y: Year {
    if y >= year { beds_in(@layouts, y, []) == beds_in(laters, y, current) }
  } by {
    only_later_count(@layouts, year, y)
  }

  for at, later in laters {
    invariant every y: Year {
      if y < year { beds_in(layouts, y, []) == beds_in(@layouts, y, []) }
    }

    invariant beds_in(layouts, year, []) == replaced(current, before, after)
    invariant every y: Year {
      every bed: Bed {
        if y >= year and before != some(bed) and after != some(bed) {
          beds_in(layouts, y, []).has(bed) == beds_in(laters[..at], y, current).has(bed)
        }
      }
    }

    is_spreading = is_spreading
      and has_or_none(later.beds, before)
      and obstacle(later.beds, before, after) is none
    beds = if is_spreading { replaced(later.beds, before, after) } else { later.beds }
    layouts.push(Layout { since: later.since, beds })
  }

  @layouts = layouts
}

fn has_or_none(beds: [Bed], bed: Bed?) -> Bool { beds.has(bed else return true) }

// Returns a bed that's in the way of `after`. The one that it replaces isn't.
pub fn obstacle(beds: [Bed], before: Bed?, after: Bed?) -> Bed? {
  area = try after?.area
  beds.first_where(bed => before != some(bed) and bed.area.overlaps(area))
}

fn replaced(beds: [Bed], before: Bed?, after: Bed?) -> List<Bed> {
  claim every bed: Bed {
    result.has(bed) == (after == some(bed) or (beds.has(bed) and before != some(bed)))
  }

  var kept = beds.filter(bed => before != some(bed))
  if after is some(bed) { kept.push(bed) }
  kept
}
