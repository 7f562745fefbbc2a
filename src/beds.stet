// The beds, as they were drawn in each year. No patch refers to a bed, so nothing here can move
// one.
part beds_proofs, older_beds

import json { Json }
import time { Year }
import ./ground { Area }

pub data Bed { name: Text, area: Area }

// A bed as one layout has it. Its id is the same in every year, whatever its name and ground.
data Drawn { id: Int, name: Text, area: Area }

fn Drawn.of(id: Int, bed: Bed) -> Drawn { Drawn { id, name: bed.name, area: bed.area } }
fn Drawn.bed(self) -> Bed { Bed { name: @name, area: @area } }

// The beds from one year on, until the next layout.
type Layout { since: Year, beds: List<Drawn> }
  where every i in 0..beds.size {
    every j in 0..i {
      beds[i].id != beds[j].id and not beds[i].area.overlaps(beds[j].area)
    }
  }

// The gardener herself changed the bed with this id in this year.
data Change { year: Year, id: Int }

pub type Beds { layouts: List<Layout>, changes: List<Change> }
  where every i in 1..layouts.size { layouts[i - 1].since < layouts[i].since }

pub Layout is Json

pub Beds is Json {
  version = 2
  fn upgrade(take old: BedsV1) -> Beds { with_ids(old.layouts) }
}

// The bed that's already on that ground.
pub data Overlap { other: Bed }

pub fn Beds.new() -> Beds { Beds { layouts: [], changes: [] } }

pub fn Beds.in_year(self, year: Year) -> List<Bed> { @drawn_in(year).map(drawn => drawn.bed()) }

fn Beds.drawn_in(self, year: Year) -> [Drawn] {
  claim result == beds_in(@layouts, year)

  if @layouts.last_where(layout => layout.since <= year) is some(layout) { layout.beds } else { [] }
}

// The beds of the last layout to have begun by this year.
spec fn beds_in(layouts: [Layout], year: Year) -> [Drawn] {
  last = layouts.last() else return []
  if last.since <= year { last.beds } else { beds_in(layouts[..layouts.size - 1], year) }
}

// Whether a bed of any year has this name.
pub fn Beds.has_name(self, name: Str) -> Bool {
  @layouts.any(layout => layout.beds.any(drawn => drawn.name == name))
}

// Whether an earlier year has a layout of its own. That of year 0 doesn't count, since that's where
// `reach_back` puts its copy.
pub fn Beds.has_layout_before(self, year: Year) -> Bool {
  @layouts.any(layout => 0 < layout.since < year)
}

// Gives all earlier years the beds of this one.
// allow(slow-guard): it runs once for a change by hand, on one gardener's beds.
pub fn Beds.reach_back(edit self, year: Year) {
  claim every any_year: Year {
    @in_year(any_year) == (old self).in_year(max(any_year, year))
  }

  first = Layout { since: 0, beds: @drawn_in(year) }
  prove every y: Year {
    beds_in([first] + @layouts.filter(layout => layout.since >= max(year, 1)), y)
      == beds_in(@layouts, max(y, year))
  } by {
    first_stands_in(self, @layouts.size, first, year, y)
  }

  @layouts = [first] + @layouts.filter(layout => layout.since >= max(year, 1))

  // No bed differs here from the year before any more, so this year stops no change.
  @changes.retain(change => change.year > year)
}

// Returns the bed that has all of the area in it.
pub fn Beds.around(self, area: Area, year: Year) -> Bed? {
  @in_year(year).first_where(bed => bed.area.contains(area))
}

// Returns one of this year's beds that's in the way of `after`. The one that it replaces isn't.
pub fn Beds.bed_in_the_way(self, year: Year, before: Bed?, after: Bed?) -> Bed? {
  first_in_the_way(@drawn_in(year), @find_id(year, before), after)
}

// Replaces `before` with `after` from this year on. Leave out one to add or remove a bed. Returns
// the later year at which the change stops, if there's one.
pub fn Beds.change(edit self, year: Year, before: Bed?, after: Bed?) -> Year? {
  require has_or_none(@in_year(year), before)

  // It's refused only if another of this year's beds is on that ground.
  spec had = (old self).in_year(year)
  claim fails
    == (after is some(drawn)
      and had.any(bed => before != some(bed) and bed.area.overlaps(drawn.area)))
  claim if fails { self == old self }

  // Earlier years keep their beds, and this year gets just that change.
  claim every earlier: Year {
    if earlier < year { @in_year(earlier) == (old self).in_year(earlier) }
  }

  claim if succeeds { is_swapped(had, @in_year(year), before, after) }

  // So does each year until it stops. It stops only for a reason, and spares her later changes.
  spec which = (old self).id_of(year, before)
  claim if succeeds { is_set_between(old self, self, which, after, year, result) }
  claim if succeeds and result is some(end) { end > year and may_stop(old self, end, which, after) }
  claim if succeeds { spares_her_changes(old self, which, year, result) }

  if @bed_in_the_way(year, before, after) is some(other) { fail Overlap { other } }
  id = @id_of(year, before)
  stop = @first_stop(year, id, after)
  @begin_layout(year)
  @set_bed(id, after, year, stop)
  @changes.push_unique(Change { year, id })
  proof swapped_by_id(old self, self, year, id, before, after)
  stop
}

// Returns the first later year in which she has changed that bed herself, or another bed is on its
// new ground.
fn Beds.first_stop(self, year: Year, id: Int, after: Bed?) -> Year? {
  claim if result is some(end) { begins_in(self, end) and may_stop(self, end, id, after) }
  claim spares_her_changes(self, id, year, result)

  proof each_has_its_own_year(self)
  @layouts.first_where(later => later.since > year and @stops_at(later, id, after))?.since
}

fn Beds.stops_at(self, later: Layout, id: Int, after: Bed?) -> Bool {
  @changes.has(Change { year: later.since, id })
    or first_in_the_way(later.beds, id, after) is not none
}

// Gives the year a layout of its own, so that it can differ from the year before.
fn Beds.begin_layout(edit self, year: Year) {
  claim every any_year: Year { @drawn_in(any_year) == (old self).drawn_in(any_year) }
  claim begins_in(self, year) and every layout in old @layouts { @layouts.has(layout) }

  at = @layouts.partition_point(layout => layout.since < year)
  if @layouts.get(at)?.since == year { return }
  previous = @layouts.get(at - 1) else Layout { since: year, beds: [] }
  @layouts.insert(at, Layout { ..previous, since: year })
}

// Puts `after` in place of the bed with this id, in the layouts from `from` until `stop`.
fn Beds.set_bed(edit self, id: Int, after: Bed?, from: Year, stop: Year?) {
  proved require begins_in(self, from) and if stop is some(end) { begins_in(self, end) }

  claim is_set_between(old self, self, id, after, from, stop)

  @layouts = @layouts.map(layout => {
    if layout.since < from or (stop is some(end) and layout.since >= end) { return layout }
    Layout { ..layout, beds: replaced(layout.beds, id, after) }
  })

  proof years_follow_layouts(old self, self, id, after, from, stop)
}

// Returns the id of one of this year's beds, or else one that no bed has had.
fn Beds.id_of(self, year: Year, bed: Bed?) -> Int {
  require has_or_none(@in_year(year), bed)

  claim every drawn in @drawn_in(year) { (drawn.id == result) == (bed == some(drawn.bed())) }
  claim if bed is none {
    every layout in @layouts {
      every drawn in layout.beds { drawn.id != result }
    }
  }

  if @find_id(year, bed) is some(found) { return found }
  var id = 0
  while @has_used(id) { id += 1 }
  id
}

fn Beds.find_id(self, year: Year, bed: Bed?) -> Int? {
  @drawn_in(year).first_where(drawn => bed == some(drawn.bed()))?.id
}

fn Beds.has_used(self, id: Int) -> Bool {
  @layouts.any(layout => layout.beds.any(drawn => drawn.id == id))
    or @changes.any(change => change.id == id)
}

fn has_or_none(beds: [Bed], bed: Bed?) -> Bool { beds.has(bed else return true) }

// Returns a bed that's on the ground of `after`, apart from the one whose id is `own`.
fn first_in_the_way(beds: [Drawn], own: Int?, after: Bed?) -> Bed? {
  area = try after?.area
  beds.first_where(other => own != some(other.id) and other.area.overlaps(area))?.bed()
}

fn replaced(beds: [Drawn], id: Int, after: Bed?) -> List<Drawn> {
  claim is_replaced(beds, result, id, after)

  var kept = beds.filter(drawn => drawn.id != id)
  if after is some(bed) { kept.push(Drawn.of(id, bed)) }
  kept
}

// The rest of this file has the terms that the claims on a change use.

// Whether `after` has taken the place of `before`, and no other bed has come or gone.
spec fn is_swapped(had: [Bed], now: [Bed], before: Bed?, after: Bed?) -> Bool {
  every bed: Bed {
    now.has(bed) == (after == some(bed) or (had.has(bed) and before != some(bed)))
  }
}

// Whether the bed with this id is now `after`, and no other bed has come or gone.
spec fn is_replaced(had: [Drawn], now: [Drawn], id: Int, after: Bed?) -> Bool {
  every drawn: Drawn {
    now.has(drawn) == if drawn.id == id { after == some(drawn.bed()) } else { had.has(drawn) }
  }
}

// Whether that's so in each year from `from` until `stop`, and all other years are as they were.
spec fn is_set_between(
  had: Beds,
  now: Beds,
  id: Int,
  after: Bed?,
  from: Year,
  stop: Year?,
) -> Bool {
  every year: Year {
    if year >= from and is_reached(year, stop) {
      is_replaced(beds_in(had.layouts, year), beds_in(now.layouts, year), id, after)
    } else {
      beds_in(now.layouts, year) == beds_in(had.layouts, year)
    }
  }
}

spec fn is_reached(year: Year, stop: Year?) -> Bool {
  if stop is some(end) { year < end } else { true }
}

spec fn may_stop(beds: Beds, year: Year, id: Int, after: Bed?) -> Bool {
  beds.changes.has(Change { year, id })
    or (after is some(bed) and any other in beds_in(beds.layouts, year) {
      other.id != id and other.area.overlaps(bed.area)
    })
}

// Whether a change that ends at `stop` reaches no later layout in which she has changed this bed.
spec fn spares_her_changes(beds: Beds, id: Int, year: Year, stop: Year?) -> Bool {
  every layout in beds.layouts {
    if layout.since > year and beds.changes.has(Change { year: layout.since, id }) {
      not is_reached(layout.since, stop)
    }
  }
}

spec fn begins_in(beds: Beds, year: Year) -> Bool {
  any layout in beds.layouts { layout.since == year }
}
