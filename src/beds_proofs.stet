// Lemmas about which layout a year has. Each takes a Beds, whose layouts are in order by its type.
part of beds

// The index of the last layout to have begun by this year, or -1 if none has.
spec fn index_in_force(layouts: [Layout], year: Year) -> Int {
  claim -1 <= result < layouts.size
  claim result < 0 or layouts[result].since <= year
  claim every i in result + 1..layouts.size { layouts[i].since > year }
  claim beds_in(layouts, year) == if result < 0 { [] } else { layouts[result].beds }

  last = layouts.last() else return -1
  if last.since <= year {
    layouts.size - 1
  } else {
    index_in_force(layouts[..layouts.size - 1], year)
  }
}

// The year in which a layout begins has its beds.
proof fn each_has_its_own_year(beds: Beds) {
  claim every i in 0..beds.layouts.size {
    beds_in(beds.layouts, beds.layouts[i].since) == beds.layouts[i].beds
  } by {
    prove index_in_force(beds.layouts, beds.layouts[i].since) == i
  }
}

// If layouts begin in `from` and in `stop`, then changing the layouts between those changes just
// the years between them.
proof fn years_follow_layouts(had: Beds, now: Beds, id: Int, after: Bed?, from: Year, stop: Year?) {
  require begins_in(had, from), if stop is some(end) { begins_in(had, end) }
  require now.layouts.size == had.layouts.size,
    every i in 0..had.layouts.size {
      (was, layout) = (had.layouts[i], now.layouts[i])
      if was.since >= from and is_reached(was.since, stop) {
        layout.since == was.since and is_replaced(was.beds, layout.beds, id, after)
      } else {
        layout == was
      }
    }

  claim is_set_between(had, now, id, after, from, stop)

  prove every year: Year {
    if year >= from and is_reached(year, stop) {
      is_replaced(beds_in(had.layouts, year), beds_in(now.layouts, year), id, after)
    } else {
      beds_in(now.layouts, year) == beds_in(had.layouts, year)
    }
  } by {
    spec at = index_in_force(had.layouts, year)
    prove index_in_force(now.layouts, year) == at

    // A layout begins in `from`, so the year and its layout are on the same side of that.
    prove (at >= 0 and had.layouts[at].since >= from) == (year >= from)

    // The same goes for `stop`.
    prove at < 0 or is_reached(had.layouts[at].since, stop) == is_reached(year, stop)
  }
}

// Replacing a bed by its id replaces it by its name and ground.
proof fn swapped_by_id(had: Beds, now: Beds, year: Year, id: Int, before: Bed?, after: Bed?) {
  require is_replaced(had.drawn_in(year), now.drawn_in(year), id, after)
  require every drawn in had.drawn_in(year) { (drawn.id == id) == (before == some(drawn.bed())) }

  claim is_swapped(had.in_year(year), now.in_year(year), before, after)

  if after is some(bed) { prove now.drawn_in(year).has(Drawn.of(id, bed)) }
}

// A first layout with the beds of `split` can stand in for all of those before it. This shows it
// for the first `count` layouts.
proof fn first_stands_in(beds: Beds, count: Size, first: Layout, split: Year, year: Year) {
  require count <= beds.layouts.size
  require first.since == 0, first.beds == beds_in(beds.layouts[..count], split)

  spec layouts = beds.layouts[..count]
  claim beds_in([first] + layouts.filter(layout => layout.since >= max(split, 1)), year)
    == beds_in(layouts, max(year, split))

  if layouts.last() is some(last) {
    if last.since > split {
      first_stands_in(beds, count - 1, first, split, year)
    } else {
      prove layouts[..count - 1].filter(layout => layout.since >= max(split, 1)).is_empty()
    }
  }
}
