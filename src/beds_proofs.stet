// Lemmas about which layout a year has.
part of beds

// A year before `split` takes no notice of the layouts from then on.
proof fn only_earlier_count(layouts: [Layout], split: Year, year: Year) {
  require year < split

  claim beds_in(layouts.filter(layout => layout.since < split), year, [])
    == beds_in(layouts, year, [])

  if layouts.size > 0 { only_earlier_count(layouts[..layouts.size - 1], split, year) }
}

// A year from `split` on has the beds of `split`, unless a layout has begun since.
proof fn only_later_count(layouts: [Layout], split: Year, year: Year) {
  require split <= year, every i in 1..layouts.size { layouts[i - 1].since < layouts[i].since }

  claim beds_in(layouts, year, [])
    == beds_in(layouts.filter(layout => layout.since > split), year, beds_in(layouts, split, []))

  if layouts.size > 0 { only_later_count(layouts[..layouts.size - 1], split, year) }
}

// A first layout with the beds of `split` can stand in for all of those before it.
proof fn first_stands_in(layouts: [Layout], first: Layout, split: Year, year: Year) {
  require first.since == 0, first.beds == beds_in(layouts, split, [])
  require every i in 1..layouts.size { layouts[i - 1].since < layouts[i].since }

  claim beds_in([first] + layouts.filter(layout => layout.since >= max(split, 1)), year, [])
    == beds_in(layouts, max(year, split), [])

  if layouts.last() is some(last) {
    if last.since > split {
      first_stands_in(layouts[..layouts.size - 1], first, split, year)
    } else {
      prove layouts[..layouts.size - 1].filter(layout => layout.since >= max(split, 1)).is_empty()
    }
  }
}

// The year in which a layout begins has its beds.
proof fn has_its_own_year(layouts: [Layout], layout: Layout) {
  require layouts.has(layout),
    every i in 1..layouts.size { layouts[i - 1].since < layouts[i].since }

  claim beds_in(layouts, layout.since, []) == layout.beds

  if layouts.last() != layout { has_its_own_year(layouts[..layouts.size - 1], layout) }
}

proof fn laters_are_in_order(layouts: [Layout], split: Year) {
  require every i in 1..layouts.size { layouts[i - 1].since < layouts[i].since }

  spec laters = layouts.filter(layout => layout.since > split)
  claim every i in 0..laters.size {
    every j in 0..i { laters[j].since < laters[i].since }
  }

  if layouts.size > 0 { laters_are_in_order(layouts[..layouts.size - 1], split) }
}
