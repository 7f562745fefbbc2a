// Reads the beds of a garden that was saved before they had ids.
part of beds

type LayoutV1 { since: Year, beds: List<Bed> }
  where every i in 0..beds.size {
    every j in 0..i { not beds[i].area.overlaps(beds[j].area) }
  }

type BedsV1 { layouts: List<LayoutV1> }
  where every i in 1..layouts.size { layouts[i - 1].since < layouts[i].since }

pub LayoutV1 is Json
pub BedsV1 is Json

// A bed that differs in the next layout, or isn't there, counts as changed in that year.
fn with_ids(older: [LayoutV1]) -> Beds {
  layouts = older.map(layout => Layout {
    since: layout.since,
    beds: layout.beds.map(bed => Drawn.of(corner_number(bed.area), bed)),
  })

  var changes = List<Change>()
  for at in 1..layouts.size {
    next = layouts[at]
    for drawn in layouts[at - 1].beds {
      if not next.beds.has(drawn) { changes.push(Change { year: next.since, id: drawn.id }) }
    }
  }

  Beds { layouts, changes }
}

// This will do for an id, since no two beds of one layout have the same top left corner. If two
// of different years do, the first has been changed in between, so no change reaches both.
//
// It numbers the corners a row at a time. A row has 2_000_001 of them, since a Position runs from
// -1_000_000 to 1_000_000.
fn corner_number(area: Area) -> Int { area.top * 2_000_001 + area.left }
