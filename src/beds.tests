import ./helpers { area, share_soil }

// There are few years and places, so that changes often meet.
type Small = Int where 0 <= it <= 4
data Drawing { year: Small, replaced: Small?, place: Small?, is_wide: Bool, is_herbs: Bool }

fn in_order(beds: [Bed]) -> List<Bed> { beds.sorted_by(bed => bed.area.left) }

// One year's beds, each by the step that first drew it, and those that she has changed in that
// year.
data PlainYear { beds: Map<Int, Bed> = Map(), changed: Set<Int> = Set() }

fn PlainYear.is_in_the_way(self, which: Int, after: Bed?) -> Bool {
  drawn = after else return false
  @beds.any((other, bed) => other != which and share_soil(bed.area, drawn.area))
}

fn PlainYear.set(edit self, which: Int, after: Bed?) {
  if after is some(bed) { @beds[which] = bed } else { _ = @beds.swap_remove(which) }
}

test "each year has the beds that a plain list for every year gives" (drawings: List<Drawing>) {
  var beds = Beds(), model = List.filled(6, PlainYear {})
  for step, drawing in drawings {
    year = drawing.year
    which = (drawing.replaced.map(at => model[year].beds.keys().get(at)) else none) else step
    before = copy model[year].beds.get(which)
    after = drawing.place.map(place => Bed {
      name: if drawing.is_herbs { "Herbs" } else { "Roots" },
      area: area(place * 100, 0, if drawing.is_wide { 200 } else { 100 }, 100),
    })

    if before == after { continue }
    if model[year].is_in_the_way(which, after) {
      expect beds.change(2025 + year, before, after) fails Overlap { .. }
    } else {
      var stop: Year? = none
      model[year].set(which, after)
      model[year].changed.add(which)
      for later in year + 1..model.size {
        if model[later].changed.has(which) or model[later].is_in_the_way(which, after) {
          stop = 2025 + later
          break
        }

        model[later].set(which, after)
      }

      expect beds.change(2025 + year, before, after) == stop
    }

    for at, expected in model {
      expect in_order(beds.in_year(2025 + at)) == in_order(expected.beds.values())
    }
  }
}
