import ./helpers { area, share_soil }

// There are few years and places, so that changes often meet.
type Small = Int where 0 <= it <= 4
data Drawing { year: Small, replaced: Small?, place: Small?, is_wide: Bool }

fn by_name(beds: [Bed]) -> List<Bed> { beds.sorted_by(bed => bed.name) }

// Returns none if the change makes no sense for these beds.
fn changed(beds: [Bed], before: Bed?, after: Bed?) -> List<Bed>? {
  var others = copy beds
  if before is some(bed) { others.remove(try others.find(bed)) }
  drawn = after else return others
  if others.any(bed => share_soil(bed.area, drawn.area)) { return none }
  others + [drawn]
}

test "each year has the beds that a plain list for every year gives" (drawings: List<Drawing>) {
  var beds = Beds(), model = List.filled(6, List<Bed>())
  for number, drawing in drawings {
    before = drawing.replaced.map(at => model[drawing.year].get(at)) else none
    after = drawing.place.map(place => Bed {
      name: "Bed {number}",
      area: area(place * 100, 0, if drawing.is_wide { 200 } else { 100 }, 100),
    })

    if changed(model[drawing.year], before, after) is none {
      expect beds.change(2025 + drawing.year, before, after) fails Overlap { .. }
    } else {
      beds.change(2025 + drawing.year, before, after)
    }

    for year in drawing.year..model.size {
      model[year] = changed(model[year], before, after) else break
    }

    for year, expected in model {
      expect by_name(beds.in_year(2025 + year)) == by_name(expected)
    }
  }
}
