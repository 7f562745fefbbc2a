import ./beds { Overlap }
import ./helpers { area, crop, garden_with, home_bed, lettuce, peas, stay }

fn names_in(garden: Garden, year: Year) -> List<Text> {
  garden.beds.in_year(year).map(bed => bed.name).sorted()
}

test "a patch has to be in one bed, with room for a plant, on free ground" {
  var garden = garden_with([peas()])
  _ = garden.change_bed(2027, none, Bed { name: "Next door", area: area(300, 0, 100, 100) })
  expect garden.plant(Patch { ..lettuce(), area: area(250, 0, 100, 100) }) fails :outside_beds
  expect garden.plant(Patch { ..lettuce(), area: area(0, 0, 20, 100) }) fails :no_room_for_a_plant
  expect garden.plant(peas()) fails Refusal.taken(peas())
  garden.plant(lettuce())
  expect garden.plantings.patches == [peas(), lettuce()]
}

// Each name is given with the number of its crop.
const spellings = [("M\u{e2}che", 0), ("MA\u{302}CHE", 0), ("Mache", 1), ("M\u{e2}che Vit", 2)]
const some_families: [Family; 4] = [:other, :aster, :other, :legume]
data Label { name: OneOfFour, family: OneOfFour }

fn Label.patch(self, year: Int) -> Patch {
  crop(spellings[@name].0, some_families[@family], "{year}-09-01", "{year}-12-01")
}

test "an edit from Other gives its family to all that crop's Other patches, and to no more" (
  labels: [Label; 5],
  next: Label,
) {
  had = List.filled_by(labels.size, i => labels[i].patch(2025 + i))
  var garden = garden_with(had)
  index = each(0..labels.size)
  edited = next.patch(2025 + index)
  garden.plant(edited, replacing: index)
  lacks_family = labels.map(label => {
    spellings[label.name].1 == spellings[next.name].1 and some_families[label.family] is :other
  })

  for i, now in garden.plantings.patches {
    family = if lacks_family[index] and lacks_family[i] { edited.family } else { had[i].family }
    expect now == if i == index { edited } else { Patch { ..had[i], family } }
  }
}

test "beds can't overlap, though a bed can be redrawn over itself" {
  var garden = garden_with([])
  shifted = Bed { name: "Shifted", area: area(10, 0, 300, 120) }
  expect garden.change_bed(2027, none, shifted) fails Overlap { other: home_bed() }
  _ = garden.change_bed(2027, home_bed(), shifted)
  expect garden.beds.in_year(2027) == [shifted]
}

test "the first beds are there in earlier years too, so that the past can be filled in" {
  var garden = garden_with([])
  garden.plant(crop("Kale", :brassica, "2024-05-01", "2024-12-01"))
  expect names_in(garden, 2024) == ["Home"]
}

test "an earlier year keeps the beds that it had" {
  var garden = garden_with([peas()])
  _ = garden.change_bed(2028, home_bed(), Bed { ..home_bed(), name: "Renamed" })
  expect names_in(garden, 2027) == ["Home"] and names_in(garden, 2040) == ["Renamed"]
}

test "an earlier year keeps its beds after its last crop is deleted" {
  var garden = garden_with([peas()])
  renamed = Bed { ..home_bed(), name: "Renamed" }
  _ = garden.change_bed(2028, home_bed(), renamed)
  garden.plantings.remove(0)
  _ = garden.change_bed(2030, renamed, Bed { ..renamed, name: "Latest" })
  expect names_in(garden, 2027) == ["Home"] and names_in(garden, 2028) == ["Renamed"]
  expect names_in(garden, 2030) == ["Latest"]
}

// There are few years and places, so that the work often meets.
type OneOfFour = Int where 0 <= it <= 3
type Chore = draw | remove | plant
data Work { chore: Chore, year: OneOfFour, place: OneOfFour }

test "a change to the beds reaches back only if no earlier year has any of her work" (
  works: List<Work>,
) {
  var garden = Garden {}, worked_in = List<Year>()
  for number, work in works {
    (year, place) = (2025 + work.year, area(work.place * 100, 0, 100, 100))
    had = copy garden.beds
    before = had.around(place, year)
    if before is none and work.chore is not :draw { continue }
    worked_in.push(year)
    if work.chore is :plant {
      garden.plant(crop("Kale", :brassica, "{year}-05-01", "{year}-12-01", place)) catch _taken {}
      continue
    }

    after: Bed? = if work.chore is :draw { Bed { name: "Bed {number}", area: place } } else { none }
    _ = garden.change_bed(year, before, after)
    expect garden.beds.around(place, year) == after
    has_past = worked_in.any(other => other < year)
    for earlier in 2024..year {
      expect garden.beds.in_year(earlier)
        == if has_past { had.in_year(earlier) } else { garden.beds.in_year(year) }
    }
  }
}

test "a change reaches later layouts, unless they've used that ground or changed that bed" {
  var garden = garden_with([peas()])
  _ = garden.change_bed(2029, home_bed(), Bed { name: "Wide", area: area(0, 0, 500, 120) })
  _ = garden.change_bed(2028, none, Bed { name: "South", area: area(0, 200, 100, 100) })
  _ = garden.change_bed(2028, none, Bed { name: "East", area: area(400, 0, 100, 100) })
  _ = garden.change_bed(2028, home_bed(), none)
  expect names_in(garden, 2027) == ["Home"]
  expect names_in(garden, 2028) == ["East", "South"]
  expect names_in(garden, 2029) == ["South", "Wide"]
}

test "a patch that's left outside the beds stays, and can still be edited" {
  var garden = garden_with([peas()])
  _ = garden.change_bed(2027, home_bed(), none)
  longer = Patch { ..peas(), stay: stay("2027-04-01", "2027-07-15") }
  garden.plant(longer, replacing: 0)
  expect garden.plantings.patches == [longer] and garden.bed_of(longer) is none
}

test "a patch can't be put off to a year in which its bed is gone" {
  var garden = garden_with([peas()])
  _ = garden.change_bed(2028, home_bed(), none)
  next_year = Patch { ..peas(), stay: stay("2028-04-01", "2028-06-30") }
  expect garden.plant(next_year, replacing: 0) fails :outside_beds
}
