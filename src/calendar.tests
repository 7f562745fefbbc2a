import ./beds { Bed }
import ./dates { Stay }
import ./helpers { Few, area, crop, garden_with, home_bed, lettuce, peas }
import ./patch { Spacing }

test "a year's calendar, from patches that were entered out of order" {
  garden = garden_with([
    lettuce(),
    crop("Garlic", :allium, "2026-10-15", "2027-07-10", area(200, 20, 100, 60)),
    peas(),
    crop("lettuce", :aster, "2027-09-01", "2028-01-20", area(0, 0, 70, 50)),
    crop("Kale", :brassica, "2025-05-01", "2025-12-01"),
  ])

  expect text(garden, 2027) == """
    Planting calendar for 2027

    Already in the ground
          Garlic: 8 plants, 15 Oct 2026 – 10 Jul 2027
            Home: 1 × 0.6 m, 2 m from the left and 0.2 m from the top

    April
       1  Plant Peas: 16 plants (4 × 4), 25 cm apart, until 30 Jun 2027
            Home: 1 × 1 m, 0 m from the left and 0 m from the top

    June
      30  Clear Peas
            Home: 1 × 1 m, 0 m from the left and 0 m from the top

    July
       1  Plant Lettuce: 16 plants (4 × 4), 25 cm apart, until 31 Aug 2027
            Home: 1 × 1 m, 0 m from the left and 0 m from the top
      10  Clear Garlic
            Home: 1 × 0.6 m, 2 m from the left and 0.2 m from the top

    August
      31  Clear Lettuce
            Home: 1 × 1 m, 0 m from the left and 0 m from the top

    September
       1  Plant lettuce: 4 plants (2 × 2), 25 cm apart, until 20 Jan 2028
            Home: 0.7 × 0.5 m, 0 m from the left and 0 m from the top
            ! Too soon after Lettuce, here until 31 Aug 2027

    Plants to raise or buy
          20  Lettuce
          16  Peas
          36  in all

    """
}

test "each year names the beds that it had" {
  var garden = garden_with([crop("Garlic", :allium, "2026-10-15", "2028-07-10")])
  wider = Bed { name: "Wider", area: area(-50, 0, 350, 120) }
  _ = garden.change_bed(2027, home_bed(), wider)
  _ = garden.change_bed(2028, wider, none)
  expect text(garden, 2026).contains("Home: 1 × 1 m, 0 m from the left")
  expect text(garden, 2027).contains("Wider: 1 × 1 m, 0.5 m from the left")
  expect text(garden, 2028).contains("Outside the beds: 1 × 1 m at 0, 0 m")
}

test "a warning names the latest relative on that soil, by the gardener's own rest" {
  var garden = garden_with([
    crop("Vetch", :legume, "2025-07-01", "2025-08-31"),
    crop("Clover", :legume, "2026-01-01", "2026-02-28"),
    crop("Lupins", :legume, "2026-07-01", "2026-10-31", area(200, 0, 100, 100)),
    peas(),
  ])

  expect text(garden, 2027).contains("! Too soon after Clover, here until 28 Feb 2026")
  garden.rests[:legume] = 1
  expect not text(garden, 2027).contains("Too soon")
}

test "a crop has one total, however its accent was typed" {
  garden = garden_with([
    Patch { ..peas(), crop: "M\u{e2}che" },
    Patch { ..lettuce(), crop: "Ma\u{302}che" },
  ])
  expect text(garden, 2027).contains("32  M\u{e2}che")
}

test "a name can't send commands to a terminal or a printer" {
  garden = garden_with([Patch { ..peas(), crop: "\x1b[2JPeas" }])
  expect not text(garden, 2027).contains("\x1b")
}

expect text(Garden {}, 2027) == "Planting calendar for 2027\n\nNothing is planted this year.\n"

// There are few names and days, so that plantings often look alike, and meet the ends of the year.
type Centimeters = Int where 1 <= it <= 90

data Sowing {
  name: Few,
  year: Few,
  season: Few,
  length: Few,
  width: Centimeters,
  across: Centimeters,
}

const names = ["Kale", "Leeks", "Peas"]

// Each has a strip of its own, and only the first few strips are in the bed.
fn Sowing.patch(self, strip: Int) -> Patch {
  (month, day) = [(1, 1), (6, 15), (12, 31)][@season]
  first = Date { year: 2026 + @year, month, day }
  last = first.plus_days([0, 100, 800][@length]) else panic("it's in range")
  Patch {
    crop: names[@name],
    family: :other,
    spacing: Spacing { across: @across, down: 30 },
    stay: Stay { first, last },
    area: area(strip * 100, 0, @width, 70),
  }
}

// Sets out the plants one at a time. A strip has room for two rows.
fn Sowing.plants(self) -> Int {
  var count = 0
  for _ in @across..=@width by @across { count += 2 }
  count
}

test "the printed page has each planting once, under its month, with its own count" (
  sowings: List<Sowing>,
) {
  var garden = garden_with([]), expected = List<Text>(), totals = [0, 0, 0]
  for strip, sowing in sowings {
    patch = sowing.patch(strip)
    garden.plantings.put(patch)
    (first, last) = (patch.stay.first, patch.stay.last)
    count = "{patch.crop}: {sowing.plants()} plants"
    if first.year == 2027 {
      expected.push("{time.month_names[first.month - 1]} {first.day}  Plant {count}")
      totals[sowing.name] += sowing.plants()
    }

    if last.year == 2027 {
      expected.push("{time.month_names[last.month - 1]} {last.day}  Clear {patch.crop}")
    }

    if first.year < 2027 and last.year >= 2027 { expected.push("Already in the ground {count}") }
  }

  planted = sowings.filter(sowing => sowing.year == 1)
  for index, name in names {
    if planted.any(sowing => sowing.name == index) {
      expected.push("Plants to raise or buy {totals[index].with_commas()}  {name}")
    }
  }

  if not planted.is_empty() {
    expected.push("Plants to raise or buy {totals.sum().with_commas()}  in all")
  }

  expect entries(text(garden, 2027)).sorted() == expected.sorted()
}

// Returns the start of each entry on the page, after the heading that it's under.
fn entries(page: Str) -> List<Text> {
  var heading = "", found = List<Text>()
  for line in page.lines() {
    if not line.starts_with(" ") {
      heading = line
    } else if not line.contains(" × 0.7 m") {
      found.push("{heading} {line.cut_text(", ").0.cut('(').0.trim()}")
    }
  }

  found
}
