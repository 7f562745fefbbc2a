import ./beds { Bed }
import ./helpers { area, crop, garden_with, home_bed, lettuce, peas }

test "a year's calendar, from patches that were entered out of order" {
  garden = garden_with([
    lettuce(),
    crop("Garlic", :allium, "2026-10-15", "2027-07-10", area(200, 20, 100, 60)),
    peas(),
    crop("lettuce", :aster, "2027-09-01", "2028-01-20", area(0, 0, 70, 50)),
    crop("Kale", :brassica, "2025-05-01", "2025-12-01"),
  ])

  expect text(garden, 2027) == """
    Planting calendar for 2027

    Already in the ground
          Garlic: 8 plants, 15 Oct 2026 – 10 Jul 2027
            Home: 1 × 0.6 m, 2 m from the left and 0.2 m from the top

    April
       1  Plant Peas: 16 plants (4 × 4), 25 cm apart, until 30 Jun 2027
            Home: 1 × 1 m, 0 m from the left and 0 m from the top

    June
      30  Clear Peas
            Home: 1 × 1 m, 0 m from the left and 0 m from the top

    July
       1  Plant Lettuce: 16 plants (4 × 4), 25 cm apart, until 31 Aug 2027
            Home: 1 × 1 m, 0 m from the left and 0 m from the top
      10  Clear Garlic
            Home: 1 × 0.6 m, 2 m from the left and 0.2 m from the top

    August
      31  Clear Lettuce
            Home: 1 × 1 m, 0 m from the left and 0 m from the top

    September
       1  Plant lettuce: 4 plants (2 × 2), 25 cm apart, until 20 Jan 2028
            Home: 0.7 × 0.5 m, 0 m from the left and 0 m from the top
            ! Too soon after Lettuce, here until 31 Aug 2027

    Plants to raise or buy
          20  Lettuce
          16  Peas
          36  in all

    """
}

test "each year names the beds that it had" {
  var garden = garden_with([crop("Garlic", :allium, "2026-10-15", "2028-07-10")])
  wider = Bed { name: "Wider", area: area(-50, 0, 350, 120) }
  garden.change_bed(2027, home_bed(), wider)
  garden.change_bed(2028, wider, none)
  expect text(garden, 2026).contains("Home: 1 × 1 m, 0 m from the left")
  expect text(garden, 2027).contains("Wider: 1 × 1 m, 0.5 m from the left")
  expect text(garden, 2028).contains("Outside the beds: 1 × 1 m at 0, 0 m")
}

test "a warning names the latest relative on that soil, by the gardener's own rest" {
  var garden = garden_with([
    crop("Vetch", :legume, "2025-07-01", "2025-08-31"),
    crop("Clover", :legume, "2026-01-01", "2026-02-28"),
    crop("Lupins", :legume, "2026-07-01", "2026-10-31", area(200, 0, 100, 100)),
    peas(),
  ])

  expect text(garden, 2027).contains("! Too soon after Clover, here until 28 Feb 2026")
  garden.rests[:legume] = 1
  expect not text(garden, 2027).contains("Too soon")
}

test "a name can't send commands to a terminal or a printer" {
  garden = garden_with([Patch { ..peas(), crop: "\x1b[2JPeas" }])
  expect not text(garden, 2027).contains("\x1b")
}

expect text(Garden {}, 2027) == "Planting calendar for 2027\n\nNothing is planted this year.\n"
