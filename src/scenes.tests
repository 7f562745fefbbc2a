// These tests run copies of the real main on a simulated machine.
import server/scenarios { becomes_true, read_file, run_command, start_command }
import ./driver { Driver, erase, errands, escape, right }
import ./helpers { crop, day, garden_of, garden_with, lettuce, north, peas, square }
import ./host { open_garden, press, quit, screen }
import ./main
import ./storage

test "what the screen has confirmed outlasts a kill or a power cut" with scenarios {
  scenarios.run(main.main, autostart: false, () => {
    first = open_garden()
    press(first, "b\rHome\rppeas\r\r\r", "Peas: 12 plants.")
    if each(true, false) { first.signal(:kill) } else { scenarios.power_loss() }
    _ = first.wait_for_exit(1s)
    second = open_garden()
    press(second, "", "12 plants")
    quit(second)
  })
}

// Gives the same keys to the program and to a Driver, and compares the file with the Driver's
// garden after each errand.
fn expect_each_saved(typed: [Text]) {
  var driver = Driver(garden_with([peas(), lettuce()]))
  driver.app.today = day("2027-03-01")  // That's the simulated machine's date.
  scenarios.write_file("plot/garden.json", storage.to_text(driver.app.garden()))
  app = open_garden()
  press(app, "g2027-05-01\r", "1 May 2027")
  for errand in typed {
    _ = driver.press(errand)
    app.type_text(errand)
    scenarios.wait(100ms)
    expect read_file("plot/garden.json") == storage.to_text(driver.app.garden())
  }

  app.signal(:kill)
}

test "each kind of change is saved at once, and so are its undo and redo" with scenarios {
  change =
    each("\rl\r", "y>\r", "c", "w", "x", "JJb\r\r", "BL\r", "rA\r", "X", "R{right}{escape}", ">A\r")
  scenarios.run(main.main, autostart: false, () => expect_each_saved([change, "u", "U", "u"]))
}

test "whatever is typed, the file has the garden that's on the screen" (choices: List<u8>)
    with scenarios {
  all_errands = errands()
  typed = choices.first_items(30).map(choice => all_errands[choice % all_errands.size])
  scenarios.run(main.main, autostart: false, () => expect_each_saved(typed))
}

test "t goes to today in a window that was left open overnight" with scenarios {
  scenarios.run(main.main, autostart: false, () => {
    app = open_garden()
    press(app, "", "1 Mar 2027")
    scenarios.wait(24h)
    press(app, "t", "2 Mar 2027")
    app.signal(:kill)
  })
}

test "peas that were cleared early are offered in full after quitting" with scenarios {
  scenarios.run(main.main, autostart: false, () => {
    first = open_garden()
    press(first, "g2027-04-01\rb\rHome\rppeas\r\r\r", "1 Apr – 30 Jun 2027")
    press(first, "g2027-04-10\rc", "the last day is now 10 Apr 2027")
    quit(first)
    expect run_command("plot --print 2027").stdout.contains("10  Clear Peas")
    second = open_garden()
    press(second, "g2027-04-11\rppeas\r", "11 Apr – 10 Jul 2027, 91 days")
    press(second, "\r\r", "Peas: 12 plants.")
    expect screen(second).contains("! Peas grew here until 10 Apr")
    quit(second)
  })
}

test "the dates that w gave, and that u took back, are there after quitting" with scenarios {
  scenarios.run(main.main, autostart: false, () => {
    sown = [("Peas", "2028-04-01"), ("Lettuce", "2028-07-01"), ("Spinach", "2028-09-02")]
    garden = garden_of([north()], sown.map(((name, first)) => square(name, first, 0, 0)))
    scenarios.write_file("plot/garden.json", storage.to_text(garden))
    first = open_garden()
    press(first, "g2028-06-15\rww", "the last day is now 14 Jul 2028")
    first.type_text("uq")
    expect first.wait_for_exit(1s) == 0
    second = open_garden()
    press(second, "g2028-06-15\r", "1 Apr – 7 Jul 2028")
    press(second, "n", "8 Jul – 8 Sep 2028")
    press(second, "n", "9 Sep – 3 Nov 2028")
    quit(second)
  })
}

test "Alt with another key doesn't turn her typing into commands" with scenarios {
  (opening, typed) = each(
    ("e", "\x1b\x7fSweet peas"),
    ("e", "\x1bx\x1bb"),
    ("p", "\x1b\x7fcabbage"),
    ("e", "\x1b\x1b"),
  )
  scenarios.run(main.main, autostart: false, () => {
    saved = storage.to_text(garden_with([peas(), lettuce()]))
    scenarios.write_file("plot/garden.json", saved)
    app = open_garden()
    press(app, "g2027-05-01\r{opening}", "Enter accepts")
    app.type_text(typed)
    scenarios.wait(1s)
    expect screen(app).contains("Enter accepts")
    app.type_text("\x1b")
    expect becomes_true(5s, () => not screen(app).contains("Enter accepts"))
    app.type_text("\x1bxq")
    expect app.wait_for_exit(1s) == 0 and read_file("plot/garden.json") == saved
  })
}

test "q warns of an edit that isn't put down" with scenarios {
  (keys, name) = each(("\rq", "Sugar peas"), ("q", "Peas"))
  scenarios.run(main.main, autostart: false, () => {
    scenarios.write_file("plot/garden.json", storage.to_text(garden_with([peas()])))
    app = open_garden()
    press(app, "g2027-05-01\re{erase}Sugar peas\rq", "The patch isn't put down.")
    app.type_text(keys)
    expect app.wait_for_exit(1s) == 0
    expect run_command("plot --print 2027").stdout.contains("Plant {name}:")
  })
}

test "a second copy can't open the same garden" with scenarios {
  scenarios.run(main.main, autostart: false, () => {
    first = open_garden()
    second = start_command("plot", has_terminal: true)
    second.type_text("b\rOther\r")
    press(first, "b\rHome\r", "Home")
    expect second.wait_for_exit(1s) == 1
    quit(first)
    expect read_file("plot/garden.json") is some(text) and text.contains("Home")
  })
}

test "a save that failed is tried again" with scenarios {
  scenarios.run(main.main, autostart: false, () => {
    app = open_garden()
    scenarios.set_disk_fault(:full)
    press(app, "b\rHome\r", "Not saved")
    scenarios.set_disk_fault(:ok)
    expect becomes_true(5s, () => not screen(app).contains("Not saved"))
    expect read_file("plot/garden.json") is some(text) and text.contains("Home")
    quit(app)
  })
}

test "a save that failed is made at the end, however the program is stopped" with scenarios {
  scenarios.run(main.main, autostart: false, () => {
    app = open_garden()
    scenarios.set_disk_fault(:full)
    press(app, "b\rHome\r", "Not saved")
    scenarios.set_disk_fault(:ok)
    expect read_file("plot/garden.json") is none
    match each(0..4) {
      0 => app.type_text("q")
      1 => app.type_text("\x03")
      2 => app.signal(:term)
      else => app.signal(:hup)
    }

    _ = app.wait_for_exit(1s)
    expect read_file("plot/garden.json") is some(text) and text.contains("Home")
  })
}

test "README.md's example runs as it's shown" with scenarios {
  scenarios.run(main.main, autostart: false, () => {
    app = open_garden()
    press(app, "b\rHome\rg2027-04-01\rppeas\r\r\rflettuce\r\r\r>A\r", "2 patches planted")
    quit(app)
    expect run_command("plot --print 2027").stdout == """
      Planting calendar for 2027

      April
         1  Plant Peas: 12 plants (12 × 1), 5 × 40 cm apart, until 30 Jun 2027
              Home: 0.6 × 0.6 m, 0 m from the left and 0 m from the top

      June
        30  Clear Peas
              Home: 0.6 × 0.6 m, 0 m from the left and 0 m from the top

      July
         1  Plant Lettuce: 4 plants (2 × 2), 25 cm apart, until 1 Sep 2027
              Home: 0.6 × 0.6 m, 0 m from the left and 0 m from the top

      September
         1  Clear Lettuce
              Home: 0.6 × 0.6 m, 0 m from the left and 0 m from the top

      Plants to raise or buy
             4  Lettuce
            12  Peas
            16  in all

      """
  })
}

test "a calendar can be printed while the garden is open" with scenarios {
  scenarios.run(main.main, autostart: false, () => {
    expect run_command("plot --print 2027").exit_code == 1
    expect run_command("plot --print 10000").exit_code == 2
    app = open_garden()
    press(app, "g2027-04-01\rb\rHome\rppeas\r\r\r", "Peas: 12 plants.")
    printed = run_command("plot --print 2027")
    expect printed.exit_code == 0 and printed.stdout.contains("1  Plant Peas: 12 plants (12 × 1)")
    quit(app)
  })
}

test "the calendar is shown, and written to a file" with scenarios {
  scenarios.run(main.main, autostart: false, () => {
    app = open_garden()
    press(app, "g2027-04-01\rb\rHome\rppeas\r\r\rP", "Plant Peas: 12 plants")
    scenarios.set_disk_fault(:full)
    press(app, "\r", "Can't write the calendar")
    scenarios.set_disk_fault(:ok)
    press(app, "P\r", "Wrote plot/calendar-2027.txt")
    expect read_file("plot/calendar-2027.txt") == run_command("plot --print 2027").stdout
    quit(app)
  })
}

test "the calendar is that of the year that she asks for, and not of this one" with scenarios {
  scenarios.run(main.main, autostart: false, () => {
    kale = crop("Kale", :brassica, "2029-05-01", "2029-12-01")
    scenarios.write_file("plot/garden.json", storage.to_text(garden_with([peas(), kale])))
    printed = run_command("plot --print 2029").stdout
    expect printed.contains("Plant Kale: 16 plants") and not printed.contains("Peas")
    app = open_garden()
    press(app, ">>P", "Plant Kale: 16 plants")
    press(app, "\r", "Wrote plot/calendar-2029.txt")
    expect read_file("plot/calendar-2029.txt") == printed
    quit(app)
  })
}
