// These tests change the garden's folder behind the back of the real main.
import server/scenarios { HostProcess, read_file, run_command, write_file }
import ./driver { Driver }
import ./garden { Garden }
import ./helpers { Few, garden_of, north, square }
import ./host { open_garden, press, quit, screen }
import ./main
import ./patch { Patch }
import ./storage

fn garden_with_others(others: [Patch]) -> Garden {
  sown: List<Patch> = [square("Peas", "2027-04-01", 0, 0), square("Lettuce", "2027-07-01", 0, 0)]
  garden_of([north()], sown + others)
}

fn text_with(others: [Patch]) -> Text { storage.to_text(garden_with_others(others)) }

fn with_kale() -> Text { text_with([square("Kale", "2028-04-01", 0, 0)]) }

fn open_at_peas() -> HostProcess {
  write_file("plot/garden.json", text_with([]))
  app = open_garden()
  press(app, "g2027-06-01\r", "1 Jun 2027")
  app
}

test "a garden that's replaced or damaged is left alone, and her work goes beside it"
    with scenarios {
  scenarios.run(main.main, autostart: false, () => {
    app = open_at_peas()
    replacement = with_kale().first_bytes(with_kale().size - each(0, 20))
    write_file("plot/garden.json", replacement)
    for last_day in ["7 Jul 2027", "14 Jul 2027"] {
      press(app, "w", "the last day is now {last_day}")
      expect read_file("plot/garden.json") == replacement
      expect screen(app).contains("garden-conflict-1.json")
    }

    quit(app)
    expect screen(app).contains("plot/garden-conflict-1.json")
    expect read_file("plot/garden.json") == replacement
    expect read_file("plot/garden-conflict-2.json") is none
    write_file("mine/garden.json", read_file("plot/garden-conflict-1.json") else "")
    expect run_command("mine --print 2027").stdout.contains("14  Clear Peas")
    expect not run_command("mine --print 2028").stdout.contains("Kale")
  })
}

type Meddling = leave | replace | damage | rewrite | delete

// Something else changes a file, and then she changes the garden. File 0 is garden.json.
data Round { meddling: Meddling, file: Few }

fn name_of(file: Int) -> Text {
  if file == 0 { "garden.json" } else { "garden-conflict-{file}.json" }
}

fn expect_all_kept(rounds: [Round]) {
  app = open_at_peas()
  var driver = Driver(garden_with_others([]))
  _ = driver.press("g2027-06-01\r")

  // What each file should hold, which of them has her work, and what that last was.
  var files = List<Text?>.filled(10, none), hers = 0, saved = text_with([])
  files[0] = saved
  for number, round in rounds {
    files[round.file] = match round.meddling {
      :leave => files[round.file]
      :replace => text_with([square("Kale", "{2028 + number}-04-01", 0, 0)])
      :damage => saved.first_bytes(saved.size * (number % 3) / 3)
      :rewrite => saved
      :delete => none
    }

    path = "plot/{name_of(round.file)}"
    write_file(path, files[round.file] else "")
    if files[round.file] is none { scenarios.remove_file(path) }
    if files[hers] is some(found) and found != saved {
      hers = 1
      while files[hers] is not none { hers += 1 }
    }

    key = ["w", "w", "u"][number % 3]
    _ = driver.press(key)
    saved = storage.to_text(driver.app.garden())
    files[hers] = saved
    app.type_text(key)
    scenarios.wait(100ms)
    for file, contents in files { expect read_file("plot/{name_of(file)}") == contents }
    expect screen(app).contains("garden-conflict") == (hers > 0)
    expect hers == 0 or screen(app).contains(name_of(hers))
  }

  app.signal(:kill)
}

test "after any two changes by something else, a save keeps both those and her work"
    with scenarios {
  first = Round { meddling: each(Meddling.all), file: 0 }
  second = Round { meddling: each(Meddling.all), file: each(0, 1) }
  scenarios.run(main.main, autostart: false, () => expect_all_kept([first, second]))
}

test "a save keeps both through a longer run of such changes" (rounds: [Round; 6]) with scenarios {
  scenarios.run(main.main, autostart: false, () => expect_all_kept(rounds))
}

test "a later run's work goes to the next free file" with scenarios {
  scenarios.run(main.main, autostart: false, () => {
    write_file("plot/garden-conflict-1.json", "an earlier run's")
    write_file("plot/garden-conflict-3.json", "another's")
    app = open_at_peas()
    write_file("plot/garden.json", with_kale())
    press(app, "w", "garden-conflict-2.json")
    quit(app)
    expect screen(app).contains("plot/garden-conflict-2.json")
    expect read_file("plot/garden-conflict-1.json") == "an earlier run's"
    expect read_file("plot/garden-conflict-2.json") is some(text) and text.contains("2027-07-07")
  })
}

test "work that's written over after her last change is saved again at the end" with scenarios {
  scenarios.run(main.main, autostart: false, () => {
    app = open_at_peas()
    press(app, "w", "7 Jul 2027")
    hers = read_file("plot/garden.json")
    write_file("plot/garden.json", with_kale())
    match each(0..3) {
      0 => app.type_text("q")
      1 => app.type_text("\x03")
      else => app.signal(:term)
    }

    _ = app.wait_for_exit(1s)
    expect screen(app).contains("plot/garden-conflict-1.json")
    expect read_file("plot/garden.json") == with_kale()
    expect read_file("plot/garden-conflict-1.json") == hers
  })
}

test "a run that changes nothing writes nothing, whatever becomes of the file" with scenarios {
  scenarios.run(main.main, autostart: false, () => {
    app = open_at_peas()
    write_file("plot/garden.json", with_kale())
    quit(app)
    expect not screen(app).contains("garden-conflict")
    expect read_file("plot/garden.json") == with_kale()
    expect read_file("plot/garden-conflict-1.json") is none
  })
}

test "a full disk only puts off the save to the other file" with scenarios {
  scenarios.run(main.main, autostart: false, () => {
    app = open_at_peas()
    write_file("plot/garden.json", with_kale())
    scenarios.set_disk_fault(:full)
    press(app, "ww", "Not saved")
    scenarios.wait(5s)
    scenarios.set_disk_fault(:ok)
    quit(app)
    expect screen(app).contains("plot/garden-conflict-1.json")
    expect read_file("plot/garden.json") == with_kale()
    expect read_file("plot/garden-conflict-1.json") is some(text) and text.contains("2027-07-14")
  })
}
