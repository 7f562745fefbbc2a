// These tests change the garden's folder behind the back of the real main.
import server/scenarios { HostProcess, read_file, run_command, start_command, write_file }
import ./helpers { garden_of, north, square }
import ./main
import ./patch { Patch }
import ./scenes { open_garden, press, screen }
import ./storage

fn text_with(others: [Patch]) -> Text {
  sown: List<Patch> = [square("Peas", "2027-04-01", 0, 0), square("Lettuce", "2027-07-01", 0, 0)]
  storage.to_text(garden_of([north()], sown + others))
}

fn with_kale() -> Text { text_with([square("Kale", "2028-04-01", 0, 0)]) }

fn open_at_peas() -> HostProcess {
  write_file("plot/garden.json", text_with([]))
  app = open_garden()
  press(app, "g2027-06-01\r", "1 Jun 2027")
  app
}

// Returns what's left on the terminal.
fn quit(app: HostProcess) -> Text {
  app.type_text("q")
  expect app.wait_for_exit(1s) == 0
  screen(app)
}

test "a garden that's replaced or damaged is left alone, and her work goes beside it"
    with scenarios {
  scenarios.run(main.main, autostart: false, () => {
    app = open_at_peas()
    replacement = with_kale().first_bytes(with_kale().size - each(0, 20))
    write_file("plot/garden.json", replacement)
    for last_day in ["7 Jul 2027", "14 Jul 2027"] {
      press(app, "w", "the last day is now {last_day}")
      expect read_file("plot/garden.json") == replacement
      expect screen(app).contains("garden-conflict-1.json")
    }

    expect quit(app).contains("plot/garden-conflict-1.json")
    expect read_file("plot/garden.json") == replacement
    expect read_file("plot/garden-conflict-2.json") is none
    write_file("mine/garden.json", read_file("plot/garden-conflict-1.json") else "")
    expect run_command("mine --print 2027").stdout.contains("14  Clear Peas")
    expect not run_command("mine --print 2028").stdout.contains("Kale")
  })
}
