// These tests run the real main on a fake terminal. Time is simulated, so waiting takes no time.
import sockets { FakeSignals }
import system { FakeDisk, FakeEnv, FakeLog, FakeStdin, FakeStdout }
import unix { FakeTerminal }
import ./garden { Garden }
import ./helpers { garden_with, peas }

with Env = FakeEnv.new(),
  Fs, Disk, FileInfo, FileControl = FakeDisk.new(),
  Log = FakeLog.new(),
  Signals = FakeSignals.new(),
  Stdin = FakeStdin { input: [], stays_open: true },
  Stdout, Console = FakeStdout.new(),
  Terminal = FakeTerminal.new()

test "q quits, and the terminal is put back" {
  // If the q were lost, the program would rightly keep running.
  run_as_written()
  Stdin.after(1s, "+")
  Stdin.after(2s, "q")
  expect main() == 0 and Terminal.mode is :normal
  expect Stdout.out.contains("Kitchen Garden")
}

test "Ctrl-C isn't a success" {
  run_as_written()
  Stdin.after(1s, "\x03")
  expect main() == 130
}

test "the terminal is put back after SIGTERM" {
  run_as_written()  // If the signal were lost, the program would rightly keep running.
  Signals.after(1s, :term)
  _ = main()
  expect Terminal.mode is :normal and Signals.exit_signal == :term
}

test "it says so if there's no terminal" {
  Terminal.attached = false
  expect main() == 1 and Log.lines.any(line => line.contains("can't use the terminal"))
}

// Draws a bed, and plants peas in it.
const first_planting = "b\rHome\rppeas\r\r\r"

fn saved_garden() -> Garden? { storage.load("my-garden")?.garden }

fn saved_crops() -> List<Text> {
  saved = saved_garden() else return []
  saved.plantings.patches.map(patch => patch.crop)
}

test "every year is there next time, and an undo is saved too" {
  run_as_written()
  Stdin.after(1s, "{first_planting}y>\rq")
  expect main() == 0 and saved_crops() == ["Peas", "Peas"]
  Stdin.after(1s, "flettuce\r\r\rx")
  Stdin.after(2s, "uq")
  expect main() == 0 and saved_crops() == ["Peas", "Peas", "Lettuce"]
}

test "what's planted today has her own date, however long the window has been open" (hours: u8) {
  run_as_written()
  Env.vars["TZ"] = "JST-9"
  delay = 1h * Int(hours) + 1s
  expected = time.date(Clock.now() + delay + 9h)
  Stdin.after(delay, "t{first_planting}q")
  expect main() == 0
  expect saved_garden() is some(saved) and saved.plantings.patches[0].stay.first == expected
}

test "a redo is saved, after its undo has been" {
  run_as_written()
  Stdin.after(1s, first_planting)
  Stdin.after(2s, "u")
  Stdin.after(3s, "Uq")
  expect main() == 0 and saved_crops() == ["Peas"]
}

test "a file that isn't a garden is left alone" {
  Fs.files["my-garden/garden.json"] = copy "shopping list".bytes
  Stdin.after(1s, "{first_planting}q")
  expect main() == 1 and Fs.files["my-garden/garden.json"] == "shopping list"
  expect Log.lines.any(line => line.contains("can't read the garden"))
}

test "a garden that's cut short, or that can't be opened, is left alone" {
  whole = storage.to_text(garden_with([peas()]))
  is_denied = each(false, true)
  contents = whole.first_bytes(if is_denied { whole.size } else { each(0, whole.size / 2) })
  Fs.files["my-garden/garden.json"] = copy contents.bytes
  if is_denied { Fs.denied = ["my-garden/garden.json"] }
  Stdin.after(1s, "{first_planting}q")
  expect main() == 1 and Fs.files["my-garden/garden.json"] == contents
  expect Log.lines.any(line => line.contains("can't read the garden"))
}

test "a garden that can't be saved says so, and is printed at the end" {
  run_as_written()
  Fs.free_bytes = 0
  Stdin.after(1s, first_planting)
  Stdin.after(2s, "q")
  expect main() == 1
  expect Stdout.out.contains("Not saved") and Stdout.out.contains(`"crop": "Peas"`)
}
