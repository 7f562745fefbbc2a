// garden [FOLDER] [--print YEAR]
//
// Plans a kitchen garden on the terminal, and saves it in FOLDER at each change.
import cli
import file_changes
import io
import screen_io { ScreenIo }
import system
import terminal
import time { Date, Year }
import zone { Zone }
import extra/term_ui as ui
import ./alt
import ./calendar
import ./storage { GardenFile, Loaded }
import ./view
import ./window { Window }

// Plans a kitchen garden through the years. It's kept in FOLDER, or else in ./my-garden.
data Options {
  folder: cli.File?,
  print: Year?,  // print that year's planting calendar, and exit
}

Options is cli.Cli { folder as "FOLDER", print as "--print YEAR" }

// How long the program has to finish after a signal such as SIGTERM.
const time_to_stop = 5s

const left_alone = "garden.json was changed elsewhere or couldn't be read, so it's left alone."

// A garden that can't be read is never overwritten.
claim before GardenFile.save(_, _, _) { storage.load returned _ }

// A garden is only written where no file is, or over bytes that were just compared.
claim never uses files except [
  files.read,
  io.make_folders,
  io.lock,
  io.save_new,
  file_changes.Snapshot.replace_if_unchanged,
  storage.save_calendar,
]

type Failure { message: LogLine }

fn load(folder: Path) -> Loaded? {
  storage.load(folder) catch e { fail Failure { message: "can't read the garden: {e}" } }
}

fn today(local: Zone) -> Date { local.to_local(Clock.now()).date }

// Takes over the terminal, runs the view until it ends, and then puts the terminal back.
fn run_on_screen(folder: Path, local: Zone, edit window: Window) -> ui.Ending {
  options = ui.Options { uses_mouse: false }
  (ending, received) = terminal.full_screen(time_to_stop, screen => with ScreenIo = screen.io() {
    with ScreenIo = alt.SpelledScreen {} {
      ui.run(edit window, options, (edit draft, edit provider) => with ui.View = edit provider {
        draft.app.today = today(local)
        view.show(edit draft.app)
        draft.autosave(folder)
        draft.write_calendar(folder)
      })
    }
  }) catch e {
    fail Failure { message: "can't use the terminal: {e}" }
  }

  // If a signal stopped the program, it exits by that signal once main has returned.
  if received is some(signal) { Signals.exit_with_signal(signal) }
  ending
}

// Makes the folder if it's missing. Two windows would each save over the other's changes, so only
// one can have the lock.
fn lock_folder(folder: Path) -> io.Lock {
  io.make_folders(folder) catch e { fail Failure { message: "can't make the folder: {e}" } }
  io.lock("{folder}/", 0s) catch e {
    if e.reason is :busy {
      fail Failure { message: "that garden is open in another window" }
    }

    fail Failure { message: "can't lock the folder: {e}" }
  }
}

// Tells her where her work is, if that isn't garden.json. If it can't be saved, it's printed.
fn save_and_report(folder: Path, edit window: Window) {
  window.save_at_end(folder) catch e {
    Console.print(storage.to_text(window.app.garden()))
    if window.file.is_conflict() { Console.print(left_alone) }
    fail Failure { message: "can't save the garden, so its garden.json is printed above: {e}" }
  }

  if window.file.is_conflict() {
    Console.print("{left_alone}\nYour work is in {window.file.path(folder).display()}")
  }
}

fn run_window(folder: Path) -> ui.Ending {
  // However the screen was left, the last changes are saved, or else it's a failure.
  claim if succeeds {
    after run_on_screen(_, _, _) returned _ { Window.save_at_end returned _ }
  }

  _lock = lock_folder(folder)
  local = zone.local(system.time_zone()) catch e { fail Failure { message: "{e}" } }
  var window = Window(load(folder), today(local))
  ending = run_on_screen(folder, local, edit window)
  save_and_report(folder, edit window)
  ending
}

fn print_calendar(folder: Path, year: Year) {
  loaded = load(folder) else fail Failure { message: "there's no garden in that folder" }
  io.write_stdout(calendar.text(loaded.garden, year)) catch e {
    fail Failure { message: "can't print the calendar: {e}" }
  }
}

fn main() -> u8 {
  options = cli.read<Options>("garden") catch e { return cli.report(e) }
  folder: Path = if options.folder is some(named) { named.path() } else { "my-garden" }
  if options.print is some(year) {
    print_calendar(folder, year) catch failure { return io.report(1, "garden: {failure.message}") }
    return 0
  }

  ending = run_window(folder) catch failure { return io.report(1, "garden: {failure.message}") }
  match ending {
    :quit => 0
    :interrupted => 130  // as a shell reports Ctrl-C
  }
}
