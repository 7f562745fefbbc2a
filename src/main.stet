// garden [FOLDER] [--print YEAR]
//
// Plans a kitchen garden on the terminal, and saves it in FOLDER at each change.
import cli
import file_changes
import io
import screen_io { ScreenIo }
import system
import terminal
import time { Date, Year }
import zone { Zone }
import extra/term_ui as ui
import ./alt
import ./app { App }
import ./calendar
import ./garden { Garden }
import ./storage { GardenFile, Loaded }
import ./view

// Plans a kitchen garden through the years. It's kept in FOLDER, or else in ./my-garden.
data Options {
  folder: cli.File?,
  print: Year?,  // print that year's planting calendar, and exit
}

Options is cli.Cli { folder as "FOLDER", print as "--print YEAR" }

// How long the program has to finish after a signal such as SIGTERM.
const time_to_stop = 5s
const retry_interval = 2s

const left_alone = "garden.json was changed elsewhere or couldn't be read, so it's left alone."

// A garden that can't be read is never overwritten.
claim before GardenFile.save(_, _, _) { storage.load returned _ }

// A garden is only written where no file is, or over bytes that were just compared.
claim never uses files except [
  files.read,
  io.make_folders,
  io.lock,
  io.save_new,
  file_changes.Snapshot.replace_if_unchanged,
  storage.save_calendar,
]

type Failure { message: LogLine }

// The revisions are those of the app's history.
type State { app: App, file: GardenFile, saved_revision: Int = 0, tried_revision: Int = 0 }

// With nothing loaded, it's a new garden.
fn State.new(take loaded: Loaded?, date: Date) -> State {
  match take loaded {
    some(Loaded { garden, bytes }) => State { app: App(garden, date), file: GardenFile(bytes) }
    none => State { app: App(Garden {}, date), file: GardenFile() }
  }
}

fn load(folder: Path) -> Loaded? {
  storage.load(folder) catch e { fail Failure { message: "can't read the garden: {e}" } }
}

fn today(local: Zone) -> Date { local.to_local(Clock.now()).date }

fn State.save_changes(edit self, folder: Path) {
  // A revision counts as saved only once its garden has been written.
  claim if succeeds { @saved_revision == @app.history.revision }
  claim @saved_revision == old @saved_revision
    or any GardenFile.save(_, to, written) returned _ {
      to == folder and identical(written, @app.garden())
    }

  claim identical(@app.history, old @app.history)

  revision = @app.history.revision
  if revision == @saved_revision { return }
  @tried_revision = revision
  @file.save(folder, @app.garden())
  @saved_revision = revision
  @app.save_problem = none
}

// Planning goes on after a failure, and the save is tried again.
fn State.autosave(edit self, folder: Path) {
  is_retry_due = @app.save_problem is not none and ui.every("retry", retry_interval)
  if is_retry_due or @app.history.revision != @tried_revision {
    @save_changes(folder) catch e { @app.save_problem = "{e}" }
    if @file.is_conflict() { @app.conflict_file = @file.name() }
  }
}

// Changes that were saved are saved again, if something else has since written over them.
fn State.save_at_end(edit self, folder: Path) {
  claim if succeeds { State.save_changes returned _ }

  if @saved_revision > 0 and @file.was_changed(folder) { @saved_revision = 0 }
  @save_changes(folder)
}

fn write_calendar(folder: Path, edit state: App) {
  year = state.year_to_print.take() else return
  path = storage.save_calendar(folder, state.garden(), year) catch e {
    state.notice = :problem("Can't write the calendar: {e}")
    return
  }

  state.notice = :done("Wrote {path.display()}")
}

// Takes over the terminal, runs the view until it ends, and then puts the terminal back.
fn run_on_screen(folder: Path, local: Zone, edit state: State) -> ui.Ending {
  options = ui.Options { uses_mouse: false }
  (ending, received) = terminal.full_screen(time_to_stop, screen => with ScreenIo = screen.io() {
    with ScreenIo = alt.SpelledScreen {} {
      ui.run(edit state, options, (edit draft, edit provider) => with ui.View = edit provider {
        draft.app.today = today(local)
        view.show(edit draft.app)
        draft.autosave(folder)
        write_calendar(folder, edit draft.app)
      })
    }
  }) catch e {
    fail Failure { message: "can't use the terminal: {e}" }
  }

  // If a signal stopped the program, it exits by that signal once main has returned.
  if received is some(signal) { Signals.exit_with_signal(signal) }
  ending
}

fn plan(folder: Path) -> ui.Ending {
  // However the screen was left, the last changes are saved, or else it's a failure.
  claim if succeeds {
    after run_on_screen(_, _, _) returned _ { State.save_at_end returned _ }
  }

  io.make_folders(folder) catch e { fail Failure { message: "can't make the folder: {e}" } }

  // Two copies would each save over the other's changes.
  _lock = io.lock("{folder}/", 0s) catch e {
    if e.reason is :busy {
      fail Failure { message: "that garden is open in another window" }
    }

    fail Failure { message: "can't lock the folder: {e}" }
  }

  local = zone.local(system.time_zone()) catch e { fail Failure { message: "{e}" } }
  var state = State(load(folder), today(local))
  ending = run_on_screen(folder, local, edit state)
  state.save_at_end(folder) catch e {
    Console.print(storage.to_text(state.app.garden()))
    if state.file.is_conflict() { Console.print(left_alone) }
    fail Failure { message: "can't save the garden, so its garden.json is printed above: {e}" }
  }

  if state.file.is_conflict() {
    Console.print("{left_alone}\nYour work is in {state.file.path(folder).display()}")
  }

  ending
}

fn print_calendar(folder: Path, year: Year) {
  loaded = load(folder) else fail Failure { message: "there's no garden in that folder" }
  io.write_stdout(calendar.text(loaded.garden, year)) catch e {
    fail Failure { message: "can't print the calendar: {e}" }
  }
}

fn main() -> u8 {
  options = cli.read<Options>("garden") catch e { return cli.report(e) }
  folder: Path = if options.folder is some(named) { named.path() } else { "my-garden" }
  if options.print is some(year) {
    print_calendar(folder, year) catch failure { return io.report(1, "garden: {failure.message}") }
    return 0
  }

  ending = plan(folder) catch failure { return io.report(1, "garden: {failure.message}") }
  match ending {
    :quit => 0
    :interrupted => 130  // as a shell reports Ctrl-C
  }
}
