// One run of the program on a garden, and when that writes to the garden's folder.
import time { Date }
import extra/term_ui as ui
import ./app { App }
import ./garden { Garden }
import ./storage { GardenFile, Loaded }

const retry_interval = 2s

// The revisions are those of the app's history, in which 0 is the garden as it was opened.
pub type Window {
  pub app: App,
  pub readonly file: GardenFile,
  saved_revision: Int = 0,
  tried_revision: Int = 0,
}

// With nothing loaded, it's a new garden.
pub fn Window.new(take loaded: Loaded?, today: Date) -> Window {
  match take loaded {
    some(Loaded { garden, bytes }) => Window { app: App(garden, today), file: GardenFile(bytes) }
    none => Window { app: App(Garden {}, today), file: GardenFile() }
  }
}

// Saves each change once. If that fails, she can go on working, and it's tried again.
pub fn Window.autosave(edit self, folder: Path) {
  is_retry_due = @app.save_problem is not none and ui.every("retry", retry_interval)
  if is_retry_due or @app.history.revision != @tried_revision {
    @save(folder) catch e { @app.save_problem = "{e}" }
    if @file.is_conflict() { @app.conflict_file = @file.name() }
  }
}

// Saves what's still unsaved. Changes that were saved are saved again, if something else has since
// written over them.
pub fn Window.save_at_end(edit self, folder: Path) {
  claim if succeeds { @saved_revision == @app.history.revision }
  claim @saved_revision == old @saved_revision or Window.save(_, folder) returned _
  claim identical(@app.history, old @app.history)

  is_unsaved = @app.history.revision != @saved_revision
  has_saved_before = @saved_revision > 0
  if is_unsaved or (has_saved_before and @file.was_changed(folder)) { @save(folder) }
}

fn Window.save(edit self, folder: Path) {
  // A revision counts as saved only once its garden has been written.
  claim if succeeds { @saved_revision == @app.history.revision }
  claim @saved_revision == old @saved_revision
    or any GardenFile.save(_, to, written) returned _ {
      to == folder and identical(written, @app.garden())
    }

  claim identical(@app.history, old @app.history)

  @tried_revision = @app.history.revision
  @file.save(folder, @app.garden())
  @saved_revision = @app.history.revision
  @app.save_problem = none
}

// Does nothing unless she has just asked for the calendar.
pub fn Window.write_calendar(edit self, folder: Path) {
  year = @app.year_to_print.take() else return
  path = storage.save_calendar(folder, @app.garden(), year) catch e {
    @app.notice = :problem("Can't write the calendar: {e}")
    return
  }

  @app.notice = :done("Wrote {path.display()}")
}
