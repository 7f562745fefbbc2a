// Puts the screen together.
import zone
import extra/term_ui as ui
import extra/tui { Style }
import ./app { App, Carried }
import ./dates
import ./dialogs
import ./ground { meters }
import ./help
import ./keys
import ./map
import ./palette
import ./panel
import ./timeline

// This runs again after every key, so it changes the garden only inside a handler.
pub fn show(edit app: App) {
  keys.listen(edit app)
  title_bar(app)
  ui.canvas(height: :fixed(2), (edit frame) => timeline.draw(edit frame, app))
  ui.row(height: :fill, () => {
    ui.with_size((columns, rows) => {
      if app.held_area() is some(held) { app.camera.follow(held, app.scale(), columns / 2, rows) }
      app.camera.follow(app.cursor, app.scale(), columns / 2, rows)
      ui.canvas((edit frame) => map.draw(edit frame, app))
    })

    panel.show(app)
  })

  ui.column(padding: (1, 0), () => {
    if app.save_problem is some(problem) { ui.label("Not saved: {problem}", style: palette.alarm) }

    if app.awaits_second_q { quit_warning(app) } else { notice(app) }
    ui.label(help.hints(app), style: palette.muted)
    if app.conflict_file is some(name) { conflict_warning(name) }
  })

  dialogs.show(edit app)

  // Some dialogs are as tall as the screen, so the last row is drawn again on top.
  if app.conflict_file is some(name) and app.dialog is not :closed {
    ui.overlay(
      :bottom_left,
      width: :fill,
      () => ui.column(padding: (1, 0), () => conflict_warning(name)),
    )
  }
}

fn conflict_warning(name: Str) {
  ui.label("garden.json changed or can't be read. Saving to {name}.", style: palette.alarm)
}

fn quit_warning(app: App) {
  held = if app.hand is :bed(_) { "bed" } else { "patch" }
  ui.label("The {held} isn't put down. Another q quits without it.", style: palette.warning)
}

fn notice(app: App) {
  match app.notice {
    :quiet => ui.label(advice(app))
    :done(text) => ui.label(text, style: Style { color: :green })
    :problem(text) | :dialog_problem(text) => ui.label(text, style: palette.warning)
  }
}

fn advice(app: App) -> Text {
  match app.hand {
    :empty if app.shows_soil =>
      "The family that each spot has grown last, as of this day. v goes back."
    :empty => if app.beds().is_empty() { "Press b to draw a bed." } else { " " }
    :bed(_) => "Patches and the soil's history stay where they are, whatever becomes of a bed."
    :patch(carried) => carrying_advice(app, carried)
  }
}

fn carrying_advice(app: App, carried: Carried) -> Text {
  if app.garden().refusal(carried.patch, carried.original) is some(refusal) {
    refusal.message()
  } else if app.garden().relatives_of(carried.patch, carried.original).recent.is_empty() {
    "Calendar keys move its dates."
  } else {
    "Red ground grew relatives too recently. Calendar keys move its dates."
  }
}

fn title_bar(app: App) {
  weekday = zone.format("%a", app.day.start_of_day())
  place = "at {meters(app.cursor.left)}, {meters(app.cursor.top)} m"
  ui.row(gap: 2, padding: (1, 0), () => {
    ui.label("Kitchen Garden", style: Style { color: :green, bold: true })
    ui.label("{weekday} {dates.label(app.day)}", style: Style { bold: true })
    ui.spacer()
    ui.label("{place} · squares of {app.scale()} cm", style: palette.muted)
  })
}
