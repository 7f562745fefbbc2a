// Puts the screen together.
import extra/term_ui as ui
import extra/tui { Style }
import ./app { App }
import ./ground { meters }
import ./keys
import ./map

// This runs again after every key, so it changes the garden only inside a handler.
pub fn show(edit app: App) {
  ui.on_event(event => event is :key(key, mods) and keys.press(edit app, key, mods))
  ui.row(() => {
    ui.label(" Kitchen Garden", style: Style { bold: true })
    ui.spacer()
    ui.label(whereabouts(app), style: Style { dim: true })
  })

  ui.with_size((columns, rows) => {
    app.camera.follow(app.cursor, app.scale(), columns / 2, rows)
    ui.canvas((edit frame) => map.draw(edit frame, app))
  })

  ui.label(" arrows move  + - zoom  q quit", style: Style { dim: true })
}

fn whereabouts(app: App) -> Text {
  "at {meters(app.cursor.left)}, {meters(app.cursor.top)} m · squares of {app.scale()} cm "
}
