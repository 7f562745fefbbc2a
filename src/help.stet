// What the screen says about the keys.
import extra/term_ui as ui
import extra/tui { Style }
import ./app { App }

// A row with no keys is a heading.
const left_column = [
  ("", "Looking around"),
  ("arrows hjkl", "move; Shift goes by 5"),
  ("+ -", "zoom in, out"),
  ("v", "what each spot last grew"),
  ("", "The calendar"),
  (", .", "a day back, forward"),
  ("[ ]", "a week"),
  ("\{ }", "a month"),
  ("< >", "a year"),
  ("N n", "previous, next change"),
  ("g t", "go to a date, to today"),
  ("P", "planting calendar"),
  ("", "Beds"),
  ("b B", "draw, redraw"),
  ("r X", "rename, remove"),
  ("", "What you put down is saved at once"),
  ("u U", "undo, redo"),
  ("q", "quit"),
]

const right_column = [
  ("", "Patches"),
  ("p", "plant"),
  ("f", "follow on in this soil"),
  ("Enter y", "pick up, pick up a copy"),
  ("e", "edit"),
  ("c", "make this its last day"),
  ("w", "give it another week"),
  ("x", "delete, history and all"),
  ("A", "plan this year from last"),
  ("R", "each family's rest"),
  ("", "While you carry one"),
  ("Shift-arrow", "resize (or HJKL)"),
  ("o", "turn it"),
  ("a", "move it to good ground"),
  (", . [ ] < >", "move its dates"),
  ("Enter Esc", "put down, cancel"),
  ("red !", "a relative grew lately"),
  ("amber ?", "a relative follows soon"),
  ("gray //", "taken on one of its days"),
]

pub fn show(edit app: App) {
  ui.dialog("help", "Keys (Esc closes)", width: :fixed(80), () => {
    ui.row(gap: 1, () => {
      column(left_column)
      column(right_column)
    })

    if ui.is_pressed(:escape) or ui.is_pressed(:char('?')) { app.close_dialog() }
  })
}

fn column(rows: [(Str, Str)]) {
  ui.column(
    width: :fill,
    () => for (keys, meaning) in rows {
      if keys.is_empty() {
        ui.label(meaning, style: Style { color: :green, bold: true })
      } else {
        ui.row(() => {
          ui.label(keys, style: Style { bold: true }, width: :fixed(12))
          ui.label(meaning)
        })
      }
    },
  )
}

// The keys that are most likely to be wanted next.
pub fn hints(app: App) -> Str {
  match app.hand {
    :patch(_) => "arrows move  Shift-arrows resize  o turn  e edit  Enter put down  Esc cancel"
    :bed(_) => "arrows move  Shift-arrows resize  + - zoom  Enter put down  Esc cancel"
    :empty if app.patch_here() is not none =>
      "Enter pick up  f follow on  y copy  e edit  c clear  [ ] week  ? keys  q quit"
    :empty => "p plant  b bed  [ ] week  < > year  v soil  P calendar  ? keys  q quit"
  }
}
