// The boxes that open over the map.
import extra/term_ui as ui
import extra/tui { Style }
import ./app { App }

const muted = Style { dim: true }

pub fn show(edit app: App) {
  match app.dialog {
    :closed => {}
    :bed_name(_) => bed_name(edit app)
    :go_to(_) => go_to(edit app)
  }
}

// A dialog that Esc closes.
fn box(edit app: App, title: Str, hint: Str, children: fn(edit App)) {
  ui.dialog(title, title, width: :fixed(60), () => {
    children(edit app)
    ui.label(hint, style: muted)
    if ui.is_pressed(:escape) { app.dialog = :closed }
  })
}

fn bed_name(edit state: App) {
  box(
    edit state,
    "Name the bed",
    "Enter accepts · Ctrl-U erases · Esc keeps its name",
    (edit app) => {
      if edit app.dialog is :bed_name(naming)
          and ui.text_input("name", edit naming.typed, placeholder: naming.bed.name) {
        app.rename_bed(naming.bed, naming.typed)
      }
    },
  )
}

fn go_to(edit state: App) {
  box(
    edit state,
    "Go to",
    "A date such as 2027-04-15, or just a year · Esc cancels",
    (edit app) => {
      if edit app.dialog is :go_to(typed) and ui.text_input("date", edit typed) {
        app.go_to_typed(typed)
      }
    },
  )
}
