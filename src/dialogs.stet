// The boxes that open over the map.
import extra/term_ui as ui
import extra/tui { Style }
import ./app { App }
import ./crops { Crop }
import ./families { Family }
import ./form { Form }
import ./help
import ./palette
import ./plan_list

pub fn show(edit app: App) {
  match app.dialog {
    :closed => {}
    :help => help.show(edit app)
    :bed_name(_) => bed_name(edit app)
    :go_to(_) => go_to(edit app)
    :crop_list(_) => crop_list(edit app)
    :patch_form(_) => patch_form(edit app)
    :rests(selected) => rests(edit app, selected)
    :calendar(lines) => calendar(edit app, copy lines)
    :plan(_) => plan_list.show(edit app)
  }
}

// A dialog that Esc closes.
fn box(edit app: App, title: Str, hint: Str, children: fn(edit App)) {
  ui.dialog(title, title, width: :fixed(60), () => {
    children(edit app)
    ui.label(hint, style: palette.muted)
    if ui.is_pressed(:escape) { app.close_dialog() }
  })
}

fn bed_name(edit state: App) {
  box(
    edit state,
    "Name the bed",
    "Enter accepts · Ctrl-U erases · Esc keeps its name",
    (edit app) => {
      if edit app.dialog is :bed_name(naming)
          and ui.text_input("name", edit naming.typed, placeholder: naming.bed.name) {
        app.rename_bed(naming.bed, naming.typed)
      }
    },
  )
}

fn go_to(edit state: App) {
  box(
    edit state,
    "Go to",
    "A date such as 2027-04-15, or just a year · Esc cancels",
    (edit app) => {
      if edit app.dialog is :go_to(typed) and ui.text_input("date", edit typed) {
        app.go_to_typed(typed)
      }
    },
  )
}

fn calendar(edit app: App, page: Frozen<List<Text>>) {
  lines = page.value
  ui.dialog("calendar", "Calendar", width: :fixed(80), height: :fill, () => {
    ui.scroll_list(
      "lines",
      lines.size,
      i => ui.text(if lines[i].is_empty() { " " } else { lines[i] }),
    )
    ui.label("↑ ↓ scroll · Enter writes it to a file to print · Esc closes", style: palette.muted)
    if ui.is_pressed(:enter) { app.ask_to_print() }
    if ui.is_pressed(:escape) { app.close_dialog() }
  })
}

fn rests(edit state: App, was_selected: Size) {
  hint = "↑ ↓ family · ← → years · Esc closes"
  box(edit state, "How long the soil rests from each family", hint, (edit app) => {
    count = Family.all.size
    selected = ui.list("families", count, was_selected, height: :fixed(count), i => {
      rest_row(Family.all[i], app.garden().rest(Family.all[i]))
    })

    app.dialog = :rests(selected)
    if ui.is_pressed(:left) { app.change_rest(Family.all[selected], -1) }
    if ui.is_pressed(:right) { app.change_rest(Family.all[selected], 1) }
  })
}

fn rest_row(family: Family, years: Int) {
  ui.row(gap: 1, () => {
    ui.label(" {family.title}", style: palette.of_family(family), width: :fixed(20))
    ui.label(if years == 0 { "no warnings" } else { years.with_noun("year", "years") })
  })
}

fn crop_list(edit state: App) {
  hint = "Type a name · ↑ ↓ choose · Enter accepts · Esc cancels"
  box(edit state, "What to plant", hint, (edit app) => {
    garden = app.history.garden
    if edit app.dialog is :crop_list(choosing) {
      is_done = ui.text_input("search", edit choosing.search, placeholder: "any crop")
      if ui.has_changed("search", choosing.search) { choosing.selected = 0 }
      ui.separator()
      found = crops.matching(choosing.search, garden.plantings.patches)
      choosing.selected = ui.list(
        "crops",
        found.size,
        choosing.selected,
        takes_focus: false,
        height: :fixed(10),
        i => crop_row(found[i]),
      )
      if is_done { app.choose_crop(choosing, found[choosing.selected]) }
    }
  })
}

fn crop_row(crop: Crop) {
  ui.row(gap: 1, () => {
    ui.label(crop.name, width: :fill)
    ui.label(crop.family.title, width: :fixed(17))
    ui.label(crop.spacing.label(), width: :fixed(13))
  })
}

const patch_fields = ["crop", "family", "across", "down", "first", "last"]

fn patch_form(edit state: App) {
  hint = "↑ ↓ field · Ctrl-U erases · Enter accepts · Esc cancels"
  box(edit state, "Patch", hint, (edit app) => {
    if edit app.dialog is :patch_form(filled) {
      var is_done = field("crop", "Crop", edit filled.crop)
      family_field(edit filled.family)
      if field("across", "Spacing across, cm", edit filled.across) { is_done = true }
      if field("down", "Spacing down, cm", edit filled.down, "the same") { is_done = true }
      if field("first", "First day", edit filled.first) { is_done = true }
      if field("last", "Last day, or 12w, 80d", edit filled.last) { is_done = true }
      ui.separator()
      form_summary(filled)
      if ui.is_pressed(:down) { move_focus(1) }
      if ui.is_pressed(:up) { move_focus(-1) }
      if is_done or ui.is_pressed(:enter) { app.accept_form(filled) }
    }
  })
}

// Returns true at Enter.
fn field(name: Str, title: Str, edit value: Text, placeholder: Str = "") -> Bool {
  var is_done = false
  ui.row(() => {
    field_title(name, title)
    is_done = ui.text_input(name, edit value, placeholder: placeholder)
  })

  is_done
}

fn field_title(name: Str, title: Str) {
  style = if ui.has_focus(name) { ui.theme().focus } else { Style {} }
  ui.label(title, style: style, width: :fixed(23))
}

fn family_field(edit family: Family) {
  ui.row(() => {
    field_title("family", "Family")
    ui.control("family", has_focus => {
      ui.label("← {family.title} →", style: Style { reverse: has_focus })
      if ui.is_pressed(:right) { family = Family.all[(Int(family) + 1) % Family.all.size] }
      if ui.is_pressed(:left) {
        family = Family.all[(Int(family) - 1).floor_mod(Family.all.size)]
      }
    })
  })
}

fn move_focus(by: Int) {
  at = patch_fields.find_where(name => ui.has_focus(name)) else return
  ui.focus(patch_fields[(at + by).floor_mod(patch_fields.size)])
}

fn form_summary(filled: Form) {
  patch = filled.patch() catch mistake {
    return ui.label(mistake.message, style: Style { color: :yellow })
  }

  ui.label("{patch.stay.label()}, {patch.stay.days().with_noun("day", "days")}")
}
