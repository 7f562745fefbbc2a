// The list that shows the draft of a year.
import extra/term_ui as ui
import extra/tui { Style }
import ./app { App }
import ./garden { Garden }
import ./palette
import ./plan { Plan, Row }

const hint = "↑ ↓ choose · Enter plants · x leaves out · y picks up · Esc cancels"

const columns = [
  ui.TableColumn { title: "Crop" },
  ui.TableColumn { title: "Dates", width: :fit },
  ui.TableColumn { title: "Count", width: :fit, align: :right },
  ui.TableColumn { title: "Bed" },
]

pub fn show(edit app: App) {
  :plan(reviewing) = copy app.dialog else return
  plan = reviewing.plan
  listed = plan.listed()
  ui.dialog("plan", "Plan for {plan.year}", width: :fixed(80), height: :fill, () => {
    ui.label(summary(plan), style: Style { bold: true })
    selected = ui.table_list("rows", columns, listed.size, reviewing.selected, (at, column) => {
      cell(app.garden(), plan.rows[listed[at]], column)
    })

    if edit app.dialog is :plan(open) { open.selected = selected }

    // The list covers the bottom line.
    if app.notice is :dialog_problem(text) { ui.label(text, style: palette.warning) }
    ui.label(hint, style: palette.muted)
    if ui.is_pressed(:enter) { app.accept_plan(plan) }
    if ui.is_pressed(:char('x')) { app.leave_out(reviewing) }
    if ui.is_pressed(:char('y')) { app.pick_up_planned(reviewing) }
    if ui.is_pressed(:escape) { app.close_dialog() }
  })
}

fn summary(plan: Plan) -> Text {
  "{plan.patches().size} with good ground, {plan.count_leftovers()} without"
}

fn cell(garden: Garden, row: Row, column: Size) {
  patch = row.patch()
  style = if row.planned is none { palette.warning } else { Style {} }
  match column {
    0 => ui.label(patch.crop, style: style)
    1 => ui.label(patch.stay.label(), style: style)
    2 => ui.label(patch.count_label(), style: style, align: :right)
    else => ui.label(bed_name(garden, row), style: style)
  }
}

fn bed_name(garden: Garden, row: Row) -> Text {
  planned = row.planned else return "! Leftover"
  garden.bed_of(planned)?.name else panic("good ground is inside a bed")
}
