// The words beside the map, about whatever is under the cursor.
import extra/term_ui as ui
import extra/tui { Style }
import ./app { App }
import ./beds { Bed }
import ./dates
import ./palette
import ./patch { Patch }
import ./rotation

const heading = Style { bold: true }

pub fn show(app: App) {
  ui.column(width: :fixed(31), gap: 1, padding: (1, 0), () => {
    match app.hand {
      :empty => under_cursor(app)
      :bed(sketch) => describe_bed(sketch.bed)
      :patch(carried) => describe(app, carried.patch, carried.original)
    }

    soil_memory(app)
  })
}

fn under_cursor(app: App) {
  if app.bed_here() is some(bed) {
    describe_bed(bed)
  } else {
    ui.label("No bed here", style: palette.muted)
  }

  if app.patch_here() is some(index) { describe(app, app.garden().plantings.patches[index], index) }
}

fn describe_bed(bed: Bed) {
  ui.row(gap: 1, () => {
    ui.label(bed.name, style: heading, width: :fill)
    ui.label(bed.area.size_label(), style: palette.muted)
  })
}

fn describe(app: App, patch: Patch, own_index: Size?) {
  ui.column(() => {
    ui.label(" {patch.crop}", style: Style { ..palette.of_family(patch.family), bold: true })
    ui.label("{patch.family.title}, {patch.area.size_label()}")
    ui.label("{patch.count_label()} ({patch.columns()} × {patch.rows()})", style: heading)
    ui.label("{patch.spacing.label()} apart")
    ui.label(patch.stay.label())
  })

  relatives = app.garden().relatives_of(patch, own_index)
  if relatives.recent_under(patch.area) is some(other) {
    rest = app.garden().rest(patch.family).with_noun("year", "years")
    ui.text(
      "! {other.crop} grew here until {dates.label(other.stay.last)}. The family rests {rest}.",
      style: palette.alarm,
    )
  }

  if relatives.upcoming_under(patch.area) is some(other) {
    ui.text("? {other.crop} follows too soon, on {dates.label(other.stay.first)}.", style: Style {
      color: :yellow,
    })
  }
}

fn soil_memory(app: App) {
  area = app.held_area() else app.cursor
  grown = rotation.grown_before(app.day, area, app.garden().plantings.patches, app.lifted())
  latest = grown.first() else return
  ui.with_size((_, rows) => {
    ui.label("Last grew: {latest.family.title}", style: heading)
    for patch in grown.first_items(max(rows - 1, 0)) {
      ui.row(gap: 1, () => {
        ui.label(" ", style: palette.of_family(patch.family))
        ui.label(
          "{dates.short_month(patch.stay.last.month)} {patch.stay.last.year}",
          style: palette.muted,
        )
        ui.label(patch.crop, width: :fill)
      })
    }
  })
}
