// The words beside the map, about whatever is under the cursor.
import extra/term_ui as ui
import extra/tui { Style }
import ./app { App }
import ./beds { Bed }
import ./ground { Area, meters }
import ./palette
import ./patch { Patch }

const heading = Style { bold: true }
const muted = Style { dim: true }

pub fn show(app: App) {
  ui.column(width: :fixed(31), gap: 1, padding: (1, 0), () => {
    match app.hand {
      :empty => under_cursor(app)
      :bed(sketch) => describe_bed(sketch.bed)
      :patch(carried) => describe(carried.patch)
    }
  })
}

fn under_cursor(app: App) {
  if app.bed_here() is some(bed) {
    describe_bed(bed)
  } else {
    ui.label("No bed here", style: muted)
  }

  if app.patch_here() is some(index) { describe(app.garden().plantings.patches[index]) }
}

fn describe_bed(bed: Bed) {
  ui.row(gap: 1, () => {
    ui.label(bed.name, style: heading, width: :fill)
    ui.label(size_of(bed.area), style: muted)
  })
}

fn describe(patch: Patch) {
  ui.column(() => {
    ui.label(" {patch.crop}", style: Style { ..palette.of_family(patch.family), bold: true })
    ui.label("{patch.family.title}, {size_of(patch.area)}")
    plants = patch.count().with_noun("plant", "plants")
    ui.label("{plants} ({patch.columns()} × {patch.rows()})", style: heading)
    ui.label("{patch.spacing.label()} apart")
    ui.label(patch.stay.label())
  })
}

fn size_of(area: Area) -> Text { "{meters(area.width())} × {meters(area.height())} m" }
