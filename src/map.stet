// Draws the garden from above. A square of ground is two columns wide, so that it looks square.
import extra/tui { Frame, Style }
import ./app { App, Carried, Sketch }
import ./camera { Squares }
import ./ground { Area }
import ./palette
import ./patch { Patch }

pub fn draw(edit frame: Frame, app: App) {
  draw_meter_marks(edit frame, app)
  draw_beds(edit frame, app)
  match app.hand {
    :empty => {
      if app.shows_soil { draw_soil_memory(edit frame, app) } else { draw_patches(edit frame, app) }
      fill(edit frame, squares_of(app, app.cursor), "[]", palette.cursor)
    }
    :bed(sketch) => {
      draw_patches(edit frame, app)
      draw_sketch(edit frame, app, sketch)
    }
    :patch(carried) => draw_carrying(edit frame, app, carried)
  }
}

fn draw_patches(edit frame: Frame, app: App) {
  for patch in app.garden().plantings.patches {
    if patch.stay.includes(app.day) {
      style = palette.of_family(patch.family)
      draw_plants(edit frame, app, patch, squares_of(app, patch.area), none, style)
      draw_name(edit frame, app, patch, style)
    }
  }
}

// What's left showing of each patch is labeled with its family, and below that its year.
fn draw_soil_memory(edit frame: Frame, app: App) {
  patches = app.garden().plantings.patches
  cursor = squares_of(app, app.cursor)
  var lines_labeled = List.filled(patches.size, 0)
  for row, owners in latest_in_each_square(app, frame.columns.ceil_div(2), frame.rows) {
    var column = 0
    for run in owners.chunks_by(owner => owner) {
      if run[0] is some(index) {
        patch = patches[index]
        style = palette.of_family(patch.family)
        frame.put(column, row, "~ ".repeat(run.size), style)
        labels = ["{patch.family.title} ", "{patch.stay.last.year} "]
        if run.size >= 2 and labels.get(lines_labeled[index]) is some(label) {
          // As a name does, a label makes way for the cursor.
          indent = if (cursor.left * 2, cursor.top) == (column, row) { 2 } else { 0 }
          frame.put(column + indent, row, label.first_bytes(run.size * 2 - indent), style)
          lines_labeled[index] += 1
        }
      }

      column += run.size * 2
    }
  }
}

// Returns rows of squares, each with the index of the last patch to be planted there so far.
fn latest_in_each_square(app: App, columns: Size, rows: Size) -> List<List<Size?>> {
  patches = app.garden().plantings.patches
  var latest = List.filled(rows, List<Size?>.filled(columns, none))
  for index, patch in patches {
    if patch.stay.first > app.day { continue }
    squares = squares_of(app, patch.area)
    for row in max(squares.top, 0)..min(squares.bottom, rows) {
      for column in max(squares.left, 0)..min(squares.right, columns) {
        edit owner = latest[row][column]
        if owner is some(other) and patches[other].stay.first > patch.stay.first { continue }
        owner = index
      }
    }
  }

  latest
}

fn draw_carrying(edit frame: Frame, app: App, carried: Carried) {
  patch = carried.patch
  relatives = app.garden().relatives_of(patch, carried.original)

  // Red comes last, so that it's never hidden.
  amber = relatives.upcoming.map(other => squares_of(app, other.area))
  red = relatives.recent.map(other => squares_of(app, other.area))
  warnings = amber.map(squares => (squares, Char('?'), palette.too_soon))
    + red.map(squares => (squares, Char('!'), palette.too_recent))
  for (warned, mark, style) in warnings { fill(edit frame, warned, "{mark} ", style) }

  // This shows what holds the ground on any of the patch's days, and not just on the first.
  for index, other in app.garden().plantings.patches {
    if carried.original == some(index) or not other.stay.overlaps(patch.stay) { continue }
    squares = squares_of(app, other.area)
    fill(edit frame, squares, "//", palette.taken)
    draw_name(edit frame, app, other, palette.taken)
    for (warned, mark, style) in warnings {
      fill(edit frame, squares.shared_with(warned), "/{mark}", style)
    }
  }

  is_blocked = app.garden().refusal(patch, carried.original) is not none
  held = if is_blocked { palette.blocked } else { palette.held }
  covered = squares_of(app, patch.area)
  draw_plants(edit frame, app, patch, covered, none, held)
  if warnings.all(warning => warning.0.shared_with(covered).is_empty()) {
    draw_name(edit frame, app, patch, held)
  }

  // This goes by squares, since the patch covers all of a square that it has only part of.
  for (warned, mark, style) in warnings {
    part = covered.shared_with(warned)
    if not part.is_empty() {
      draw_plants(edit frame, app, patch, part, mark, palette.under_hand(style))
    }
  }
}

// Only the outline is drawn, so that the patches in the bed show through.
fn draw_sketch(edit frame: Frame, app: App, sketch: Sketch) {
  other = app.garden().beds.bed_in_the_way(app.day.year, sketch.original, sketch.bed)
  (glyphs, style) = if other is none { ("##", palette.held) } else { ("xx", palette.blocked) }
  all = squares_of(app, sketch.bed.area)
  fill(edit frame, Squares { ..all, bottom: all.top + 1 }, glyphs, style)
  fill(edit frame, Squares { ..all, top: all.bottom - 1 }, glyphs, style)
  fill(edit frame, Squares { ..all, right: all.left + 1 }, glyphs, style)
  fill(edit frame, Squares { ..all, left: all.right - 1 }, glyphs, style)
}

fn squares_of(app: App, area: Area) -> Squares { app.camera.squares(area, app.scale()) }

fn draw_meter_marks(edit frame: Frame, app: App) {
  scale = app.scale()
  interval = if scale < 50 { 100 } else { 500 }
  first_column = app.camera.left.floor_div(scale)
  first_row = app.camera.top.floor_div(scale)
  for row in 0..frame.rows {
    for column in 0..frame.columns.ceil_div(2) {
      is_marked = (first_column + column) * scale % interval == 0
        and (first_row + row) * scale % interval == 0
      frame.put(column * 2, row, if is_marked { "+ " } else { "  " }, palette.grass)
    }
  }
}

// A name goes on the path above its bed, and gives way to any bed that's there.
fn draw_beds(edit frame: Frame, app: App) {
  for bed in app.beds() {
    squares = squares_of(app, bed.area)
    name = tui.truncate(bed.name, (squares.right - squares.left) * 2)
    frame.put(squares.left * 2, squares.top - 1, name, Style {
      ..palette.grass,
      color: palette.soil.color,
    })
  }

  for bed in app.beds() {
    fill(edit frame, squares_of(app, bed.area), ". ", palette.soil)
  }
}

// Draws these squares of a patch, with a dot wherever a plant stands. The left and bottom edges are
// marked, to tell it from a relative next to it. A warning's mark shows in every square.
fn draw_plants(
  edit frame: Frame,
  app: App,
  patch: Patch,
  squares: Squares,
  warning: Char?,
  style: Style,
) {
  scale = app.scale()
  whole = squares_of(app, patch.area)

  // Distances from the patch's corner are in half centimeters, since a column is half a square.
  left = (app.camera.left.floor_div(scale) * scale - patch.area.left) * 2
  top = (app.camera.top.floor_div(scale) * scale - patch.area.top) * 2
  for row in max(squares.top, 0)..min(squares.bottom, frame.rows) {
    is_plant_row = has_plant(top + row * scale * 2, scale * 2, patch.spacing.down, patch.rows())
    row_style = Style { ..style, underline: row == whole.bottom - 1 }
    for square in max(squares.left, 0)..min(squares.right, frame.columns.ceil_div(2)) {
      var glyphs = ""
      for column in square * 2..square * 2 + 2 {
        is_plant = is_plant_row
          and has_plant(left + column * scale, scale, patch.spacing.across, patch.columns())
        is_edge = column == whole.left * 2
        glyphs.push_char(if is_plant { '•' } else if is_edge { '▏' } else { warning else ' ' })
      }

      if warning is some(mark) and not glyphs.contains("{mark}") { glyphs = "•{mark}" }
      frame.put(square * 2, row, glyphs, row_style)
    }
  }
}

// Whether one of a line of plants stands in this stretch of it, which is in half centimeters.
fn has_plant(start: Int, length: Int, spacing: ground.Length, count: Size) -> Bool {
  next = max((start - spacing).ceil_div(spacing * 2), 0)
  next < count and (next * 2 + 1) * spacing < start + length
}

fn draw_name(edit frame: Frame, app: App, patch: Patch, style: Style) {
  squares = squares_of(app, patch.area)
  cursor = squares_of(app, app.cursor)

  // The cursor rests on this corner once a patch is put down, so the name makes way for it.
  is_covered = app.hand is :empty and (cursor.left, cursor.top) == (squares.left, squares.top)
  start = squares.left + if is_covered { 1 } else { 0 }
  name = tui.truncate(patch.crop, (squares.right - start) * 2)
  frame.put(start * 2, squares.top, name, Style { ..style, bold: true })
}

fn fill(edit frame: Frame, squares: Squares, glyphs: Str, style: Style) {
  for row in max(squares.top, 0)..min(squares.bottom, frame.rows) {
    for column in max(squares.left, 0)..min(squares.right, frame.columns.ceil_div(2)) {
      frame.put(column * 2, row, glyphs, style)
    }
  }
}
