// Draws the garden from above. A square of ground is two columns wide, so that it looks square.
import extra/tui { Frame, Style }
import ./app { App }
import ./camera { Squares }

const grass = Style { color: :numbered(240), background: :numbered(233) }

pub fn draw(edit frame: Frame, app: App) {
  draw_meter_marks(edit frame, app)
  fill(edit frame, app.camera.squares(app.cursor, app.scale()), "[]", Style { reverse: true })
}

fn draw_meter_marks(edit frame: Frame, app: App) {
  scale = app.scale()
  interval = if scale < 50 { 100 } else { 500 }
  first_column = app.camera.left.floor_div(scale)
  first_row = app.camera.top.floor_div(scale)
  for row in 0..frame.rows {
    for column in 0..frame.columns.ceil_div(2) {
      is_marked = (first_column + column) * scale % interval == 0
        and (first_row + row) * scale % interval == 0
      frame.put(column * 2, row, if is_marked { "+ " } else { "  " }, grass)
    }
  }
}

fn fill(edit frame: Frame, squares: Squares, glyphs: Str, style: Style) {
  for row in max(squares.top, 0)..min(squares.bottom, frame.rows) {
    for column in max(squares.left, 0)..min(squares.right, frame.columns.ceil_div(2)) {
      frame.put(column * 2, row, glyphs, style)
    }
  }
}
