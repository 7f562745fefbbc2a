// Draws the year as a ruler of months, with what grows on one piece of ground below it.
import time { Date }
import extra/tui { Frame, Style }
import ./app { App }
import ./dates
import ./palette
import ./patch { Patch }

pub fn draw(edit frame: Frame, app: App) {
  year = app.day.year
  for month in 1..=12 {
    start = Date { year, month, day: 1 }
    style = if month == app.day.month { Style { bold: true } } else { palette.muted }
    frame.put(column_of(start, frame.columns), 0, dates.short_month(month), style)
  }

  frame.put(0, 1, "─".repeat(frame.columns), palette.grass)
  focus = app.held_area() else app.cursor
  for index, patch in app.garden().plantings.patches {
    if patch.area.overlaps(focus) and app.lifted() != some(index) {
      draw_stay(edit frame, patch, year, palette.of_family(patch.family))
    }
  }

  if app.hand is :patch(carried) { draw_stay(edit frame, carried.patch, year, palette.held) }
  frame.put(column_of(app.day, frame.columns), 1, "┃", palette.cursor)
}

fn draw_stay(edit frame: Frame, patch: Patch, year: time.Year, style: Style) {
  if not patch.stay.touches_year(year) { return }
  (first, last) = (patch.stay.first, patch.stay.last)
  start = if first.year < year { 0 } else { column_of(first, frame.columns) }
  end = if last.year > year { frame.columns } else { column_of(last, frame.columns) + 1 }
  frame.put(start, 1, "━".repeat(end - start), style)
  frame.put(start + 1, 1, tui.truncate(patch.crop, max(end - start - 1, 0)), style)
}

fn column_of(day: Date, columns: Size) -> Int { (day.day_of_year() - 1) * columns / 366 }
