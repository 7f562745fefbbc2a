// Which part of the ground the map shows.
import ./ground { Area, Length }

// A block of the map's squares. Like an Area, it ends just before `right` and `bottom`.
pub data Squares { left: Int, top: Int, right: Int, bottom: Int }

pub fn Squares.is_empty(self) -> Bool { @left >= @right or @top >= @bottom }

// The result may be empty.
pub fn Squares.shared_with(self, other: Squares) -> Squares {
  Squares {
    left: max(@left, other.left),
    top: max(@top, other.top),
    right: min(@right, other.right),
    bottom: min(@bottom, other.bottom),
  }
}

// `left` and `top` are the ground at the map's top left corner, in centimeters.
pub data Camera { left: Int = -20, top: Int = -20 }

// Returns every square that has any of the area in it, counted from the map's top left corner.
pub fn Camera.squares(self, area: Area, scale: Length) -> Squares {
  // At any scale, a square is one of them exactly when its own ground and the area meet.
  claim every at: Int {
    x = (@left.floor_div(scale) + at) * scale
    (result.left <= at < result.right) == (area.left < x + scale and x < area.right)
  }

  claim every at: Int {
    y = (@top.floor_div(scale) + at) * scale
    (result.top <= at < result.bottom) == (area.top < y + scale and y < area.bottom)
  }

  (column, row) = (@left.floor_div(scale), @top.floor_div(scale))
  Squares {
    left: area.left.floor_div(scale) - column,
    top: area.top.floor_div(scale) - row,
    right: area.right.ceil_div(scale) - column,
    bottom: area.bottom.ceil_div(scale) - row,
  }
}

// Scrolls as little as will show the area, with a square to spare around it.
pub fn Camera.follow(edit self, area: Area, scale: Length, columns: Size, rows: Size) {
  squares = @squares(area, scale)
  @left += scroll_needed(squares.left, squares.right, columns) * scale
  @top += scroll_needed(squares.top, squares.bottom, rows) * scale
}

fn scroll_needed(start: Int, end: Int, room: Size) -> Int {
  if end - start + 2 > room { return start }
  if start < 1 { start - 1 } else { max(end + 1 - room, 0) }
}
