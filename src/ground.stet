// Places on the ground, in centimeters from where the gardener first stood. Beds and patches are
// both measured from there, and never from each other, so a place always means the same soil.

// Ten kilometers each way, which keeps every size and count far from overflowing.
pub type Position = Int where -1_000_000 <= it <= 1_000_000
pub type Length = Int where 1 <= it <= 2_000_000

// A rectangle. It has its left and top edges but not the others, so neighbors share no soil.
pub data Area { left: Position, top: Position, right: Position, bottom: Position }
  where left < right and top < bottom

// Returns none if the area would be empty or out of range.
pub fn Area.of(left: Int, top: Int, right: Int, bottom: Int) -> Area? {
  if left >= right or top >= bottom { return none }
  Area {
    left: try Position.of(left),
    top: try Position.of(top),
    right: try Position.of(right),
    bottom: try Position.of(bottom),
  }
}

pub fn Area.width(self) -> Length { @right - @left }
pub fn Area.height(self) -> Length { @bottom - @top }
pub fn Area.size(self) -> Size { @width() * @height() }
pub fn Area.size_label(self) -> Text { "{meters(@width())} × {meters(@height())} m" }

pub fn Area.overlaps(self, other: Area) -> Bool {
  // Other claims rest on this: two areas overlap exactly when some spot is in both.
  claim every x: Int {
    every y: Int {
      if has_spot(self, x, y) and has_spot(other, x, y) { result }
    }
  }

  spec left = max(@left, other.left)
  spec top = max(@top, other.top)
  claim if result { has_spot(self, left, top) and has_spot(other, left, top) }

  @left < other.right and other.left < @right and @top < other.bottom and other.top < @bottom
}

pub fn Area.contains(self, inner: Area) -> Bool {
  // A rectangle that has two opposite corners of another has all of it.
  claim result
    == (has_spot(self, inner.left, inner.top) and has_spot(self, inner.right - 1, inner.bottom - 1))

  @left <= inner.left and inner.right <= @right and @top <= inner.top and inner.bottom <= @bottom
}

// Whether the square centimeter at (x, y) is in the area.
pub spec fn has_spot(area: Area, x: Int, y: Int) -> Bool {
  area.left <= x < area.right and area.top <= y < area.bottom
}

pub table Direction | x: Int | y: Int {
  left              | -1     | 0
  right             | 1      | 0
  up                | 0      | -1
  down              | 0      | 1
}

// Moves the area until its top left corner meets the next line of the grid.
pub fn Area.moved(self, direction: Direction, grid: Length) -> Area? {
  left = next_line(@left, direction.x, grid)
  top = next_line(@top, direction.y, grid)
  Area.of(left, top, left + @width(), top + @height())
}

// Moves the right or bottom edge to the next line of the grid.
pub fn Area.stretched(self, direction: Direction, grid: Length) -> Area? {
  Area.of(@left, @top, next_line(@right, direction.x, grid), next_line(@bottom, direction.y, grid))
}

fn next_line(from: Position, sign: Int, grid: Length) -> Int {
  match sign {
    0 => from
    1 => (from.floor_div(grid) + 1) * grid
    else => (from.ceil_div(grid) - 1) * grid
  }
}

// Returns the square of the grid that this point is in.
pub fn square_at(x: Position, y: Position, grid: Length) -> Area? {
  left = x.floor_div(grid) * grid
  top = y.floor_div(grid) * grid
  Area.of(left, top, left + grid, top + grid)
}

// Writes centimeters as meters, such as 1.25 or 3.
pub fn meters(centimeters: Int) -> Text {
  sign = if centimeters < 0 { "-" } else { "" }
  digits = "{centimeters.abs() / 100}.{(centimeters.abs() % 100).zero_pad(2)}"
  "{sign}{digits.trim_suffix("0").trim_suffix(".0")}"
}
