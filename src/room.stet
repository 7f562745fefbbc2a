// Finds room for a rectangle in a bed, among the parts of it that can't be used. The time that this
// takes depends on how many of those there are, and not on the size of the bed.
import ./ground { Area, Length, Position }
import ./skyline { Skyline }

pub type Room {
  pub readonly bed: Area,
  // These are in order of their tops. They may overlap each other, and reach outside the bed.
  pub readonly obstacles: List<Area>,
  // A rectangle that can go no further left is against the bed's edge or an obstacle, so it's at
  // one of these. They're in order.
  lefts: List<Position>,
}

pub fn Room.new(bed: Area, take obstacles: List<Area>) -> Room {
  obstacles.sort_by_int(obstacle => obstacle.top)
  var lefts: List<Position> = obstacles.map(obstacle => max(obstacle.right, bed.left))
  lefts.push(bed.left)
  lefts.sort_by_int(left => left)
  lefts.dedup()
  Room { bed, obstacles, lefts }
}

pub fn Room.fits(self, area: Area) -> Bool {
  @bed.contains(area) and not @obstacles.any(obstacle => obstacle.overlaps(area))
}

// Returns the topmost area of this size that fits, and of those the leftmost.
pub fn Room.first_gap(self, width: Length, height: Length) -> Area? {
  if width > @bed.width() or height > @bed.height() { return none }
  lefts = @lefts[..@lefts.partition_point(left => left + width <= @bed.right)]
  var skyline = Skyline(lefts, @bed.top), top: Int = @bed.top
  for obstacle in @obstacles {
    // `top` may lag behind the skyline, since it's only brought up to date when that matters.
    if obstacle.top >= top + height {
      top = skyline.top()
      if obstacle.top >= top + height { break }
    }

    // No corner is left that's far enough above this obstacle, so one in its way has to go below
    // it.
    skyline.push_down(i32(obstacle.left - width + 1), i32(obstacle.right), i32(obstacle.bottom))
  }

  left: Int = skyline.left()
  top = skyline.top()
  if top + height > @bed.bottom { return none }
  Area.of(left, top, left + width, top + height)
}
