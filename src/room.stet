// Finds room for a rectangle in a bed, among the parts of it that can't be used. The time that this
// takes depends on how many of those there are, and not on the size of the bed.
import ./ground { Area, Length, Position }
import ./skyline { Skyline, is_rising }

pub type Room {
  pub readonly bed: Area,
  // These are in order of their tops. They may overlap each other, and reach outside the bed.
  pub readonly obstacles: List<Area>,
  // A rectangle that can go no further left is against the bed's edge or an obstacle, so it's at
  // one of these. They're in order.
  lefts: List<Position>,
}
  claim every j in 0..@obstacles.size {
    every i in 0..j { @obstacles[i].top <= @obstacles[j].top }
  }
  claim is_rising(@lefts) and @lefts.has(@bed.left) and every left in @lefts { @bed.left <= left }
  claim every obstacle in @obstacles { obstacle.right <= @bed.left or @lefts.has(obstacle.right) }

pub fn Room.new(bed: Area, take obstacles: List<Area>) -> Room {
  claim result.bed == bed
  claim every area: Area { result.obstacles.has(area) == (old obstacles).has(area) }

  obstacles.sort_by_int(obstacle => obstacle.top)
  var lefts: List<Position> = obstacles.map(obstacle => max(obstacle.right, bed.left))
  lefts.push(bed.left)
  lefts.sort_by_int(left => left)
  lefts.dedup()
  Room { bed, obstacles, lefts }
}

pub fn Room.fits(self, area: Area) -> Bool {
  @bed.contains(area) and not @obstacles.any(obstacle => obstacle.overlaps(area))
}

// Returns the topmost area of this size that fits, and of those the leftmost.
pub fn Room.first_gap(self, width: Length, height: Length) -> Area? {
  claim if result is some(gap) {
    gap.width() == width and gap.height() == height and @fits(gap)
  }

  claim every other: Area {
    if other.width() == width and other.height() == height and @fits(other) {
      result is some(gap) and is_no_later(gap, other)
    }
  }

  if width > @bed.width() or height > @bed.height() { return none }
  lefts = @lefts[..@lefts.partition_point(left => left + width <= @bed.right)]
  var skyline = Skyline(lefts, @bed.top), top: Int = @bed.top
  for at, obstacle in @obstacles {
    // What's still open is clear of the obstacles so far, and nothing that fits has been ruled out.
    invariant every x: Position {
      every y: Int {
        if skyline.is_open(x, y) {
          lefts.has(x) and @bed.top <= top <= y and every passed in @obstacles[..at] {
            x + width <= passed.left or passed.right <= x or passed.bottom <= y
          }
        }
      }
    }

    invariant every other: Area {
      if other.width() == width
          and other.height() == height
          and @fits(other)
          and lefts.has(other.left) {
        skyline.is_open(other.left, other.top)
      }
    }

    // `top` may lag behind the skyline, since it's only brought up to date when that matters.
    if obstacle.top >= top + height {
      top = skyline.top()
      if obstacle.top >= top + height { break }
    }

    // No corner is left that's far enough above this obstacle, so one in its way has to go below
    // it.
    skyline.push_down(i32(obstacle.left - width + 1), i32(obstacle.right), i32(obstacle.bottom))
  }

  left: Int = skyline.left()
  top = skyline.top()
  prove every other: Area {
    if other.width() == width and other.height() == height and @fits(other) {
      top < other.top or (top == other.top and left <= other.left)
    }
  } by {
    spec moved = slid_left(self, other)
    prove lefts.has(moved.left)
    prove skyline.is_open(moved.left, other.top)
  }

  if top + height > @bed.bottom { return none }
  Area.of(left, top, left + width, top + height)
}

// Whether `one` is higher up than `other`, or else as high and no further right.
pub spec fn is_no_later(one: Area, other: Area) -> Bool {
  one.top < other.top or (one.top == other.top and one.left <= other.left)
}

// An area that fits can slide left to one of `lefts`, and it still fits.
spec fn slid_left(room: Room, area: Area) -> Area {
  require room.fits(area)

  claim room.fits(result) and room.lefts.has(result.left) and result.left <= area.left
  claim result.top == area.top and result.bottom == area.bottom and result.width() == area.width()

  left = room.lefts.last_where(each => each <= area.left) else room.bed.left
  Area { ..area, left, right: left + area.width() }
}
