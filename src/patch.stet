// A patch is one crop on one rectangle of ground, for a run of days.
import time { Date }
import unicode
import ./dates { Days, Stay }
import ./families { Family }
import ./ground { Area, Length }

// The distance from one plant to the next, each way on the map. A plant needs a plot of this size
// to itself and stands in the middle of it, so it's half a spacing from the patch's edge.
pub data Spacing { across: Length, down: Length }

pub fn Spacing.label(self) -> Text {
  if @across == @down { "{@across} cm" } else { "{@across} × {@down} cm" }
}

pub fn Spacing.turned(self) -> Spacing { Spacing { across: @down, down: @across } }

pub data Patch {
  crop: Text,
  family: Family,
  spacing: Spacing,
  stay: Stay,
  area: Area,
  // How long the stay was before it was first cleared early. This is only for offers and repeats.
  days_before_cut: Days? = none,
}

pub fn Patch.is_of(self, crop: Str) -> Bool { unicode.name_key(@crop) == unicode.name_key(crop) }
pub fn Patch.planned_days(self) -> Days { @days_before_cut else @stay.days() }

// Makes that day the patch's last.
pub fn Patch.cleared_on(self, day: Date) -> Patch {
  require @stay.includes(day)

  claim result.stay.first == @stay.first and result.stay.last == day and result.area == @area

  if day == @stay.last { return self }
  Patch { ..self, stay: Stay { first: @stay.first, last: day }, days_before_cut: @planned_days() }
}

// Makes the last day later. Returns none past the end of the calendar.
pub fn Patch.kept_longer(self, by: Days) -> Patch? {
  stay = Stay { first: @stay.first, last: try @stay.last.plus_days(by) }
  is_still_short = stay.days() < @planned_days()
  Patch { ..self, stay, days_before_cut: if is_still_short { @days_before_cut } else { none } }
}

pub fn Patch.columns(self) -> Size {
  claim every n: Size {
    (n <= result) == (@area.left + n * @spacing.across <= @area.right)
  }

  @area.width() / @spacing.across
}

pub fn Patch.rows(self) -> Size {
  claim every n: Size {
    (n <= result) == (@area.top + n * @spacing.down <= @area.bottom)
  }

  @area.height() / @spacing.down
}

pub fn Patch.count(self) -> Size {
  claim result == @columns() * @rows()

  // The plants never need more soil than the patch has.
  claim result * (@spacing.across * @spacing.down)
    <= (@area.right - @area.left) * (@area.bottom - @area.top)

  spec used_width = @columns() * @spacing.across
  spec used_height = @rows() * @spacing.down
  prove 0 <= used_width <= @area.width() and 0 <= used_height <= @area.height()
  prove used_width * used_height <= @area.width() * @area.height()
  @columns() * @rows()
}

pub fn Patch.count_label(self) -> Text { @count().with_noun("plant", "plants") }

// Gives the patch a quarter turn, rows and all. Returns none if that would take it out of range.
pub fn Patch.turned(self) -> Patch? {
  area = try Area.of(@area.left, @area.top, @area.left + @area.height(), @area.top + @area.width())
  Patch { ..self, area, spacing: @spacing.turned() }
}

pub fn Patch.clashes_with(self, other: Patch) -> Bool {
  // Two patches clash exactly when some spot is in both of them on some day.
  claim if not result {
    every x: Int {
      every y: Int {
        every day: Date { not (holds(self, x, y, day) and holds(other, x, y, day)) }
      }
    }
  }

  spec x = max(@area.left, other.area.left)
  spec y = max(@area.top, other.area.top)
  spec day = if @stay.first < other.stay.first { other.stay.first } else { @stay.first }
  claim if result { holds(self, x, y, day) and holds(other, x, y, day) }

  @stay.overlaps(other.stay) and @area.overlaps(other.area)
}

// Whether the patch has the square centimeter at (x, y) on that day.
pub spec fn holds(patch: Patch, x: Int, y: Int, day: Date) -> Bool {
  ground.has_spot(patch.area, x, y) and patch.stay.first <= day <= patch.stay.last
}
