// The state of the interface, and what the gardener can do to it. There are no ports here.
import time { Date }
import ./beds { Bed }
import ./camera { Camera }
import ./dates { Step }
import ./garden { Garden }
import ./ground { Area, Direction, Length }

// The sizes that a square of the map can stand for, in centimeters.
const scales: [Length; 5] = [5, 10, 20, 50, 100]

pub data App {
  garden: Garden,
  today: Date,
  // The day that the calendar is turned to.
  day: Date,
  // One square of the map, so its width is the map's scale.
  cursor: Area = Area { left: 0, top: 0, right: 20, bottom: 20 },
  camera: Camera = Camera {},
}

pub fn App.new(garden: Garden, today: Date) -> App { App { garden, today, day: today } }

pub fn App.beds(self) -> List<Bed> { @garden.beds.in_year(@day.year) }

// A large square can have parts of several. These return the one that the map draws on top.
pub fn App.bed_here(self) -> Bed? { @beds().last_where(bed => bed.area.overlaps(@cursor)) }

pub fn App.patch_here(self) -> Size? {
  @garden.plantings.patches.find_last_where(patch => {
    patch.stay.includes(@day) and patch.area.overlaps(@cursor)
  })
}

pub fn App.turn_calendar(edit self, step: Step) {
  if dates.after(@day, step) is some(day) { @day = day }
}

pub fn App.go_to(edit self, day: Date) { @turn_calendar(:days(time.days_between(@day, day))) }

// Turns to the nearest day, later or earlier, on which a patch appears or is gone.
pub fn App.go_to_change(edit self, is_later: Bool) {
  patches = @garden.plantings.patches
  changes = patches.map(patch => patch.stay.first)
    + patches.filter_map(patch => patch.stay.last.plus_days(1))
  nearest = if is_later {
    changes.filter(day => day > @day).min()
  } else {
    changes.filter(day => day < @day).max()
  }

  if nearest is some(day) { @go_to(day) }
}

pub fn App.scale(self) -> Length { @cursor.width() }

pub fn App.move_cursor(edit self, direction: Direction) {
  if @cursor.moved(direction, @scale()) is some(square) { @cursor = square }
}

pub fn App.zoom_in(edit self) {
  if scales.last_where(scale => scale < @scale()) is some(scale) { @set_scale(scale) }
}

pub fn App.zoom_out(edit self) {
  if scales.first_where(scale => scale > @scale()) is some(scale) { @set_scale(scale) }
}

fn App.set_scale(edit self, scale: Length) {
  @cursor = ground.square_at(@cursor.left, @cursor.top, scale)
    else panic("every scale divides the range of positions")
}
