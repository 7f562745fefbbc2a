// The state of the interface, and what the gardener can do to it. There are no ports here.
part bed_drawing, carrying, notices, planning, tending

import time { Date }
import unicode
import ./beds { Bed }
import ./calendar
import ./camera { Camera }
import ./crops { Crop }
import ./dates { Step }
import ./families { Family, RestYears }
import ./follow_ons
import ./form { Form }
import ./garden { Garden }
import ./ground { Area, Direction, Length, Position }
import ./history { History }
import ./late
import ./patch { Patch }
import ./plan { Plan }
import ./refusal { Refusal }
import ./survey { Survey, is_either_way, is_on_good_ground, is_preferred }

// The sizes that a square of the map can stand for, in centimeters.
const scales: [Length; 5] = [5, 10, 20, 50, 100]

// What the gardener is holding. It isn't part of the garden until she puts it down.
pub type Hand = empty | bed(Sketch) | patch(Carried)

pub type Dialog =
  | closed
  | help
  | bed_name(Naming)
  | go_to(Text)
  | crop_list(Choosing)
  | patch_form(Form)
  | rests(selected: Size)
  | calendar(lines: Frozen<List<Text>>)
  | plan(Reviewing)

pub data Naming { bed: Bed, typed: Text }

pub data App {
  history: History,
  today: Date,
  // The day that the calendar is turned to.
  day: Date,
  // One square of the map, so its width is the map's scale.
  cursor: Area = Area { left: 0, top: 0, right: 20, bottom: 20 },
  camera: Camera = Camera {},
  // Whether the map shows the family that each spot grew last, in place of the day's patches.
  shows_soil: Bool = false,
  hand: Hand = :empty,
  dialog: Dialog = :closed,
  notice: Notice = :quiet,
  // Whether the last key was a q that would have lost what's in her hand.
  awaits_second_q: Bool = false,
  // Why the latest changes aren't on the disk.
  save_problem: Text? = none,
  // The file that's saved to in place of a garden.json that something else has changed.
  conflict_file: Text? = none,
  // The year whose calendar the window has yet to write.
  year_to_print: time.Year? = none,
}

pub fn App.new(garden: Garden, today: Date) -> App {
  App { history: History(garden), today, day: today }
}

pub fn App.garden(self) -> read Garden { @history.garden.value }

pub fn App.undo(edit self) {
  @notice = if @history.undo() {
    :done("Undone. U redoes it.")
  } else {
    :problem("Nothing to undo.")
  }
}

pub fn App.redo(edit self) {
  @notice = if @history.redo() { :done("Redone.") } else { :problem("Nothing to redo.") }
}

pub fn App.change_rest(edit self, family: Family, by: Int) {
  years = RestYears.of(@garden().rest(family) + by) else return
  @history.change((edit draft) => draft.rests[family] = years)
}

pub fn App.open_calendar(edit self) {
  @dialog = :calendar(Frozen.of(calendar.lines(@garden(), @day.year)))
}

pub fn App.ask_to_print(edit self) {
  @close_dialog()
  @year_to_print = @day.year
}

pub fn App.beds(self) -> List<Bed> { @garden().beds.in_year(@day.year) }

// A large square can have parts of several. These return the one that the map draws on top.
pub fn App.bed_here(self) -> Bed? { @beds().last_where(bed => bed.area.overlaps(@cursor)) }

pub fn App.patch_here(self) -> Size? {
  @garden().plantings.patches
    .find_last_where(patch => { patch.stay.includes(@day) and patch.area.overlaps(@cursor) })
}

fn App.chosen_patch(edit self) -> (Size, Patch)? {
  index = @patch_here() else {
    @notice = :problem("Nothing grows here on this day.")
    return none
  }

  (index, @garden().plantings.patches[index])
}

fn App.plant(edit self, patch: Patch, replacing: Size?) -> Bool {
  @history.change((edit draft) => draft.plant(patch, replacing)) catch refusal {
    @notice = :problem(refusal.message())
    return false
  }

  true
}

// A patch that's being carried goes along, to be planted on the new day.
pub fn App.turn_calendar(edit self, step: Step) {
  match edit @hand {
    :empty => @day = dates.after(@day, step) else return
    :bed(_) => @notice = :problem("Put the bed down first, since it belongs to this year's layout.")
    :patch(carried) => {
      carried.patch.stay = carried.patch.stay.shifted(step) else return
      @day = carried.patch.stay.first
    }
  }
}

pub fn App.go_to(edit self, day: Date) { @turn_calendar(:days(time.days_between(@day, day))) }

pub fn App.go_to_typed(edit self, typed: Str) {
  text = typed.trim()
  step: Step = if text.to_int() is some(number) and time.Year.of(number) is some(year) {
    :months((year - @day.year) * 12)
  } else if Date.parse(text) is some(day) {
    :days(time.days_between(@day, day))
  } else {
    @notice = :dialog_problem("That isn't a date or a year.")
    return
  }

  @close_dialog()
  @turn_calendar(step)
}

// Turns to the nearest day, later or earlier, on which a patch appears or is gone.
pub fn App.go_to_change(edit self, is_later: Bool) {
  patches = @garden().plantings.patches
  changes = patches.map(patch => patch.stay.first)
    + patches.filter_map(patch => patch.stay.last.plus_days(1))
  nearest = if is_later {
    changes.filter(day => day > @day).min()
  } else {
    changes.filter(day => day < @day).max()
  }

  if nearest is some(day) { @go_to(day) }
}

pub fn App.scale(self) -> Length { @cursor.width() }

pub fn App.held_area(self) -> Area? {
  match @hand {
    :empty => none
    :bed(sketch) => sketch.bed.area
    :patch(carried) => carried.patch.area
  }
}

fn App.set_held_area(edit self, area: Area) {
  match edit @hand {
    :empty => {}
    :bed(sketch) => sketch.bed.area = area
    :patch(carried) => carried.patch.area = area
  }
}

// Moves what's held, or else the cursor.
pub fn App.move(edit self, direction: Direction) {
  held = @held_area()
  moved = (held else @cursor).moved(direction, @scale()) else return
  @set_held_area(moved)
  @point_at(moved.left, moved.top, @scale())
}

// The cursor goes to the corner that moves, so that the map scrolls to it.
pub fn App.stretch(edit self, direction: Direction) {
  held = @held_area() else return
  stretched = held.stretched(direction, @scale()) else return
  @set_held_area(stretched)
  @point_at(stretched.right - 1, stretched.bottom - 1, @scale())
}

pub fn App.put_down(edit self) {
  held = @held_area() else return
  @point_at(held.left, held.top, @scale())
  match @hand {
    :empty => {}
    :bed(sketch) => @put_down_bed(sketch)
    :patch(carried) => @put_down_patch(carried)
  }
}

pub fn App.zoom_in(edit self) {
  if scales.last_where(scale => scale < @scale()) is some(scale) {
    @point_at(@cursor.left, @cursor.top, scale)
  }
}

pub fn App.zoom_out(edit self) {
  if scales.first_where(scale => scale > @scale()) is some(scale) {
    @point_at(@cursor.left, @cursor.top, scale)
  }
}

fn App.point_at(edit self, x: Position, y: Position, scale: Length) {
  @cursor = ground.square_at(x, y, scale) else panic("every scale divides the range of positions")
}
