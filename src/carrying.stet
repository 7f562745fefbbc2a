// Picking patches up, putting them down and clearing them.
part of app

// The patch at `original` stays in the garden until this one is put down in its place.
pub data Carried { patch: Patch, original: Size? }

// While a patch is carried, the calendar is on its first day.
fn App.carry(edit self, carried: Carried) {
  @hand = :patch(carried)
  @day = carried.patch.stay.first
  @point_at(carried.patch.area.left, carried.patch.area.top, @scale())
}

pub fn App.pick_up(edit self) {
  (index, patch) = @chosen_patch() else return
  @carry(Carried { patch, original: index })
}

pub fn App.pick_up_copy(edit self) {
  (_, patch) = @chosen_patch() else return
  @carry(Carried { patch, original: none })
}

pub fn App.start_patch(edit self) {
  (left, top) = (@cursor.left, @cursor.top)
  area = Area.of(left, top, left + 60, top + 60) else @cursor
  @dialog = :patch_form(Form {
    crop: "",
    family: :other,
    across: "30",
    down: "",
    first: "{@day}",
    last: "12w",
    area,
    may_grow: true,
  })
}

pub fn App.edit_patch(edit self) {
  match @hand {
    :empty => if @chosen_patch() is some((index, patch)) {
      @dialog = :patch_form(Form.of(patch, index))
    }
    :bed(_) => {}
    :patch(carried) => @dialog = :patch_form(Form.of(carried.patch, carried.original))
  }
}

// The patch goes to her hand and not to the garden, so that she sees any red ground first.
pub fn App.accept_form(edit self, filled: Form) {
  patch = filled.patch() catch mistake {
    @notice = :problem(mistake.message)
    return
  }

  (@dialog, @notice) = (:closed, :quiet)
  @carry(Carried { patch, original: filled.original })
}

pub fn App.turn_patch(edit self) {
  if edit @hand is :patch(carried) and carried.patch.turned() is some(turned) {
    carried.patch = turned
  }
}

// Makes the calendar's day the patch's last.
pub fn App.clear_patch(edit self) {
  (index, patch) = @chosen_patch() else return
  cleared = Patch { ..patch, stay: Stay { first: patch.stay.first, last: @day } }
  if @plant(cleared, index) {
    @notice = :done("{patch.crop}: the last day is now {dates.label(@day)}.")
  }
}

pub fn App.delete_patch(edit self) {
  (index, patch) = @chosen_patch() else return
  @history.change((edit draft) => draft.plantings.remove(index))
  @notice = :done("Deleted {patch.crop}, as if it had never grown. u brings it back.")
}

fn App.put_down_patch(edit self, carried: Carried) {
  if not @plant(carried.patch, carried.original) { return }
  @hand = :empty
  @notice = :done("{carried.patch.crop}: {carried.patch.count().with_noun("plant", "plants")}.")
}

fn App.chosen_patch(edit self) -> (Size, Patch)? {
  index = @patch_here() else {
    @notice = :problem("Nothing grows here on this day.")
    return none
  }

  (index, @garden().plantings.patches[index])
}

fn App.plant(edit self, patch: Patch, replacing: Size?) -> Bool {
  @history.change((edit draft) => draft.plant(patch, replacing)) catch refusal {
    @notice = :problem(refusal.message())
    return false
  }

  true
}
