// Starting or picking up a patch, carrying it, and putting it down.
part of app

// The patch at `original` stays in the garden until this one is put down in its place.
pub data Carried { patch: Patch, original: Size? }

// Returns the index of the garden's patch that's in her hand.
pub fn App.lifted(self) -> Size? {
  if @hand is :patch(carried) { carried.original } else { none }
}

// While a patch is carried, the calendar is on its first day.
fn App.carry(edit self, carried: Carried) {
  @hand = :patch(carried)
  @day = carried.patch.stay.first
  @point_at(carried.patch.area.left, carried.patch.area.top, @scale())
}

pub fn App.pick_up(edit self) {
  (index, patch) = @chosen_patch() else return
  @carry(Carried { patch, original: index })
}

pub fn App.pick_up_copy(edit self) {
  (_, patch) = @chosen_patch() else return
  @carry(Carried { patch, original: none })
}

// The choice of a crop for a patch that will start on `first`.
pub data Choosing {
  first: Date,
  area: Area,
  is_follow_on: Bool,
  search: Text = "",
  selected: Size = 0,
}

pub fn App.start_patch(edit self) {
  (left, top) = (@cursor.left, @cursor.top)
  area = Area.of(left, top, left + 60, top + 60) else @cursor
  @dialog = :crop_list(Choosing { first: @day, area, is_follow_on: false })
}

// Starts a patch on the same ground as this one, the day after it's cleared.
pub fn App.start_follow_on(edit self) {
  (_, patch) = @chosen_patch() else return
  first = patch.stay.last.plus_days(1) else {
    @notice = :problem(Refusal.end_of_calendar.message())
    return
  }

  @dialog = :crop_list(Choosing { first, area: patch.area, is_follow_on: true })
}

pub fn App.choose_crop(edit self, choosing: Choosing, crop: Crop) {
  @dialog = :patch_form(
    Form.for_crop(crop, choosing.first, choosing.area, may_grow: not choosing.is_follow_on)
  )
}

pub fn App.edit_patch(edit self) {
  match @hand {
    :empty => if @chosen_patch() is some((index, patch)) {
      @dialog = :patch_form(Form.of(patch, index))
    }
    :bed(_) => {}
    :patch(carried) => @dialog = :patch_form(Form.of(carried.patch, carried.original))
  }
}

// The patch goes to her hand and not to the garden, so that she sees any red ground first.
pub fn App.accept_form(edit self, filled: Form) {
  patch = filled.patch() catch mistake {
    @notice = :dialog_problem(mistake.message)
    return
  }

  @close_dialog()
  @carry(Carried { patch, original: filled.original })
}

pub fn App.turn_patch(edit self) {
  if edit @hand is :patch(carried) and carried.patch.turned() is some(turned) {
    carried.patch = turned
  }
}

pub fn App.find_good_ground(edit self) {
  claim identical(@history, old @history)
  claim if old @hand is :patch(was) {
    @hand is :patch(now) and now.original == was.original and is_either_way(now.patch, was.patch)
  }

  // If it has any good ground, it ends up on the best, and she isn't told that there's none.
  claim every other: Patch {
    if old @hand is :patch(was)
        and is_either_way(other, was.patch)
        and is_on_good_ground(@garden(), other, was.original) {
      @hand is :patch(now)
        and is_on_good_ground(@garden(), now.patch, was.original)
        and (now == was or (other != was.patch and is_preferred(now.patch, other, was.patch)))
        and @notice == old @notice
    }
  }

  claim if @hand is :patch(now) and not is_on_good_ground(@garden(), now.patch, now.original) {
    @hand == old @hand and @notice is :problem(_)
  }

  :patch(carried) = @hand else return
  survey = Survey(@garden(), carried.patch.stay.first.year, carried.original)
  patch = survey.place(carried.patch, @garden().rest(carried.patch.family)) else {
    @notice = :problem("There's no good ground for this patch, either way round.")
    return
  }

  @carry(Carried { ..carried, patch })
}

fn App.put_down_patch(edit self, carried: Carried) {
  // The garden gets the very patch that she's carrying, or else she's still holding it.
  spec had = (old self).garden().plantings.patches
  spec is_allowed = garden.may_plant((old self).garden(), carried.patch, carried.original)
  claim if not is_allowed { identical(@history, old @history) and @hand == old @hand }
  claim if is_allowed {
    @hand is :empty
      and garden.is_put_down(had, @garden().plantings.patches, carried.patch, carried.original)
  }

  former = @history.garden
  if not @plant(carried.patch, carried.original) { return }
  @hand = :empty
  others = @garden().plantings.count_new_families(former.plantings, carried.original)
  @notice = :done(put_down_message(carried.patch, others))
}

// The other patches come first, so that a long name can't push them off the screen.
fn put_down_message(patch: Patch, others_changed: Size) -> Text {
  planted = "{patch.crop}: {patch.count_label()}."
  if others_changed == 0 { return planted }
  others = others_changed.with_noun("other patch", "other patches")
  "{others} changed to the {patch.family.title}. {planted}"
}
