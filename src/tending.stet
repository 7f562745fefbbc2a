// What she can do to a patch where it stands: clear it, give it another week or delete it.
part of app

// Makes the calendar's day the patch's last.
pub fn App.clear_patch(edit self) {
  // Clearing a patch early never changes what any crop is offered as.
  spec had = (old self).garden().plantings.patches
  claim @garden().plantings.patches.size == had.size
  claim every i in 0..had.size {
    crops.as_grown(@garden().plantings.patches[i]) == crops.as_grown(had[i])
  }

  (index, patch) = @chosen_patch() else return
  if @plant(patch.cleared_on(@day), index) {
    @notice = :done("{patch.crop}: the last day is now {dates.label(@day)}.")
  }
}

// The notice leaves the crop's name to the panel, since a long one would push the rest off the
// screen.
pub fn App.give_week(edit self) {
  spec had = (old self).garden().plantings.patches

  // Only the garden and the notice change, so the cursor and the calendar's day stay.
  claim identical(self, App { ..old self, history: @history, notice: @notice })
  claim if @notice is :done(_) {
    (old self).patch_here() is some(index)
      and late.has_had_week(
        (old self).garden(),
        @garden().plantings.patches,
        index,
        follow_ons.of(had, index),
      )
      and identical(@garden(), Garden { ..(old self).garden(), plantings: @garden().plantings })
  } else {
    identical(@history, old @history)
  }

  (index, _) = @chosen_patch() else return
  var count = 0
  @history.change((edit draft) => count = late.give_week(edit draft, index)) catch refusal {
    @notice = :problem(refusal.message())
    return
  }

  last = dates.label(@garden().plantings.patches[index].stay.last)
  moved = count.with_noun("follow-on crop", "follow-on crops")
  @notice = :done("Another week: the last day is now {last}. {moved} moved.")
}

pub proof fn one_undo_takes_back_a_week(app: App) {
  claim if after_week_and_undo(app) is some(after) { identical(after.garden(), app.garden()) }
}

// This is only for that claim. Returns none if the week is refused.
fn after_week_and_undo(app: App) -> App? {
  var after = app
  after.give_week()
  if after.notice is not :done(_) { return none }
  after.undo()
  after
}

pub fn App.delete_patch(edit self) {
  (index, patch) = @chosen_patch() else return
  @history.change((edit draft) => draft.plantings.remove(index))
  @notice = :done("Deleted {patch.crop}, as if it had never grown. u brings it back.")
}
