// Drafting the year from the last, and what she can do with the draft.
part of app

// `selected` is a position in `plan.listed()`.
pub data Reviewing { plan: Plan, selected: Size = 0 }

// Returns none once every row has been left out.
fn Reviewing.chosen(self) -> Size? { @plan.listed().get(@selected) }

pub fn App.open_plan(edit self) {
  plan = Plan(@garden(), @day.year)
  if plan.rows.is_empty() {
    @notice = :problem("There's nothing to repeat from the year before.")
  } else {
    @dialog = :plan(Reviewing { plan })
  }
}

pub fn App.accept_plan(edit self, plan: Plan) {
  @history.change((edit draft) => plan.plant_in(edit draft)) catch refused {
    @notice = :dialog_problem("{refused.crop}: {refused.reason.message()}")
    return
  }

  planted = plan.patches().size.with_noun("patch", "patches")
  @close_dialog()
  @notice = :done("{planted} planted, {plan.count_leftovers()} left over.")
}

// The choice stays at the same place in the list.
pub fn App.leave_out(edit self, reviewing: Reviewing) {
  index = reviewing.chosen() else return
  @replace_dialog(:plan(Reviewing { ..reviewing, plan: reviewing.plan.without(index, @garden()) }))
}

pub fn App.pick_up_planned(edit self, reviewing: Reviewing) {
  index = reviewing.chosen() else return
  @close_dialog()
  @carry(Carried { patch: reviewing.plan.rows[index].patch(), original: none })
}
