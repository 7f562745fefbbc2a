// Drafting the year from the last, and what she can do with the draft.
part of app

// `selected` is a position in `plan.listed()`.
pub data Reviewing { plan: Plan, selected: Size = 0 }

pub fn App.open_plan(edit self) {
  plan = Plan(@garden(), @day.year)
  if plan.rows.is_empty() {
    @notice = :problem("There's nothing to repeat from the year before.")
  } else {
    @dialog = :plan(Reviewing { plan })
  }
}

pub fn App.accept_plan(edit self, plan: Plan) {
  @history.change((edit draft) => plan.plant_in(edit draft)) catch refused {
    @notice = :problem("{refused.crop}: {refused.reason.message()}")
    return
  }

  planted = plan.patches().size.with_noun("patch", "patches")
  @dialog = :closed
  @notice = :done("{planted} planted, {plan.count_leftovers()} left over.")
}
