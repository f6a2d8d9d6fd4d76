// Why a day has no workable plan if its owed hours overflow the tank. Any plan makes at least as
// much in every hour, so its tank is never lower.
part of owed

proof fn workable_plan_leaves_room(day: Day, plan: Plan) {
  require rules.is_workable(day, plan)
  claim rules.has_room_for_owed(day)

  prove every hours in 0..=day.demand.size {
    rules.level_after(day, rules.owed_schedule(day), hours)
      <= rules.level_before(day, plan.hours, hours)
  } by {
    is_never_lower(day, plan, hours)
  }
}

proof fn is_never_lower(day: Day, plan: Plan, hours: Int) {
  require rules.is_workable(day, plan) and 0 <= hours <= day.demand.size
  claim rules.level_after(day, rules.owed_schedule(day), hours)
    <= rules.level_before(day, plan.hours, hours)

  if hours > 0 {
    is_never_lower(day, plan, hours - 1)
    makes_at_least_what_is_owed(day, plan, hours - 1)
  }
}

proof fn makes_at_least_what_is_owed(day: Day, plan: Plan, at: Int) {
  require rules.is_workable(day, plan) and 0 <= at < day.demand.size
  claim rules.owed_schedule(day)[at].sum() <= plan.hours[at].outputs.sum()

  prove every index in 0..day.chillers.size {
    rules.owed_schedule(day)[at][index] <= rules.outputs_of(plan.hours, index)[at]
  }
}
