// Why trimming a tank loses no plan, and leaves no trace of how roomy it was.
part of roomy

pub proof fn extra_room_changes_nothing(day: Day, other: Day) {
  require rules.is_roomy(day) and rules.is_roomy(other)
  require identical(other, Day { ..day, tank: other.tank })
  require other.tank.level == day.tank.level and other.tank.reserve == day.tank.reserve
  claim identical(trimmed(day), trimmed(other))
}

proof fn same_plans_are_workable(day: Day, smaller: Day, plan: Plan) {
  require identical(smaller, Day { ..day, tank: smaller.tank })
  require smaller.tank.level == day.tank.level and smaller.tank.reserve == day.tank.reserve
  require smaller.tank.capacity <= day.tank.capacity
  require smaller.tank.capacity == day.tank.capacity or rules.is_roomy(smaller)
  claim rules.is_workable(smaller, plan) == rules.is_workable(day, plan)

  if rules.is_workable(day, plan) {
    prove every at, hour in plan.hours { hour.tank_level <= smaller.tank.capacity } by {
      level_is_within_reach(day, plan, at + 1)
    }
  }
}

proof fn level_is_within_reach(day: Day, plan: Plan, hours: Int) {
  require rules.is_workable(day, plan) and 0 <= hours <= day.demand.size
  claim rules.level_before(day, plan.hours, hours)
    <= day.tank.level + day.chillers.sum(chiller => chiller.capacity) * hours

  if hours > 0 {
    level_is_within_reach(day, plan, hours - 1)
    prove every index, chiller in day.chillers {
      rules.outputs_of(plan.hours, index)[hours - 1] <= chiller.capacity
    }
  }
}
