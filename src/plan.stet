// Turns what the chillers make into a full plan. Planners only propose outputs. All the accounting
// is done here, so a mistake in a planner can't reach an operator.
import ./day { Chiller, Day, max_running_hours }
import ./rules
import ./score { Score }

// What each chiller makes in each hour, as `schedule[hour][chiller]`. One that's off makes 0.
pub type Schedule = List<List<Int>>

pub data Hour {
  outputs: List<Int>,  // in the order of the day's chillers
  produced: Int,
  tank_change: Int,  // above 0 as the tank fills, and below 0 as it empties
  tank_level: Int,   // at the end of the hour
  served: Int,
  shortfall: Int,
  cost: Int,  // in thousandths of a fils
}

pub data Plan {
  shortfall: Int,
  reserve_missing: Int,
  cost: Int,
  running_hours: List<Int>,  // for each chiller, as the last hour ends
  hours: List<Hour>,
}

pub fn Plan.score(self) -> Score {
  Score { shortfall: @shortfall, reserve_missing: @reserve_missing, cost: @cost }
}

// Whether nobody goes short while a running chiller could make more.
pub fn Plan.spares_nothing(self, day: Day) -> Bool {
  proved require rules.is_workable(day, self)
  claim result == rules.plan_spares_nothing(day, self)

  @hours.all(
    hour => hour.shortfall == 0 or every index, output in hour.outputs {
      output == 0 or output == day.chillers[index].capacity
    }
  )
}

pub type Unworkable = wrong_size | tank_overflows(hour: Int) | chiller_misused(index: Int)

pub fn settle(day: Day, schedule: Schedule) -> Plan {
  claim if succeeds { rules.is_workable(day, result) }

  // It keeps to the schedule, and only refuses one that the plant can't follow.
  claim if succeeds {
    every at, hour in result.hours {
      hour.outputs == schedule[at] and hour.shortfall == rules.shortfall_in(day, schedule, at)
    }
  }

  claim if succeeds {
    rules.plan_spares_nothing(day, result)
      == rules.schedule_spares_nothing(day, schedule, day.hours())
  }

  claim if succeeds { result.shortfall == rules.total_shortfall(day, schedule) }
  claim succeeds == rules.is_feasible(day, schedule)

  // Nobody goes without cooling while there's cold in the tank.
  claim if succeeds {
    every hour in result.hours { hour.shortfall == 0 or hour.tank_level == 0 }
  }

  hours = settle_hours(day, schedule)
  var running_hours = List<Int>()
  for index, chiller in day.chillers {
    outputs = hours.map(hour => hour.outputs[index])
    prove outputs == rules.column(schedule, index)
    if not can_follow(day, chiller, outputs) { fail Unworkable.chiller_misused(index) }
    running_hours.push(running_hours_after(chiller, outputs))
  }

  Plan {
    shortfall: hours.sum(hour => hour.shortfall),
    reserve_missing: max(day.tank.reserve - hours[hours.size - 1].tank_level, 0),
    cost: hours.sum(hour => hour.cost),
    running_hours,
    hours,
  }
}

// The plan for a planner's schedule. Every planner has to prove that its schedule is feasible, and
// `settle` refuses none that is.
pub fn settled(day: Day, schedule: Schedule) -> Plan {
  proved require rules.is_feasible(day, schedule)
  claim settle never failed
  claim rules.schedule_of(result) == schedule

  settle(day, schedule) catch flaw { panic("a planner's schedule is unworkable: {flaw}") }
}

fn settle_hours(day: Day, schedule: Schedule) -> List<Hour> {
  claim if succeeds { result.size == day.demand.size }
  claim if succeeds {
    every at, hour in result {
      rules.is_right_hour(day, at, rules.level_before(day, result, at), hour)
    }
  }

  claim if succeeds {
    every hour in result { hour.shortfall == 0 or hour.tank_level == 0 }
  }

  claim if succeeds {
    schedule.size == result.size and every at, hour in result {
      hour.outputs == schedule[at] and hour.shortfall == rules.shortfall_in(day, schedule, at)
    }
  }

  claim succeeds
    == (rules.has_shape(day, schedule) and rules.never_overflows(day, schedule, day.demand.size))

  if schedule.size != day.hours() { fail Unworkable.wrong_size }
  var hours = List<Hour>()
  for at, outputs in schedule {
    invariant hours.size == at
    invariant (hours.last()?.tank_level else day.tank.level) == rules.level_after(day, schedule, at)

    level = hours.last()?.tank_level else day.tank.level
    hours.push(settle_hour(day, at, level, outputs))
  }

  hours
}

// Demand is served from what's made and what's stored, and whatever is left stays in the tank.
fn settle_hour(day: Day, at: Int, level: Int, outputs: [Int]) -> Hour {
  require level >= 0
  claim if succeeds { rules.is_right_hour(day, at, level, result) }
  claim if succeeds { result.shortfall == 0 or result.tank_level == 0 }
  claim if succeeds { result.outputs == outputs }
  claim if fails {
    outputs.size != day.chillers.size or level + outputs.sum() - day.demand[at] > day.tank.capacity
  }

  if outputs.size != day.chillers.size { fail Unworkable.wrong_size }
  produced: Size = outputs.sum()
  served = min(day.demand[at], level + produced)
  tank_level = level + produced - served
  if tank_level > day.tank.capacity { fail Unworkable.tank_overflows(at) }

  var watt_hours = 0
  for index, chiller in day.chillers { watt_hours += chiller.wh_per_unit * outputs[index] }

  Hour {
    outputs,
    produced,
    tank_change: tank_level - level,
    tank_level,
    served,
    shortfall: day.demand[at] - served,
    cost: day.prices[at] * watt_hours,
  }
}

// Whether the chiller can make these outputs, one for each hour of the day.
pub fn can_follow(day: Day, chiller: Chiller, outputs: [Int]) -> Bool {
  proved require outputs.size == day.hours() and day.chillers.has(chiller)
  claim result == rules.is_run_properly(day, chiller, outputs)

  if outputs[..day.hours_owed(chiller)].has(0) { return false }
  for at, output in outputs {
    if output == 0 { continue }
    if output < chiller.min_output or output > chiller.capacity { return false }
    if chiller.down_hours.has(at) { return false }
    was_running = if at == 0 { chiller.running_hours > 0 } else { outputs[at - 1] != 0 }
    if not was_running {
      end = day.run_end(chiller, at)
      if end > outputs.size or outputs[at..end].has(0) { return false }
    }
  }

  true
}

// How long the chiller has been running once it has made these outputs, as a next call would say
// it.
fn running_hours_after(chiller: Chiller, outputs: [Int]) -> Int {
  claim result == rules.stated_running_hours(chiller, outputs)

  var hours: Int = chiller.running_hours
  for output in outputs {
    hours = if output == 0 { 0 } else { hours + 1 }
  }

  min(hours, max_running_hours)
}
