// The rules in the claims' words. Only claims use these, and they share no function with the code
// that they judge. This file says what makes a plan workable, and each other subject has a part.
part rules/schedules, rules/spare_output, rules/repairs, rules/gains, rules/tanks
part proofs/replanning

import ./day { Chiller, Day }
import ./plan { Hour, Plan }
import ./score { Score }

pub spec fn is_workable(day: Day, plan: Plan) -> Bool {
  plan.hours.size == day.demand.size
    and (every at, hour in plan.hours {
      is_right_hour(day, at, level_before(day, plan.hours, at), hour)
    })
    and (every index, chiller in day.chillers {
      is_run_properly(day, chiller, outputs_of(plan.hours, index))
    })
    and plan.running_hours.size == day.chillers.size
    and (every index, chiller in day.chillers {
      plan.running_hours[index] == stated_running_hours(chiller, outputs_of(plan.hours, index))
    })
    and plan.shortfall == plan.hours.sum(hour => hour.shortfall)
    and plan.reserve_missing
      == max(day.tank.reserve - level_before(day, plan.hours, plan.hours.size), 0)
    and plan.cost == plan.hours.sum(hour => hour.cost)
}

pub spec fn level_before(day: Day, hours: [Hour], at: Int) -> Int {
  if hours.get(at - 1) is some(previous) { previous.tank_level } else { day.tank.level }
}

pub spec fn outputs_of(hours: [Hour], index: Int) -> [Int] {
  hours.map(hour => hour.outputs.get(index) else 0)
}

pub spec fn schedule_of(plan: Plan) -> [[Int]] { plan.hours.map(hour => hour.outputs) }

pub spec fn is_right_hour(day: Day, at: Int, level: Int, hour: Hour) -> Bool {
  0 <= at < day.demand.size
    and hour.outputs.size == day.chillers.size
    and is_balanced(hour, day.demand[at], level)
    and 0 <= hour.tank_level <= day.tank.capacity
    and hour.cost == day.prices[at] * watt_hours(day.chillers, hour.outputs)
}

spec fn is_balanced(hour: Hour, demand: Int, level: Int) -> Bool {
  hour.produced == hour.outputs.sum()
    and hour.produced - hour.tank_change == hour.served
    and hour.served + hour.shortfall == demand
    and 0 <= hour.served <= demand
    and hour.tank_level == level + hour.tank_change
}

spec fn watt_hours(chillers: [Chiller], outputs: [Int]) -> Int {
  range_list(0, chillers.size)
    .sum(index => chillers[index].wh_per_unit * (outputs.get(index) else 0))
}

// `outputs` is what the chiller makes in each hour of the day.
pub spec fn is_run_properly(day: Day, chiller: Chiller, outputs: [Int]) -> Bool {
  every at, output in outputs {
    if output == 0 {
      not is_owed(chiller, at)
    } else {
      chiller.min_output <= output <= chiller.capacity
        and not chiller.down_hours.has(at)
        and (was_running(chiller, outputs, at)
          or runs_until(outputs, at, earliest_stop(day, chiller, at)))
    }
  }
}

// Whether a run from before the day still lacks its minimum in this hour, and hasn't broken down.
pub spec fn is_owed(chiller: Chiller, at: Int) -> Bool {
  chiller.running_hours > 0
    and chiller.running_hours + at < chiller.min_run_hours
    and every down in chiller.down_hours { down > at }
}

// Whether the chiller is running as this hour begins.
pub spec fn was_running(chiller: Chiller, outputs: [Int], at: Int) -> Bool {
  if at == 0 { chiller.running_hours > 0 } else { is_running(outputs, at - 1) }
}

spec fn is_running(outputs: [Int], at: Int) -> Bool { 0 <= at < outputs.size and outputs[at] != 0 }

spec fn runs_until(outputs: [Int], start: Int, end: Int) -> Bool {
  every at in start..end { is_running(outputs, at) }
}

// A run lasts its minimum, or else reaches the last hour of a day that has an open end.
pub spec fn earliest_stop(day: Day, chiller: Chiller, start: Int) -> Int {
  if day.open_end and start + chiller.min_run_hours > day.demand.size { return day.demand.size }
  start + chiller.min_run_hours
}

// How long the chiller has been running, unbroken, once it has made these outputs.
pub spec fn run_length(chiller: Chiller, outputs: [Int]) -> Int {
  claim result >= 0

  last = outputs.last() else return chiller.running_hours
  if last == 0 { 0 } else { run_length(chiller, outputs[..outputs.size - 1]) + 1 }
}

pub spec fn stated_running_hours(chiller: Chiller, outputs: [Int]) -> Int {
  min(run_length(chiller, outputs), 100_000)
}
