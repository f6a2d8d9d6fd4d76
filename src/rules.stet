// What makes a plan workable. Only claims use these, and they share no function with the code that
// they judge.
part proofs/replanning

import ./day { Chiller, Day }
import ./plan { Hour, Plan }
import ./score { Score }

pub spec fn is_workable(day: Day, plan: Plan) -> Bool {
  plan.hours.size == day.demand.size
    and (every at, hour in plan.hours {
      is_right_hour(day, at, level_before(day, plan.hours, at), hour)
    })
    and (every index, chiller in day.chillers {
      is_run_properly(day, chiller, outputs_of(plan.hours, index))
    })
    and plan.running_hours.size == day.chillers.size
    and (every index, chiller in day.chillers {
      plan.running_hours[index] == stated_running_hours(chiller, outputs_of(plan.hours, index))
    })
    and plan.shortfall == plan.hours.sum(hour => hour.shortfall)
    and plan.reserve_missing
      == max(day.tank.reserve - level_before(day, plan.hours, plan.hours.size), 0)
    and plan.cost == plan.hours.sum(hour => hour.cost)
}

pub spec fn level_before(day: Day, hours: [Hour], at: Int) -> Int {
  if hours.get(at - 1) is some(previous) { previous.tank_level } else { day.tank.level }
}

pub spec fn outputs_of(hours: [Hour], index: Int) -> [Int] {
  hours.map(hour => hour.outputs.get(index) else 0)
}

pub spec fn schedule_of(plan: Plan) -> [[Int]] { plan.hours.map(hour => hour.outputs) }

pub spec fn is_right_hour(day: Day, at: Int, level: Int, hour: Hour) -> Bool {
  0 <= at < day.demand.size
    and hour.outputs.size == day.chillers.size
    and is_balanced(hour, day.demand[at], level)
    and 0 <= hour.tank_level <= day.tank.capacity
    and hour.cost == day.prices[at] * watt_hours(day.chillers, hour.outputs)
}

spec fn is_balanced(hour: Hour, demand: Int, level: Int) -> Bool {
  hour.produced == hour.outputs.sum()
    and hour.produced - hour.tank_change == hour.served
    and hour.served + hour.shortfall == demand
    and 0 <= hour.served <= demand
    and hour.tank_level == level + hour.tank_change
}

spec fn watt_hours(chillers: [Chiller], outputs: [Int]) -> Int {
  range_list(0, chillers.size)
    .sum(index => chillers[index].wh_per_unit * (outputs.get(index) else 0))
}

// Whether every hour that has a shortfall has each running chiller at its capacity.
pub spec fn spares_nothing_when_short(day: Day, plan: Plan) -> Bool {
  every hour in plan.hours { hour.shortfall == 0 or is_flat_out(day, hour.outputs) }
}

pub spec fn is_flat_out(day: Day, outputs: [Int]) -> Bool {
  outputs.size == day.chillers.size
    and every index, output in outputs { output == 0 or output == day.chillers[index].capacity }
}

// `outputs` is what the chiller makes in each hour of the day.
pub spec fn is_run_properly(day: Day, chiller: Chiller, outputs: [Int]) -> Bool {
  every at, output in outputs {
    if output == 0 {
      not is_owed(chiller, at)
    } else {
      chiller.min_output <= output <= chiller.capacity
        and not chiller.down_hours.has(at)
        and (was_running(chiller, outputs, at)
          or runs_until(outputs, at, earliest_stop(day, chiller, at)))
    }
  }
}

// Whether a run from before the day still lacks its minimum in this hour, and hasn't broken down.
pub spec fn is_owed(chiller: Chiller, at: Int) -> Bool {
  chiller.running_hours > 0
    and chiller.running_hours + at < chiller.min_run_hours
    and every down in chiller.down_hours { down > at }
}

// Whether the chiller is running as this hour begins.
pub spec fn was_running(chiller: Chiller, outputs: [Int], at: Int) -> Bool {
  if at == 0 { chiller.running_hours > 0 } else { is_running(outputs, at - 1) }
}

spec fn is_running(outputs: [Int], at: Int) -> Bool { 0 <= at < outputs.size and outputs[at] != 0 }

spec fn runs_until(outputs: [Int], start: Int, end: Int) -> Bool {
  every at in start..end { is_running(outputs, at) }
}

// A run lasts its minimum, or else reaches the last hour of a day that has an open end.
pub spec fn earliest_stop(day: Day, chiller: Chiller, start: Int) -> Int {
  if day.open_end and start + chiller.min_run_hours > day.demand.size { return day.demand.size }
  start + chiller.min_run_hours
}

// How long the chiller has been running, unbroken, once it has made these outputs.
pub spec fn run_length(chiller: Chiller, outputs: [Int]) -> Int {
  claim result >= 0

  last = outputs.last() else return chiller.running_hours
  if last == 0 { 0 } else { run_length(chiller, outputs[..outputs.size - 1]) + 1 }
}

pub spec fn stated_running_hours(chiller: Chiller, outputs: [Int]) -> Int {
  min(run_length(chiller, outputs), 100_000)
}

// Whether the plant can follow what a planner proposes. `schedule[hour][chiller]` is an output.
pub spec fn is_feasible(day: Day, schedule: [[Int]]) -> Bool {
  has_shape(day, schedule)
    and never_overflows(day, schedule, day.demand.size)
    and every index, chiller in day.chillers {
      is_run_properly(day, chiller, column(schedule, index))
    }
}

pub spec fn has_shape(day: Day, schedule: [[Int]]) -> Bool {
  schedule.size == day.demand.size
    and every outputs in schedule { outputs.size == day.chillers.size }
}

pub spec fn column(schedule: [[Int]], index: Int) -> [Int] {
  schedule.map(outputs => outputs.get(index) else 0)
}

pub spec fn never_overflows(day: Day, schedule: [[Int]], hours: Int) -> Bool {
  every count in 0..=hours { level_after(day, schedule, count) <= day.tank.capacity }
}

// What the tank holds after that many hours, if all the demand that can be served is.
pub spec fn level_after(day: Day, schedule: [[Int]], hours: Int) -> Int {
  claim result >= 0

  if not (1 <= hours <= min(schedule.size, day.demand.size)) { return day.tank.level }
  max(level_after(day, schedule, hours - 1) + schedule[hours - 1].sum() - day.demand[hours - 1], 0)
}

// What goes unserved in this hour, if all the demand that can be served is.
pub spec fn shortfall_in(day: Day, schedule: [[Int]], hour: Int) -> Int {
  if not (0 <= hour < min(schedule.size, day.demand.size)) { return 0 }
  max(day.demand[hour] - level_after(day, schedule, hour) - schedule[hour].sum(), 0)
}

pub spec fn total_shortfall(day: Day, schedule: [[Int]]) -> Int {
  range_list(0, day.demand.size).sum(hour => shortfall_in(day, schedule, hour))
}

pub spec fn runs_flat_out_when_short(day: Day, schedule: [[Int]]) -> Bool {
  every hour, outputs in schedule {
    shortfall_in(day, schedule, hour) == 0 or is_flat_out(day, outputs)
  }
}

// The owed hours alone, at each chiller's lowest output.
pub spec fn owed_schedule(day: Day) -> [[Int]] {
  range_list(0, day.demand.size).map(at => {
    day.chillers.map(chiller => if is_owed(chiller, at) { Int(chiller.min_output) } else { 0 })
  })
}

pub spec fn has_room_for_owed(day: Day) -> Bool {
  never_overflows(day, owed_schedule(day), day.demand.size)
}

// Whether every workable plan has at least this shortfall, if it has the schedule's runs and at
// most one chiller on through one more stretch of hours.
pub spec fn is_beyond_repair(day: Day, schedule: [[Int]], shortfall: Int) -> Bool {
  stretch_is_no_help(day, schedule, shortfall, 0, 0, 0)  // This one is empty.
    and every index in 0..day.chillers.size {
      every start in 0..day.demand.size {
        every end in start + 1..=day.demand.size {
          stretch_is_no_help(day, schedule, shortfall, index, start, end)
        }
      }
    }
}

pub proof fn full_service_is_beyond_repair(day: Day, plan: Plan) {
  claim if plan.shortfall <= 0 { is_beyond_repair(day, schedule_of(plan), plan.shortfall) }

  prove every other: Plan {
    if is_workable(day, other) { other.shortfall >= 0 }
  }
}

pub spec fn stretch_is_no_help(
  day: Day,
  schedule: [[Int]],
  shortfall: Int,
  index: Int,
  start: Int,
  end: Int,
) -> Bool {
  every other: Plan {
    if is_workable(day, other) and adds_stretch(schedule, other, index, start, end) {
      other.shortfall >= shortfall
    }
  }
}

// Whether `other` has just the schedule's runs, and that chiller on through `start..end` as well.
pub spec fn adds_stretch(schedule: [[Int]], other: Plan, index: Int, start: Int, end: Int) -> Bool {
  other.hours.size == schedule.size and every at, hour in other.hours {
    hour.outputs.size == schedule[at].size and every each, output in hour.outputs {
      (output != 0) == (schedule[at][each] != 0 or (each == index and start <= at < end))
    }
  }
}

// Whether the tank has room for all that the plant could make in the whole day.
pub spec fn is_roomy(day: Day) -> Bool {
  day.tank.capacity
    >= day.tank.level + day.chillers.sum(chiller => chiller.capacity) * day.demand.size
}

pub spec fn improves_on(new: Plan, earlier: Plan) -> Bool {
  new.shortfall <= earlier.shortfall
    and (new.shortfall < earlier.shortfall or new.reserve_missing <= earlier.reserve_missing)
    and (new.shortfall < earlier.shortfall
      or new.reserve_missing < earlier.reserve_missing
      or new.cost < earlier.cost)
}

// Whether it serves more demand, or serves as much and keeps more of the reserve.
pub spec fn gains_cooling(new: Score, sent: Plan) -> Bool {
  new.shortfall < sent.shortfall
    or (new.shortfall == sent.shortfall and new.reserve_missing < sent.reserve_missing)
}

// Whether it does as well on demand and the reserve, and is cheaper by at least `min_saving`.
pub spec fn saves_enough(new: Score, sent: Plan, min_saving: Int) -> Bool {
  new.shortfall == sent.shortfall
    and new.reserve_missing == sent.reserve_missing
    and new.cost < sent.cost
    and new.cost + min_saving <= sent.cost
}

pub spec fn names_columns(day: Day, names: [Text]) -> Bool {
  names.size == day.chillers.size
    and every index, name in names { name == day.chillers[index].name }
}

// How long a call is searched: until 20 ms before its deadline, or halfway to one under 40 ms.
pub spec fn search_time(deadline_ms: Int) -> Duration {
  if deadline_ms < 40 {
    Duration.from_ms(deadline_ms) / 2
  } else {
    Duration.from_ms(deadline_ms - 20)
  }
}
