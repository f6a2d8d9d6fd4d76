// Why the plant can follow a repaired schedule, and why no repair is missed.
part of repair

// Whether each running chiller is at its lowest output, so that turning down changes nothing.
spec fn is_turned_down(day: Day, schedule: [[Int]]) -> Bool {
  is_lowest_of(day, schedule, schedule)
}

// `after` is `before`, with a chiller at its lowest output wherever the added stretch switches it
// on.
spec fn is_switched_on(day: Day, before: [[Int]], after: [[Int]], added: Stretch?) -> Bool {
  rules.has_shape(day, before) and rules.has_shape(day, after) and every hour, outputs in after {
    every index, output in outputs {
      is_new = rules.switches_on(added, hour, index) and before[hour][index] == 0
      output == if is_new { Int(day.chillers[index].min_output) } else { before[hour][index] }
    }
  }
}

spec fn are_ranges_of(day: Day, lowest: [[Int]], ranges: [Range]) -> Bool {
  rules.has_shape(day, lowest) and ranges.size == lowest.size and every hour, range in ranges {
    range.least == lowest[hour].sum() and range.most == highest(day, lowest[hour]).sum()
  }
}

// The same hour, with each running chiller at its capacity.
spec fn highest(day: Day, outputs: [Int]) -> [Int] {
  range_list(0, day.chillers.size).map(index => {
    if (outputs.get(index) else 0) == 0 { 0 } else { Int(day.chillers[index].capacity) }
  })
}

// What the tank holds after that many hours, if each makes the least of its range.
spec fn lowest_level(day: Day, ranges: [Range], hours: Int) -> Int {
  if not (1 <= hours <= min(ranges.size, day.demand.size)) { return day.tank.level }
  max(lowest_level(day, ranges, hours - 1) + ranges[hours - 1].least - day.demand[hours - 1], 0)
}

spec fn has_room_for_least(day: Day, ranges: [Range]) -> Bool {
  every hours in 0..=day.demand.size { lowest_level(day, ranges, hours) <= day.tank.capacity }
}

// A trial is feasible if its added run is allowed, and the tank has room for its lowest outputs.
proof fn trial_is_feasible(
  day: Day,
  lowest: [[Int]],
  trial: [[Int]],
  ranges: [Range],
  added: Stretch,
) {
  require rules.is_feasible(day, lowest) and is_switched_on(day, lowest, trial, added)
  require are_ranges_of(day, trial, ranges) and has_room_for_least(day, ranges)
  require 0 <= added.index < day.chillers.size
  require rules.is_run_properly(day, day.chillers[added.index], rules.column(trial, added.index))
  claim rules.is_feasible(day, trial)

  prove every hours in 0..=day.demand.size {
    rules.level_after(day, trial, hours) == lowest_level(day, ranges, hours)
  }
}

// Whether it's no help to add this stretch, or a shorter one that begins in the same hour.
spec fn is_no_help_up_to(day: Day, schedule: [[Int]], shortfall: Int, longest: Stretch) -> Bool {
  every end in longest.start + 1..=longest.end {
    rules.is_no_help(day, schedule, shortfall, Stretch { ..longest, end })
  }
}

// Whether the plan is workable, and each hour's production is in its range.
spec fn is_within(day: Day, plan: Plan, ranges: [Range]) -> Bool {
  rules.is_workable(day, plan)
    and ranges.size == plan.hours.size
    and every at, hour in plan.hours { ranges[at].least <= hour.produced <= ranges[at].most }
}

// After that many hours, the plan has at least this shortfall, and its level is at least `low`. It
// can only be above `high` by what more it has left unserved.
spec fn does_no_better(
  day: Day,
  plan: Plan,
  hours: Int,
  low: Int,
  high: Int,
  shortfall: Int,
) -> Bool {
  if not (0 <= hours <= plan.hours.size) { return false }
  further = plan.hours[..hours].sum(hour => hour.shortfall) - shortfall
  further >= 0 and low <= rules.level_before(day, plan.hours, hours) <= high + further
}

// Any plan with the trial's runs is within the trial's ranges, so it can't beat their shortfall.
proof fn ranges_bound_shortfall(
  day: Day,
  lowest: [[Int]],
  trial: [[Int]],
  ranges: [Range],
  shortfall: Int,
  added: Stretch?,
) {
  require is_turned_down(day, lowest) and are_ranges_of(day, trial, ranges)
  require is_switched_on(day, lowest, trial, added)
  require every plan: Plan {
    if is_within(day, plan, ranges) { shortfall <= plan.shortfall }
  }

  claim rules.is_no_help(day, lowest, shortfall, added)

  prove every plan: Plan {
    if rules.is_workable(day, plan) and rules.has_runs(plan, lowest, added) {
      is_within(day, plan, ranges)
    }
  } by {
    if rules.is_workable(day, plan) and rules.has_runs(plan, lowest, added) {
      prove every at, hour in plan.hours {
        ranges[at].least <= hour.produced <= ranges[at].most
      } by {
        hour_is_within(day, plan, at, trial[at])
      }
    }
  }
}

proof fn hour_is_within(day: Day, plan: Plan, at: Int, lowest: [Int]) {
  require rules.is_workable(day, plan)
    and 0 <= at < plan.hours.size
    and lowest.size == day.chillers.size
  require every index, output in plan.hours[at].outputs {
    lowest[index] == if output == 0 { 0 } else { Int(day.chillers[index].min_output) }
  }

  claim lowest.sum() <= plan.hours[at].produced <= highest(day, lowest).sum()

  prove every index in 0..day.chillers.size {
    lowest[index] <= rules.outputs_of(plan.hours, index)[at] <= highest(day, lowest)[index]
  }

  prove lowest.sum() <= plan.hours[at].outputs.sum()
}

// A run that's too short or meets a breakdown is no better at other outputs.
proof fn improper_run_is_no_help(
  day: Day,
  lowest: [[Int]],
  trial: [[Int]],
  shortfall: Int,
  added: Stretch,
) {
  require is_turned_down(day, lowest) and is_switched_on(day, lowest, trial, added)
  require 0 <= added.index < day.chillers.size
  require not rules.is_run_properly(
    day,
    day.chillers[added.index],
    rules.column(trial, added.index),
  )
  claim rules.is_no_help(day, lowest, shortfall, added)

  prove every plan: Plan {
    not (rules.is_workable(day, plan) and rules.has_runs(plan, lowest, added))
  } by {
    if rules.is_workable(day, plan) and rules.has_runs(plan, lowest, added) {
      lowest_is_proper(
        day,
        day.chillers[added.index],
        rules.outputs_of(plan.hours, added.index),
        rules.column(trial, added.index),
      )
    }
  }
}

proof fn lowest_is_proper(day: Day, chiller: Chiller, outputs: [Int], lowest: [Int]) {
  require rules.is_run_properly(day, chiller, outputs)
  require lowest.size == outputs.size and every at, output in outputs {
    lowest[at] == if output == 0 { 0 } else { Int(chiller.min_output) }
  }

  claim rules.is_run_properly(day, chiller, lowest)
}

// Being beyond repair depends on a schedule's runs, and not on its outputs.
proof fn same_runs_are_beyond_repair(day: Day, schedule: [[Int]], lowest: [[Int]], shortfall: Int) {
  require is_lowest_of(day, schedule, lowest) and rules.is_beyond_repair(day, lowest, shortfall)
  claim rules.is_beyond_repair(day, schedule, shortfall)
}
