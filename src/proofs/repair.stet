// Why the plant can follow a repaired schedule, and why no repair is missed.
part of repair

// `after` is `before`, with that chiller on at its lowest output wherever it was off in
// `start..end`.
spec fn is_switched_on(
  day: Day,
  before: [[Int]],
  after: [[Int]],
  index: Int,
  start: Int,
  end: Int,
) -> Bool {
  rules.has_shape(day, before) and rules.has_shape(day, after) and every hour, outputs in after {
    every each, output in outputs {
      is_added = each == index and start <= hour < end and before[hour][each] == 0
      output == if is_added { Int(day.chillers[each].min_output) } else { before[hour][each] }
    }
  }
}

spec fn are_ranges_of(day: Day, lowest: [[Int]], ranges: [Range]) -> Bool {
  rules.has_shape(day, lowest) and ranges.size == lowest.size and every hour, range in ranges {
    range.least == lowest[hour].sum() and range.most == highest(day, lowest[hour]).sum()
  }
}

// The same hour, with each running chiller at its capacity.
spec fn highest(day: Day, outputs: [Int]) -> [Int] {
  range_list(0, day.chillers.size).map(index => {
    if (outputs.get(index) else 0) == 0 { 0 } else { Int(day.chillers[index].capacity) }
  })
}

spec fn lowest_level(day: Day, ranges: [Range], hours: Int) -> Int {
  if not (1 <= hours <= min(ranges.size, day.demand.size)) { return day.tank.level }
  max(lowest_level(day, ranges, hours - 1) + ranges[hours - 1].least - day.demand[hours - 1], 0)
}

spec fn has_room_for_least(day: Day, ranges: [Range]) -> Bool {
  every hours in 0..=day.demand.size { lowest_level(day, ranges, hours) <= day.tank.capacity }
}

proof fn trial_is_feasible(
  day: Day,
  lowest: [[Int]],
  trial: [[Int]],
  ranges: [Range],
  index: Int,
  start: Int,
  end: Int,
) {
  require rules.is_feasible(day, lowest) and is_switched_on(day, lowest, trial, index, start, end)
  require are_ranges_of(day, trial, ranges) and has_room_for_least(day, ranges)
  require 0 <= index < day.chillers.size
  require rules.is_run_properly(day, day.chillers[index], rules.column(trial, index))
  claim rules.is_feasible(day, trial)

  prove every hours in 0..=day.demand.size {
    rules.level_after(day, trial, hours) == lowest_level(day, ranges, hours)
  }
}

// Whether it's no help to add any stretch that begins at `start` and ends by `last_end`.
spec fn are_no_help(
  day: Day,
  schedule: [[Int]],
  shortfall: Int,
  index: Int,
  start: Int,
  last_end: Int,
) -> Bool {
  every end in start + 1..=last_end {
    rules.stretch_is_no_help(day, schedule, shortfall, index, start, end)
  }
}

// Whether the plan is workable, and each hour's production is in its range.
spec fn is_within(day: Day, plan: Plan, ranges: [Range]) -> Bool {
  rules.is_workable(day, plan)
    and ranges.size == plan.hours.size
    and every at, hour in plan.hours { ranges[at].least <= hour.produced <= ranges[at].most }
}

// After that many hours, the plan has at least this shortfall, and its level is at least `low`. It
// can only be above `high` by what more it has left unserved.
spec fn does_no_better(
  day: Day,
  plan: Plan,
  hours: Int,
  low: Int,
  high: Int,
  shortfall: Int,
) -> Bool {
  if not (0 <= hours <= plan.hours.size) { return false }
  further = plan.hours[..hours].sum(hour => hour.shortfall) - shortfall
  further >= 0 and low <= rules.level_before(day, plan.hours, hours) <= high + further
}

proof fn ranges_bound_shortfall(
  day: Day,
  lowest: [[Int]],
  trial: [[Int]],
  ranges: [Range],
  shortfall: Int,
  index: Int,
  start: Int,
  end: Int,
) {
  require is_lowest_of(day, lowest, lowest) and are_ranges_of(day, trial, ranges)
  require is_switched_on(day, lowest, trial, index, start, end)
  require every plan: Plan {
    if is_within(day, plan, ranges) { shortfall <= plan.shortfall }
  }

  claim rules.stretch_is_no_help(day, lowest, shortfall, index, start, end)

  prove every plan: Plan {
    if rules.is_workable(day, plan) and rules.adds_stretch(lowest, plan, index, start, end) {
      is_within(day, plan, ranges)
    }
  } by {
    if rules.is_workable(day, plan) and rules.adds_stretch(lowest, plan, index, start, end) {
      prove every at, hour in plan.hours {
        ranges[at].least <= hour.produced <= ranges[at].most
      } by {
        hour_is_within(day, plan, at, trial[at])
      }
    }
  }
}

proof fn hour_is_within(day: Day, plan: Plan, at: Int, lowest: [Int]) {
  require rules.is_workable(day, plan)
    and 0 <= at < plan.hours.size
    and lowest.size == day.chillers.size
  require every index, output in plan.hours[at].outputs {
    lowest[index] == if output == 0 { 0 } else { Int(day.chillers[index].min_output) }
  }

  claim lowest.sum() <= plan.hours[at].produced <= highest(day, lowest).sum()

  prove every index in 0..day.chillers.size {
    lowest[index] <= rules.outputs_of(plan.hours, index)[at] <= highest(day, lowest)[index]
  }

  prove lowest.sum() <= plan.hours[at].outputs.sum()
}

// A run that's too short or meets a breakdown is no better at other outputs.
proof fn improper_run_is_no_help(
  day: Day,
  lowest: [[Int]],
  trial: [[Int]],
  shortfall: Int,
  index: Int,
  start: Int,
  end: Int,
) {
  require is_lowest_of(day, lowest, lowest)
    and is_switched_on(day, lowest, trial, index, start, end)
  require 0 <= index < day.chillers.size
  require not rules.is_run_properly(day, day.chillers[index], rules.column(trial, index))
  claim rules.stretch_is_no_help(day, lowest, shortfall, index, start, end)

  prove every plan: Plan {
    not (rules.is_workable(day, plan) and rules.adds_stretch(lowest, plan, index, start, end))
  } by {
    if rules.is_workable(day, plan) and rules.adds_stretch(lowest, plan, index, start, end) {
      lowest_is_proper(
        day,
        day.chillers[index],
        rules.outputs_of(plan.hours, index),
        rules.column(trial, index),
      )
    }
  }
}

proof fn lowest_is_proper(day: Day, chiller: Chiller, outputs: [Int], lowest: [Int]) {
  require rules.is_run_properly(day, chiller, outputs)
  require lowest.size == outputs.size and every at, output in outputs {
    lowest[at] == if output == 0 { 0 } else { Int(chiller.min_output) }
  }

  claim rules.is_run_properly(day, chiller, lowest)
}

proof fn same_runs_are_beyond_repair(day: Day, schedule: [[Int]], lowest: [[Int]], shortfall: Int) {
  require is_lowest_of(day, schedule, lowest) and rules.is_beyond_repair(day, lowest, shortfall)
  claim rules.is_beyond_repair(day, schedule, shortfall)
}
