// Why the plant can follow a repaired schedule.
part of repair

// `after` is `before`, with that chiller on at its lowest output wherever it was off in
// `start..end`.
spec fn is_switched_on(
  day: Day,
  before: [[Int]],
  after: [[Int]],
  index: Int,
  start: Int,
  end: Int,
) -> Bool {
  rules.has_shape(day, before) and rules.has_shape(day, after) and every hour, outputs in after {
    every each, output in outputs {
      is_added = each == index and start <= hour < end and before[hour][each] == 0
      output == if is_added { Int(day.chillers[each].min_output) } else { before[hour][each] }
    }
  }
}

spec fn are_ranges_of(day: Day, lowest: [[Int]], ranges: [Range]) -> Bool {
  rules.has_shape(day, lowest)
    and ranges.size == lowest.size
    and every hour, range in ranges { range.least == lowest[hour].sum() }
}

spec fn lowest_level(day: Day, ranges: [Range], hours: Int) -> Int {
  if not (1 <= hours <= min(ranges.size, day.demand.size)) { return day.tank.level }
  max(lowest_level(day, ranges, hours - 1) + ranges[hours - 1].least - day.demand[hours - 1], 0)
}

spec fn has_room_for_least(day: Day, ranges: [Range]) -> Bool {
  every hours in 0..=day.demand.size { lowest_level(day, ranges, hours) <= day.tank.capacity }
}

proof fn trial_is_feasible(
  day: Day,
  lowest: [[Int]],
  trial: [[Int]],
  ranges: [Range],
  index: Int,
  start: Int,
  end: Int,
) {
  require rules.is_feasible(day, lowest) and is_switched_on(day, lowest, trial, index, start, end)
  require are_ranges_of(day, trial, ranges) and has_room_for_least(day, ranges)
  require 0 <= index < day.chillers.size
  require rules.is_run_properly(day, day.chillers[index], rules.column(trial, index))
  claim rules.is_feasible(day, trial)

  prove every hours in 0..=day.demand.size {
    rules.level_after(day, trial, hours) == lowest_level(day, ranges, hours)
  }

  prove every other in 0..day.chillers.size {
    if other != index { rules.column(trial, other) == rules.column(lowest, other) }
  }
}
