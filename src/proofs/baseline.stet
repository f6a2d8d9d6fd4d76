// Why the plant can always follow the first plan, and why it spares nothing in a shortage.
part of baseline

// The draft is feasible as it stands, and no run begins after this hour.
spec fn is_sound(day: Day, draft: Draft, hour: Int) -> Bool {
  is_tallied(day, draft)
    and rules.never_overflows(day, draft.schedule, day.demand.size)
    and every index, chiller in day.chillers {
      is_settled(day, chiller, rules.column(draft.schedule, index), hour)
    }
}

spec fn is_tallied(day: Day, draft: Draft) -> Bool {
  rules.has_shape(day, draft.schedule)
    and draft.surplus.size == day.demand.size
    and every at, surplus in draft.surplus { surplus == draft.schedule[at].sum() - day.demand[at] }
}

spec fn is_settled(day: Day, chiller: Chiller, outputs: [Int], hour: Int) -> Bool {
  rules.is_run_properly(day, chiller, outputs) and every at in max(hour, 0) + 1..outputs.size {
    if outputs[at] != 0 { outputs[at - 1] != 0 }
  }
}

// `after` is `before` with one chiller making `extra` more in each hour of `start..end`.
spec fn is_raised(
  day: Day,
  before: Draft,
  after: Draft,
  index: Int,
  start: Int,
  end: Int,
  extra: Int,
) -> Bool {
  is_tallied(day, before)
    and is_tallied(day, after)
    and 0 <= index < day.chillers.size
    and every at in 0..day.demand.size {
      added = if start <= at < end { extra } else { 0 }
      after.surplus[at] == before.surplus[at] + added
        and after.schedule[at]
          == before.schedule[at].with_item_at(index, before.schedule[at][index] + added)
    }
}

// The level after `hours` hours, if `extra` more were made in each hour of `start..end`.
spec fn raised_level(
  day: Day,
  surplus: [Int],
  start: Int,
  end: Int,
  extra: Int,
  hours: Int,
) -> Int {
  if not (1 <= hours <= surplus.size) { return day.tank.level }
  added = if start < hours <= end { extra } else { 0 }
  max(raised_level(day, surplus, start, end, extra, hours - 1) + surplus[hours - 1] + added, 0)
}

proof fn columns_after_raising(
  day: Day,
  before: Draft,
  after: Draft,
  index: Int,
  start: Int,
  end: Int,
  extra: Int,
) {
  require is_raised(day, before, after, index, start, end, extra)
  claim every other in 0..day.chillers.size {
    if other != index {
      rules.column(after.schedule, other) == rules.column(before.schedule, other)
    }
  }

  claim every at in 0..day.demand.size {
    rules.column(after.schedule, index)[at]
      == rules.column(before.schedule, index)[at] + if start <= at < end { extra } else { 0 }
  }
}

proof fn run_is_proper(
  day: Day,
  chiller: Chiller,
  before: [Int],
  after: [Int],
  hour: Int,
  end: Int,
) {
  require is_settled(day, chiller, before, hour)
    and 0 <= hour < end <= before.size
    and before[hour] == 0
  require end == rules.earliest_stop(day, chiller, hour) or rules.was_running(chiller, before, hour)
  require every down in chiller.down_hours { not (hour <= down < end) }
  require after.size == before.size and every at in 0..before.size {
    after[at] == before[at] + if hour <= at < end { chiller.min_output } else { 0 }
  }

  claim is_settled(day, chiller, after, hour)
}

// A whole run is written in as it starts, and only if the tank has room for it.
proof fn starting_is_sound(day: Day, before: Draft, after: Draft, index: Int, hour: Int, end: Int) {
  require 0 <= index < day.chillers.size and 0 <= hour < end <= day.demand.size
  require is_sound(day, before, hour) and before.schedule[hour][index] == 0
  require is_raised(day, before, after, index, hour, end, day.chillers[index].min_output)
  require end == rules.earliest_stop(day, day.chillers[index], hour)
    or rules.was_running(day.chillers[index], rules.column(before.schedule, index), hour)
  require every down in day.chillers[index].down_hours { not (hour <= down < end) }
  require every hours in hour + 1..=day.demand.size {
    raised_level(day, before.surplus, hour, end, day.chillers[index].min_output, hours)
      <= day.tank.capacity
  }

  claim is_sound(day, after, hour)
  claim rules.level_after(day, after.schedule, hour)
    == rules.level_after(day, before.schedule, hour)

  chiller = day.chillers[index]
  prove every hours in 0..=day.demand.size {
    rules.level_after(day, after.schedule, hours)
      == raised_level(day, before.surplus, hour, end, chiller.min_output, hours)
  }

  prove every hours in 0..=hour {
    rules.level_after(day, before.schedule, hours)
      == raised_level(day, before.surplus, hour, end, chiller.min_output, hours)
  }

  columns_after_raising(day, before, after, index, hour, end, chiller.min_output)
  run_is_proper(
    day,
    chiller,
    rules.column(before.schedule, index),
    rules.column(after.schedule, index),
    hour,
    end,
  )
}

proof fn top_up_is_proper(
  day: Day,
  chiller: Chiller,
  before: [Int],
  after: [Int],
  hour: Int,
  extra: Int,
) {
  require is_settled(day, chiller, before, hour) and 0 <= hour < before.size and before[hour] != 0
  require 0 <= extra <= chiller.capacity - before[hour]
  require after.size == before.size and every at in 0..before.size {
    after[at] == before[at] + if at == hour { extra } else { 0 }
  }

  claim is_settled(day, chiller, after, hour)
}

// All that's added goes to unmet demand, so the tank's levels don't change.
proof fn topping_up_is_sound(
  day: Day,
  before: Draft,
  after: Draft,
  index: Int,
  hour: Int,
  extra: Int,
) {
  require 0 <= index < day.chillers.size and 0 <= hour < day.demand.size
  require is_sound(day, before, hour) and before.schedule[hour][index] != 0
  require is_raised(day, before, after, index, hour, hour + 1, extra)
  require extra == min(
    max(-(rules.level_after(day, before.schedule, hour) + before.surplus[hour]), 0),
    day.chillers[index].capacity - before.schedule[hour][index],
  )
  claim is_sound(day, after, hour)
  claim rules.level_after(day, after.schedule, hour)
    == rules.level_after(day, before.schedule, hour)

  prove every hours in 0..=day.demand.size {
    rules.level_after(day, after.schedule, hours) == rules.level_after(day, before.schedule, hours)
  }

  columns_after_raising(day, before, after, index, hour, hour + 1, extra)
  top_up_is_proper(
    day,
    day.chillers[index],
    rules.column(before.schedule, index),
    rules.column(after.schedule, index),
    hour,
    extra,
  )
}
