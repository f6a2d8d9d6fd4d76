// Why the plant can follow new outputs for the same runs, and why they spare nothing in a shortage.
part of dispatch

proof fn turning_down_is_feasible(day: Day, before: [[Int]], after: [[Int]]) {
  require rules.is_feasible(day, before) and is_lowest_of(day, before, after)
  claim rules.is_feasible(day, after)

  prove every hour, outputs in after { outputs.sum() <= before[hour].sum() }

  prove every hours in 0..=day.demand.size {
    rules.level_after(day, after, hours) <= rules.level_after(day, before, hours)
  }
}

spec fn is_in_day(day: Day, slot: Slot) -> Bool {
  0 <= slot.hour < day.demand.size and 0 <= slot.index < day.chillers.size
}

// What goes unserved in the hours `start..end`.
spec fn shortfall_from(day: Day, schedule: [[Int]], start: Int, end: Int) -> Int {
  claim result >= 0

  if end <= max(start, 0) { return 0 }
  shortfall_from(day, schedule, start, end - 1) + rules.shortfall_in(day, schedule, end - 1)
}

// Whether `extra` more in this hour would be used up, or else fit in the tank, until `end`.
spec fn has_room(day: Day, schedule: [[Int]], hour: Int, extra: Int, end: Int) -> Bool {
  every hours in hour + 1..=end {
    rules.level_after(day, schedule, hours) + extra
      <= day.tank.capacity + shortfall_from(day, schedule, hour, hours)
  }
}

// What's added goes to each later shortfall in turn, and the rest stays in the tank.
proof fn level_after_adding(
  day: Day,
  before: [[Int]],
  after: [[Int]],
  hour: Int,
  extra: Int,
  hours: Int,
) {
  require rules.has_shape(day, before) and rules.has_shape(day, after)
  require 0 <= hour and 0 <= extra and 0 <= hours <= day.demand.size
  require every at, outputs in after {
    outputs.sum() == before[at].sum() + if at == hour { extra } else { 0 }
  }

  claim rules.level_after(day, after, hours)
    == rules.level_after(day, before, hours)
      + if hours > hour { max(extra - shortfall_from(day, before, hour, hours), 0) } else { 0 }

  if hours > 0 {
    level_after_adding(day, before, after, hour, extra, hours - 1)
  }
}

proof fn turning_up_is_sound(day: Day, before: [[Int]], after: [[Int]], slot: Slot, extra: Int) {
  require rules.is_feasible(day, before) and is_in_day(day, slot)

  spec hour = slot.hour
  spec output = before[hour][slot.index]
  spec spare = day.chillers[slot.index].capacity - output

  require output != 0 and min(spare, rules.shortfall_in(day, before, hour)) <= extra <= spare
  require has_room(day, before, hour, extra, day.demand.size)
  require after == before.with_item_at(hour, before[hour].with_item_at(slot.index, output + extra))

  claim rules.is_feasible(day, after)
    and rules.slot_spares_nothing(day, after, slot.hour, slot.index)
  claim every other: Slot {
    if rules.slot_spares_nothing(day, before, other.hour, other.index) {
      rules.slot_spares_nothing(day, after, other.hour, other.index)
    }
  }

  outputs = rules.column(before, slot.index)
  prove every hours in 0..=day.demand.size {
    rules.level_after(day, before, hours)
      <= rules.level_after(day, after, hours)
      <= day.tank.capacity
  } by {
    level_after_adding(day, before, after, hour, extra, hours)
  }

  prove rules.column(after, slot.index) == outputs.with_item_at(hour, output + extra)
  prove every other in 0..day.chillers.size {
    if other != slot.index { rules.column(after, other) == rules.column(before, other) }
  }
}
