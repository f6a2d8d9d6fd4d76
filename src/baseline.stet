// A call's first plan, which is quick enough to make for any deadline. It runs the plant as one
// would without a planner: finish the runs that are owed, use what's in the tank, and then follow
// the demand with the most efficient chillers, whatever the price.
part proofs/baseline

import ./day { Chiller, Day }
import ./owed
import ./plan { Schedule }
import ./rules

pub fn follow_demand(day: Day) -> Schedule {
  proved require rules.has_room_for_owed(day)
  claim rules.is_feasible(day, result) and rules.schedule_spares_nothing(day, result, day.hours())

  by_efficiency = List
    .filled_by(day.chillers.size, index => index)
    .sorted_by(index => day.chillers[index].wh_per_unit)

  schedule = owed.schedule(day)
  surplus = List.filled_by(day.hours(), hour => schedule[hour].sum() - day.demand[hour])
  var draft = Draft { schedule, surplus }
  var level: Int = day.tank.level
  for hour in 0..day.hours() {
    for at, index in by_efficiency {
      invariant is_sound(day, draft, hour) and level == rules.level_after(day, draft.schedule, hour)
      invariant rules.schedule_spares_nothing(day, draft.schedule, hour)
      invariant every called in by_efficiency[..at] {
        rules.slot_spares_nothing(day, draft.schedule, hour, called)
      }

      if level + draft.surplus[hour] < 0 { draft.call_on(day, index, hour, level) }
    }

    level = max(level + draft.surplus[hour], 0)
  }

  draft.schedule
}

// `surplus` is each hour's production so far, less its demand.
type Draft { schedule: Schedule, surplus: List<Int> }

// Has a chiller make as much of the hour's missing cold as it can, if it's able to run.
fn Draft.call_on(edit self, day: Day, index: Int, hour: Int, level: Int) {
  proved require is_sound(day, self, hour) and level == rules.level_after(day, @schedule, hour)
  claim is_sound(day, self, hour) and level == rules.level_after(day, @schedule, hour)
  claim if rules.schedule_spares_nothing(day, old @schedule, hour) {
    rules.schedule_spares_nothing(day, @schedule, hour)
  }

  claim rules.slot_spares_nothing(day, @schedule, hour, index)
  claim every other in 0..day.chillers.size {
    other == index or @schedule[hour][other] == (old @schedule)[hour][other]
  }

  chiller = day.chillers[index]
  if @schedule[hour][index] == 0 {
    was_running = if hour == 0 { chiller.running_hours > 0 } else { @schedule[hour - 1][index] > 0 }
    end = if was_running { hour + 1 } else { day.run_end(chiller, hour) }
    if not day.is_available(chiller, hour, end) { return }
    if @would_overflow(day, level, hour, end, chiller.min_output) { return }
    @add(day, index, hour, end, chiller.min_output)
    proof starting_is_sound(day, old self, self, index, hour, end)
  }

  spec running = self
  missing = max(-(level + @surplus[hour]), 0)
  extra = min(missing, chiller.capacity - @schedule[hour][index])
  @add(day, index, hour, hour + 1, extra)
  proof topping_up_is_sound(day, running, self, index, hour, extra)
  prove every hours in 0..=hour {
    rules.level_after(day, @schedule, hours) == rules.level_after(day, old @schedule, hours)
  }
}

// Has a chiller make `extra` more in each hour of `start..end`.
fn Draft.add(edit self, day: Day, index: Int, start: Int, end: Int, extra: Int) {
  require 0 <= index < day.chillers.size and 0 <= start < end <= day.hours()
  proved require is_tallied(day, self)
  claim is_raised(day, old self, self, index, start, end, extra)

  for hour in start..end {
    @schedule[hour][index] += extra
    @surplus[hour] += extra
  }
}

// Whether the tank would ever overflow if `extra` more were made in each hour of `start..end`.
fn Draft.would_overflow(
  self,
  day: Day,
  start_level: Int,
  start: Int,
  end: Int,
  extra: Int,
) -> Bool {
  proved require is_tallied(day, self) and 0 <= start < day.hours()
  proved require start_level == raised_level(day, @surplus, start, end, extra, start)
  claim result or every hours in start + 1..=day.hours() {
    raised_level(day, @surplus, start, end, extra, hours) <= day.tank.capacity
  }

  var level = start_level
  for hour in start..day.hours() {
    invariant level == raised_level(day, @surplus, start, end, extra, hour)

    level = max(level + @surplus[hour] + if hour < end { extra } else { 0 }, 0)
    if level > day.tank.capacity { return true }
  }

  false
}
