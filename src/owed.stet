// What the chillers that are already running have to make, in every plan. It's the least that the
// plant can make, so a day has a workable plan just if the tank has room for this.
part proofs/owed

import ./day { Day }
import ./plan { Plan, Schedule }
import ./rules

// Each chiller runs for just the hours that it owes, at its lowest output.
pub fn schedule(day: Day) -> Schedule {
  claim result == rules.owed_schedule(day)

  owed_hours = day.chillers.map(chiller => day.hours_owed(chiller))
  List.filled_by(day.hours(), hour => {
    List.filled_by(day.chillers.size, index => {
      if hour < owed_hours[index] { Int(day.chillers[index].min_output) } else { 0 }
    })
  })
}

// The first hour in which that schedule would overflow the tank, or none if it fits.
pub fn first_overflow(day: Day) -> Int? {
  claim (result is none) == rules.has_room_for_owed(day)
  claim if result is some(hour) {
    rules.never_overflows(day, rules.owed_schedule(day), hour)
      and not rules.never_overflows(day, rules.owed_schedule(day), hour + 1)
  }

  claim every plan: Plan {
    if rules.is_workable(day, plan) { result is none }
  } by {
    if rules.is_workable(day, plan) { workable_plan_leaves_room(day, plan) }
  }

  var level: Int = day.tank.level
  for hour, outputs in schedule(day) {
    invariant level == rules.level_after(day, rules.owed_schedule(day), hour)

    level = max(level + outputs.sum() - day.demand[hour], 0)
    if level > day.tank.capacity { return hour }
  }

  none
}
