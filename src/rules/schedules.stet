// What makes a planner's schedule feasible, and what it leaves unserved.
part of rules

// Whether the plant can follow what a planner proposes. `schedule[hour][chiller]` is an output.
pub spec fn is_feasible(day: Day, schedule: [[Int]]) -> Bool {
  has_shape(day, schedule)
    and never_overflows(day, schedule, day.demand.size)
    and every index, chiller in day.chillers {
      is_run_properly(day, chiller, column(schedule, index))
    }
}

pub spec fn has_shape(day: Day, schedule: [[Int]]) -> Bool {
  schedule.size == day.demand.size
    and every outputs in schedule { outputs.size == day.chillers.size }
}

pub spec fn column(schedule: [[Int]], index: Int) -> [Int] {
  schedule.map(outputs => outputs.get(index) else 0)
}

pub spec fn never_overflows(day: Day, schedule: [[Int]], hours: Int) -> Bool {
  every count in 0..=hours { level_after(day, schedule, count) <= day.tank.capacity }
}

// What the tank holds after that many hours, if all the demand that can be served is.
pub spec fn level_after(day: Day, schedule: [[Int]], hours: Int) -> Int {
  claim result >= 0

  if not (1 <= hours <= min(schedule.size, day.demand.size)) { return day.tank.level }
  max(level_after(day, schedule, hours - 1) + schedule[hours - 1].sum() - day.demand[hours - 1], 0)
}

// What goes unserved in this hour, if all the demand that can be served is.
pub spec fn shortfall_in(day: Day, schedule: [[Int]], hour: Int) -> Int {
  if not (0 <= hour < min(schedule.size, day.demand.size)) { return 0 }
  max(day.demand[hour] - level_after(day, schedule, hour) - schedule[hour].sum(), 0)
}

pub spec fn total_shortfall(day: Day, schedule: [[Int]]) -> Int {
  range_list(0, day.demand.size).sum(hour => shortfall_in(day, schedule, hour))
}

// The owed hours alone, at each chiller's lowest output.
pub spec fn owed_schedule(day: Day) -> [[Int]] {
  range_list(0, day.demand.size).map(at => {
    day.chillers.map(chiller => if is_owed(chiller, at) { Int(chiller.min_output) } else { 0 })
  })
}

pub spec fn has_room_for_owed(day: Day) -> Bool {
  never_overflows(day, owed_schedule(day), day.demand.size)
}
