// Nobody goes short while a running chiller could make more.
part of rules

// The rule, for one chiller in an hour that has this shortfall. The others just apply it.
pub spec fn spares_nothing(chiller: Chiller, output: Int, shortfall: Int) -> Bool {
  shortfall == 0 or output == 0 or output == chiller.capacity
}

pub spec fn plan_spares_nothing(day: Day, plan: Plan) -> Bool {
  every hour in plan.hours {
    hour.outputs.size == day.chillers.size and every index, output in hour.outputs {
      spares_nothing(day.chillers[index], output, hour.shortfall)
    }
  }
}

// For each chiller, in that many of the day's first hours.
pub spec fn schedule_spares_nothing(day: Day, schedule: [[Int]], hours: Int) -> Bool {
  every hour in 0..hours {
    every index in 0..day.chillers.size { slot_spares_nothing(day, schedule, hour, index) }
  }
}

// For one chiller in one hour of a schedule.
pub spec fn slot_spares_nothing(day: Day, schedule: [[Int]], hour: Int, index: Int) -> Bool {
  has_shape(day, schedule)
    and 0 <= hour < day.demand.size
    and 0 <= index < day.chillers.size
    and spares_nothing(
      day.chillers[index],
      schedule[hour][index],
      shortfall_in(day, schedule, hour),
    )
}
