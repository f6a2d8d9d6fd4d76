// When one more run, or one longer run, wouldn't serve more demand.
part of rules

// Whether every workable plan has at least this shortfall, if it has the schedule's runs and at
// most one chiller on through one more stretch of hours.
pub spec fn is_beyond_repair(day: Day, schedule: [[Int]], shortfall: Int) -> Bool {
  stretch_is_no_help(day, schedule, shortfall, 0, 0, 0)  // This one is empty.
    and every index in 0..day.chillers.size {
      every start in 0..day.demand.size {
        every end in start + 1..=day.demand.size {
          stretch_is_no_help(day, schedule, shortfall, index, start, end)
        }
      }
    }
}

pub proof fn full_service_is_beyond_repair(day: Day, plan: Plan) {
  claim if plan.shortfall <= 0 { is_beyond_repair(day, schedule_of(plan), plan.shortfall) }

  prove every other: Plan {
    if is_workable(day, other) { other.shortfall >= 0 }
  }
}

pub spec fn stretch_is_no_help(
  day: Day,
  schedule: [[Int]],
  shortfall: Int,
  index: Int,
  start: Int,
  end: Int,
) -> Bool {
  every other: Plan {
    if is_workable(day, other) and adds_stretch(schedule, other, index, start, end) {
      other.shortfall >= shortfall
    }
  }
}

// Whether `other` has just the schedule's runs, and that chiller on through `start..end` as well.
pub spec fn adds_stretch(schedule: [[Int]], other: Plan, index: Int, start: Int, end: Int) -> Bool {
  other.hours.size == schedule.size and every at, hour in other.hours {
    hour.outputs.size == schedule[at].size and every each, output in hour.outputs {
      (output != 0) == (schedule[at][each] != 0 or (each == index and start <= at < end))
    }
  }
}
