// When one more run, or one longer run, wouldn't serve more demand.
part of rules

// One chiller, switched on through the hours `start..end`.
pub spec data Stretch { index: Int, start: Int, end: Int }

// Whether every workable plan has at least this shortfall, if it has the schedule's runs and at
// most one more stretch.
pub spec fn is_beyond_repair(day: Day, schedule: [[Int]], shortfall: Int) -> Bool {
  is_no_help(day, schedule, shortfall, none) and every index in 0..day.chillers.size {
    every start in 0..day.demand.size {
      every end in start + 1..=day.demand.size {
        is_no_help(day, schedule, shortfall, Stretch { index, start, end })
      }
    }
  }
}

// Whether every workable plan with the schedule's runs, and any that's added, has at least this
// shortfall. With none added, only the outputs may differ.
pub spec fn is_no_help(day: Day, schedule: [[Int]], shortfall: Int, added: Stretch?) -> Bool {
  every other: Plan {
    if is_workable(day, other) and has_runs(other, schedule, added) { other.shortfall >= shortfall }
  }
}

// Whether the plan has just the schedule's runs, and the added stretch as well.
pub spec fn has_runs(plan: Plan, schedule: [[Int]], added: Stretch?) -> Bool {
  plan.hours.size == schedule.size and every at, hour in plan.hours {
    hour.outputs.size == schedule[at].size and every index, output in hour.outputs {
      (output != 0) == (schedule[at][index] != 0 or switches_on(added, at, index))
    }
  }
}

pub spec fn switches_on(added: Stretch?, hour: Int, index: Int) -> Bool {
  added is some(stretch) and stretch.index == index and stretch.start <= hour < stretch.end
}

pub proof fn full_service_is_beyond_repair(day: Day, plan: Plan) {
  claim if plan.shortfall <= 0 { is_beyond_repair(day, schedule_of(plan), plan.shortfall) }

  prove every other: Plan {
    if is_workable(day, other) { other.shortfall >= 0 }
  }
}
