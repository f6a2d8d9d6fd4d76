// Nobody goes short while a running chiller could make more.
part of rules

// Whether every hour that has a shortfall has each running chiller at its capacity.
pub spec fn spares_nothing_when_short(day: Day, plan: Plan) -> Bool {
  every hour in plan.hours { hour.shortfall == 0 or is_flat_out(day, hour.outputs) }
}

pub spec fn is_flat_out(day: Day, outputs: [Int]) -> Bool {
  outputs.size == day.chillers.size
    and every index, output in outputs { output == 0 or output == day.chillers[index].capacity }
}

pub spec fn runs_flat_out_when_short(day: Day, schedule: [[Int]]) -> Bool {
  every hour, outputs in schedule {
    shortfall_in(day, schedule, hour) == 0 or is_flat_out(day, outputs)
  }
}
