// Why no minimum run is cut short when one plan takes over from another. This counts the hours that
// a chiller has really run, and doesn't go by what the rules say that it owes.
part of rules

// Whether the chiller stops in this hour, before it has run for its minimum.
spec fn stops_early(chiller: Chiller, outputs: [Int], at: Int) -> Bool {
  0 <= at < outputs.size
    and outputs[at] == 0
    and 0 < run_length(chiller, outputs[..at]) < chiller.min_run_hours
}

// The plant follows `plan` for some hours, and then `next_plan`. The next call has to give this
// chiller its true running hours and the same minimum, but anything else in it may differ.
pub proof fn replanning_cuts_no_run_short(
  day: Day,
  plan: Plan,
  index: Int,
  followed: Int,
  next_day: Day,
  next_plan: Plan,
  next_index: Int,
) {
  require is_workable(day, plan) and is_workable(next_day, next_plan)
  require 0 <= index < day.chillers.size and 0 <= next_index < next_day.chillers.size
  require 0 <= followed <= plan.hours.size

  spec chiller = day.chillers[index]
  spec next = next_day.chillers[next_index]
  spec done = outputs_of(plan.hours, index)[..followed]
  spec rest = outputs_of(next_plan.hours, next_index)

  require next.min_run_hours == chiller.min_run_hours
  require next.running_hours == stated_running_hours(chiller, done)

  claim every at in 0..done.size + rest.size {
    if stops_early(chiller, done + rest, at) {
      if at < followed { chiller.down_hours.has(at) } else { next.down_hours.has(at - followed) }
    }
  }

  // Until the handover, the first plan keeps the rule by itself.
  prove every at in 0..followed {
    if stops_early(chiller, done + rest, at) { chiller.down_hours.has(at) }
  } by {
    // That's so of any one workable plan.
    only_a_breakdown_stops_early(day, chiller, outputs_of(plan.hours, index), at)
  }

  // From then on the next plan does, since it counts each run's hours just as the first would have.
  prove every at in followed..done.size + rest.size {
    if stops_early(chiller, done + rest, at) { next.down_hours.has(at - followed) }
  } by {
    running_hours_carry_over(chiller, done, next, rest[..at - followed])
    only_a_breakdown_stops_early(next_day, next, rest, at - followed)
  }
}

proof fn only_a_breakdown_stops_early(day: Day, chiller: Chiller, outputs: [Int], at: Int) {
  require outputs.size == day.demand.size and 0 <= at < outputs.size
  require is_run_properly(day, chiller, outputs) and every down in chiller.down_hours { down >= 0 }
  claim if stops_early(chiller, outputs, at) { chiller.down_hours.has(at) }

  run_began(chiller, outputs, at)
}

// The run that has lasted until this hour began that many hours ago, perhaps before the day.
proof fn run_began(chiller: Chiller, outputs: [Int], at: Int) {
  require 0 <= at <= outputs.size

  spec start = at - run_length(chiller, outputs[..at])
  claim every hour in max(start, 0)..at { outputs[hour] != 0 }
  claim if start < 0 {
    start == -chiller.running_hours
  } else {
    not was_running(chiller, outputs, start)
  }

  if at > 0 { run_began(chiller, outputs, at - 1) }
}

proof fn running_hours_carry_over(chiller: Chiller, done: [Int], next: Chiller, rest: [Int]) {
  require next.running_hours == stated_running_hours(chiller, done)
  claim stated_running_hours(chiller, done + rest) == stated_running_hours(next, rest)

  if not rest.is_empty() {
    running_hours_carry_over(chiller, done, next, rest[..rest.size - 1])
  }
}
