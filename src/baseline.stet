// A call's first plan, which is quick enough to make for any deadline. It runs the plant as one
// would without a planner: use what's in the tank, and then follow the demand with the most
// efficient chillers, whatever the price.
import ./day { Day }
import ./plan { Schedule }

pub fn follow_demand(day: Day) -> Schedule {
  by_efficiency = List
    .filled_by(day.chillers.size, index => index)
    .sorted_by(index => day.chillers[index].wh_per_unit)

  var draft = Draft {
    schedule: List.filled(day.hours(), List.filled(day.chillers.size, 0)),
    surplus: day.demand.map(demand => -demand),
  }

  var level: Int = day.tank.level
  for hour in 0..day.hours() {
    for index in by_efficiency {
      if level + draft.surplus[hour] < 0 { draft.call_on(day, index, hour, level) }
    }

    level = max(level + draft.surplus[hour], 0)
  }

  draft.schedule
}

// `surplus` is each hour's production so far, less its demand.
type Draft { schedule: Schedule, surplus: List<Int> }

// Has a chiller make as much of the hour's missing cold as it can, if it's able to run.
fn Draft.call_on(edit self, day: Day, index: Int, hour: Int, level: Int) {
  chiller = day.chillers[index]
  if @schedule[hour][index] == 0 {
    was_running = hour > 0 and @schedule[hour - 1][index] > 0
    end = hour + if was_running { 1 } else { chiller.min_run_hours }
    if not day.is_available(chiller, hour, end) { return }
    if @would_overflow(day, level, hour, end, chiller.min_output) { return }
    for at in hour..end { @add(at, index, chiller.min_output) }
  }

  missing = max(-(level + @surplus[hour]), 0)
  @add(hour, index, min(missing, chiller.capacity - @schedule[hour][index]))
}

fn Draft.add(edit self, hour: Int, index: Int, output: Int) {
  @schedule[hour][index] += output
  @surplus[hour] += output
}

// Whether the tank would ever overflow if `extra` more were made in each hour of `start..end`.
fn Draft.would_overflow(
  self,
  day: Day,
  start_level: Int,
  start: Int,
  end: Int,
  extra: Int,
) -> Bool {
  var level = start_level
  for hour in start..day.hours() {
    level = max(level + @surplus[hour] + if hour < end { extra } else { 0 }, 0)
    if level > day.tank.capacity { return true }
  }

  false
}
