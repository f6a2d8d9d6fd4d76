// Lessens a schedule's shortfall by one more run, or one longer run. The outlook knows nothing of
// minimum runs, so a crowded sweep can drop every plan that starts a dear chiller early enough to
// cover a breakdown.
part proofs/repair

import ./day { Day }
import ./dispatch { turned_down, turned_up }
import ./plan { Schedule, can_follow }
import ./rules

// Switches at most one chiller on through one stretch of hours, and sets all the outputs again.
// Returns the schedule that serves the most, or none if none has less shortfall than `to_beat`.
pub fn with_one_more_run(day: Day, schedule: Schedule, to_beat: Int) -> Schedule? {
  proved require rules.is_feasible(day, schedule)
  claim if result is some(better) {
    rules.is_feasible(day, better) and rules.runs_flat_out_when_short(day, better)
  }

  lowest = turned_down(day, schedule)
  shortfall = least_shortfall(day, ranges_of(day, lowest)) else panic("a schedule overflows")
  var best = Best { shortfall, added_wh: 0, lowest }
  for index in 0..day.chillers.size {
    invariant rules.is_feasible(day, best.lowest)

    for start in 0..day.hours() {
      invariant rules.is_feasible(day, best.lowest)

      best.try_stretches(day, lowest, index, start)
    }
  }

  if best.shortfall < to_beat { turned_up(day, best.lowest) } else { none }
}

// The runs with the least shortfall so far, at their lowest outputs. Of those that tie, it's the
// ones whose added hours take the least electricity.
type Best { shortfall: Int, added_wh: Int, lowest: Schedule }

// Tries each stretch that begins in this hour, from the shortest to the longest.
fn Best.try_stretches(edit self, day: Day, lowest: Schedule, index: Int, start: Int) {
  proved require rules.is_feasible(day, lowest) and rules.is_feasible(day, @lowest)
  proved require 0 <= index < day.chillers.size and start >= 0
  claim rules.is_feasible(day, @lowest)

  chiller = day.chillers[index]
  var trial = copy lowest, ranges = ranges_of(day, lowest), added_wh = 0
  for hour in start..day.hours() {
    invariant rules.is_feasible(day, @lowest) and are_ranges_of(day, trial, ranges)
    invariant is_switched_on(day, lowest, trial, index, start, hour)

    if trial[hour][index] == 0 {
      trial[hour][index] = chiller.min_output
      ranges[hour] = range_of(day, trial[hour])
      added_wh += chiller.min_output * chiller.wh_per_unit
    }

    prove is_switched_on(day, lowest, trial, index, start, hour + 1)
    shortfall = least_shortfall(day, ranges) else continue
    if (shortfall, added_wh) >= (@shortfall, @added_wh) { continue }
    if can_follow(day, chiller, trial.map(outputs => outputs[index])) {
      prove trial.map(outputs => outputs[index]) == rules.column(trial, index)
      proof trial_is_feasible(day, lowest, trial, ranges, index, start, hour + 1)
      self = Best { shortfall, added_wh, lowest: trial }
    }
  }
}

// What an hour's running chillers can make between them.
data Range { least: Int, most: Int }

fn ranges_of(day: Day, lowest: Schedule) -> List<Range> {
  proved require rules.has_shape(day, lowest)
  claim are_ranges_of(day, lowest, result)

  lowest.map(outputs => range_of(day, outputs))
}

fn range_of(day: Day, lowest: [Int]) -> Range {
  proved require lowest.size == day.chillers.size
  claim result.least == lowest.sum()

  var most = 0
  for index, output in lowest {
    if output != 0 { most += day.chillers[index].capacity }
  }

  Range { least: lowest.sum(), most }
}

// The least that goes unserved if each hour's production is in its range, or none if the tank has
// to overflow. It follows the lowest and the highest level that the tank can be at.
fn least_shortfall(day: Day, ranges: [Range]) -> Int? {
  proved require ranges.size == day.hours()
  claim if result is not none { has_room_for_least(day, ranges) }

  var low: Int = day.tank.level, high: Int = day.tank.level, shortfall = 0
  for hour, range in ranges {
    invariant low == lowest_level(day, ranges, hour)
    invariant every hours in 0..=hour { lowest_level(day, ranges, hours) <= day.tank.capacity }

    low = max(low + range.least - day.demand[hour], 0)
    if low > day.tank.capacity { return none }
    stock = high + range.most - day.demand[hour]
    shortfall += max(-stock, 0)
    high = stock.clamp(0, day.tank.capacity)
  }

  shortfall
}
