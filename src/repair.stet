// Lessens a schedule's shortfall by one more run, or one longer run. The outlook knows nothing of
// minimum runs, so a crowded sweep can drop every plan that starts a dear chiller early enough to
// cover a breakdown.
part proofs/repair

import ./day { Chiller, Day }
import ./dispatch { is_lowest_of, turned_down, turned_up }
import ./plan { Plan, Schedule, can_follow }
import ./rules { Stretch }

// Switches at most one chiller on through one stretch of hours, and sets all the outputs again.
// Returns the schedule that serves the most, or none if none has less shortfall than `to_beat`.
pub fn with_one_more_run(day: Day, schedule: Schedule, to_beat: Int) -> Schedule? {
  proved require rules.is_feasible(day, schedule)
  claim if result is some(better) {
    rules.is_feasible(day, better) and rules.schedule_spares_nothing(day, better, day.hours())
  }

  claim if result is none { rules.is_beyond_repair(day, schedule, to_beat) }

  lowest = turned_down(day, schedule)
  ranges = ranges_of(day, lowest)
  shortfall = least_shortfall(day, ranges) else panic("a feasible schedule overflows")
  proof ranges_bound_shortfall(day, lowest, lowest, ranges, shortfall, none)

  var best = BestRepair { shortfall, added_wh: 0, lowest }
  for index in 0..day.chillers.size {
    for start in 0..day.hours() { best.try_stretches(day, lowest, index, start) }
  }

  if best.shortfall < to_beat { return turned_up(day, best.lowest) }
  proof same_runs_are_beyond_repair(day, schedule, lowest, to_beat)
  none
}

// Of the runs that have been tried, those with the least shortfall, at their lowest outputs. Of
// any that tie, it's the ones whose added hours take the least electricity.
type BestRepair { shortfall: Int, added_wh: Int, lowest: Schedule }

// Tries each stretch that begins in this hour, from the shortest to the longest.
fn BestRepair.try_stretches(edit self, day: Day, lowest: Schedule, index: Int, start: Int) {
  proved require rules.is_feasible(day, lowest) and rules.is_feasible(day, @lowest)
  proved require is_turned_down(day, lowest)
  proved require 0 <= index < day.chillers.size and 0 <= start < day.hours()
  claim rules.is_feasible(day, @lowest) and @shortfall <= old @shortfall
  claim is_no_help_up_to(day, lowest, @shortfall, Stretch { index, start, end: day.hours() })

  chiller = day.chillers[index]
  var trial = copy lowest, ranges = ranges_of(day, lowest), added_wh = 0
  for hour in start..day.hours() {
    // `trial` has the stretch up to this hour.
    invariant is_switched_on(day, lowest, trial, Stretch { index, start, end: hour })

    // Neither that stretch nor a shorter one beats the best so far.
    invariant is_no_help_up_to(day, lowest, @shortfall, Stretch { index, start, end: hour })

    spec stretch = Stretch { index, start, end: hour + 1 }
    if trial[hour][index] == 0 {
      trial[hour][index] = chiller.min_output
      ranges[hour] = range_of(day, trial[hour])
      added_wh += chiller.min_output * chiller.wh_per_unit
    }

    if least_shortfall(day, ranges) is some(shortfall) {
      proof ranges_bound_shortfall(day, lowest, trial, ranges, shortfall, stretch)
      if (shortfall, added_wh) < (@shortfall, @added_wh) {
        column = trial.map(outputs => outputs[index])
        if can_follow(day, chiller, column) {
          proof trial_is_feasible(day, lowest, trial, ranges, stretch)
          self = BestRepair { shortfall, added_wh, lowest: trial }
        } else {
          proof improper_run_is_no_help(day, lowest, trial, @shortfall, stretch)
        }
      }
    } else {
      proof ranges_bound_shortfall(day, lowest, trial, ranges, @shortfall, stretch)
    }
  }
}

// What an hour's running chillers can make between them.
data Range { least: Int, most: Int }

fn ranges_of(day: Day, lowest: Schedule) -> List<Range> {
  proved require rules.has_shape(day, lowest)
  claim are_ranges_of(day, lowest, result)

  lowest.map(outputs => range_of(day, outputs))
}

fn range_of(day: Day, lowest: [Int]) -> Range {
  proved require lowest.size == day.chillers.size
  claim result.least == lowest.sum() and result.most == highest(day, lowest).sum()

  var most = 0
  for index, output in lowest {
    invariant most == highest(day, lowest)[..index].sum()

    if output != 0 { most += day.chillers[index].capacity }
  }

  Range { least: lowest.sum(), most }
}

// The least that goes unserved if each hour's production is in its range, or none if the tank has
// to overflow. It follows the lowest and the highest level that the tank can be at.
fn least_shortfall(day: Day, ranges: [Range]) -> Int? {
  proved require ranges.size == day.hours()
  claim if result is not none { has_room_for_least(day, ranges) }
  claim every plan: Plan {
    if is_within(day, plan, ranges) { result is some(least) and least <= plan.shortfall }
  }

  var low: Int = day.tank.level, high: Int = day.tank.level, shortfall = 0
  for hour, range in ranges {
    invariant low == lowest_level(day, ranges, hour)
    invariant every plan: Plan {
      if is_within(day, plan, ranges) { does_no_better(day, plan, hour, low, high, shortfall) }
    }

    low = max(low + range.least - day.demand[hour], 0)
    if low > day.tank.capacity { return none }
    stock = high + range.most - day.demand[hour]
    shortfall += max(-stock, 0)
    high = stock.clamp(0, day.tank.capacity)
  }

  shortfall
}
