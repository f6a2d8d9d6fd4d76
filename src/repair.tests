import ./model { runs_in }
import ./plan { settle }
import ./sample_days { any_schedule, tiny_day }

// The same runs, and each way of switching one chiller on through one stretch of hours as well.
fn with_one_more_stretch(day: Day, runs: model.Runs) -> List<model.Runs> {
  var all: List<model.Runs> = [runs]
  for index in 0..day.chillers.size {
    for start in 0..day.hours() {
      var changed = copy runs
      for hour in start..day.hours() {
        changed[hour][index] = true
        all.push_unique(changed)
      }
    }
  }

  all
}

test "a repair serves as much as any one more stretch could, or is none if that gains nothing" {
  set_time_limit(120s)
  is_ongoing = each(false, true)
  var repairs = 0
  for seed in 0..1500 {
    day = tiny_day(u64(seed), is_ongoing)
    schedule = any_schedule(day, u64(seed))
    allowed = with_one_more_stretch(day, runs_in(schedule))
    least = allowed.filter_map(runs => model.best_score_with(day, runs)?.shortfall).min()

    shortfall = settle(day, schedule).shortfall
    if with_one_more_run(day, schedule, shortfall) is some(repaired) {
      expect allowed.has(runs_in(repaired))
      expect least == settle(day, repaired).shortfall and least != shortfall
      repairs += 1
    } else {
      expect least == shortfall
    }
  }

  expect repairs >= 200
}
