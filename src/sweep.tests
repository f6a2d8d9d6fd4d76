import ./model
import ./outlook { at_hour_ends }
import ./plan { settle }
import ./sample_days { tiny_day }

const any_plan = Score { shortfall: 1_000_000 }
const finest = Resolution { tank_step: 1, width: 1000 }

fn swept(day: Day, resolution: Resolution, to_beat: Score) -> Score? {
  outlooks = at_hour_ends(day)
  var sweep = Sweep(day, resolution, to_beat)
  while not sweep.is_over(day) { _ = sweep.step(day, outlooks) }
  found = try sweep.best(day)
  expect settle(day, found.schedule).score() == found.score
  found.score
}

test "the finest sweep finds the best plan" (seed: u64) {
  day = tiny_day(seed)
  best = model.best_score(day)
  expect swept(day, finest, any_plan) == if day.chillers.is_empty() { none } else { best }
  expect swept(day, finest, best) is none
}

test "even the narrowest sweep never runs into a dead end" (seed: u64) {
  day = tiny_day(seed)
  found = swept(day, Resolution { tank_step: 100, width: 1 }, any_plan)
  expect (found is none) == day.chillers.is_empty()
}

test "a narrow sweep that misses the best plan knows that it was crowded" {
  set_time_limit(120s)
  var misses = 0
  for seed in 0..1000 {
    day = tiny_day(u64(seed))
    outlooks = at_hour_ends(day)
    var sweep = Sweep(day, Resolution { tank_step: 1, width: 1 }, any_plan)
    while not sweep.is_over(day) { _ = sweep.step(day, outlooks) }
    if sweep.best(day)?.score != swept(day, finest, any_plan) {
      expect sweep.was_crowded
      misses += 1
    }
  }

  expect misses > 0
}
