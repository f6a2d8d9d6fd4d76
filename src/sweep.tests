import ./model
import ./outlook { at_hour_ends, score_at_start }
import ./plan { settle }
import ./sample_days { awkward_day, tiny_day }

const any_plan = Score { shortfall: Int.max_value() }
const finest = Resolution { tank_step: 1, width: 1000 }

fn swept(day: Day, resolution: Resolution, to_beat: Score) -> Score? {
  outlooks = at_hour_ends(day)
  var sweep = Sweep(day, resolution, to_beat)
  while not sweep.is_over(day) { _ = sweep.step(day, outlooks) }
  found = try sweep.best(day)
  expect settle(day, found.schedule).score() == found.score
  found.score
}

test "the finest sweep finds the best plan" (seed: u64) {
  day = tiny_day(seed, is_ongoing: each(false, true))
  best = model.best_score(day)
  expect swept(day, finest, any_plan) == if day.chillers.is_empty() { none } else { best }
  expect swept(day, finest, best) is none
}

test "even the narrowest sweep never runs into a dead end" (seed: u64) {
  day = tiny_day(seed, is_ongoing: each(false, true))
  found = swept(day, Resolution { tank_step: 100, width: 1 }, any_plan)
  expect (found is none) == day.chillers.is_empty()
}

test "a narrow sweep that misses the best plan knows that it was crowded" {
  set_time_limit(120s)
  is_ongoing = each(false, true)
  var misses = 0
  for seed in 0..1000 {
    day = tiny_day(u64(seed), is_ongoing)
    outlooks = at_hour_ends(day)
    var sweep = Sweep(day, Resolution { tank_step: 1, width: 1 }, any_plan)
    while not sweep.is_over(day) { _ = sweep.step(day, outlooks) }
    if sweep.best(day)?.score != swept(day, finest, any_plan) {
      expect sweep.was_crowded
      misses += 1
    }
  }

  expect misses > 0
}

// With nothing to beat, every sweep has to end in a schedule, which `swept` then checks.
test "a sweep of a large, awkward day ends in a workable plan, and scores it exactly" {
  set_time_limit(120s)
  is_ongoing = each(false, true)
  for seed in 0..150 {
    day = awkward_day(u64(seed), is_ongoing)
    span = day.tank.capacity + (day.demand.max() else panic("a day has at least one hour"))
    resolution = Resolution { tank_step: span / (1 + seed % 5) + 1, width: 1 + seed % 3 }
    score = swept(day, resolution, any_plan) else panic("day {seed} ran into a dead end")
    expect score_at_start(day, at_hour_ends(day)) <= score
  }
}
