import ./baseline { follow_demand }
import ./model { runs_in }
import ./plan { settle }
import ./sample_days { any_schedule, awkward_day, tiny_day }

test "no other outputs for the same runs score better" {
  set_time_limit(120s)
  is_ongoing = each(false, true)
  for seed in 0..3000 {
    day = tiny_day(u64(seed), is_ongoing)
    schedule = any_schedule(day, u64(seed))
    best = turned_up(day, turned_down(day, schedule))
    expect runs_in(best) == runs_in(schedule)
    expect settle(day, best).score() == model.best_score_with(day, runs_in(schedule))
  }
}

test "a large, awkward day's runs get outputs that are no worse" {
  set_time_limit(120s)
  is_ongoing = each(false, true)
  for seed in 0..100 {
    day = awkward_day(u64(seed), is_ongoing)
    first = follow_demand(day)
    best = turned_up(day, turned_down(day, first))
    expect settle(day, best).score() <= settle(day, first).score()
  }
}
