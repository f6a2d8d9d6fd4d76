import ./day { Chiller }
import ./model
import ./sample_days { tiny_day }

test "no real plan beats the outlook" (seed: u64) {
  day = tiny_day(seed, is_ongoing: each(false, true))
  expect score_at_start(day, at_hour_ends(day)) <= model.best_score(day)
}

test "the outlook is exact if chillers have no minimums" (seed: u64) {
  strict = tiny_day(seed, is_ongoing: each(false, true))
  chillers = strict.chillers.map(chiller => Chiller { ..chiller, min_output: 1, min_run_hours: 1 })
  day = Day { ..strict, chillers }
  expect score_at_start(day, at_hour_ends(day)) == model.best_score(day)
}

test "cold is worth making while it saves more than it costs" {
  dear = Segment { width: 3, saving: Score { cost: 9 } }
  cheap = Segment { width: 4, saving: Score { cost: 5 } }
  outlook = Outlook([dear, cheap], 7, Score {})
  expect [4, 5, 9].map(cost => outlook.worth_making_to(cost)) == [7, 3, none]
}
