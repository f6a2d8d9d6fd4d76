import random
import ./day { Chiller, Tank }
import ./model
import ./sample_days { tiny_day, with_running_chillers }

fn one_hour_into_its_run(down_hours: [Int] = [], min_run_hours: Int = 3) -> Day {
  chiller = Chiller {
    name: "A",
    capacity: 9,
    min_output: 4,
    wh_per_unit: 1,
    min_run_hours,
    down_hours,
    running_hours: 1,
  }

  Day {
    demand: [9, 0, 0],
    prices: [1, 1, 1],
    tank: Tank { capacity: 7, level: 0 },
    chillers: [chiller],
  }
}

test "a chiller owes the rest of its minimum run, until its first breakdown or the day's end" {
  expect schedule(one_hour_into_its_run()) == [[4], [4], [0]]
  expect schedule(one_hour_into_its_run(down_hours: [2, 1])) == [[4], [0], [0]]
  expect schedule(one_hour_into_its_run(down_hours: [0])) == [[0], [0], [0]]
  expect schedule(one_hour_into_its_run(min_run_hours: 48)) == [[4], [4], [4]]
}

test "demand that went unserved makes no room for later hours" {
  expect first_overflow(one_hour_into_its_run()) is none
  expect first_overflow(one_hour_into_its_run(min_run_hours: 4)) == 2
}

test "the owed hours overflow on just the days on which the model finds no plan" {
  set_time_limit(120s)
  var rng = random.new(1), refused = 0
  for seed in 0..2000 {
    day = with_running_chillers(tiny_day(u64(seed), is_ongoing: true), edit rng)
    expect (first_overflow(day) is none) == model.has_plan(day)
    if first_overflow(day) is not none { refused += 1 }
  }

  expect refused >= 100
}
