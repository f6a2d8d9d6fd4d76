import ./day { Chiller, Tank }
import ./plan { settle }
import ./sample_days { awkward_day, tiny_day }

fn two_chillers(tank_capacity: Int) -> Day {
  Day {
    demand: [6, 1, 3],
    prices: [1, 1, 1],
    tank: Tank { capacity: tank_capacity, level: 0 },
    chillers: [
      Chiller { name: "old", capacity: 9, wh_per_unit: 900, min_run_hours: 1 },
      Chiller { name: "new", capacity: 5, min_output: 4, wh_per_unit: 500, min_run_hours: 2 },
    ],
  }
}

test "the efficient chiller goes first, and the tank takes what its minimum run leaves over" {
  expect follow_demand(two_chillers(3)) == [[1, 5], [0, 4], [0, 0]]
}

test "a chiller isn't started if its minimum run would overflow the tank" {
  expect follow_demand(two_chillers(2)) == [[6, 0], [1, 0], [3, 0]]
}

test "with an open end, a chiller may start in the last hour" {
  day = Day { ..two_chillers(1), open_end: true, demand: [0, 0, 5] }
  expect follow_demand(day) == [[0, 0], [0, 0], [0, 5]]
}

test "every day gets a workable first plan" {
  is_ongoing = each(false, true)
  for seed in 0..5000 {
    day = tiny_day(u64(seed), is_ongoing)
    expect settle(day, follow_demand(day)).hours.size == day.hours()
  }
}

test "a large, awkward day gets a workable first plan" {
  set_time_limit(120s)
  is_ongoing = each(false, true)
  for seed in 0..500 {
    day = awkward_day(u64(seed), is_ongoing)
    expect settle(day, follow_demand(day)).hours.size == day.hours()
  }
}
