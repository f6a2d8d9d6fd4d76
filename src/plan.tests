import ./day { Tank }

fn four_hours(down_hours: [Int] = [], running_hours: Int = 0) -> Day {
  Day {
    demand: [1, 0, 9, 4],
    prices: [10, -1, 40, 40],
    tank: Tank { capacity: 6, level: 2 },
    chillers: [
      Chiller {
        name: "A",
        capacity: 5,
        min_output: 2,
        wh_per_unit: 100,
        min_run_hours: 2,
        down_hours,
        running_hours,
      },
    ],
  }
}

fn making(outputs: [Int]) -> Schedule { outputs.map(output => [output]) }

test "each hour is accounted for" {
  plan = settle(four_hours(), making([3, 2, 2, 0]))
  expect plan.hours.map(hour => hour.tank_change) == [2, 2, -6, 0]
  expect plan.hours.map(hour => hour.tank_level) == [4, 6, 0, 0]
  expect plan.hours.map(hour => hour.served) == [1, 0, 8, 0]
  expect plan.hours.map(hour => hour.shortfall) == [0, 0, 1, 4]
  expect plan.hours.map(hour => hour.cost) == [3000, -200, 8000, 0]
  expect plan.score() == Score { shortfall: 5, cost: 10_800 }
}

test "a single unit too many overflows the tank" {
  expect settle(four_hours(), making([3, 3, 0, 0])) fails :tank_overflows(1)
}

test "a run can't be cut short, even by the start or the end of the day" {
  outputs = each([2, 0, 0, 0], [0, 0, 2, 0], [0, 0, 0, 2], [2, 2, 0, 2])
  expect settle(four_hours(), making(outputs)) fails :chiller_misused(0)
}

test "an open end excuses only a run that reaches the last hour" {
  day = Day { ..four_hours(), open_end: true }
  expect settle(day, making([0, 0, 0, 2])).cost == 8000
  expect settle(day, making(each([2, 0, 0, 2], [0, 0, 2, 0]))) fails :chiller_misused(0)
}

test "a run from before the day has to make up its minimum, and no more" {
  expect settle(four_hours(running_hours: 1), making([0, 0, 2, 2])) fails :chiller_misused(0)
  expect settle(four_hours(running_hours: each(1, 2)), making([2, 0, 0, 0])).cost == 2000
}

test "after a breakdown, a chiller that was running needs a whole new run" {
  day = four_hours([0], running_hours: 1)
  expect settle(day, making([0, 2, 0, 0])) fails :chiller_misused(0)
  expect settle(day, making([0, 0, 0, 0])).cost == 0
}

test "running hours count from before the day, unless the run was broken, and stop at 100,000" {
  (before, outputs, after) = each(
    (0, [2, 2, 0, 0], 0),
    (7, [2, 0, 2, 2], 2),
    (7, [2, 2, 2, 2], 11),
    (99_995, [2, 2, 2, 2], 99_999),
    (99_997, [2, 2, 2, 2], 100_000),
  )

  expect settle(four_hours(running_hours: before), making(outputs)).running_hours == [after]
}

test "a running chiller stays within its range" {
  expect settle(four_hours(), making([0, 0, each(1, 6), 2])) fails :chiller_misused(0)
}

test "a chiller can't run while it's down" {
  expect settle(four_hours([3]), making([0, 2, 2, 2])) fails :chiller_misused(0)
}

test "a schedule has to cover every hour and chiller" {
  expect settle(four_hours(), making([0, 0, 0])) fails :wrong_size
  expect settle(four_hours(), [[0], [0], [], [0]]) fails :wrong_size
}
