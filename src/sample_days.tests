// Days for the tests: first those that are written by hand, and then the random ones.
import json
import random
import ./day { Chiller, Day, Price, Tank, Units }
import ./owed
import ./plan { Schedule, settle }
import ./protocol { Call }

// Cheap at night and dear by day, with a tank that can hold most of the day's demand.
pub const small_day = Day {
  demand: [0, 0, 4, 4],
  prices: [10, 10, 40, 40],
  tank: Tank { capacity: 6, level: 0 },
  chillers: [Chiller { name: "A", capacity: 5, min_output: 2, wh_per_unit: 100, min_run_hours: 2 }],
}

// Its amounts are too fine for any sweep to reach single units.
pub const odd_day = Day {
  demand: [0, 100_003],
  prices: [1, 2],
  tank: Tank { capacity: 500_000, level: 0 },
  chillers: [
    Chiller { name: "A", capacity: 90_000, min_output: 20_000, wh_per_unit: 1, min_run_hours: 2 },
  ],
}

pub const no_tank = Tank { capacity: 0, level: 0 }

// A day for one chiller of 4 to 10 units, with a minimum run of 3 hours.
pub fn one_chiller_day(
  demand: [Units],
  tank: Tank,
  prices: [Price] = [10, 10, 10],
  running_hours: Int = 0,
  down_hours: [Int] = [],
  open_end: Bool = false,
) -> Day {
  chiller = Chiller {
    name: "A",
    capacity: 10,
    min_output: 4,
    wh_per_unit: 100,
    min_run_hours: 3,
    down_hours,
    running_hours,
  }

  Day { demand, prices, tank, chillers: [chiller], open_end }
}

// The six most efficient of its 13 chillers are down for two hours, and it has no tank.
pub fn breakdown_day() -> Day {
  Day {
    demand: [42, 47, 51, 55, 58, 60, 62, 62, 59],
    prices: List.filled(9, 1),
    tank: no_tank,
    chillers: List.filled_by(13, index => Chiller {
      name: "{index}",
      capacity: 10,
      min_output: 2,
      wh_per_unit: 58 + index,
      min_run_hours: 4,
      down_hours: if index < 6 { [6, 7] } else { [] },
    }),
  }
}

// One hour, and two chillers that differ only in their names.
pub const tied_day = Day {
  demand: [14],
  prices: [10],
  tank: no_tank,
  chillers: [
    Chiller { name: "B", capacity: 10, wh_per_unit: 100, min_run_hours: 1 },
    Chiller { name: "A", capacity: 10, wh_per_unit: 100, min_run_hours: 1 },
  ],
}

pub const summer_call: [u8] = embed "../examples/summer.json"
const replan_call: [u8] = embed "../examples/replan.json"

// The days of the README's two calls.
pub fn summer_day() -> Day { json.decode<Call>(summer_call).day }
pub fn replan_day() -> Day { json.decode<Call>(replan_call).day }

pub fn with_capacity(day: Day, capacity: Int) -> Day {
  Day { ..day, tank: Tank { ..day.tank, capacity } }
}

// A day that's small enough to solve by trying everything. It may have no tank or no chillers,
// prices that tie or are negative, breakdowns, and more demand than the plant can meet.
pub fn tiny_day(seed: u64, is_ongoing: Bool) -> Day {
  var rng = random.new(seed)
  hours = 1 + rng.below(6)
  tank_capacity = rng.below(13)
  var chillers = List<Chiller>()
  for index in 0..rng.below(4) {
    capacity = 1 + rng.below(5)
    chillers.push(Chiller {
      name: "{index}",
      capacity,
      min_output: 1 + rng.below(capacity),
      wh_per_unit: 1 + rng.below(4),
      min_run_hours: 1 + rng.below(4),
      down_hours: if rng.below(3) == 0 { [rng.below(hours), rng.below(hours)] } else { [] },
    })
  }

  peak = 1 + rng.below(10)
  day = Day {
    demand: List.filled_by(hours, _ => rng.below(peak + 1)),
    prices: List.filled_by(hours, _ => rng.below(9) - 1),
    tank: Tank { capacity: tank_capacity, level: rng.below(tank_capacity + 1) },
    chillers,
  }

  if is_ongoing { ongoing(day, edit rng) } else { day }
}

// A day of up to 48 hours or up to 7 chillers, in amounts that are small enough for merit_model.
// With few tank levels and many long runs to choose among, its sweeps often run out of room.
pub fn tight_day(seed: u64, is_ongoing: Bool) -> Day {
  var rng = random.new(seed)
  shapes = [(48, 3, 10), (24, 4, 8), (16, 5, 6), (12, 7, 4)]
  (hours, count, longest_run) = shapes[rng.below(shapes.size)]
  largest = one_of(edit rng, [1, 2, 2, 3, 8])
  var chillers = List<Chiller>()
  for index in 0..count {
    capacity = 1 + rng.below(largest)
    chillers.push(Chiller {
      name: "{index}",
      capacity,
      min_output: one_of(edit rng, [capacity, capacity, 1 + rng.below(capacity)]),
      wh_per_unit: 5 + rng.below(5),
      min_run_hours: 2 + rng.below(longest_run - 1),
      down_hours: List.filled_by(rng.below(2), _ => rng.below(hours)),
    })
  }

  tank_capacity = rng.below(largest + 2)
  day = Day {
    demand: List.filled_by(hours, _ => rng.below(2 * largest + 3)),
    prices: List.filled_by(hours, _ => rng.below(12) - 2),
    tank: Tank { capacity: tank_capacity, level: rng.below(tank_capacity + 1) },
    chillers,
  }

  if is_ongoing { ongoing(day, edit rng) } else { day }
}

// The same day in a plant that never stops, so it may have a reserve, an open end and running
// chillers. Those are switched off one by one, until the day has a plan.
fn ongoing(day: Day, edit rng: random.Rng) -> Day {
  var chillers = with_running_chillers(day, edit rng).chillers
  for index in 0..chillers.size {
    if owed.first_overflow(Day { ..day, chillers }) is none { break }
    chillers[index] = day.chillers[index]
  }

  reserve = one_of(edit rng, [0, day.tank.capacity, rng.below(day.tank.capacity + 1)])
  Day { ..day, chillers, tank: Tank { ..day.tank, reserve }, open_end: rng.below(2) == 0 }
}

// The same day, with most of its chillers already running. It may have no plan.
pub fn with_running_chillers(day: Day, edit rng: random.Rng) -> Day {
  chillers = day.chillers.map(chiller => Chiller {
    ..chiller,
    running_hours: one_of(edit rng, [0, 1, 1 + rng.below(chiller.min_run_hours + 1)]),
  })

  Day { ..day, chillers }
}

// The same day in a plant of 32 chillers, of which the new ones are down throughout.
pub fn among_broken_chillers(day: Day, seed: u64) -> Day {
  var rng = random.new(seed), chillers = copy day.chillers
  down_hours = List.filled_by(day.hours(), hour => hour)
  for index in chillers.size..32 {
    chillers.push(Chiller { ..day.chillers[0], name: "{index}", down_hours })
  }

  rng.shuffle(edit chillers)
  Day { ..day, chillers }
}

// The same day, with every amount of cooling multiplied.
pub fn scaled(day: Day, factor: Int) -> Day {
  Day {
    ..day,
    demand: day.demand.map(demand => demand * factor),
    tank: Tank {
      capacity: day.tank.capacity * factor,
      level: day.tank.level * factor,
      reserve: day.tank.reserve * factor,
    },
    chillers: day.chillers.map(chiller => Chiller {
      ..chiller,
      capacity: chiller.capacity * factor,
      min_output: chiller.min_output * factor,
    }),
  }
}

// A day of any size that a call may have. Nothing in it is round, and it leans toward what corners
// a planner: a small tank, long runs, chillers that can't turn down, and prices below 0.
pub fn awkward_day(seed: u64, is_ongoing: Bool) -> Day {
  var rng = random.new(seed)
  hours = one_of(edit rng, [48, 24, 1 + rng.below(48)])
  count = one_of(edit rng, [32, 1 + rng.below(32), 1 + rng.below(8), 1 + rng.below(8)])
  largest = one_of(edit rng, [1_000_000, 9973, 17])
  longest_run = one_of(edit rng, [48, hours, 12, 4])
  var chillers = List<Chiller>()
  for index in 0..count {
    capacity = 1 + rng.below(largest)
    chillers.push(Chiller {
      name: "{index}",
      capacity,
      min_output: one_of(edit rng, [capacity, 1, 1 + rng.below(capacity)]),
      wh_per_unit: 1 + rng.below(10_000),
      min_run_hours: 1 + rng.below(longest_run),
      down_hours: List.filled_by(one_of(edit rng, [0, 0, 1, 3]), _ => rng.below(hours)),
    })
  }

  plant = chillers.sum(chiller => chiller.capacity)
  tank_capacity = one_of(edit rng, [0, 1, rng.below(largest), rng.below(3 * plant), 100_000_000])
  peak = one_of(edit rng, [largest, plant / 2, plant, 3 * plant])
  dearest = one_of(edit rng, [100_000, 50, 1])
  cheapest = one_of(edit rng, [-100_000, -dearest, 0])
  day = Day {
    demand: List.filled_by(hours, _ => if rng.below(5) == 0 { 0 } else { rng.below(peak + 1) }),
    prices: List.filled_by(hours, _ => cheapest + rng.below(dearest - cheapest + 1)),
    tank: Tank {
      capacity: tank_capacity,
      level: one_of(edit rng, [0, tank_capacity, rng.below(tank_capacity + 1)]),
    },
    chillers,
  }

  if is_ongoing { ongoing(day, edit rng) } else { day }
}

// A schedule that the plant can follow, with runs that pay no heed to the demand.
pub fn any_schedule(day: Day, seed: u64) -> Schedule {
  var rng = random.new(seed), schedule = owed.schedule(day)
  for _ in 0..rng.below(3 * day.chillers.size + 1) {
    index = rng.below(day.chillers.size)
    start = rng.below(day.hours())
    chiller = day.chillers[index]
    var changed = copy schedule
    for hour in start..start + 1 + rng.below(day.hours() - start) {
      changed[hour][index] = one_of(edit rng, [chiller.min_output, chiller.capacity])
    }

    _ = settle(day, changed) catch _ { continue }
    schedule = changed
  }

  schedule
}

fn one_of(edit rng: random.Rng, choices: [Int]) -> Int { choices[rng.below(choices.size)] }
