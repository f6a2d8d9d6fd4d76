// Days for the planners' tests.
import random
import ./day { Chiller, Day, Tank }

// A day that's small enough to solve by trying everything. It may have no tank or no chillers,
// prices that tie or are negative, breakdowns, and more demand than the plant can meet.
pub fn tiny_day(seed: u64) -> Day {
  var rng = random.new(seed)
  hours = 1 + rng.below(6)
  tank_capacity = rng.below(13)
  var chillers = List<Chiller>()
  for index in 0..rng.below(4) {
    capacity = 1 + rng.below(5)
    chillers.push(Chiller {
      name: "{index}",
      capacity,
      min_output: 1 + rng.below(capacity),
      wh_per_unit: 1 + rng.below(4),
      min_run_hours: 1 + rng.below(4),
      down_hours: if rng.below(3) == 0 { [rng.below(hours), rng.below(hours)] } else { [] },
    })
  }

  peak = 1 + rng.below(10)
  Day {
    demand: List.filled_by(hours, _ => rng.below(peak + 1)),
    prices: List.filled_by(hours, _ => rng.below(9) - 1),
    tank: Tank { capacity: tank_capacity, level: rng.below(tank_capacity + 1) },
    chillers,
  }
}

// The same day, with every amount of cooling multiplied.
pub fn scaled(day: Day, factor: Int) -> Day {
  Day {
    demand: day.demand.map(demand => demand * factor),
    prices: day.prices,
    tank: Tank { capacity: day.tank.capacity * factor, level: day.tank.level * factor },
    chillers: day.chillers.map(chiller => Chiller {
      ..chiller,
      capacity: chiller.capacity * factor,
      min_output: chiller.min_output * factor,
    }),
  }
}
