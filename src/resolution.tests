import ./day { Chiller, Tank }

test "no sweep is larger than the limits, even for the largest plant" {
  day = Day {
    demand: List.filled(48, 99_999_999),
    prices: List.filled(48, 1),
    tank: Tank { capacity: 100_000_000, level: 0 },
    chillers: List.filled_by(each(1, 32), index => {
      Chiller { name: "{index}", capacity: 1_000_000, wh_per_unit: 1, min_run_hours: 2 }
    }),
  }

  was_crowded = each(false, true)
  var resolution = coarsest(day)
  loop {
    candidates = level_count(day, resolution.tank_step) * resolution.width
    expect candidates <= max_candidates and candidates * 48 * day.chillers.size <= max_choices
    resolution = refined(day, resolution, was_crowded) else break
  }
}
