import ./baseline { follow_demand }
import ./day { Chiller, Tank }
import ./model
import ./plan { settle }
import ./sample_days { awkward_day, scaled, tiny_day }

// Runs a search to its end, or for that many slices, and checks each thing that it finds.
fn searched(day: Day, max_slices: Int = Int.max_value()) -> Search {
  var last = settle(day, follow_demand(day)).score(), last_step = Int.max_value()
  var search = Search(day, last)
  for _ in 0..max_slices {
    if search.progress is not :sweeping(_) { break }
    found = search.advance(day) else continue
    expect settle(day, found.schedule).score() == found.score
    expect found.score < last and found.tank_step <= last_step
    (last, last_step) = (found.score, found.tank_step)
  }

  expect search.best == last
  search
}

test "the search ends with the model's best score" {
  set_time_limit(120s)
  for seed in 0..3000 {
    day = tiny_day(u64(seed))
    search = searched(day)
    expect search.progress is :optimal
    expect search.best == model.best_score(day)
  }
}

test "a large plant in round numbers is solved as exactly as a tiny one" (seed: u64) {
  day = tiny_day(seed)
  search = searched(scaled(day, 150_000))
  expect search.progress is :optimal
  expect search.best == model.best_score(day).times(150_000)
}

test "a search that can't reach single units doesn't call its plan optimal" {
  day = Day {
    demand: [0, 100_003],
    prices: [1, 2],
    tank: Tank { capacity: 500_000, level: 0 },
    chillers: [
      Chiller { name: "A", capacity: 90_000, min_output: 20_000, wh_per_unit: 1, min_run_hours: 2 },
    ],
  }

  search = searched(day)
  expect search.progress is :exhausted
  expect search.best.shortfall == 0
  expect 120_003 <= search.best.cost < 120_003 + 1024  // within the last tank step of the best
}

test "no sweep is larger than the limits, even for the largest plant" {
  day = Day {
    demand: List.filled(48, 99_999_999),
    prices: List.filled(48, 1),
    tank: Tank { capacity: 100_000_000, level: 0 },
    chillers: List.filled_by(each(1, 32), index => {
      Chiller { name: "{index}", capacity: 1_000_000, wh_per_unit: 1, min_run_hours: 2 }
    }),
  }

  was_crowded = each(false, true)
  var resolution = coarsest(day)
  loop {
    candidates = level_count(day, resolution.tank_step) * resolution.width
    expect candidates <= max_candidates and candidates * 48 * day.chillers.size <= max_choices
    resolution = refined(day, resolution, was_crowded) else break
  }
}

test "a search of a large, awkward day only finds workable plans, each better than the last" {
  set_time_limit(120s)
  for seed in 1000..1040 {
    search = searched(awkward_day(u64(seed)), max_slices: 4)
    expect search.best_conceivable <= search.best
  }
}
