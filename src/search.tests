import ./baseline { follow_demand }
import ./day { Chiller, Tank }
import ./merit_model
import ./model
import ./owed
import ./plan { Plan, settle }
import ./resolution { Resolution }
import ./sample_days {
  among_broken_chillers, awkward_day, breakdown_day, odd_day, scaled, tight_day, tiny_day,
}

// Where a search stopped, and each plan on the way there, from the first plan on.
data Trail { search: Search, plans: List<Plan> }

// Runs a search to its end, and checks each thing that it finds. Before each slice, `should_stop`
// is given the search and how many slices it has done.
fn search_until(day: Day, should_stop: fn(Search, Int) -> Bool) -> Trail {
  first = settle(day, follow_demand(day))
  var search = Search(first), plans: List<Plan> = [first]
  var slices = 0, last = first.score(), last_step = Int.max_value()
  while search.progress is not :optimal | :exhausted and not should_stop(search, slices) {
    slices += 1
    found = search.advance(day) else continue
    plan = settle(day, found.schedule)
    expect plan.score() == found.score
    expect found.score < last and found.tank_step <= last_step
    (last, last_step) = (found.score, found.tank_step)
    plans.push(plan)
  }

  expect search.best == last
  Trail { search, plans }
}

// The search at its end, or after that many slices.
fn searched(day: Day, max_slices: Int = Int.max_value()) -> Search {
  search_until(day, (_, slices) => slices == max_slices).search
}

// Every plan that a call for this day would be sent.
fn streamed_plans(day: Day) -> List<Plan> { search_until(day, (_, _) => false).plans }

// What a search has found when it first finishes a sweep at the finest step, and its repairs.
fn best_after_one_finest_sweep(day: Day) -> Score {
  var finest: Resolution? = none
  trail = search_until(day, (search, _) => {
    :sweeping(sweep) = search.progress else return false
    if finest is none and sweep.resolution.tank_step == finest_step(day) {
      finest = sweep.resolution
    }

    finest is not none and finest != sweep.resolution
  })

  trail.search.best
}

test "the search ends with the model's best score" {
  set_time_limit(120s)
  is_ongoing = each(false, true)
  for seed in 0..3000 {
    day = tiny_day(u64(seed), is_ongoing)
    search = searched(day)
    expect search.progress is :optimal
    expect search.best == model.best_score(day)
  }
}

test "a crowded search widens until it has the best plan, and only then calls it optimal" {
  set_time_limit(240s)
  is_ongoing = each(false, true)
  var widened_to_optimal = 0, exhausted = 0
  for seed in 0..150 {
    day = tight_day(u64(seed), is_ongoing)
    best = merit_model.best_score(day)
    search = searched(day)
    if search.progress is :optimal {
      expect search.best == best
      if best_after_one_finest_sweep(day) != best { widened_to_optimal += 1 }
    } else {
      expect search.best >= best
      exhausted += 1
    }
  }

  // On many of these days, trusting a crowded sweep would give the wrong answer.
  expect widened_to_optimal >= 10
  expect 1 <= exhausted <= 10
}

test "the best plan is found wherever its chillers stand in the largest plant" {
  set_time_limit(120s)
  is_ongoing = each(false, true)
  for seed in 100..115 {
    day = tight_day(u64(seed), is_ongoing)
    search = searched(among_broken_chillers(scaled(day, 1009), u64(seed)))
    expect search.best == merit_model.best_score(day).times(1009)

    // A few ongoing days crowd even the widest sweep, with or without the broken chillers.
    is_too_crowded = is_ongoing and searched(day).progress is :exhausted
    expect search.progress is :optimal or is_too_crowded
  }
}

test "a large plant in round numbers is solved as exactly as a tiny one" (seed: u64) {
  day = tiny_day(seed, is_ongoing: each(false, true))
  search = searched(scaled(day, 150_000))
  expect search.progress is :optimal
  expect search.best == model.best_score(day).times(150_000)
}

test "a reserve that's the day's only odd amount is met exactly" {
  day = Day {
    demand: [0, 200],
    prices: [1, 2],
    tank: Tank { capacity: 500, level: 0, reserve: 33 },
    chillers: [
      Chiller { name: "A", capacity: 300, min_output: 100, wh_per_unit: 1, min_run_hours: 2 },
    ],
  }

  search = searched(day)
  expect search.progress is :optimal and search.best == Score { cost: 133 + 2 * 100 }
}

test "a search that can't reach single units doesn't call its plan optimal" {
  search = searched(odd_day)
  expect search.progress is :exhausted
  expect search.best.shortfall == 0
  expect 120_003 <= search.best.cost < 120_003 + 1024  // within the last tank step of the best
}

test "a shortfall is repaired as soon as it's found, since a deadline may come before the last sweep" {
  day = breakdown_day()
  expect searched(day, max_slices: 1).best.shortfall > 0
  search = searched(day, max_slices: 6)
  expect search.best.shortfall == 0 and search.progress is :sweeping(_)
}

test "a search of a large, awkward day only finds workable plans, each better than the last" {
  set_time_limit(120s)
  is_ongoing = each(false, true)
  for seed in 1000..1040 {
    search = searched(awkward_day(u64(seed), is_ongoing), max_slices: 4)
    expect search.best_conceivable <= search.best
  }
}

// The rest of the day, from where following the plan for that many hours leaves the plant.
fn rest_of(day: Day, plan: Plan, followed: Int) -> Day {
  var chillers = List<Chiller>()
  for index, chiller in day.chillers {
    var running_hours: Int = chiller.running_hours
    for hour in plan.hours[..followed] {
      running_hours = if hour.outputs[index] == 0 { 0 } else { running_hours + 1 }
    }

    down_hours = chiller.down_hours.map(down => down - followed).filter(down => down >= 0)
    chillers.push(Chiller { ..chiller, running_hours, down_hours })
  }

  tank = Tank { ..day.tank, level: plan.hours[followed - 1].tank_level }
  Day { ..day, demand: day.demand[followed..], prices: day.prices[followed..], tank, chillers }
}

test "replanning after any hour of the best plan cuts no run short, and ends just as well" {
  set_time_limit(120s)
  is_ongoing = each(false, true)
  for seed in 0..1000 {
    day = tiny_day(u64(seed), is_ongoing)
    best = streamed_plans(day).last() else panic("there's no plan")
    for followed in 1..day.hours() {
      rest = rest_of(day, best, followed)
      expect owed.first_overflow(rest) is none

      // `settle` refuses a day whose two parts don't join up.
      joined = streamed_plans(rest).map(plan => {
        settle(day, (best.hours[..followed] + plan.hours).map(hour => hour.outputs))
      })

      expect joined.last()?.score() == best.score()
    }
  }
}
