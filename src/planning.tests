// The plans that the server sends for each kind of day.
import server/scenarios { write_bytes }
import ./client { ask, best_plan, call_for, line_of }
import ./day { Chiller, Day, Tank }
import ./main { with_server }
import ./model
import ./plan { Plan }
import ./sample_days {
  breakdown_day, no_tank, one_chiller_day, small_day, summer_day, tied_day, tiny_day, with_capacity,
}
import ./score { Score }

fn Plan.outputs(self) -> List<List<Int>> { @hours.map(hour => hour.outputs) }
fn Plan.produced(self) -> List<Int> { @hours.map(hour => hour.produced) }
fn Plan.levels(self) -> List<Int> { @hours.map(hour => hour.tank_level) }

test "a call's first plan follows the demand" with scenarios {
  with_server(() => {
    first = ask(call_for(small_day)).offers[0]
    expect first.id == "hot" and first.chillers == ["A"]
    expect first.plan.produced() == [0, 0, 4, 4]
    expect first.plan.cost == 32_000
  })
}

test "later plans store cold while it's cheap" with scenarios {
  with_server(() => {
    answer = ask(call_for(small_day))
    last = answer.offers[answer.offers.size - 1]
    expect last.tank_step is not none
    expect last.plan.hours[1].tank_level == 6
    expect last.plan.score() == Score { cost: 14_000 } and answer.reason is :optimal
  })
}

test "a plan that serves more is sent even though it costs more" with scenarios {
  with_server(() => {
    // Following the demand notices it too late to fit a two-hour run.
    scores = ask(call_for(Day { ..small_day, demand: [0, 0, 0, 4] })).scores()
    expect scores.first() == Score { shortfall: 4, cost: 0 }
    expect scores.last() == Score { shortfall: 0, cost: 4000 }
  })
}

test "a plant with no chillers serves what its tank holds" with scenarios {
  tank = Tank { capacity: 10, level: 5, reserve: 2 }
  day = Day { demand: [3, 4], prices: [10, 10], tank, chillers: [] }
  with_server(() => {
    answer = ask(call_for(day, deadline_ms: 10_000))
    expect answer.outcome() == ([Score { shortfall: 2, reserve_missing: 2 }], :optimal)
    expect answer.last_plan().hours.map(hour => hour.served) == [3, 2]
    expect answer.last_plan().running_hours.is_empty()

    hurried = ask(call_for(day, deadline_ms: 0))
    expect hurried.offers == answer.offers and hurried.reason is :deadline
  })
}

test "a tie goes to the chiller that's listed first" with scenarios {
  with_server(() => {
    answer = ask(call_for(tied_day, deadline_ms: 10_000))
    expect answer.outcome() == ([Score { cost: 14_000 }], :optimal)
    expect answer.last_plan().outputs() == [[10, 4]]
  })
}

test "a reserve is made in the cheapest hours, even though it costs more" with scenarios {
  day = one_chiller_day([4, 4, 4], Tank { capacity: 10, level: 0 }, prices: [10, 30, 20])
  with_server(() => {
    kept = best_plan(Day { ..day, tank: Tank { ..day.tank, reserve: 7 } })
    expect kept.produced() == [10, 4, 5] and kept.levels() == [6, 6, 7]
    expect kept.score() == Score { cost: 32_000 }

    spent = best_plan(day)
    expect spent.produced() == [4, 4, 4] and spent.score() == Score { cost: 24_000 }
  })
}

test "customers come before the reserve" with scenarios {
  with_server(() => {
    tank = Tank { capacity: 10, level: 5, reserve: 5 }
    low = best_plan(one_chiller_day([10, 10, 12], tank))
    expect low.produced() == [10, 10, 10] and low.levels() == [5, 5, 3]
    expect low.score() == Score { reserve_missing: 2, cost: 30_000 }

    empty = best_plan(one_chiller_day([10, 10, 18], tank))
    expect empty.produced() == [10, 10, 10]
    expect empty.score() == Score { shortfall: 3, reserve_missing: 5, cost: 30_000 }
  })
}

test "a reserve that's far out of reach gets all that the plant can make" with scenarios {
  day = Day {
    demand: [2, 2],
    prices: [10, 20],
    tank: Tank { capacity: 100_000_000, level: 0, reserve: 1000 },
    chillers: [
      Chiller { name: "A", capacity: 10, min_output: 4, wh_per_unit: 100, min_run_hours: 1 },
    ],
  }

  with_server(() => {
    answer = ask(call_for(day, deadline_ms: 10_000))
    expect answer.scores()
      == [Score { reserve_missing: 1000, cost: 4000 }, Score { reserve_missing: 984, cost: 30_000 }]
    expect answer.offers.map(offer => offer.plan.produced()) == [[4, 0], [10, 10]]
    expect answer.offers[1].tank_step == 256 and answer.reason is :optimal
  })
}

test "a run may cross midnight if the day has an open end" with scenarios {
  with_server(() => {
    crossing = best_plan(one_chiller_day([0, 0, 5], no_tank, open_end: true))
    expect crossing.produced() == [0, 0, 5] and crossing.score() == Score { cost: 5000 }
    expect crossing.running_hours == [1]

    closed = best_plan(one_chiller_day([0, 0, 5], no_tank))
    expect closed.produced() == [0, 0, 0] and closed.score() == Score { shortfall: 5 }
  })
}

test "an open end doesn't let a chiller start just before a breakdown" with scenarios {
  with_server(() => {
    plan = best_plan(one_chiller_day([0, 5, 5], no_tank, down_hours: [2], open_end: true))
    expect plan.produced() == [0, 0, 0]
  })
}

test "a running chiller makes up its minimum in every plan, and may then stop" with scenarios {
  with_server(() => {
    tank = Tank { capacity: 10, level: 6 }
    day = one_chiller_day([2, 2, 2], tank, running_hours: 1)
    owing = best_plan(day)
    expect owing.produced() == [4, 4, 0] and owing.levels() == [8, 10, 8]
    expect owing.score() == Score { cost: 8000 } and owing.running_hours == [0]
    expect ask(call_for(day, deadline_ms: 0)).offers[0].plan == owing

    free = best_plan(one_chiller_day([2, 2, 2], tank, running_hours: 3))
    expect free.produced() == [0, 0, 0] and free.score() == Score {}
  })
}

test "a running chiller may carry on with no new minimum" with scenarios {
  with_server(() => {
    running = best_plan(one_chiller_day([5, 0, 0], no_tank, running_hours: 7))
    expect running.produced() == [5, 0, 0] and running.score() == Score { cost: 5000 }

    off = best_plan(one_chiller_day([5, 0, 0], no_tank, running_hours: 0))
    expect off.produced() == [0, 0, 0] and off.score() == Score { shortfall: 5 }
  })
}

const small_tank = Tank { capacity: 9, level: 6 }

test "owed hours that would overflow the tank get only no_plan, whatever the deadline"
    with scenarios {
  day = one_chiller_day([2, 2, 2], small_tank, running_hours: 1)
  call = call_for(day, deadline_ms: each(5000, 0))
  with_server(() => {
    reply = write_bytes("a", line_of(call) + line_of(call_for(small_day)), 1s)
    expect reply.bytes()
      == `{"type":"error","code":"no_plan","message":`
        + `"what the running chillers still owe would overflow the tank in hour 1"}`
        + "\n"
    expect reply.is_closed()
  })
}

// The day after a plan's first three hours, with a demand that's below the chiller's lowest output.
fn mild_day_after(plan: Plan) -> Day {
  running_hours = plan.produced()[..3].count(output => output > 0)
  tank = Tank { capacity: 10, level: plan.levels()[2] }
  one_chiller_day([2, 2, 2], tank, running_hours: running_hours)
}

test "a full reserve can leave tomorrow with no plan, unless the README's advice is followed"
    with scenarios {
  tank = Tank { capacity: 10, level: 4, reserve: 10 }
  today = one_chiller_day([2, 2, 2], tank, prices: [30, 30, 10], open_end: true)
  with_server(() => {
    full = best_plan(today)
    expect full.levels() == [2, 4, 10] and full.running_hours == [2]
    expect write_bytes("b", line_of(call_for(mild_day_after(full))), 1s).bytes().contains("no_plan")

    lower = Day { ..today, tank: Tank { ..tank, reserve: 2 } }
    longer = Day { ..today, demand: [2, 2, 2, 2, 2, 2], prices: [30, 30, 10, 10, 10, 10] }
    closed = Day { ..today, open_end: false }
    for day in [lower, longer, closed] {
      expect best_plan(mild_day_after(best_plan(day))).shortfall == 0
    }
  })
}

test "a breakdown ends what a running chiller owes" with scenarios {
  with_server(() => {
    soon = best_plan(one_chiller_day([2, 2, 2], small_tank, running_hours: 1, down_hours: [1]))
    expect soon.produced() == [4, 0, 0] and soon.score() == Score { cost: 4000 }

    now = best_plan(one_chiller_day([2, 2, 2], small_tank, running_hours: 1, down_hours: [0]))
    expect now.produced() == [0, 0, 0] and now.score() == Score {}
  })
}

test "a chiller that owes more hours than the day has runs through the last one" with scenarios {
  with_server(() => {
    tank = Tank { capacity: 10, level: 0 }
    plan = best_plan(one_chiller_day([0], tank, prices: [10], running_hours: 1))
    expect plan.produced() == [4] and plan.score() == Score { cost: 4000 }
    expect plan.running_hours == [2]
  })
}

test "each added run is a plan of its own, whatever min_saving is" with scenarios {
  set_time_limit(120s)
  with_server(() => {
    answer = ask(call_for(breakdown_day(), deadline_ms: 10_000))
    expect answer.scores().map(score => score.shortfall) == [154, 123, 93, 63, 33, 4, 0]
    expect answer.offers.map(offer => offer.tank_step) == [none, 16, 16, 16, 16, 16, 16]
    expect answer.last_plan().cost == 31_090 and answer.reason is :search_limit
    expect ask(call_for(breakdown_day(), 10_000, min_saving: 1_000_000_000_000)) == answer
  })
}

// The summer day, 7 units busier and with no tank. One of its four chillers is down at 16:00.
fn four_alike(broken: Int) -> Day {
  chillers = List.filled_by(4, index => Chiller {
    name: "C{index}",
    capacity: 3200,
    min_output: 625,
    wh_per_unit: 600,
    min_run_hours: 8,
    down_hours: if index == broken { [16] } else { [] },
  })

  day = summer_day()
  Day { ..day, demand: day.demand.map(demand => demand + 7), tank: no_tank, chillers }
}

test "nobody goes short while a running chiller could make more, in any plan" with scenarios {
  day = four_alike(broken: each(3, 0))
  with_server(() => {
    for offer in ask(call_for(day)).offers {
      for hour in offer.plan.hours {
        expect hour.shortfall == 0 or hour.outputs.all(output => output is 0 | 3200)
      }
    }

    expect best_plan(day).score() == Score { cost: 2_071_833_000 }
  })
}

test "cold is made while it's cheap, however large the tank is" with scenarios {
  day = Day {
    demand: [5, 10],
    prices: [10, 20],
    tank: Tank { capacity: each(80, 100_000_000), level: 0 },
    chillers: [
      Chiller { name: "A", capacity: 20, min_output: 4, wh_per_unit: 100, min_run_hours: 1 },
      Chiller { name: "B", capacity: 20, min_output: 5, wh_per_unit: 100, min_run_hours: 2 },
    ],
  }

  with_server(() => {
    plan = best_plan(day)
    expect plan.outputs() == [[15, 0], [0, 0]]
    expect plan.score() == Score { cost: 15_000 }
  })
}

test "a reserve is met, however large the tank is" with scenarios {
  day = Day {
    demand: [5, 15],
    prices: [40, 20],
    tank: Tank { capacity: each(120, 100_000_000), level: 0, reserve: 20 },
    chillers: [
      Chiller { name: "A", capacity: 30, min_output: 10, wh_per_unit: 200, min_run_hours: 3 },
      Chiller { name: "B", capacity: 30, min_output: 4, wh_per_unit: 100, min_run_hours: 1 },
    ],
  }

  with_server(() => {
    plan = best_plan(day)
    expect plan.outputs() == [[0, 10], [0, 30]]
    expect plan.score() == Score { cost: 100_000 }
  })
}

test "the summer day is planned alike for every tank that's too large to fill" with scenarios {
  with_server(() => {
    answer = ask(call_for(with_capacity(summer_day(), 156_000)))
    expect answer.last_plan().score() == Score { cost: 1_758_380_000 }
    for capacity in [1_000_000, 100_000_000] {
      expect ask(call_for(with_capacity(summer_day(), capacity))) == answer
    }
  })
}

test "extra room in a roomy tank changes nothing, and a tiny day still gets its best plan"
    with scenarios {
  set_time_limit(120s)
  is_ongoing = each(false, true)
  with_server(() => {
    for seed in 0..200 {
      tiny = tiny_day(u64(seed), is_ongoing)
      roomy = tiny.tank.level + tiny.chillers.sum(chiller => chiller.capacity) * tiny.hours()

      // Some of the reserves are more than the plant could ever store.
      reserve = if seed % 4 == 0 { roomy + seed % 7 } else { tiny.tank.reserve }
      day = Day { ..tiny, tank: Tank { ..tiny.tank, capacity: 100_000_000, reserve } }
      answer = ask(call_for(day))
      for extra in [0, 1, 1009 * seed] {
        expect ask(call_for(with_capacity(day, max(roomy, reserve) + extra))) == answer
      }

      expect answer.last_plan().score() == model.best_score(day)
    }
  })
}
