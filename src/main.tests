// These tests run the real main on a simulated network and clock.
import sim
import tasks
import server/scenarios { checkpoint, send_sigterm, wait, write_bytes }
import ./client { Answer, answer_in, ask, ask_timed, best_plan, call_for, exchange, line_of }
import ./day { Chiller, Day, Tank }
import ./helpers { Helpers, next_slice }
import ./search { Search }
import ./frontier { Choice }
import ./leftovers { Leftovers, Pile }
import ./model
import ./plan { Plan }
import ./protocol { Call, Ending, Offer }
import ./sample_days {
  no_tank, odd_day, one_chiller_day, replan_day, small_day, summer_call, summer_day, tiny_day,
  with_capacity,
}
import ./score { Score }

fn with_server(scenario: fn()) {
  scenarios.run(main, settings: ["--listen", "127.0.0.1:8090"], scenario)
}

fn Plan.outputs(self) -> List<List<Int>> { @hours.map(hour => hour.outputs) }
fn Plan.produced(self) -> List<Int> { @hours.map(hour => hour.produced) }
fn Plan.levels(self) -> List<Int> { @hours.map(hour => hour.tank_level) }

test "a call's first plan follows the demand" with scenarios {
  with_server(() => {
    first = ask(call_for(small_day)).offers[0]
    expect first.id == "hot" and first.chillers == ["A"]
    expect first.plan.produced() == [0, 0, 4, 4]
    expect first.plan.cost == 32_000
  })
}

test "later plans store cold while it's cheap" with scenarios {
  with_server(() => {
    answer = ask(call_for(small_day))
    last = answer.offers[answer.offers.size - 1]
    expect last.tank_step is not none
    expect last.plan.hours[1].tank_level == 6
    expect last.plan.score() == Score { cost: 14_000 } and answer.reason is :optimal
  })
}

test "a plan that serves more is sent even though it costs more" with scenarios {
  with_server(() => {
    // Following the demand notices it too late to fit a two-hour run.
    scores = ask(call_for(Day { ..small_day, demand: [0, 0, 0, 4] })).scores()
    expect scores.first() == Score { shortfall: 4, cost: 0 }
    expect scores.last() == Score { shortfall: 0, cost: 4000 }
  })
}

test "a reserve is made in the cheapest hours, even though it costs more" with scenarios {
  day = one_chiller_day([4, 4, 4], Tank { capacity: 10, level: 0 }, prices: [10, 30, 20])
  with_server(() => {
    kept = best_plan(Day { ..day, tank: Tank { ..day.tank, reserve: 7 } })
    expect kept.produced() == [10, 4, 5] and kept.levels() == [6, 6, 7]
    expect kept.score() == Score { cost: 32_000 }

    spent = best_plan(day)
    expect spent.produced() == [4, 4, 4] and spent.score() == Score { cost: 24_000 }
  })
}

test "customers come before the reserve" with scenarios {
  with_server(() => {
    tank = Tank { capacity: 10, level: 5, reserve: 5 }
    low = best_plan(one_chiller_day([10, 10, 12], tank))
    expect low.produced() == [10, 10, 10] and low.levels() == [5, 5, 3]
    expect low.score() == Score { reserve_missing: 2, cost: 30_000 }

    empty = best_plan(one_chiller_day([10, 10, 18], tank))
    expect empty.produced() == [10, 10, 10]
    expect empty.score() == Score { shortfall: 3, reserve_missing: 5, cost: 30_000 }
  })
}

test "a run may cross midnight if the day has an open end" with scenarios {
  with_server(() => {
    crossing = best_plan(one_chiller_day([0, 0, 5], no_tank, open_end: true))
    expect crossing.produced() == [0, 0, 5] and crossing.score() == Score { cost: 5000 }
    expect crossing.running_hours == [1]

    closed = best_plan(one_chiller_day([0, 0, 5], no_tank))
    expect closed.produced() == [0, 0, 0] and closed.score() == Score { shortfall: 5 }
  })
}

test "an open end doesn't let a chiller start just before a breakdown" with scenarios {
  with_server(() => {
    plan = best_plan(one_chiller_day([0, 5, 5], no_tank, down_hours: [2], open_end: true))
    expect plan.produced() == [0, 0, 0]
  })
}

test "a running chiller makes up its minimum in every plan, and may then stop" with scenarios {
  with_server(() => {
    tank = Tank { capacity: 10, level: 6 }
    day = one_chiller_day([2, 2, 2], tank, running_hours: 1)
    owing = best_plan(day)
    expect owing.produced() == [4, 4, 0] and owing.levels() == [8, 10, 8]
    expect owing.score() == Score { cost: 8000 } and owing.running_hours == [0]
    expect ask(call_for(day, deadline_ms: 0)).offers[0].plan == owing

    free = best_plan(one_chiller_day([2, 2, 2], tank, running_hours: 3))
    expect free.produced() == [0, 0, 0] and free.score() == Score {}
  })
}

test "a running chiller may carry on with no new minimum" with scenarios {
  with_server(() => {
    running = best_plan(one_chiller_day([5, 0, 0], no_tank, running_hours: 7))
    expect running.produced() == [5, 0, 0] and running.score() == Score { cost: 5000 }

    off = best_plan(one_chiller_day([5, 0, 0], no_tank, running_hours: 0))
    expect off.produced() == [0, 0, 0] and off.score() == Score { shortfall: 5 }
  })
}

const small_tank = Tank { capacity: 9, level: 6 }

test "owed hours that would overflow the tank get only no_plan, whatever the deadline"
    with scenarios {
  day = one_chiller_day([2, 2, 2], small_tank, running_hours: 1)
  call = call_for(day, deadline_ms: each(5000, 0))
  with_server(() => {
    reply = write_bytes("a", line_of(call) + line_of(call_for(small_day)), 1s)
    expect reply.bytes()
      == `{"type":"error","code":"no_plan","message":`
        + `"what the running chillers still owe would overflow the tank in hour 1"}`
        + "\n"
    expect reply.is_closed()
  })
}

// The day after a plan's first three hours, with a demand that's below the chiller's lowest output.
fn mild_day_after(plan: Plan) -> Day {
  running_hours = plan.produced()[..3].count(output => output > 0)
  tank = Tank { capacity: 10, level: plan.levels()[2] }
  one_chiller_day([2, 2, 2], tank, running_hours: running_hours)
}

test "a full reserve can leave tomorrow with no plan, unless the README's advice is followed"
    with scenarios {
  tank = Tank { capacity: 10, level: 4, reserve: 10 }
  today = one_chiller_day([2, 2, 2], tank, prices: [30, 30, 10], open_end: true)
  with_server(() => {
    full = best_plan(today)
    expect full.levels() == [2, 4, 10] and full.running_hours == [2]
    expect write_bytes("b", line_of(call_for(mild_day_after(full))), 1s).bytes().contains("no_plan")

    lower = Day { ..today, tank: Tank { ..tank, reserve: 2 } }
    longer = Day { ..today, demand: [2, 2, 2, 2, 2, 2], prices: [30, 30, 10, 10, 10, 10] }
    closed = Day { ..today, open_end: false }
    for day in [lower, longer, closed] {
      expect best_plan(mild_day_after(best_plan(day))).shortfall == 0
    }
  })
}

test "a breakdown ends what a running chiller owes" with scenarios {
  with_server(() => {
    soon = best_plan(one_chiller_day([2, 2, 2], small_tank, running_hours: 1, down_hours: [1]))
    expect soon.produced() == [4, 0, 0] and soon.score() == Score { cost: 4000 }

    now = best_plan(one_chiller_day([2, 2, 2], small_tank, running_hours: 1, down_hours: [0]))
    expect now.produced() == [0, 0, 0] and now.score() == Score {}
  })
}

test "a chiller that owes more hours than the day has runs through the last one" with scenarios {
  with_server(() => {
    tank = Tank { capacity: 10, level: 0 }
    plan = best_plan(one_chiller_day([0], tank, prices: [10], running_hours: 1))
    expect plan.produced() == [4] and plan.score() == Score { cost: 4000 }
    expect plan.running_hours == [2]
  })
}

// The summer day, 7 units busier and with no tank. One of its four chillers is down at 16:00.
fn four_alike(broken: Int) -> Day {
  chillers = List.filled_by(4, index => Chiller {
    name: "C{index}",
    capacity: 3200,
    min_output: 625,
    wh_per_unit: 600,
    min_run_hours: 8,
    down_hours: if index == broken { [16] } else { [] },
  })

  day = summer_day()
  Day { ..day, demand: day.demand.map(demand => demand + 7), tank: no_tank, chillers }
}

test "nobody goes short while a running chiller could make more, in any plan" with scenarios {
  day = four_alike(broken: each(3, 0))
  with_server(() => {
    for offer in ask(call_for(day)).offers {
      for hour in offer.plan.hours {
        expect hour.shortfall == 0 or hour.outputs.all(output => output is 0 | 3200)
      }
    }

    expect best_plan(day).score() == Score { cost: 2_071_833_000 }
  })
}

test "cold is made while it's cheap, however large the tank is" with scenarios {
  day = Day {
    demand: [5, 10],
    prices: [10, 20],
    tank: Tank { capacity: each(80, 100_000_000), level: 0 },
    chillers: [
      Chiller { name: "A", capacity: 20, min_output: 4, wh_per_unit: 100, min_run_hours: 1 },
      Chiller { name: "B", capacity: 20, min_output: 5, wh_per_unit: 100, min_run_hours: 2 },
    ],
  }

  with_server(() => {
    plan = best_plan(day)
    expect plan.outputs() == [[15, 0], [0, 0]]
    expect plan.score() == Score { cost: 15_000 }
  })
}

test "a reserve is met, however large the tank is" with scenarios {
  day = Day {
    demand: [5, 15],
    prices: [40, 20],
    tank: Tank { capacity: each(120, 100_000_000), level: 0, reserve: 20 },
    chillers: [
      Chiller { name: "A", capacity: 30, min_output: 10, wh_per_unit: 200, min_run_hours: 3 },
      Chiller { name: "B", capacity: 30, min_output: 4, wh_per_unit: 100, min_run_hours: 1 },
    ],
  }

  with_server(() => {
    plan = best_plan(day)
    expect plan.outputs() == [[0, 10], [0, 30]]
    expect plan.score() == Score { cost: 100_000 }
  })
}

test "the summer day is planned alike for every tank that's too large to fill" with scenarios {
  with_server(() => {
    answer = ask(call_for(with_capacity(summer_day(), 156_000)))
    expect answer.last_plan().score() == Score { cost: 1_758_380_000 }
    for capacity in [1_000_000, 100_000_000] {
      expect ask(call_for(with_capacity(summer_day(), capacity))) == answer
    }
  })
}

test "extra room in a roomy tank changes nothing, and a tiny day still gets its best plan"
    with scenarios {
  set_time_limit(120s)
  is_ongoing = each(false, true)
  with_server(() => {
    for seed in 0..200 {
      tiny = tiny_day(u64(seed), is_ongoing)
      roomy = tiny.tank.level + tiny.chillers.sum(chiller => chiller.capacity) * tiny.hours()

      // Some of the reserves are more than the plant could ever store.
      reserve = if seed % 4 == 0 { roomy + seed % 7 } else { tiny.tank.reserve }
      day = Day { ..tiny, tank: Tank { ..tiny.tank, capacity: 100_000_000, reserve } }
      answer = ask(call_for(day))
      for extra in [0, 1, 1009 * seed] {
        expect ask(call_for(with_capacity(day, max(roomy, reserve) + extra))) == answer
      }

      expect answer.last_plan().score() == model.best_score(day)
    }
  })
}

fn costing(costs: [Int]) -> List<Score> { costs.map(cost => Score { cost }) }

const first_of_summer: List<Score> = [Score { shortfall: 3400, cost: 2_065_615_000 }]
const largest_saving = 1_000_000_000_000

test "a plan that only costs less is sent if it saves at least min_saving" with scenarios {
  with_server(() => {
    answer = ask(call_for(summer_day(), min_saving: 1_280_000))
    expect answer.outcome() == (first_of_summer + costing([1_943_558_000, 1_942_278_000]), :optimal)
    expect answer.offers.map(offer => offer.tank_step) == [none, 6400, 100]
  })
}

test "nothing is skipped if every plan saves enough" with scenarios {
  with_server(() => {
    // The README's call has no `min_saving` at all.
    line = summer_call.utf8_lossy().replace("\n", "") + "\n"
    call = call_for(summer_day(), id: "summer")
    plain = answer_in(exchange("a", line).lines(), call)
    later = costing([1_943_558_000, 1_943_046_000, 1_942_534_000, 1_942_278_000])
    expect plain.outcome() == (first_of_summer + later, :optimal)
    for min_saving in [256_000, 0] { expect ask(Call { ..call, min_saving }) == plain }
  })
}

test "small savings add up until they're worth a plan" with scenarios {
  with_server(() => {
    day = with_capacity(summer_day(), 12_001)
    found = costing([1_943_549_860, 1_943_540_760, 1_943_284_760, 1_942_660_120, 1_942_332_440])
    expect ask(call_for(day)).outcome() == (first_of_summer + found, :search_limit)
    expect ask(call_for(day, min_saving: 800_000)).outcome()
      == (first_of_summer + [found[0], found[3]], :search_limit)
  })
}

test "min_saving doesn't skip a plan that serves more" with scenarios {
  with_server(() => {
    first = Score { shortfall: 4900, reserve_missing: 3000, cost: 1_281_795_000 }
    expect ask(call_for(replan_day(), min_saving: 1_200_000)).outcome()
      == ([first, Score { cost: 1_331_968_000 }, Score { cost: 1_330_688_000 }], :optimal)
  })
}

test "min_saving doesn't skip a plan that keeps more of the reserve" with scenarios {
  with_server(() => {
    tank = Tank { capacity: 10, level: 0, reserve: 7 }
    day = one_chiller_day([4, 4, 4], tank, prices: [10, 30, 20])
    expect ask(call_for(day, min_saving: largest_saving)).outcome()
      == ([Score { reserve_missing: 7, cost: 24_000 }, Score { cost: 32_000 }], :optimal)
  })
}

test "a saving counts the same when costs are below 0" with scenarios {
  with_server(() => {
    day = one_chiller_day([4, 4, 4], Tank { capacity: 10, level: 0 }, prices: [-10, -10, -10])
    expect ask(call_for(day, min_saving: 10_000)).outcome()
      == (costing([-12_000, -22_000]), :optimal)
    expect ask(call_for(day, min_saving: 10_001)).outcome() == (costing([-12_000]), :search_limit)
  })
}

test "the first plan is sent whatever min_saving is" with scenarios {
  with_server(() => {
    expect ask(call_for(summer_day(), deadline_ms: 0, min_saving: largest_saving)).outcome()
      == (first_of_summer, :deadline)
  })
}

test "a plan isn't called optimal if a cheaper one was skipped" with scenarios {
  with_server(() => {
    expect ask(call_for(summer_day(), min_saving: 1_280_001)).outcome()
      == (first_of_summer + costing([1_943_558_000]), :search_limit)
  })
}

// What this `min_saving` should leave of the answer that a call gets without one. A plan stays if
// it serves more, keeps more of the reserve, or saves that much on the last plan that stayed.
fn thinned(answer: Answer, min_saving: Int) -> Answer {
  var kept: List<Offer> = [answer.offers[0]]
  for offer in answer.offers[1..] {
    (new, sent) = (offer.plan, kept[kept.size - 1].plan)
    gains = (new.shortfall, new.reserve_missing) < (sent.shortfall, sent.reserve_missing)
    if gains or new.cost + min_saving <= sent.cost { kept.push(offer) }
  }

  is_beaten = answer.reason is :optimal and kept.last() != answer.offers.last()
  Answer { offers: kept, reason: if is_beaten { :search_limit } else { answer.reason } }
}

test "min_saving only leaves plans out, on days with shortfalls, reserves and prices below 0"
    with scenarios {
  set_time_limit(120s)
  with_server(() => {
    var skipped = 0
    for seed in 0..400 {
      day = tiny_day(u64(seed), is_ongoing: true)
      all = ask(call_for(day))
      for min_saving in [1, 5, 20, largest_saving] {
        fewer = ask(call_for(day, min_saving: min_saving))
        expect fewer == thinned(all, min_saving)
        skipped += all.offers.size - fewer.offers.size
      }
    }

    expect skipped >= 100
  })
}

test "a call with no time at all still gets a plan" with scenarios {
  with_server(() => {
    day = Day { ..small_day, demand: [7, 1], prices: [10, 40] }
    reply = write_bytes("a", line_of(call_for(day, deadline_ms: 0, id: "now")), 1s)
    expect reply.bytes().utf8_lossy().lines() == [
      `{"type":"plan","id":"now","chillers":["A"],"plan":`
        + `{"shortfall":2,"reserve_missing":0,"cost":13000,"running_hours":[2],"hours":[`
        + `{"outputs":[5],"produced":5,"tank_change":0,"tank_level":0,`
        + `"served":5,"shortfall":2,"cost":5000},`
        + `{"outputs":[2],"produced":2,"tank_change":1,"tank_level":1,`
        + `"served":1,"shortfall":0,"cost":8000}]}}`,
      `{"type":"done","id":"now","reason":"deadline",`
        + `"shortfall":2,"reserve_missing":0,"cost":13000}`,
    ]
  })
}

test "calls made at the same time each get their own day's plans" with scenarios {
  broken = Chiller { ..small_day.chillers[0], down_hours: [2, 3] }
  calls = [
    call_for(small_day, id: "usual"),
    call_for(Day { ..small_day, demand: [0, 0, 2, 3] }, id: "mild"),
    call_for(Day { ..small_day, chillers: [broken] }, id: "broken"),
  ]
  with_server(() => {
    answers = simulate(only: [], () => tasks.map_index(3, i => ask(calls[i], "client-{i}")))
    expect answers.all(answer => answer.reason is :optimal)
    expect answers.map(answer => answer.last_plan().score())
      == [Score { cost: 14_000 }, Score { cost: 5000 }, Score { shortfall: 2, cost: 6000 }]
  })
}

test "one connection's calls are answered in turn" with scenarios {
  one = line_of(call_for(small_day, id: "one"))
  two = line_of(call_for(small_day, id: "two"))
  with_server(() => {
    expect exchange("a", one + two, calls: 2) == exchange("b", one) + exchange("b", two)
  })
}

test "a bad line is refused, and closes the connection" with scenarios {
  with_server(() => {
    reply = write_bytes("a", "\{}\n" + line_of(call_for(small_day)), 1s)
    expect reply.bytes()
      == `{"type":"error","code":"bad_call","message":"\"id\": is needed"}` + "\n"
    expect reply.is_closed()
  })
}

test "a line that's too long is refused" with scenarios {
  with_server(() => {
    reply = write_bytes("a", " ".repeat(66_000), 1s)
    expect reply.bytes().starts_with(`{"type":"error","code":"too_long",`)
  })
}

test "a connection is closed once it has been silent for 60 s" with scenarios {
  // It has sent nothing, a whole call, or half of one.
  sent = each("", line_of(call_for(small_day)), `{"id":`)
  with_server(() => {
    expect not write_bytes("a", sent, 100ms).is_closed()
    expect not write_bytes("a", "", 59s).is_closed()
    last = write_bytes("a", "", 2s)
    expect last.is_closed() and last.bytes().is_empty()
  })
}

test "a call can be exactly 64 KB, and no more" with scenarios {
  with_server(() => {
    call = call_for(small_day)
    largest = line_of(call).trim().pad_start(65_536) + "\n"
    expect answer_in(exchange("a", largest).lines(), call).reason is :optimal
    expect write_bytes("a", " " + largest, 1s).bytes().contains(`"code":"too_long"`)
  })
}

test "a shutdown doesn't wait for an idle client" with scenarios {
  with_server(() => {
    _ = ask(call_for(small_day))
    since = checkpoint()
    send_sigterm()
    expect since.exit_codes() == [0]
    expect checkpoint().at - since.at < 1000
  })
}

// Helpers that take this long over each slice, and then do it, or else say that they're overloaded.
type SlowHelpers { slice_time: Duration, is_overloaded: Bool = false }

SlowHelpers is Helpers {
  fn advance(self, day: Day, search: Search?, best: Plan) -> Helpers.advance {
    if tasks.sleep(@slice_time) is not :woke or @is_overloaded { return :ok(none) }
    :ok(next_slice(day, search, best))
  }
}

// The network's delay varies a little each way.
fn is_about(took: Duration, expected: Duration) -> Bool { expected - 2ms <= took <= expected + 2ms }

// What the small day gets if no slice ends in time: just its first plan.
const out_of_time: (List<Score>, Ending) = ([Score { cost: 32_000 }], :deadline)

test "neither waiting for an answer nor an earlier pause counts as silence"
    with scenarios, Helpers = SlowHelpers { slice_time: 1h } {
  with_server(() => {
    for _ in 0..2 {
      expect ask(call_for(small_day, deadline_ms: 90_000)).outcome() == out_of_time
      expect not write_bytes("a", "", 59s).is_closed()
    }
  })
}

test "a call ends 20 ms before its deadline, or halfway to a short one, even during a slice"
    with scenarios, Helpers = SlowHelpers { slice_time: 1h } {
  with_server(() => {
    for (deadline_ms, ends_ms) in [(12, 6), (30, 15), (40, 20), (50, 30), (600_000, 599_980)] {
      (answer, took) = ask_timed(call_for(small_day, deadline_ms))
      expect answer.outcome() == out_of_time
      expect is_about(took, Duration.from_ms(ends_ms))
    }
  })
}

test "a call keeps trying overloaded helpers, and still ends in time"
    with scenarios, Helpers = SlowHelpers { slice_time: 0s, is_overloaded: true } {
  with_server(() => {
    (answer, took) = ask_timed(call_for(small_day, deadline_ms: 115))
    expect answer.outcome() == out_of_time and is_about(took, 95ms)
    expect Helpers.advance.calls.size == 10  // It pauses between tries.
  })
}

test "calls that overlap each end at their own time, with their last plan and the true reason"
    with scenarios, Helpers = SlowHelpers { slice_time: 100ms } {
  deadlines = [250, 450, 60_000]
  with_server(() => {
    ends = tasks.map_index(3, i => ask_timed(call_for(odd_day, deadlines[i]), "client-{i}"))
    expect ends.all(((answer, _)) => answer.offers.size >= 2)
    expect ends.map(((answer, _)) => answer.reason) == [:deadline, :deadline, :search_limit]
    expect is_about(ends[0].1, 230ms) and is_about(ends[1].1, 430ms) and ends[2].1 < 2s
  })
}

test "calls that overlap each skip by their own min_saving, and end on a plan that they have"
    with scenarios, Helpers = SlowHelpers { slice_time: 100ms } {
  savings = [0, 1_000_000, largest_saving]
  reason = each(Ending.deadline, Ending.shutdown)
  deadline_ms = if reason is :deadline { 670 } else { 5000 }
  with_server(() => {
    sim.set_max_delay(0s)
    (answers, _) = tasks.all(
      () => tasks.map_index(3, i => {
        ask(call_for(summer_day(), deadline_ms, savings[i]), "client-{i}")
      }),
      () => {
        wait(650ms)
        if reason is :shutdown { send_sigterm() }
      },
    )

    expect answers[0].reason == reason
    expect answers[0].offers.size > answers[1].offers.size > answers[2].offers.size
    for i, answer in answers { expect answer == thinned(answers[0], savings[i]) }
  })
}

fn shut_down_after(time: Duration) {
  wait(time)
  send_sigterm()
}

test "a shutdown ends a call with its best plan so far"
    with scenarios, Helpers = SlowHelpers { slice_time: 100ms } {
  with_server(() => {
    since = checkpoint()
    (answer, _) = tasks.all(() => ask(call_for(odd_day)), () => shut_down_after(250ms))
    expect answer.offers.size >= 2 and answer.reason is :shutdown
    expect since.exit_codes() == [0]
  })
}

test "a shutdown ends a call whose slice would outlast it"
    with scenarios, Helpers = SlowHelpers { slice_time: 4s } {
  call = call_for(small_day, deadline_ms: 60_000)
  with_server(() => {
    (answer, _) = tasks.all(() => ask(call), () => shut_down_after(250ms))
    expect answer.offers.size == 1 and answer.reason is :shutdown
  })
}

test "a shutdown ends every call within 0.1 s, whenever it comes and whatever the helpers are doing"
    with scenarios,
      Helpers = SlowHelpers {
        slice_time: each(70ms, 1s, 3s, 5s, 1h),
        is_overloaded: each(false, true),
      } {
  stop_after = each(20ms, 210ms, 390ms)
  calls = [1000, 4000, 600_000].map(deadline_ms => call_for(odd_day, deadline_ms))
  with_server(() => {
    since = checkpoint()
    (ends, _) = tasks.all(
      () => tasks.map_index(calls.size, i => ask_timed(calls[i], "client-{i}")),
      () => shut_down_after(stop_after),
    )

    for (answer, took) in ends {
      expect answer.reason is :shutdown and took <= stop_after + 102ms
    }

    expect since.exit_codes() == [0]
  })
}

test "an unfinished search is left to be freed in the background"
    with scenarios, Helpers = SlowHelpers { slice_time: 100ms }, Leftovers = Pile {} {
  with_server(() => {
    _ = ask(call_for(odd_day, deadline_ms: 250))
    expect Leftovers.add.calls.size == 1
    Leftovers.add(List.filled(100, Frozen.of(List<Choice>())))
    wait(2s)
    expect Leftovers.choices.is_empty()
  })
}
