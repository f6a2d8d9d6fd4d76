// These tests run the real main on a simulated network and clock.
import json
import sim
import tasks
import server/scenarios { checkpoint, send_sigterm, wait, write_bytes, write_bytes_until }
import ./day { Chiller, Day, Tank }
import ./helpers { Helpers, next_slice }
import ./search { Search }
import ./frontier { Choice }
import ./leftovers { Leftovers, Pile }
import ./model
import ./plan { Plan }
import ./protocol { Call, Done, Ending, Message, Offer }
import ./sample_days { tiny_day }
import ./score { Score }

// Cheap at night and dear by day, with a tank that can hold most of the day's demand.
const small_day = `{"demand":[0,0,4,4],"prices":[10,10,40,40],"tank":{"capacity":6,"level":0},`
  + `"chillers":[{"name":"A","capacity":5,"min_output":2,"wh_per_unit":100,"min_run_hours":2}]}`

fn call_line(id: Str, day: Str, deadline_ms: Int = 5000) -> Text {
  "\{\"id\":\"{id}\",\"deadline_ms\":{deadline_ms},\"day\":{day}}\n"
}

fn with_server(scenario: fn()) {
  scenarios.run(main, settings: ["--listen", "127.0.0.1:8090"], scenario)
}

// Sends the text, and returns every message up to the end of that many calls.
fn exchange(connection: Str, text: Str, calls: Int = 1, timeout: Duration = 30s) -> List<Message> {
  reply = write_bytes_until(connection, text, timeout, so_far => {
    received = so_far.bytes().utf8_lossy()
    received.count(`"type":"done"`) == calls and received.ends_with("\n")
  })

  reply.bytes().utf8_lossy().lines().map(line => json.decode<Message>(line))
}

fn offers(messages: [Message]) -> List<Offer> {
  messages.filter_map(message => if message is :plan(offer) { offer } else { none })
}

test "a call's first plan follows the demand" with scenarios {
  with_server(() => {
    first = offers(exchange("a", call_line("hot", small_day)))[0]
    expect first.id == "hot" and first.chillers == ["A"]
    expect first.plan.hours.map(hour => hour.produced) == [0, 0, 4, 4]
    expect first.plan.cost == 32_000
  })
}

test "later plans store cold while it's cheap" with scenarios {
  with_server(() => {
    messages = exchange("a", call_line("hot", small_day))
    last = offers(messages).last() else panic("there's no plan")
    expect last.tank_step is not none
    expect last.plan.hours[1].tank_level == 6
    expect messages.last()
      == :done(Done { id: "hot", reason: :optimal, shortfall: 0, reserve_missing: 0, cost: 14_000 })
  })
}

test "a plan that serves more is sent even though it costs more" with scenarios {
  with_server(() => {
    // Following the demand notices it too late to fit a two-hour run.
    day = small_day.replace("[0,0,4,4]", "[0,0,0,4]")
    scores = offers(exchange("a", call_line("late", day))).map(offer => offer.plan.score())
    expect scores.first() == Score { shortfall: 4, cost: 0 }
    expect scores.last() == Score { shortfall: 0, cost: 4000 }
  })
}

// A day for one chiller of 4 to 10 units, with a minimum run of 3 hours. `tank` is the tank's
// fields, and `chiller` is any more that the chiller has.
fn day_of(demand: [Int], tank: Str, chiller: Str = "", prices: [Int] = [10, 10, 10]) -> Text {
  "\{\"demand\":{demand},\"prices\":{prices[..demand.size]},\"tank\":\{{tank}},\"chillers\":"
    + `[{"name":"A","capacity":10,"min_output":4,"wh_per_unit":100,"min_run_hours":3`
    + "{chiller}}]}"
}

fn open_ended(day: Str) -> Text { day.replace(`"tank"`, `"open_end":true,"tank"`) }

// The day's last plan, which has to be called optimal.
fn best_plan(day: Str) -> Plan {
  messages = exchange("a", call_line("best", day))
  expect messages.last() == done_for(messages[messages.size - 2], :optimal)
  offers(messages)[messages.size - 2].plan
}

fn Plan.produced(self) -> List<Int> { @hours.map(hour => hour.produced) }
fn Plan.levels(self) -> List<Int> { @hours.map(hour => hour.tank_level) }

test "a reserve is made in the cheapest hours, even though it costs more" with scenarios {
  with_server(() => {
    prices = [10, 30, 20]
    kept = best_plan(day_of([4, 4, 4], `"capacity":10,"level":0,"reserve":7`, prices: prices))
    expect kept.produced() == [10, 4, 5] and kept.levels() == [6, 6, 7]
    expect kept.score() == Score { cost: 32_000 }

    spent = best_plan(day_of([4, 4, 4], `"capacity":10,"level":0`, prices: prices))
    expect spent.produced() == [4, 4, 4] and spent.score() == Score { cost: 24_000 }
  })
}

test "customers come before the reserve" with scenarios {
  with_server(() => {
    tank = `"capacity":10,"level":5,"reserve":5`
    low = best_plan(day_of([10, 10, 12], tank))
    expect low.produced() == [10, 10, 10] and low.levels() == [5, 5, 3]
    expect low.score() == Score { reserve_missing: 2, cost: 30_000 }

    empty = best_plan(day_of([10, 10, 18], tank))
    expect empty.produced() == [10, 10, 10]
    expect empty.score() == Score { shortfall: 3, reserve_missing: 5, cost: 30_000 }
  })
}

const no_tank = `"capacity":0,"level":0`

test "a run may cross midnight if the day has an open end" with scenarios {
  with_server(() => {
    day = day_of([0, 0, 5], no_tank)
    crossing = best_plan(open_ended(day))
    expect crossing.produced() == [0, 0, 5] and crossing.score() == Score { cost: 5000 }
    expect crossing.running_hours == [1]

    closed = best_plan(day)
    expect closed.produced() == [0, 0, 0] and closed.score() == Score { shortfall: 5 }
  })
}

test "an open end doesn't let a chiller start just before a breakdown" with scenarios {
  with_server(() => {
    plan = best_plan(open_ended(day_of([0, 5, 5], no_tank, `,"down_hours":[2]`)))
    expect plan.produced() == [0, 0, 0]
  })
}

test "a running chiller makes up its minimum in every plan, and may then stop" with scenarios {
  with_server(() => {
    tank = `"capacity":10,"level":6`
    day = day_of([2, 2, 2], tank, `,"running_hours":1`)
    owing = best_plan(day)
    expect owing.produced() == [4, 4, 0] and owing.levels() == [8, 10, 8]
    expect owing.score() == Score { cost: 8000 } and owing.running_hours == [0]
    expect offers(exchange("a", call_line("now", day, deadline_ms: 0)))[0].plan == owing

    free = best_plan(day_of([2, 2, 2], tank, `,"running_hours":3`))
    expect free.produced() == [0, 0, 0] and free.score() == Score {}
  })
}

test "a running chiller may carry on with no new minimum" with scenarios {
  with_server(() => {
    running = best_plan(day_of([5, 0, 0], no_tank, `,"running_hours":7`))
    expect running.produced() == [5, 0, 0] and running.score() == Score { cost: 5000 }

    off = best_plan(day_of([5, 0, 0], no_tank, `,"running_hours":0`))
    expect off.produced() == [0, 0, 0] and off.score() == Score { shortfall: 5 }
  })
}

const small_tank = `"capacity":9,"level":6`

test "owed hours that would overflow the tank get only no_plan, whatever the deadline"
    with scenarios {
  call = call_line("full", day_of([2, 2, 2], small_tank, `,"running_hours":1`), each(5000, 0))
  with_server(() => {
    reply = write_bytes("a", call + call_line("hot", small_day), 1s)
    expect reply.bytes()
      == `{"type":"error","code":"no_plan","message":`
        + `"what the running chillers still owe would overflow the tank in hour 1"}`
        + "\n"
    expect reply.is_closed()
  })
}

// The day after a plan's first three hours, with a demand that's below the chiller's lowest output.
fn mild_day_after(plan: Plan) -> Text {
  running_hours = plan.produced()[..3].count(output => output > 0)
  tank = "\"capacity\":10,\"level\":{plan.levels()[2]}"
  day_of([2, 2, 2], tank, ",\"running_hours\":{running_hours}")
}

test "a full reserve can leave tomorrow with no plan, unless the README's advice is followed"
    with scenarios {
  tank = `"capacity":10,"level":4,"reserve":10`
  prices = [30, 30, 10, 10, 10, 10]
  today = day_of([2, 2, 2], tank, prices: prices)
  with_server(() => {
    full = best_plan(open_ended(today))
    expect full.levels() == [2, 4, 10] and full.running_hours == [2]
    expect write_bytes("b", call_line("mild", mild_day_after(full)), 1s).bytes().contains("no_plan")

    lower = open_ended(today.replace(`"reserve":10`, `"reserve":2`))
    longer = open_ended(day_of([2; 6], tank, prices: prices))
    for day in [lower, longer, today] {
      expect best_plan(mild_day_after(best_plan(day))).shortfall == 0
    }
  })
}

test "a breakdown ends what a running chiller owes" with scenarios {
  with_server(() => {
    soon = best_plan(day_of([2, 2, 2], small_tank, `,"running_hours":1,"down_hours":[1]`))
    expect soon.produced() == [4, 0, 0] and soon.score() == Score { cost: 4000 }

    now = best_plan(day_of([2, 2, 2], small_tank, `,"running_hours":1,"down_hours":[0]`))
    expect now.produced() == [0, 0, 0] and now.score() == Score {}
  })
}

test "a chiller that owes more hours than the day has runs through the last one" with scenarios {
  with_server(() => {
    plan = best_plan(day_of([0], `"capacity":10,"level":0`, `,"running_hours":1`))
    expect plan.produced() == [4] and plan.score() == Score { cost: 4000 }
    expect plan.running_hours == [2]
  })
}

const summer: [u8] = embed "../examples/summer.json"
const replan: [u8] = embed "../examples/replan.json"

// The day of one of the README's calls.
fn day_in(example: [u8]) -> Text { json.encode(json.decode<Call>(example).day) }

fn call_saving(day: Str, min_saving: Int, deadline_ms: Int = 5000) -> Text {
  call_line("hot", day, deadline_ms).replace(`"day"`, "\"min_saving\":{min_saving},\"day\"")
}

// The scores of the plans that a call is sent, and the reason in `done`, which has to repeat the
// last of them.
fn outcome(call: Str) -> (List<Score>, Ending) {
  messages = exchange("a", call)
  some(:done(done)) = messages.last() else panic("there's no done")
  expect messages.last() == done_for(messages[messages.size - 2], done.reason)
  (offers(messages).map(offer => offer.plan.score()), done.reason)
}

fn costing(costs: [Int]) -> List<Score> { costs.map(cost => Score { cost }) }

const first_of_summer: List<Score> = [Score { shortfall: 3400, cost: 2_065_615_000 }]
const largest_saving = 1_000_000_000_000

test "a plan that only costs less is sent if it saves at least min_saving" with scenarios {
  with_server(() => {
    call = call_saving(day_in(summer), 1_280_000)
    expect outcome(call) == (first_of_summer + costing([1_943_558_000, 1_942_278_000]), :optimal)
    expect offers(exchange("a", call)).map(offer => offer.tank_step) == [none, 6400, 100]
  })
}

test "nothing is skipped if every plan saves enough" with scenarios {
  with_server(() => {
    plain = call_line("hot", day_in(summer))
    later = costing([1_943_558_000, 1_943_046_000, 1_942_534_000, 1_942_278_000])
    expect outcome(plain) == (first_of_summer + later, :optimal)
    for min_saving in [256_000, 0] {
      expect exchange("a", call_saving(day_in(summer), min_saving)) == exchange("a", plain)
    }
  })
}

test "small savings add up until they're worth a plan" with scenarios {
  with_server(() => {
    day = day_in(summer).replace(`"capacity":12000`, `"capacity":12001`)
    found = costing([1_943_549_860, 1_943_540_760, 1_943_284_760, 1_942_660_120, 1_942_332_440])
    expect outcome(call_line("hot", day)) == (first_of_summer + found, :search_limit)
    expect outcome(call_saving(day, 800_000))
      == (first_of_summer + [found[0], found[3]], :search_limit)
  })
}

test "min_saving doesn't skip a plan that serves more" with scenarios {
  with_server(() => {
    first = Score { shortfall: 4900, reserve_missing: 3000, cost: 1_281_795_000 }
    expect outcome(call_saving(day_in(replan), 1_200_000))
      == ([first, Score { cost: 1_331_968_000 }, Score { cost: 1_330_688_000 }], :optimal)
  })
}

test "min_saving doesn't skip a plan that keeps more of the reserve" with scenarios {
  with_server(() => {
    day = day_of([4, 4, 4], `"capacity":10,"level":0,"reserve":7`, prices: [10, 30, 20])
    expect outcome(call_saving(day, largest_saving))
      == ([Score { reserve_missing: 7, cost: 24_000 }, Score { cost: 32_000 }], :optimal)
  })
}

test "a saving counts the same when costs are below 0" with scenarios {
  with_server(() => {
    day = day_of([4, 4, 4], `"capacity":10,"level":0`, prices: [-10, -10, -10])
    expect outcome(call_saving(day, 10_000)) == (costing([-12_000, -22_000]), :optimal)
    expect outcome(call_saving(day, 10_001)) == (costing([-12_000]), :search_limit)
  })
}

test "the first plan is sent whatever min_saving is" with scenarios {
  with_server(() => {
    expect outcome(call_saving(day_in(summer), largest_saving, deadline_ms: 0))
      == (first_of_summer, :deadline)
  })
}

test "a plan isn't called optimal if a cheaper one was skipped" with scenarios {
  with_server(() => {
    expect outcome(call_saving(day_in(summer), 1_280_001))
      == (first_of_summer + costing([1_943_558_000]), :search_limit)
  })
}

// What the ticket's rules leave of the messages that a call gets with no `min_saving`.
fn thinned(messages: [Message], min_saving: Int) -> List<Message> {
  found = offers(messages)
  var kept: List<Offer> = [found[0]]
  for offer in found[1..] {
    (new, sent) = (offer.plan, kept[kept.size - 1].plan)
    gains = (new.shortfall, new.reserve_missing) < (sent.shortfall, sent.reserve_missing)
    if gains or new.cost + min_saving <= sent.cost { kept.push(offer) }
  }

  some(:done(done)) = messages.last() else panic("there's no done")
  is_beaten = done.reason is :optimal and kept.last() != found.last()
  plans = kept.map(offer => Message.plan(offer))
  plans + [done_for(plans[plans.size - 1], if is_beaten { :search_limit } else { done.reason })]
}

test "min_saving only leaves plans out, on days with shortfalls, reserves and prices below 0"
    with scenarios {
  set_time_limit(120s)
  with_server(() => {
    var skipped = 0
    for seed in 0..400 {
      day = json.encode(tiny_day(u64(seed), is_ongoing: true))
      all = exchange("a", call_line("hot", day))
      for min_saving in [1, 5, 20, largest_saving] {
        fewer = exchange("a", call_saving(day, min_saving))
        expect fewer == thinned(all, min_saving)
        skipped += all.size - fewer.size
      }
    }

    expect skipped >= 100
  })
}

fn summer_day() -> Day { json.decode<Call>(summer).day }

// The summer day, 7 units busier and with no tank. One of its four chillers is down at 16:00.
fn four_alike(broken: Int) -> Text {
  chillers = List.filled_by(4, index => Chiller {
    name: "C{index}",
    capacity: 3200,
    min_output: 625,
    wh_per_unit: 600,
    min_run_hours: 8,
    down_hours: if index == broken { [16] } else { [] },
  })

  day = summer_day()
  tank = Tank { capacity: 0, level: 0 }
  json.encode(Day { ..day, demand: day.demand.map(demand => demand + 7), tank, chillers })
}

test "nobody goes short while a running chiller could make more, in any plan" with scenarios {
  day = four_alike(broken: each(3, 0))
  with_server(() => {
    for offer in offers(exchange("a", call_line("alike", day))) {
      for hour in offer.plan.hours {
        expect hour.shortfall == 0 or hour.outputs.all(output => output is 0 | 3200)
      }
    }

    expect best_plan(day).score() == Score { cost: 2_071_833_000 }
  })
}

fn with_capacity(day: Day, capacity: Int) -> Text {
  json.encode(Day { ..day, tank: Tank { ..day.tank, capacity } })
}

test "cold is made while it's cheap, however large the tank is" with scenarios {
  day = Day {
    demand: [5, 10],
    prices: [10, 20],
    tank: Tank { capacity: each(80, 100_000_000), level: 0 },
    chillers: [
      Chiller { name: "A", capacity: 20, min_output: 4, wh_per_unit: 100, min_run_hours: 1 },
      Chiller { name: "B", capacity: 20, min_output: 5, wh_per_unit: 100, min_run_hours: 2 },
    ],
  }

  with_server(() => {
    plan = best_plan(json.encode(day))
    expect plan.hours.map(hour => hour.outputs) == [[15, 0], [0, 0]]
    expect plan.score() == Score { cost: 15_000 }
  })
}

test "a reserve is met, however large the tank is" with scenarios {
  day = Day {
    demand: [5, 15],
    prices: [40, 20],
    tank: Tank { capacity: each(120, 100_000_000), level: 0, reserve: 20 },
    chillers: [
      Chiller { name: "A", capacity: 30, min_output: 10, wh_per_unit: 200, min_run_hours: 3 },
      Chiller { name: "B", capacity: 30, min_output: 4, wh_per_unit: 100, min_run_hours: 1 },
    ],
  }

  with_server(() => {
    plan = best_plan(json.encode(day))
    expect plan.hours.map(hour => hour.outputs) == [[0, 10], [0, 30]]
    expect plan.score() == Score { cost: 100_000 }
  })
}

test "the summer day is planned alike for every tank that's too large to fill" with scenarios {
  with_server(() => {
    messages = exchange("a", call_line("hot", with_capacity(summer_day(), 156_000)))
    expect offers(messages).last()?.plan.score() == Score { cost: 1_758_380_000 }
    for capacity in [1_000_000, 100_000_000] {
      expect exchange("a", call_line("hot", with_capacity(summer_day(), capacity))) == messages
    }
  })
}

test "extra room in a roomy tank changes nothing, and a tiny day still gets its best plan"
    with scenarios {
  set_time_limit(120s)
  is_ongoing = each(false, true)
  with_server(() => {
    for seed in 0..200 {
      tiny = tiny_day(u64(seed), is_ongoing)
      roomy = tiny.tank.level + tiny.chillers.sum(chiller => chiller.capacity) * tiny.hours()

      // Some of the reserves are more than the plant could ever store.
      reserve = if seed % 4 == 0 { roomy + seed % 7 } else { tiny.tank.reserve }
      day = Day { ..tiny, tank: Tank { ..tiny.tank, capacity: 100_000_000, reserve } }
      messages = exchange("a", call_line("hot", json.encode(day)))
      for extra in [0, 1, 1009 * seed] {
        smaller = with_capacity(day, max(roomy, reserve) + extra)
        expect exchange("a", call_line("hot", smaller)) == messages
      }

      expect offers(messages).last()?.plan.score() == model.best_score(day)
    }
  })
}

test "a call with no time at all still gets a plan" with scenarios {
  with_server(() => {
    day = small_day.replace("[0,0,4,4]", "[7,1]").replace("[10,10,40,40]", "[10,40]")
    reply = write_bytes("a", call_line("now", day, deadline_ms: 0), 1s)
    expect reply.bytes().utf8_lossy().lines() == [
      `{"type":"plan","id":"now","chillers":["A"],"plan":`
        + `{"shortfall":2,"reserve_missing":0,"cost":13000,"running_hours":[2],"hours":[`
        + `{"outputs":[5],"produced":5,"tank_change":0,"tank_level":0,`
        + `"served":5,"shortfall":2,"cost":5000},`
        + `{"outputs":[2],"produced":2,"tank_change":1,"tank_level":1,`
        + `"served":1,"shortfall":0,"cost":8000}]}}`,
      `{"type":"done","id":"now","reason":"deadline",`
        + `"shortfall":2,"reserve_missing":0,"cost":13000}`,
    ]
  })
}

test "calls made at the same time each get their own day's plans" with scenarios {
  calls = [
    call_line("usual", small_day),
    call_line("mild", small_day.replace("[0,0,4,4]", "[0,0,2,3]")),
    call_line("broken", small_day.replace(`"A"`, `"A","down_hours":[2,3]`)),
  ]
  with_server(() => {
    streams = simulate(only: [], () => tasks.map_index(3, i => exchange("client-{i}", calls[i])))
    expect streams.filter_map(messages => messages.last()) == [
      :done(Done { id: "usual", reason: :optimal, shortfall: 0, reserve_missing: 0, cost: 14_000 }),
      :done(Done { id: "mild", reason: :optimal, shortfall: 0, reserve_missing: 0, cost: 5000 }),
      :done(Done { id: "broken", reason: :optimal, shortfall: 2, reserve_missing: 0, cost: 6000 }),
    ]
  })
}

test "one connection's calls are answered in turn" with scenarios {
  with_server(() => {
    together = exchange("a", call_line("one", small_day) + call_line("two", small_day), calls: 2)
    first = exchange("b", call_line("one", small_day))
    expect together == first + exchange("b", call_line("two", small_day))
  })
}

test "a bad line is refused, and closes the connection" with scenarios {
  with_server(() => {
    reply = write_bytes("a", "\{}\n" + call_line("hot", small_day), 1s)
    expect reply.bytes()
      == `{"type":"error","code":"bad_call","message":"\"id\": is needed"}` + "\n"
    expect reply.is_closed()
  })
}

test "a line that's too long is refused" with scenarios {
  with_server(() => {
    reply = write_bytes("a", " ".repeat(66_000), 1s)
    expect reply.bytes().starts_with(`{"type":"error","code":"too_long",`)
  })
}

test "a connection is closed once it has been silent for 60 s" with scenarios {
  // It has sent nothing, a whole call, or half of one.
  sent = each("", call_line("hot", small_day), `{"id":`)
  with_server(() => {
    expect not write_bytes("a", sent, 100ms).is_closed()
    expect not write_bytes("a", "", 59s).is_closed()
    last = write_bytes("a", "", 2s)
    expect last.is_closed() and last.bytes().is_empty()
  })
}

test "neither waiting for an answer nor an earlier pause counts as silence"
    with scenarios, Helpers = SlowHelpers { slice_time: 1h } {
  with_server(() => {
    for _ in 0..2 {
      messages = exchange("a", call_line("hot", small_day, 90_000), timeout: 2m)
      expect messages[1..] == [out_of_time]
      expect not write_bytes("a", "", 59s).is_closed()
    }
  })
}

test "a call can be exactly 64 KB, and no more" with scenarios {
  with_server(() => {
    largest = call_line("hot", small_day).trim().pad_start(65_536) + "\n"
    expect exchange("a", largest).last() is some(:done(_))
    expect write_bytes("a", " " + largest, 1s).bytes().contains(`"code":"too_long"`)
  })
}

test "a shutdown doesn't wait for an idle client" with scenarios {
  with_server(() => {
    _ = write_bytes("a", call_line("hot", small_day), 1s)
    since = checkpoint()
    send_sigterm()
    expect since.exit_codes() == [0]
    expect checkpoint().at - since.at < 1000
  })
}

// Helpers that take this long over each slice, and then do it, or else say that they're overloaded.
type SlowHelpers { slice_time: Duration, is_overloaded: Bool = false }

SlowHelpers is Helpers {
  fn advance(self, day: Day, search: Search?, best: Plan) -> Helpers.advance {
    if tasks.sleep(@slice_time) is not :woke or @is_overloaded { return :ok(none) }
    :ok(next_slice(day, search, best))
  }
}

// Returns a call's messages, and how long the server took over them. A scene's network adds about
// 5 ms, and its client listens for 100 ms more.
fn timed_call(connection: Str, day: Str, deadline_ms: Int) -> (List<Message>, Duration) {
  sim.set_max_delay(0s)
  sent_at = Clock.monotonic()
  messages = exchange(connection, call_line("hot", day, deadline_ms), timeout: 11m)
  (messages, Clock.monotonic() - sent_at - 105ms)
}

// The network's delay varies a little each way.
fn is_about(took: Duration, expected: Duration) -> Bool { expected - 2ms <= took <= expected + 2ms }

const out_of_time = Message.done(Done {
  id: "hot",
  reason: :deadline,
  shortfall: 0,
  reserve_missing: 0,
  cost: 32_000,
})

test "a call ends 20 ms before its deadline, or halfway to a short one, even during a slice"
    with scenarios, Helpers = SlowHelpers { slice_time: 1h } {
  with_server(() => {
    for (deadline_ms, ends_ms) in [(12, 6), (30, 15), (40, 20), (50, 30), (600_000, 599_980)] {
      (messages, took) = timed_call("a", small_day, deadline_ms)
      expect messages[1..] == [out_of_time]
      expect is_about(took, Duration.from_ms(ends_ms))
    }
  })
}

test "a call keeps trying overloaded helpers, and still ends in time"
    with scenarios, Helpers = SlowHelpers { slice_time: 0s, is_overloaded: true } {
  with_server(() => {
    (messages, took) = timed_call("a", small_day, 115)
    expect messages[1..] == [out_of_time] and is_about(took, 95ms)
    expect Helpers.advance.calls.size == 10  // It pauses between tries.
  })
}

// Its amounts are too fine for any sweep to reach single units.
const odd_day =
  `{"demand":[0,100003],"prices":[1,2],"tank":{"capacity":500000,"level":0},"chillers":`
    + `[{"name":"A","capacity":90000,"min_output":20000,"wh_per_unit":1,"min_run_hours":2}]}`

fn done_for(last_plan: Message, reason: Ending) -> Message {
  :plan(offer) = last_plan else panic("that isn't a plan")
  Score { shortfall, reserve_missing, cost } = offer.plan.score()
  :done(Done { id: offer.id, reason, shortfall, reserve_missing, cost })
}

test "calls that overlap each end at their own time, with their last plan and the true reason"
    with scenarios, Helpers = SlowHelpers { slice_time: 100ms } {
  calls = [(250, Ending.deadline), (450, :deadline), (60_000, :search_limit)]
  with_server(() => {
    ends = tasks.map_index(3, i => timed_call("client-{i}", odd_day, calls[i].0))
    for i, (messages, _) in ends {
      expect messages.size >= 3
      expect messages.last() == done_for(messages[messages.size - 2], calls[i].1)
    }

    expect is_about(ends[0].1, 230ms) and is_about(ends[1].1, 430ms) and ends[2].1 < 2s
  })
}

test "calls that overlap each skip by their own min_saving, and end on a plan that they have"
    with scenarios, Helpers = SlowHelpers { slice_time: 100ms } {
  savings = [0, 1_000_000, largest_saving]
  reason = each(Ending.deadline, Ending.shutdown)
  deadline_ms = if reason is :deadline { 670 } else { 5000 }
  with_server(() => {
    sim.set_max_delay(0s)
    (streams, _) = tasks.all(
      () => tasks.map_index(3, i => {
        exchange("client-{i}", call_saving(day_in(summer), savings[i], deadline_ms))
      }),
      () => {
        wait(650ms)
        if reason is :shutdown { send_sigterm() }
      },
    )

    expect streams[0].last() == done_for(streams[0][streams[0].size - 2], reason)
    expect streams[0].size > streams[1].size > streams[2].size
    for i, messages in streams { expect messages == thinned(streams[0], savings[i]) }
  })
}

test "a shutdown ends a call with its best plan so far"
    with scenarios, Helpers = SlowHelpers { slice_time: 100ms } {
  with_server(() => {
    since = checkpoint()
    (messages, _) = tasks.all(
      () => exchange("a", call_line("hot", odd_day)),
      () => {
        wait(250ms)
        send_sigterm()
      },
    )

    expect messages.size >= 3
    expect messages.last() == done_for(messages[messages.size - 2], :shutdown)
    expect since.exit_codes() == [0]
  })
}

test "a shutdown ends a call whose slice would outlast it"
    with scenarios, Helpers = SlowHelpers { slice_time: 4s } {
  with_server(() => {
    (messages, _) = tasks.all(
      () => exchange("a", call_line("hot", small_day, 60_000)),
      () => {
        wait(250ms)
        send_sigterm()
      },
    )

    expect messages[1..] == [done_for(messages[0], :shutdown)]
  })
}

test "a shutdown ends every call within 0.1 s, whenever it comes and whatever the helpers are doing"
    with scenarios,
      Helpers = SlowHelpers {
        slice_time: each(70ms, 1s, 3s, 5s, 1h),
        is_overloaded: each(false, true),
      } {
  stop_after = each(20ms, 210ms, 390ms)
  deadlines = [1000, 4000, 600_000]
  with_server(() => {
    since = checkpoint()
    (ends, _) = tasks.all(
      () => tasks.map_index(deadlines.size, i => timed_call("client-{i}", odd_day, deadlines[i])),
      () => {
        wait(stop_after)
        send_sigterm()
      },
    )

    for (messages, took) in ends {
      expect messages.size >= 2
      expect messages.last() == done_for(messages[messages.size - 2], :shutdown)
      expect took <= stop_after + 102ms
    }

    expect since.exit_codes() == [0]
  })
}

test "an unfinished search is left to be freed in the background"
    with scenarios, Helpers = SlowHelpers { slice_time: 100ms }, Leftovers = Pile {} {
  with_server(() => {
    _ = exchange("a", call_line("hot", odd_day, 250))
    expect Leftovers.add.calls.size == 1
    Leftovers.add(List.filled(100, Frozen.of(List<Choice>())))
    wait(2s)
    expect Leftovers.choices.is_empty()
  })
}
