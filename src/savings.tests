// Which plans a call's `min_saving` skips.
import sim
import tasks
import server/scenarios { send_sigterm, wait }
import ./client { Answer, answer_in, ask, call_for, exchange }
import ./day { Tank }
import ./helpers { Helpers, SlowHelpers }
import ./main { with_server }
import ./protocol { Call, Ending, Offer }
import ./sample_days {
  one_chiller_day, replan_day, summer_call, summer_day, tiny_day, with_capacity,
}
import ./score { Score }

fn costing(costs: [Int]) -> List<Score> { costs.map(cost => Score { cost }) }

const first_of_summer: List<Score> = [Score { shortfall: 3400, cost: 2_065_615_000 }]
const largest_saving = 1_000_000_000_000

test "a plan that only costs less is sent if it saves at least min_saving" with scenarios {
  with_server(() => {
    answer = ask(call_for(summer_day(), min_saving: 1_280_000))
    expect answer.outcome() == (first_of_summer + costing([1_943_558_000, 1_942_278_000]), :optimal)
    expect answer.offers.map(offer => offer.tank_step) == [none, 6400, 100]
  })
}

test "nothing is skipped if every plan saves enough" with scenarios {
  with_server(() => {
    // The README's call has no `min_saving` at all.
    line = summer_call.utf8_lossy().replace("\n", "") + "\n"
    call = call_for(summer_day(), id: "summer")
    plain = answer_in(exchange("a", line).lines(), call)
    later = costing([1_943_558_000, 1_943_046_000, 1_942_534_000, 1_942_278_000])
    expect plain.outcome() == (first_of_summer + later, :optimal)
    for min_saving in [256_000, 0] { expect ask(Call { ..call, min_saving }) == plain }
  })
}

test "small savings add up until they're worth a plan" with scenarios {
  with_server(() => {
    day = with_capacity(summer_day(), 12_001)
    found = costing([1_943_549_860, 1_943_540_760, 1_943_284_760, 1_942_660_120, 1_942_332_440])
    expect ask(call_for(day)).outcome() == (first_of_summer + found, :search_limit)
    expect ask(call_for(day, min_saving: 800_000)).outcome()
      == (first_of_summer + [found[0], found[3]], :search_limit)
  })
}

test "min_saving doesn't skip a plan that serves more" with scenarios {
  with_server(() => {
    first = Score { shortfall: 4900, reserve_missing: 3000, cost: 1_281_795_000 }
    expect ask(call_for(replan_day(), min_saving: 1_200_000)).outcome()
      == ([first, Score { cost: 1_331_968_000 }, Score { cost: 1_330_688_000 }], :optimal)
  })
}

test "min_saving doesn't skip a plan that keeps more of the reserve" with scenarios {
  with_server(() => {
    tank = Tank { capacity: 10, level: 0, reserve: 7 }
    day = one_chiller_day([4, 4, 4], tank, prices: [10, 30, 20])
    expect ask(call_for(day, min_saving: largest_saving)).outcome()
      == ([Score { reserve_missing: 7, cost: 24_000 }, Score { cost: 32_000 }], :optimal)
  })
}

test "a saving counts the same when costs are below 0" with scenarios {
  with_server(() => {
    day = one_chiller_day([4, 4, 4], Tank { capacity: 10, level: 0 }, prices: [-10, -10, -10])
    expect ask(call_for(day, min_saving: 10_000)).outcome()
      == (costing([-12_000, -22_000]), :optimal)
    expect ask(call_for(day, min_saving: 10_001)).outcome() == (costing([-12_000]), :search_limit)
  })
}

test "the first plan is sent whatever min_saving is" with scenarios {
  with_server(() => {
    expect ask(call_for(summer_day(), deadline_ms: 0, min_saving: largest_saving)).outcome()
      == (first_of_summer, :deadline)
  })
}

test "a plan isn't called optimal if a cheaper one was skipped" with scenarios {
  with_server(() => {
    expect ask(call_for(summer_day(), min_saving: 1_280_001)).outcome()
      == (first_of_summer + costing([1_943_558_000]), :search_limit)
  })
}

// What this `min_saving` should leave of the answer that a call gets without one. A plan stays if
// it serves more, keeps more of the reserve, or saves that much on the last plan that stayed.
fn thinned(answer: Answer, min_saving: Int) -> Answer {
  var kept: List<Offer> = [answer.offers[0]]
  for offer in answer.offers[1..] {
    (new, sent) = (offer.plan, kept[kept.size - 1].plan)
    gains = (new.shortfall, new.reserve_missing) < (sent.shortfall, sent.reserve_missing)
    if gains or new.cost + min_saving <= sent.cost { kept.push(offer) }
  }

  is_beaten = answer.reason is :optimal and kept.last() != answer.offers.last()
  Answer { offers: kept, reason: if is_beaten { :search_limit } else { answer.reason } }
}

test "min_saving only leaves plans out, on days with shortfalls, reserves and prices below 0"
    with scenarios {
  set_time_limit(120s)
  with_server(() => {
    var skipped = 0
    for seed in 0..400 {
      day = tiny_day(u64(seed), is_ongoing: true)
      all = ask(call_for(day))
      for min_saving in [1, 5, 20, largest_saving] {
        fewer = ask(call_for(day, min_saving: min_saving))
        expect fewer == thinned(all, min_saving)
        skipped += all.offers.size - fewer.offers.size
      }
    }

    expect skipped >= 100
  })
}

test "calls that overlap each skip by their own min_saving, and end on a plan that they have"
    with scenarios, Helpers = SlowHelpers { slice_time: 100ms } {
  savings = [0, 1_000_000, largest_saving]
  reason = each(Ending.deadline, Ending.shutdown)
  deadline_ms = if reason is :deadline { 670 } else { 5000 }
  with_server(() => {
    sim.set_max_delay(0s)
    (answers, _) = tasks.all(
      () => tasks.map_index(3, i => {
        ask(call_for(summer_day(), deadline_ms, savings[i]), "client-{i}")
      }),
      () => {
        wait(650ms)
        if reason is :shutdown { send_sigterm() }
      },
    )

    expect answers[0].reason == reason
    expect answers[0].offers.size > answers[1].offers.size > answers[2].offers.size
    for i, answer in answers { expect answer == thinned(answers[0], savings[i]) }
  })
}
