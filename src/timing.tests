// When a call ends: by its deadline, or promptly at a shutdown, however slow its search is.
import tasks
import server/scenarios { checkpoint, send_sigterm, wait, write_bytes }
import ./client { ask, ask_timed, call_for }
import ./frontier { Choice }
import ./helpers { Helpers, SlowHelpers }
import ./leftovers { Leftovers, Pile }
import ./main { with_server }
import ./protocol { Ending }
import ./sample_days { odd_day, small_day }
import ./score { Score }

// The network's delay varies a little each way.
fn is_about(took: Duration, expected: Duration) -> Bool { expected - 2ms <= took <= expected + 2ms }

// What the small day gets if no slice ends in time: just its first plan.
const out_of_time: (List<Score>, Ending) = ([Score { cost: 32_000 }], :deadline)

test "neither waiting for an answer nor an earlier pause counts as silence"
    with scenarios, Helpers = SlowHelpers { slice_time: 1h } {
  with_server(() => {
    for _ in 0..2 {
      expect ask(call_for(small_day, deadline_ms: 90_000)).outcome() == out_of_time
      expect not write_bytes("a", "", 59s).is_closed()
    }
  })
}

test "a call ends 20 ms before its deadline, or halfway to a short one, even during a slice"
    with scenarios, Helpers = SlowHelpers { slice_time: 1h } {
  with_server(() => {
    for (deadline_ms, ends_ms) in [(12, 6), (30, 15), (40, 20), (50, 30), (600_000, 599_980)] {
      (answer, took) = ask_timed(call_for(small_day, deadline_ms))
      expect answer.outcome() == out_of_time
      expect is_about(took, Duration.from_ms(ends_ms))
    }
  })
}

test "a call keeps trying overloaded helpers, and still ends in time"
    with scenarios, Helpers = SlowHelpers { slice_time: 0s, is_overloaded: true } {
  with_server(() => {
    (answer, took) = ask_timed(call_for(small_day, deadline_ms: 115))
    expect answer.outcome() == out_of_time and is_about(took, 95ms)
    expect Helpers.advance.calls.size == 10  // It pauses between tries.
  })
}

test "calls that overlap each end at their own time, with their last plan and the true reason"
    with scenarios, Helpers = SlowHelpers { slice_time: 100ms } {
  deadlines = [250, 450, 60_000]
  with_server(() => {
    ends = tasks.map_index(3, i => ask_timed(call_for(odd_day, deadlines[i]), "client-{i}"))
    expect ends.all(((answer, _)) => answer.offers.size >= 2)
    expect ends.map(((answer, _)) => answer.reason) == [:deadline, :deadline, :search_limit]
    expect is_about(ends[0].1, 230ms) and is_about(ends[1].1, 430ms) and ends[2].1 < 2s
  })
}

test "a shutdown doesn't wait for an idle client" with scenarios {
  with_server(() => {
    _ = ask(call_for(small_day))
    since = checkpoint()
    send_sigterm()
    expect since.exit_codes() == [0]
    expect checkpoint().at - since.at < 1000
  })
}

fn shut_down_after(time: Duration) {
  wait(time)
  send_sigterm()
}

test "a shutdown ends a call with its best plan so far"
    with scenarios, Helpers = SlowHelpers { slice_time: 100ms } {
  with_server(() => {
    since = checkpoint()
    (answer, _) = tasks.all(() => ask(call_for(odd_day)), () => shut_down_after(250ms))
    expect answer.offers.size >= 2 and answer.reason is :shutdown
    expect since.exit_codes() == [0]
  })
}

test "a shutdown ends a call whose slice would outlast it"
    with scenarios, Helpers = SlowHelpers { slice_time: 4s } {
  call = call_for(small_day, deadline_ms: 60_000)
  with_server(() => {
    (answer, _) = tasks.all(() => ask(call), () => shut_down_after(250ms))
    expect answer.offers.size == 1 and answer.reason is :shutdown
  })
}

test "a shutdown ends every call within 0.1 s, whenever it comes and whatever the helpers are doing"
    with scenarios,
      Helpers = SlowHelpers {
        slice_time: each(70ms, 1s, 3s, 5s, 1h),
        is_overloaded: each(false, true),
      } {
  stop_after = each(20ms, 210ms, 390ms)
  calls = [1000, 4000, 600_000].map(deadline_ms => call_for(odd_day, deadline_ms))
  with_server(() => {
    since = checkpoint()
    (ends, _) = tasks.all(
      () => tasks.map_index(calls.size, i => ask_timed(calls[i], "client-{i}")),
      () => shut_down_after(stop_after),
    )

    for (answer, took) in ends {
      expect answer.reason is :shutdown and took <= stop_after + 102ms
    }

    expect since.exit_codes() == [0]
  })
}

test "an unfinished search is left to be freed in the background"
    with scenarios, Helpers = SlowHelpers { slice_time: 100ms }, Leftovers = Pile {} {
  with_server(() => {
    _ = ask(call_for(odd_day, deadline_ms: 250))
    expect Leftovers.add.calls.size == 1
    Leftovers.add(List.filled(100, Frozen.of(List<Choice>())))
    wait(2s)
    expect Leftovers.choices.is_empty()
  })
}
