// Answers one call: a first plan at once, and then each better one that's found in time and is
// worth sending.
import tasks
import server/listener { Connection }
import ./baseline
import ./day { Day }
import ./helpers { Helpers, Slice }
import ./leftovers { Leftovers }
import ./plan { Plan, settled }
import ./protocol { Call, Done, Ending, Message, Offer, send }
import ./rules
import ./score { Score }
import ./search { Found, Search }

// The search stops this long before the deadline, so that the last message is in time too.
const wrap_up_time = 20ms

const overload_pause = 10ms
const shutdown_check_interval = 100ms

pub fn answer(edit connection: Connection, call: Call, read_at: MonotonicTime) {
  proved require rules.has_room_for_owed(call.day)

  // Every plan that's sent is workable for this call's day, and names the chiller of each column.
  claim before send(_, message) {
    if message is :plan(offer) {
      offer.id == call.id
        and rules.is_workable(call.day, offer.plan)
        and rules.names_columns(call.day, offer.chillers)
    }
  }

  // In none of them does anybody go short while a running chiller could make more.
  claim before send(_, message) {
    if message is :plan(offer) { rules.spares_nothing_when_short(call.day, offer.plan) }
  }

  // Each improves on every plan that was sent before it.
  claim before send(_, message) {
    every send(_, earlier) returned _ {
      if message is :plan(new) and earlier is :plan(sent) { rules.improves_on(new.plan, sent.plan) }
    }
  }

  // If its only gain is a lower cost, it saves at least `min_saving`.
  claim before send(_, message) {
    every send(_, earlier) returned _ {
      if message is :plan(new) and earlier is :plan(sent) {
        rules.gains_cooling(new.plan.score(), sent.plan)
          or rules.saves_enough(new.plan.score(), sent.plan, call.min_saving)
      }
    }
  }

  // Before the search goes on, the client has been sent whatever it found that's worth a plan.
  claim before run_slice(_, _, _) {
    last send(_, message) returned _
      and message is :plan(sent)
      and every run_slice returned slice { has_no_news(slice, sent.plan, call.min_saving) }
  }

  // The same holds as the call ends.
  claim before send(_, message) {
    if message is :done(_) {
      last send(_, earlier) returned _
        and earlier is :plan(sent)
        and every run_slice returned slice { has_no_news(slice, sent.plan, call.min_saving) }
    }
  }

  // The first plan never waits for a search.
  claim before Helpers.advance(_, _) { send returned _ }

  // `done` comes straight after a plan, and repeats its totals and the call's id.
  claim before send(_, message) {
    if message is :done(done) {
      last send(_, earlier) returned _
        and earlier is :plan(offer)
        and done.id == call.id
        and done.shortfall == offer.plan.shortfall
        and done.reserve_missing == offer.plan.reserve_missing
        and done.cost == offer.plan.cost
    }
  }

  // An answer ends with `done`, and has nothing after it.
  claim if succeeds { last send(_, message) returned _ and message is :done(_) }
  claim before send(_, message) {
    message is not :error(_) and every send(_, earlier) returned _ { earlier is :plan(_) }
  }

  // Its reason is the true one. A search whose best possible plan was skipped is at its limit.
  claim before send(_, message) {
    if message is :done(done) {
      match done.reason {
        :optimal => last run_slice returned some(slice)
          and slice.search.progress is :optimal
          and slice.search.best == Score {
            shortfall: done.shortfall,
            reserve_missing: done.reserve_missing,
            cost: done.cost,
          }
        :search_limit => last run_slice returned some(slice)
          and (slice.search.progress is :exhausted
            or (slice.search.progress is :optimal
              and 0 < done.cost - slice.search.best.cost < call.min_saving))
        :deadline =>
          last Clock.monotonic returned now and now - read_at >= rules.search_time(call.deadline_ms)
        :shutdown => last listener.is_draining returned true
      }
    }
  }

  // When the search gives up, one more run wouldn't serve more than the client's last plan does.
  claim before send(_, message) {
    if message is :done(done) and done.reason is :search_limit {
      last send(_, earlier) returned _
        and earlier is :plan(sent)
        and last run_slice returned some(slice)
        and (slice.search.progress is :optimal
          or rules.is_beyond_repair(call.day, rules.schedule_of(sent.plan), sent.plan.shortfall))
    }
  }

  // No slice begins after the search's time is up, and each is given just the time that's left.
  claim before run_slice(_, _, time_left) {
    time_left > 0s
      and last Clock.monotonic returned now
      and time_left == rules.search_time(call.deadline_ms) - (now - read_at)
  }

  claim never uses Helpers except [run_slice]
  claim never uses network.io except [send]

  allowed = Duration.from_ms(call.deadline_ms)
  search_time = allowed - min(wrap_up_time, allowed / 2)

  // This is made on the connection's own core, so it never waits in line behind other searches.
  var last_sent = settled(call.day, baseline.follow_demand(call.day))
  send(edit connection, plan_message(call, last_sent, none))

  var search = Search(last_sent)
  loop {
    invariant every send(_, earlier) returned _ {
      earlier is :plan(sent) and sent.plan.score() >= last_sent.score()
    }

    invariant last send(_, message) returned _ and message is :plan(sent) and sent.plan == last_sent

    invariant last_sent.shortfall == rules.total_shortfall(call.day, rules.schedule_of(last_sent))
    invariant search.accounts_for(call.day, rules.schedule_of(last_sent))

    invariant search.best.shortfall == last_sent.shortfall
      and search.best.reserve_missing == last_sent.reserve_missing
      and (search.best.cost == last_sent.cost
        or 0 < last_sent.cost - search.best.cost < call.min_saving)

    invariant every run_slice returned slice {
      if slice?.found is some(found) { found.score >= search.best }
    }

    invariant search.holds_only_feasible(call.day)
    invariant if search.progress is :optimal | :exhausted {
      last run_slice returned some(slice) and identical(slice.search, search)
    }

    proof rules.full_service_is_beyond_repair(call.day, last_sent)
    time_left = search_time - (Clock.monotonic() - read_at)
    if ending(search, last_sent.score(), time_left, listener.is_draining()) is some(reason) {
      send(edit connection, done_message(call, last_sent, reason))
      Leftovers.add(search.into_choices())
      return
    }

    slice = run_slice(call.day, search, time_left) else continue
    if slice.found is some(found) {
      plan = checked_plan(call.day, found, search.best)
      if is_worth_sending(plan.score(), last_sent.score(), call.min_saving) {
        send(edit connection, plan_message(call, plan, found.tank_step))
        last_sent = plan
      }
    }

    search = slice.search
  }
}

// `better` beats `last_sent`, so if it differs in more than its cost, it has gained there.
fn is_worth_sending(better: Score, last_sent: Score, min_saving: Int) -> Bool {
  better.shortfall != last_sent.shortfall
    or better.reserve_missing != last_sent.reserve_missing
    or last_sent.cost - better.cost >= min_saving
}

// Whether someone who has this plan needn't hear of what the slice found.
spec fn has_no_news(slice: Slice?, sent: Plan, min_saving: Int) -> Bool {
  found = slice?.found else return true
  not rules.gains_cooling(found.score, sent)
    and not rules.saves_enough(found.score, sent, min_saving)
}

// Why the call should end now, or none if it should go on.
fn ending(search: Search, last_sent: Score, time_left: Duration, is_draining: Bool) -> Ending? {
  match search.progress {
    // `done` has the last sent plan's totals, which aren't optimal if a cheaper plan was skipped.
    :optimal if search.best == last_sent => :optimal
    :optimal | :exhausted => :search_limit
    :not_begun | :sweeping(_) | :repairing(_) => {
      if time_left <= 0s { :deadline } else if is_draining { :shutdown } else { none }
    }
  }
}

// Advances the search on a helper thread. Returns none if the time ran out, if the
// server began to shut down, or if too much work was waiting for the helpers.
fn run_slice(day: Day, search: Search, time_left: Duration) -> Slice? {
  proved require search.holds_only_feasible(day)
  claim if result is some(slice) { slice.comes_after(day, search) }

  // A slice and its wait in line may take longer than a shutdown allows.
  tasks.limit_waits(time_left, () => {
    answered = tasks.cancel_when(() => Helpers.advance(day, search), wait_for_shutdown)
    if answered is :ok(some(slice)) { return slice }
    if not listener.is_draining() { _ = tasks.sleep(overload_pause) }
    none
  })
}

// The listener has nothing that wakes a task at a shutdown, so this keeps asking.
fn wait_for_shutdown() {
  while not listener.is_draining() and tasks.sleep(shutdown_check_interval) is :woke {}
}

// The search's scores are only tested, so each is checked here before its plan can be sent.
fn checked_plan(day: Day, found: Found, to_beat: Score) -> Plan {
  proved require rules.is_feasible(day, found.schedule)

  plan = settled(day, found.schedule)
  if plan.score() >= to_beat { panic("the search's schedule is no improvement") }
  if plan.score() != found.score { panic("the search misjudged its schedule") }
  plan
}

fn plan_message(call: Call, plan: Plan, tank_step: Int?) -> Message {
  chillers: List<Text> = call.day.chillers.map(chiller => chiller.name)
  :plan(Offer { id: call.id, tank_step, chillers, plan })
}

fn done_message(call: Call, last_sent: Plan, reason: Ending) -> Message {
  Score { shortfall, reserve_missing, cost } = last_sent.score()
  :done(Done { id: call.id, reason, shortfall, reserve_missing, cost })
}
