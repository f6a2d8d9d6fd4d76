// Answers one call: a first plan at once, and then each better one that's found in time and is
// worth sending.
part promises, proofs/answer

import tasks
import server/listener { Connection }
import ./baseline
import ./day { Day }
import ./helpers { Helpers, Slice }
import ./leftovers { Leftovers }
import ./plan { Plan, settled }
import ./protocol { Call, Done, Ending, Message, Offer, send }
import ./rules
import ./score { Score }
import ./search { Found, Search }

// The search stops this long before the deadline, so that the last message is in time too.
const wrap_up_time = 20ms

const overload_pause = 10ms
const shutdown_check_interval = 100ms

// promises.stet spells out the terms of these claims.
pub fn answer(edit connection: Connection, call: Call, read_at: MonotonicTime) {
  proved require rules.has_room_for_owed(call.day)

  // An answer is plans and then `done`, with nothing after it.
  claim before send(_, message) { message is not :error(_) and has_sent_only_plans() }
  claim if succeeds { last send(_, message) returned _ and message is :done(_) }

  claim before send(_, message) {
    if message is :plan(offer) {
      is_right_for(call, offer) and is_worth_having(offer.plan, call.min_saving)
    }
  }

  claim before send(_, message) {
    if message is :done(done) {
      repeats_last_plan(call, done)
        and has_true_reason(call, read_at, done)
        and (done.reason is not :search_limit or leaves_nothing_to_repair(call.day))
        and has_sent_all_news(call.min_saving)
    }
  }

  // The search waits for the first plan to be sent, and for each later one that's worth sending.
  claim before Helpers.advance(_, _) { send returned _ }
  claim before run_slice(_, _, time_left) {
    has_sent_all_news(call.min_saving) and is_time_left(call, read_at, time_left)
  }

  claim never uses Helpers except [run_slice]
  claim never uses network.io except [send]

  allowed = Duration.from_ms(call.deadline_ms)
  search_time = allowed - min(wrap_up_time, allowed / 2)

  // This is made on the connection's own core, so it never waits in line behind other searches.
  var last_sent = settled(call.day, baseline.follow_demand(call.day))
  send(edit connection, plan_message(call, last_sent, none))

  var search = Search(last_sent)
  loop {
    invariant is_latest_and_best_sent(last_sent)
    invariant has_skipped_only_small_savings(search, last_sent, call.min_saving)
    invariant will_repair(search, call.day, last_sent)
    invariant search.holds_only_feasible(call.day) and sums_up_slices(search)

    proof rules.full_service_is_beyond_repair(call.day, last_sent)
    time_left = search_time - (Clock.monotonic() - read_at)
    if ending(search, last_sent.score(), time_left, listener.is_draining()) is some(reason) {
      send(edit connection, done_message(call, last_sent, reason))
      Leftovers.add(search.into_choices())
      return
    }

    slice = run_slice(call.day, search, time_left) else continue
    if slice.found is some(found) {
      plan = checked_plan(call.day, found, search.best)
      if is_worth_sending(plan.score(), last_sent.score(), call.min_saving) {
        send(edit connection, plan_message(call, plan, found.tank_step))
        last_sent = plan
      }
    }

    search = slice.search
  }
}

// `better` beats `last_sent`, so if it differs in more than its cost, it has gained there.
fn is_worth_sending(better: Score, last_sent: Score, min_saving: Int) -> Bool {
  better.shortfall != last_sent.shortfall
    or better.reserve_missing != last_sent.reserve_missing
    or last_sent.cost - better.cost >= min_saving
}

// Why the call should end now, or none if it should go on.
fn ending(search: Search, last_sent: Score, time_left: Duration, is_draining: Bool) -> Ending? {
  match search.progress {
    // `done` has the last sent plan's totals, which aren't optimal if a cheaper plan was skipped.
    :optimal if search.best == last_sent => :optimal
    :optimal | :exhausted => :search_limit
    :not_begun | :sweeping(_) | :repairing(_) => {
      if time_left <= 0s { :deadline } else if is_draining { :shutdown } else { none }
    }
  }
}

// Advances the search on a helper thread. Returns none if the time ran out, if the server began to
// shut down, or if too much work was waiting for the helpers.
fn run_slice(day: Day, search: Search, time_left: Duration) -> Slice? {
  proved require search.holds_only_feasible(day)
  claim if result is some(slice) { slice.comes_after(day, search) }

  // A slice and its wait in line may take longer than a shutdown allows.
  tasks.limit_waits(time_left, () => {
    answered = tasks.cancel_when(() => Helpers.advance(day, search), wait_for_shutdown)
    if answered is :ok(some(slice)) { return slice }
    if not listener.is_draining() { _ = tasks.sleep(overload_pause) }
    none
  })
}

// The listener has nothing that wakes a task at a shutdown, so this keeps asking.
fn wait_for_shutdown() {
  while not listener.is_draining() and tasks.sleep(shutdown_check_interval) is :woke {}
}

// The search's scores are only tested, so each is checked here before its plan can be sent.
fn checked_plan(day: Day, found: Found, to_beat: Score) -> Plan {
  proved require rules.is_feasible(day, found.schedule)

  plan = settled(day, found.schedule)
  if plan.score() >= to_beat { panic("the search's schedule is no improvement") }
  if plan.score() != found.score { panic("the search misjudged its schedule") }
  plan
}

fn plan_message(call: Call, plan: Plan, tank_step: Int?) -> Message {
  chillers: List<Text> = call.day.chillers.map(chiller => chiller.name)
  :plan(Offer { id: call.id, tank_step, chillers, plan })
}

fn done_message(call: Call, last_sent: Plan, reason: Ending) -> Message {
  Score { shortfall, reserve_missing, cost } = last_sent.score()
  :done(Done { id: call.id, reason, shortfall, reserve_missing, cost })
}
