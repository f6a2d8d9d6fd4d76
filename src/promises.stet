// The terms of what `answer` claims about a call's messages. Those that look back at calls of
// `send` or `run_slice` see the ones that this answer has made so far.
part of answer

spec fn has_sent_only_plans() -> Bool {
  every send(_, earlier) returned _ { earlier is :plan(_) }
}

// The plan is workable for this call's day, and names the chiller of each column. Nobody goes short
// in it while a running chiller could make more.
spec fn is_right_for(call: Call, offer: Offer) -> Bool {
  offer.id == call.id
    and rules.is_workable(call.day, offer.plan)
    and names_columns(call.day, offer.chillers)
    and rules.plan_spares_nothing(call.day, offer.plan)
}

spec fn names_columns(day: Day, names: [Text]) -> Bool {
  names.size == day.chillers.size
    and every index, name in names { name == day.chillers[index].name }
}

// The plan improves on every one that was sent before it. If its only gain is a lower cost, it
// saves at least `min_saving`.
spec fn is_worth_having(new: Plan, min_saving: Int) -> Bool {
  every send(_, earlier) returned _ {
    if earlier is :plan(sent) {
      rules.improves_on(new, sent.plan) and is_news(new.score(), sent.plan, min_saving)
    }
  }
}

// No slice has found anything that's worth a plan to a client who has the last one that was sent.
spec fn has_sent_all_news(min_saving: Int) -> Bool {
  last send(_, message) returned _ and message is :plan(sent) and every run_slice returned slice {
    if slice?.found is some(found) { not is_news(found.score, sent.plan, min_saving) }
  }
}

spec fn is_news(new: Score, sent: Plan, min_saving: Int) -> Bool {
  rules.gains_cooling(new, sent) or rules.saves_enough(new, sent, min_saving)
}

// `done` comes straight after a plan, and repeats its totals and the call's id.
spec fn repeats_last_plan(call: Call, done: Done) -> Bool {
  last send(_, earlier) returned _
    and earlier is :plan(offer)
    and done.id == call.id
    and done.shortfall == offer.plan.shortfall
    and done.reserve_missing == offer.plan.reserve_missing
    and done.cost == offer.plan.cost
}

// A search whose best possible plan was skipped is at its limit.
spec fn has_true_reason(call: Call, read_at: MonotonicTime, done: Done) -> Bool {
  match done.reason {
    :optimal => last run_slice returned some(slice)
      and slice.search.progress is :optimal
      and slice.search.best == Score {
        shortfall: done.shortfall,
        reserve_missing: done.reserve_missing,
        cost: done.cost,
      }
    :search_limit => last run_slice returned some(slice)
      and (slice.search.progress is :exhausted
        or (slice.search.progress is :optimal
          and 0 < done.cost - slice.search.best.cost < call.min_saving))
    :deadline =>
      last Clock.monotonic returned now and now - read_at >= time_to_search(call.deadline_ms)
    :shutdown => last listener.is_draining returned true
  }
}

// If the search gave up, one more run wouldn't serve more than the client's last plan does.
spec fn leaves_nothing_to_repair(day: Day) -> Bool {
  last send(_, earlier) returned _
    and earlier is :plan(sent)
    and last run_slice returned some(slice)
    and (slice.search.progress is :optimal
      or rules.is_beyond_repair(day, rules.schedule_of(sent.plan), sent.plan.shortfall))
}

// The search's time isn't up, and this is just what's left of it.
spec fn is_time_left(call: Call, read_at: MonotonicTime, time_left: Duration) -> Bool {
  time_left > 0s
    and last Clock.monotonic returned now
    and time_left == time_to_search(call.deadline_ms) - (now - read_at)
}

// How long a call is searched: until 20 ms before its deadline, or halfway to one under 40 ms.
spec fn time_to_search(deadline_ms: Int) -> Duration {
  if deadline_ms < 40 {
    Duration.from_ms(deadline_ms) / 2
  } else {
    Duration.from_ms(deadline_ms - 20)
  }
}
