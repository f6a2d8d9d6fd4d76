// What holds before each slice of a call's search, and which of `answer`'s claims it's for.
part of answer

// This is the plan that was sent last, and no earlier one is better. So `done` can repeat it, and a
// plan that beats it beats them all.
spec fn is_latest_and_best_sent(plan: Plan) -> Bool {
  (last send(_, message) returned _ and message is :plan(latest) and latest.plan == plan)
    and every send(_, earlier) returned _ {
      earlier is :plan(sent) and sent.plan.score() >= plan.score()
    }
}

// The search is ahead of the client by less than `min_saving`, if at all. So no news is held back.
spec fn has_skipped_only_small_savings(search: Search, sent: Plan, min_saving: Int) -> Bool {
  search.best.shortfall == sent.shortfall
    and search.best.reserve_missing == sent.reserve_missing
    and (search.best.cost == sent.cost or 0 < sent.cost - search.best.cost < min_saving)
}

// The search can't give up while one more run would help the client's plan.
spec fn will_repair(search: Search, day: Day, sent: Plan) -> Bool {
  search.accounts_for(day, rules.schedule_of(sent))
    and sent.shortfall == rules.total_shortfall(day, rules.schedule_of(sent))
}

// No slice found better than the search's best, and if the search is over, the last slice ended it.
// That lets the claims speak of what the slices returned.
spec fn sums_up_slices(search: Search) -> Bool {
  (every run_slice returned slice {
    if slice?.found is some(found) { found.score >= search.best }
  })
    and (search.progress is not :optimal | :exhausted
      or (last run_slice returned some(latest) and identical(latest.search, search)))
}
