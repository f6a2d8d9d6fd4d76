# Notes

## Open questions about the spec
None.

## Rules that must always hold
1. Every unit is accounted for: in each hour, what's made, less what the tank gains, is what's
   served, and what's served plus the stated shortfall is the demand.
2. The tank never overflows, and never gives cold that it doesn't hold.
3. A chiller that starts runs for its minimum time, or through the last hour of a day with an
   `open_end`. One that's already running makes up the rest of its minimum, unless a breakdown or the
   day's end comes first. It never runs while it's broken down, above its capacity or below its
   lowest output.
4. The cost that a plan states is what its electricity would cost.
5. Each plan that I'm sent is better than the last one of my call. None improves on it by leaving
   more demand unserved, or by saving money at the reserve's expense.
6. Unless my call is refused, I have a workable plan by my deadline, whatever other calls are being
   planned.
7. If I'm told that a plan is the best possible, there's no better one.
8. If I follow a plan for some hours, and then a new one asked for from where that left the plant, no
   minimum run is cut short, unless by a breakdown.
9. I'm told `no_plan` only when no workable plan exists.
10. Whatever `min_saving` is, I never miss a plan that serves more demand, or that serves as much and
    keeps more of the reserve.
11. The totals in `done` are those of a plan that I have.
12. In every plan that I'm sent, nobody goes short in an hour in which a running chiller could make more.
13. When the search has run to its end, one more run or one longer run wouldn't serve more demand.
    That is, if `done` says `search_limit`, no workable plan has less shortfall that keeps all of my
    last plan's runs and switches at most one chiller on through one stretch of hours, whatever its
    outputs are, and whatever `min_saving` is.
14. Extra room in a roomy tank changes nothing. A tank is *roomy* if its capacity is at least its
    starting level, plus all the chillers' capacities times the number of hours. Two calls that differ
    only in the capacities of their roomy tanks get the same plans and the same `done`, unless a
    deadline or a shutdown cuts one short.

## Other rules
- A better plan has less shortfall, then less of the reserve missing, then a lower cost. So a
  stream's cost can rise, but only in a plan that gains on one of the first two.
- A plan whose only gain is a lower cost is sent if it saves at least `min_saving` on the last plan that
  was sent, and is otherwise skipped. A skipped plan is never sent later, even as the call ends.
- When `min_saving` skipped the best possible plan, `done` says `search_limit`.
- A plan that one more run has improved has the `tank_step` of the search that came just before it.
- `min_saving` doesn't change what the search finds, or when. It doesn't end a search early.
- Demand goes unserved only in an hour that ends with the tank empty. Cold is never held back for a
  later hour's customers, or for the reserve.
- The reserve is a goal for the end of the last hour. No call is refused for missing it, cold above it
  is worth nothing, and the first plan doesn't try for it.
- A running chiller makes at least its `min_output`, or one unit if that's left out.
- A breakdown is known in advance, so a chiller isn't started if one would cut its run short, even on
  a day with an `open_end`.
- A chiller that has made up its minimum may stop, or carry on with no new one. A breakdown ends a run
  from before the day at its first down hour, even hour 0, and nothing more is owed.
- If the owed hours alone, at each chiller's lowest output, would overflow the tank, the only answer
  is `no_plan`, whatever the deadline. It names the first hour that would overflow.
- An open-ended plan needn't leave room in the tank for what it still owes, so the next call may be
  told `no_plan`.
- A plan's `running_hours` are beside its totals, as `plan.running_hours`. They include those from
  before the day, and stop counting at 100,000.
- New callers don't wait in line: the listener's `queues_new_callers` is off, so that deadlines hold.
- A full server says `busy`. A connection that's idle between calls keeps its place, for up to 60 s.
  So does one whose client has gone, until a plan can't be sent to it or its search ends.
- The search ends at about 1,000 tank levels, or fewer if it's crowded, even with time to spare. The
  levels span the tank, up to the smallest capacity that's roomy, or up to the reserve if that's more.
- Calls share the cores alike, a slice at a time, and a slice can take a second. So among long calls,
  a short one's search may not finish. Its first plan and its deadline aren't affected.
- The search stops 20 ms before the deadline, or halfway to one that's under 40 ms.
- The first plan is always made, so a deadline shorter than the millisecond or so that it takes is
  missed by that much.
- A client may close its sending side and still be answered. So one that has gone is noticed only
  when a plan is next sent to it, and until then its search goes on.
- A line that never ends isn't answered. If its client closes its sending side, the connection is
  closed with no message.
- A connection that's silent for 60 s, between calls or partway through sending one, is closed with no
  message. Waiting for an answer doesn't count.
