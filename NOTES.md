# Notes

## Open questions about the spec
None.

## Rules that must always hold
1. Every unit is accounted for: in each hour, what's made, less what the tank gains, is what's
   served, and what's served plus the stated shortfall is the demand.
2. The tank never overflows, and never gives cold that it doesn't hold.
3. A chiller that starts runs for its minimum time, or through the last hour of a day with an
   `open_end`. One that's already running makes up the rest of its minimum, unless a breakdown or the
   day's end comes first. It never runs while it's broken down, above its capacity or below its
   lowest output.
4. The cost that a plan states is what its electricity would cost.
5. Each plan that I'm sent is better than the last one of my call. None improves on it by leaving
   more demand unserved, or by saving money at the reserve's expense.
6. Unless my call is refused, I have a workable plan by my deadline, whatever other calls are being
   planned.
7. If I'm told that a plan is the best possible, there's no better one.
8. If I follow a plan for some hours, and then a new one asked for from where that left the plant, no
   minimum run is cut short, unless by a breakdown.
9. I'm told `no_plan` only when no workable plan exists.
10. Whatever `min_saving` is, I never miss a plan that serves more demand, or that serves as much and
    keeps more of the reserve.
11. The totals in `done` are those of a plan that I have.
12. In every plan that I'm sent, nobody goes short in an hour in which a running chiller could make more.
13. When the search has run to its end, one more run or one longer run wouldn't serve more demand.
    That is, if `done` says `search_limit`, no workable plan has less shortfall that keeps all of my
    last plan's runs and switches at most one chiller on through one stretch of hours, whatever its
    outputs are, and whatever `min_saving` is.
14. Extra room in a roomy tank changes nothing. A tank is *roomy* if its capacity is at least its
    starting level, plus all the chillers' capacities times the number of hours. Two calls that differ
    only in the capacities of their roomy tanks get the same plans and the same `done`, unless a
    deadline or a shutdown cuts one short.

## Other rules
- Demand goes unserved only in an hour that ends with the tank empty, so cold is never held back for a
  later hour's customers.
- Cold that's left in the tank above the reserve is worth nothing.
- A plan that `min_saving` skipped is never sent later, even as the call ends.
- The search ends at about 1,000 tank levels, or fewer if it's crowded, even with time to spare. The
  levels span the tank, up to the smallest capacity that's roomy, or up to the reserve if that's more.
- Calls share the cores alike, a slice at a time, and a slice can take a second. So among long calls,
  a short one's search may not finish. Its first plan and its deadline aren't affected.
- The first plan is always made, so a deadline shorter than the millisecond or so that it takes is
  missed by that much.
- A new caller never waits in line to be admitted, since that could cost it its deadline.
- A client may close its sending side and still be answered. So one that has gone keeps its place, and
  its search goes on, until a plan can't be sent to it or the search ends.
- A silent connection keeps its place for 60 s, between calls or partway through sending one, and is
  then closed with no message. Waiting for an answer doesn't count as silence.
- A line that never ends isn't answered. If its client closes its sending side, the connection is
  closed with no message.
