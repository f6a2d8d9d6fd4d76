# Notes

## Open questions about the spec
- **Is a plan that serves more demand better, even if it costs more?** The spec says both "cheaper"
  and "improves". Here less shortfall comes first, and cost decides between equal shortfalls, since
  otherwise the best plan would be to cool nobody. So a stream's cost can rise, but only in a plan
  whose shortfall falls.
- **May a run cross the edge of the day?** Here it may not: every chiller begins the day off, and a
  run has to last its minimum time before the last hour ends. A call can't say that a machine is
  already running.
- **Should the tank end the day with a reserve?** Here cold that's left over is worth nothing, so
  the best plans tend to use it up. To keep some for tomorrow, send tomorrow's hours too.
- **What must a running chiller make?** The spec gives no lowest load, and without one a minimum
  running time would mean nothing. Here it's `min_output`, or one unit if that's left out.
- **Should a burst of callers wait in line?** The listener's default paces new callers after heavy
  work, which made first plans up to 2.9 s late in a burst of 140. Here `queues_new_callers` is off,
  so that deadlines hold. The listener's timeouts, size limits and slots are all kept.
- **Should a full server still give a first plan?** Rule 6 promises one whatever else is being
  planned. Here it holds for the connections that fit in memory, and one more is refused as `busy`.
  A connection that's idle between calls counts, for up to 60 s. So does one whose client has gone,
  until a plan can't be sent to it or its search ends. With room for four, four abandoned calls kept
  everyone out for 52 s. Evicting idle connections, and ending a call when its client closes its
  sending side, would free those places, but would cut off clients that rely on them.
- **Should a search that still has time go past its limit?** Here it stops at about 1,000 tank
  levels, or fewer if it's crowded, often within 0.1 s. Of 3,000 days with up to 4 chillers and odd
  amounts, 596 ended in `search_limit` short of the best plan: 28 left up to 105 more units unserved,
  and the rest cost up to 4.7% more. The levels span the whole tank, so one that's too large to fill
  can even give a dearer plan than a smaller one. Going finer would take more memory for each call.
- **Should a short call be searched ahead of long ones?** Here calls share the cores a slice at a
  time, and a slice can take a second. Among 40 long calls, the example's 5 ms search took up to its
  whole 2 s, and didn't always finish. Its first plan and its deadline aren't affected.
- **Should a call with no newline after it be answered?** Here, if the client then closes its sending
  side, the connection is closed with no message. It could be answered, or refused as `bad_call`.

## Rules that must always hold
1. Every unit is accounted for: in each hour, what's made, less what the tank gains, is what's
   served, and what's served plus the stated shortfall is the demand.
2. The tank never overflows, and never gives cold that it doesn't hold.
3. A chiller that starts runs for its minimum time. It never runs while it's broken down, above its
   capacity or below its lowest output.
4. The cost that a plan states is what its electricity would cost.
5. Each plan that I'm sent is better than the last one of my call, and none saves money by leaving
   more demand unserved.
6. I have a workable plan by my deadline, whatever other calls are being planned.
7. If I'm told that a plan is the best possible, there's no better one.

## Other rules
- Demand goes unserved only in an hour that ends with the tank empty. Cold is never held back for a
  later hour's customers.
- A breakdown is known in advance, so a chiller isn't started if one would cut its run short.
- The search stops 20 ms before the deadline, or halfway to one that's under 40 ms.
- The first plan is always made, so a deadline shorter than the millisecond or so that it takes is
  missed by that much.
- A client may close its sending side and still be answered. So one that has gone is noticed only
  when a plan is next sent to it, and until then its search goes on.
- A connection that's silent for 60 s, between calls or partway through sending one, is closed with no
  message. Waiting for an answer doesn't count.
