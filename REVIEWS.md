# Reviews

## 2027-01-09, at 83b32c9

**No bug found.** But see the first gap below, which is much larger than the README suggests.

### What was tried, on the built server
- 12,000 random days of up to 48 hours and 4 chillers, against an exact solver written for this review.
  They had ties, negative prices, breakdowns, reserves, open ends and running chillers. Every plan was
  workable, and all 11,520 `optimal` and 474 `no_plan` answers were right. A `min_saving` at, just under
  and just over a plan's saving skipped the right plans.
- Over 2,000 larger plants, of up to 32 chillers, many of them alike. Most were asked again with a larger
  tank, or with fewer chillers if demand went unserved. None panicked.
- Odd calls: repeated names, nulls, fractions, huge numbers, deep nesting, bad UTF-8, CRLF, a byte-order
  mark, a 5 MB line and the server's own answer. Also 2,000 calls on one connection, and a bad call among
  good ones from a slow reader, which lost no earlier answer.
- 100 hard calls at once for 75 s, which all ended in time. A shutdown among 30 gave each its `done` in
  0.07 s, and the server restarted on the same port.

### Gaps for the owner to decide, worst first
README.md or NOTES.md allows each of these, so none is counted as a bug.

1. **Around a breakdown, the last plan can leave a tenth of the demand unserved while working chillers
   stand idle.** This is the summer day with no tank and 11 chillers, four of them down for two hours:

       jq -c '.deadline_ms = 600000 | .day.tank.capacity = 0 | .day.chillers = [range(11) | {
         name: "C\(.)", capacity: 1000, min_output: 200, wh_per_unit: (580 + 10 * .), min_run_hours: 12,
         down_hours: (if . < 4 then [14, 15] else [] end)}]' examples/summer.json

   - It ends after 3 s of its 600, with `search_limit` and a shortfall of 9,500 in 100,000. Customers go
     short from 14:00 to 21:00, at first by 35%, and C8, C9 and C10 never run.
   - The best shortfall is 0. Add `| .day.chillers |= .[4:]` to leave out the four that break down, and
     the server serves everything, for 2,207,111,000. That plan is workable for all 11 too.
   - It also happens with short runs. With just hours 8 to 16 of that day, 13 chillers, minimum runs of 4
     and the first six down at 14:00 and 15:00, 6,300 of 49,600 go unserved, where none need to.
   - With `open_end`, the first example has no shortfall. No large miss was seen with under 8 chillers.

   The only warning is `search_limit`, which harmless answers have too. When the search's limit was put
   to you (bb76e57), the worst known miss was 105 units. Is this one acceptable?
2. **A larger tank can get a worse plan.** Adding one unit to the tank of a plant in round numbers raised
   the shortfall on 18 of 1,343 days, by up to 111. With a capacity of 100,000,000, as one might write for
   "no limit", one day cost 81% more than with 100,000, and three missed a reserve that a small tank met.
3. **Calls whose clients have gone can keep everyone out.** With room for four connections
   (`STET_MEMORY=640M`), four abandoned hard calls made the server say `busy` for 66 s.
4. **A short call among long ones may not be searched to its end.** Among 100 hard calls, the summer day
   sometimes used all of its 2 s, and ended AED 12.80 dearer than the best. It was never late.
5. **Following a plan can leave tomorrow with `no_plan`,** as the README warns. Take demand 2, 2, 2, prices
   30, 30, 10, `open_end`, a tank of 10 at level 4 with a reserve of 10, and one chiller that makes 4 to 10
   for at least 3 hours. The same day, asked again from where that plan ends, is refused at hour 0.

## 2027-01-09, at a9c8937

**No bug found.** This looked where the review above didn't. Its five gaps are still open, and there are
three more below. I'd have the first of them fixed.

### What was tried, on the built server
- 6,000 lifelike days of up to 16 chillers. Of those, 5,635 were asked again with the chillers shuffled,
  in a smaller unit, with an open end, and from a random hour of their own plan. No `optimal` was ever
  beaten, and no such replan was refused.
- 4,330 days built from a schedule that's known to serve everything, and some 30,000 more plants, in a
  hunt for needless shortfall. No `optimal` was worse than the known schedule.
- The README's three ways to avoid `no_plan`, each on 1,000 pairs of days. All three worked every time,
  where 299 were refused without them.
- Over 500 days full of ties, for the longest search. Each ended with `done`, and a lone search took at
  most 64 MB. After 24,000 calls, most of them cut off by their deadlines, the server held 15 MB.
- Lines of 65,535 to 65,537 bytes, a call sent in pieces 30 s apart, calls and half a call waiting behind
  one of 70 s, SIGTERM and SIGINT with calls waiting, and full servers of 100 to 640 MB.

### Gaps for the owner to decide, worst first
The first two come under the search's limit, which you accepted, so they aren't counted as bugs.

1. **The last plan can leave customers short while running chillers have capacity to spare.** This is the
   summer day, 7 units busier, with no tank and four identical chillers, one of them down at 16:00:

       jq -c '.deadline_ms = 600000 | .day.tank.capacity = 0 | .day.demand |= map(. + 7)
         | .day.chillers = [range(4) | {name: "C\(.)", capacity: 3200, min_output: 625, wh_per_unit: 600,
           min_run_hours: 8, down_hours: (if . == 3 then [16] else [] end)}]' examples/summer.json

   - It ends after 0.1 s of its 600, with `search_limit` and a shortfall of 101. That's 14 or 15 in each
     hour from 17:00 on. At 23:00 the outputs are 1,643, 625, 625 and 0, so each running chiller has over
     1,500 to spare.
   - The best shortfall is 0, and turning up a chiller that's already on gets it. Add
     `| .day.chillers |= reverse`, and the same plant is told `optimal`, with no shortfall, for 2,071,833,000.
   - Of 15,990 ordinary days, 87 ended with such an hour, some with just three chillers. The most that was
     lost this way in a day was 324 units. About 1,100 had such an hour in one of their plans, so a
     deadline makes it likelier.

   The amount is like the 105 units that you were told of (bb76e57), but you weren't told that an operator
   could see the mistake at a glance. Should "nobody goes short while a running chiller could make more"
   be a rule, as it is for cold in the tank?
2. **The order of the chillers in a call changes the plan.** Shuffling them changed the last plan's totals
   on 250 of 5,635 days, not counting deadlines. On one day of 12 chillers the shortfall went from 656 to
   1,024. So a small difference between two `search_limit` answers, as when comparing forecasts or
   breakdowns, may come from the search and not from the plant.
3. **A small plant can search for far longer than the README's "hard day" of 11 s.** This one has its last
   plan after 1 ms, and its `done` after about 47 s. A similar day of 48 hours took 95 s. Deadlines still
   held, but such a call keeps a core and a connection all that time.

       jq -nc '{id: "ties", deadline_ms: 600000, day: {prices: [range(24) | 38],
         demand: [916,726,586,674,882,867,894,983,605,992,540,857,924,750,934,963,935,778,546,568,843,614,576,950],
         tank: {capacity: 25, level: 0},
         chillers: [[601,5,20], [601,4,20], [601,3,22], [600,8,22], [600,2,22]] | to_entries | map({
           name: "C\(.key)", capacity: 1000, wh_per_unit: .value[0], min_run_hours: .value[1],
           down_hours: [.value[2]]})}}'
