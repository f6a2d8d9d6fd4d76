# Reviews

## 2027-01-09, at 83b32c9

**No bug found.** But see the first gap below, which is much larger than the README suggests.

### What was tried, on the built server
- 12,000 random days of up to 48 hours and 4 chillers, against an exact solver written for this review.
  They had ties, negative prices, breakdowns, reserves, open ends and running chillers. Every plan was
  workable, and all 11,520 `optimal` and 474 `no_plan` answers were right. A `min_saving` at, just under
  and just over a plan's saving skipped the right plans.
- Over 2,000 larger plants, of up to 32 chillers, many of them alike. Most were asked again with a larger
  tank, or with fewer chillers if demand went unserved. None panicked.
- Odd calls: repeated names, nulls, fractions, huge numbers, deep nesting, bad UTF-8, CRLF, a byte-order
  mark, a 5 MB line and the server's own answer. Also 2,000 calls on one connection, and a bad call among
  good ones from a slow reader, which lost no earlier answer.
- 100 hard calls at once for 75 s, which all ended in time. A shutdown among 30 gave each its `done` in
  0.07 s, and the server restarted on the same port.

### Gaps for the owner to decide, worst first
README.md or NOTES.md allows each of these, so none is counted as a bug.

1. **Around a breakdown, the last plan can leave a tenth of the demand unserved while working chillers
   stand idle.** This is the summer day with no tank and 11 chillers, four of them down for two hours:

       jq -c '.deadline_ms = 600000 | .day.tank.capacity = 0 | .day.chillers = [range(11) | {
         name: "C\(.)", capacity: 1000, min_output: 200, wh_per_unit: (580 + 10 * .), min_run_hours: 12,
         down_hours: (if . < 4 then [14, 15] else [] end)}]' examples/summer.json

   - It ends after 3 s of its 600, with `search_limit` and a shortfall of 9,500 in 100,000. Customers go
     short from 14:00 to 21:00, at first by 35%, and C8, C9 and C10 never run.
   - The best shortfall is 0. Add `| .day.chillers |= .[4:]` to leave out the four that break down, and
     the server serves everything, for 2,207,111,000. That plan is workable for all 11 too.
   - It also happens with short runs. With just hours 8 to 16 of that day, 13 chillers, minimum runs of 4
     and the first six down at 14:00 and 15:00, 6,300 of 49,600 go unserved, where none need to.
   - With `open_end`, the first example has no shortfall. No large miss was seen with under 8 chillers.

   The only warning is `search_limit`, which harmless answers have too. When the search's limit was put
   to you (bb76e57), the worst known miss was 105 units. Is this one acceptable?
2. **A larger tank can get a worse plan.** Adding one unit to the tank of a plant in round numbers raised
   the shortfall on 18 of 1,343 days, by up to 111. With a capacity of 100,000,000, as one might write for
   "no limit", one day cost 81% more than with 100,000, and three missed a reserve that a small tank met.
3. **Calls whose clients have gone can keep everyone out.** With room for four connections
   (`STET_MEMORY=640M`), four abandoned hard calls made the server say `busy` for 66 s.
4. **A short call among long ones may not be searched to its end.** Among 100 hard calls, the summer day
   sometimes used all of its 2 s, and ended AED 12.80 dearer than the best. It was never late.
5. **Following a plan can leave tomorrow with `no_plan`,** as the README warns. Take demand 2, 2, 2, prices
   30, 30, 10, `open_end`, a tank of 10 at level 4 with a reserve of 10, and one chiller that makes 4 to 10
   for at least 3 hours. The same day, asked again from where that plan ends, is refused at hour 0.
