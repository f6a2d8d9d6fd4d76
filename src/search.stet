// Sweeps a day again and again, first with coarse tank levels and then with finer ones. Between
// sweeps, it repairs any shortfall that one more run would. It works in slices, so that calls can
// take turns on the cores and stop at their deadlines.
import ./day { Day }
import ./dispatch { turned_down, turned_up }
import ./outlook { Outlook }
import ./plan { Plan, Schedule, settled }
import ./repair { with_one_more_run }
import ./resolution { Resolution, coarsest, divides_amounts, finest_step, refined }
import ./rules
import ./score { Score }
import ./sweep { Choices, Proposal, Sweep }

// This is a few milliseconds' work. But a slice only ends between steps, and one step of a fine
// sweep can take a second if many plans tie.
const choices_per_slice = 50_000

// A schedule that beats all before it, from a sweep or from a repair. `tank_step` is that of the
// latest sweep.
pub data Found { schedule: Schedule, score: Score, tank_step: Int }

// The plant can follow it, and nobody goes short while a running chiller could make more.
pub spec fn Found.is_fit_to_send(self, day: Day) -> Bool {
  rules.is_feasible(day, @schedule) and rules.schedule_spares_nothing(day, @schedule, day.hours())
}

pub type Progress =
  | not_begun
  | sweeping(Sweep)
  | repairing(LastSweep)
  | optimal    // No better plan exists.
  | exhausted  // No finer sweep is allowed, and there's nothing left to repair.

// All that's needed of a sweep once it has ended, to choose the next one and to give repaired plans
// their tank step.
pub data LastSweep { resolution: Resolution, was_crowded: Bool }

pub type Search {
  pub readonly best: Score,
  pub readonly progress: Progress = :not_begun,

  // The schedules that one more run might help. These are all that tie for the least shortfall,
  // and not just the best, since `min_saving` can leave the client with any of them.
  to_repair: List<Schedule>,

  // These take a while to work out, so they're left for the first slice to set.
  hour_ends: Frozen<List<Outlook>> = Frozen.of([]),
  best_conceivable: Score = Score {},
}

// The plant can follow each schedule that's waiting for repair, and each that the sweep has begun.
pub spec fn Search.holds_only_feasible(self, day: Day) -> Bool {
  (every schedule in @to_repair { rules.is_feasible(day, schedule) })
    and if @progress is :sweeping(sweep) { sweep.keeps_rules(day) } else { true }
}

// Whether this schedule is still to be repaired, or else needs no repair.
pub spec fn Search.accounts_for(self, day: Day, schedule: [[Int]]) -> Bool {
  @best.shortfall <= 0
    or rules.is_beyond_repair(day, schedule, rules.total_shortfall(day, schedule))
    or (@progress is not :exhausted and any waiting in @to_repair { waiting == schedule })
}

// Unless it has since found a schedule that serves more, it accounts for all that it did before.
pub spec fn Search.forgets_nothing(self, day: Day, before: Search) -> Bool {
  every plan: Plan {
    schedule = rules.schedule_of(plan)
    if before.accounts_for(day, schedule) and @best.shortfall == before.best.shortfall {
      @accounts_for(day, schedule)
    }
  }
}

// A search for plans that beat this one.
pub fn Search.new(first: Plan) -> Search {
  claim every day: Day {
    schedule = rules.schedule_of(first)
    result.accounts_for(day, schedule)
      and (result.holds_only_feasible(day) or not rules.is_feasible(day, schedule))
  }

  Search {
    best: first.score(),
    to_repair: if first.shortfall > 0 { [first.hours.map(hour => hour.outputs)] } else { [] },
  }
}

// Does one slice of work. If that ends in a schedule which beats all before it, returns it.
pub fn Search.advance(edit self, day: Day) -> Found? {
  proved require @holds_only_feasible(day)
  claim @holds_only_feasible(day) and @forgets_nothing(day, old self)
  claim @best == (result?.score else old @best)
  claim plan.settle never failed
  claim if result is some(found) {
    found.is_fit_to_send(day) and @accounts_for(day, found.schedule)
  }

  match @progress {
    :not_begun => @begin(day)
    :sweeping(sweep) => @continue_sweep(day, sweep)
    :repairing(last) => @repair(day, last)
    :optimal | :exhausted => none
  }
}

fn Search.begin(edit self, day: Day) -> Found? {
  hour_ends = outlook.at_hour_ends(day)
  @best_conceivable = outlook.score_at_start(day, hour_ends)
  @hour_ends = Frozen.of(hour_ends)
  @continue_sweep(day, Sweep(day, coarsest(day), @best))
}

fn Search.continue_sweep(edit self, day: Day, take sweep: Sweep) -> Found? {
  proved require sweep.keeps_rules(day)

  var weighed = 0
  while not sweep.is_over(day) {
    if weighed >= choices_per_slice {
      @progress = :sweeping(sweep)
      return none
    }

    weighed += sweep.step(day, @hour_ends.value)
  }

  found = sweep.best(day).map(best => found_by_sweep(day, best, sweep.resolution.tank_step))
  if found is some(better) { @accept(better) }
  @progress = @after_sweep(day, sweep)
  found
}

// A sweep takes stocks within one tank step to be alike, so it may leave an hour short while a
// running chiller could make more. Such a schedule has its outputs set again.
fn found_by_sweep(day: Day, best: Proposal, tank_step: Int) -> Found {
  proved require rules.is_feasible(day, best.schedule)
  claim result.is_fit_to_send(day)

  if settled(day, best.schedule).spares_nothing(day) {
    return Found { schedule: best.schedule, score: best.score, tank_step }
  }

  schedule = turned_up(day, turned_down(day, best.schedule))
  Found { schedule, score: settled(day, schedule).score(), tank_step }
}

fn Search.after_sweep(self, day: Day, sweep: Sweep) -> Progress {
  // A coarse or crowded sweep never makes a plan optimal, unless that plan meets the lower bound.
  claim if result is :optimal and @best != @best_conceivable {
    not sweep.was_crowded and divides_amounts(day, sweep.resolution.tank_step)
  }

  missed_nothing = sweep.resolution.tank_step == finest_step(day) and not sweep.was_crowded
  if missed_nothing { return :optimal }
  @next_work(day, LastSweep { resolution: sweep.resolution, was_crowded: sweep.was_crowded })
}

// Tries one more run in the latest schedule that's waiting, and drops that one if none helps.
fn Search.repair(edit self, day: Day, last: LastSweep) -> Found? {
  proved require @holds_only_feasible(day)

  latest = @to_repair.last() else panic("there's nothing to repair")
  found = with_one_more_run(day, latest, settled(day, latest).shortfall).map(schedule => {
    Found { schedule, score: settled(day, schedule).score(), tank_step: last.resolution.tank_step }
  })

  if found is some(better) { @accept(better) } else { _ = @to_repair.pop() }
  @progress = @next_work(day, last)
  found
}

// Repairs come before the next sweep, since the deadline may not leave time for that.
fn Search.next_work(self, day: Day, last: LastSweep) -> Progress {
  claim if result is :optimal { @best == @best_conceivable }

  if @best == @best_conceivable { return :optimal }
  if not @to_repair.is_empty() { return :repairing(last) }
  resolution = refined(day, last.resolution, last.was_crowded) else return :exhausted
  :sweeping(Sweep(day, resolution, @best))
}

fn Search.accept(edit self, better: Found) {
  if better.score.shortfall < @best.shortfall { @to_repair.clear() }
  if better.score.shortfall > 0 { @to_repair.push(better.schedule) }
  @best = better.score
}

// Keeps just the part that takes most of the memory.
pub fn Search.into_choices(take self) -> Choices {
  match take @progress {
    :sweeping(sweep) => sweep.into_choices()
    :not_begun | :repairing(_) | :optimal | :exhausted => []
  }
}
