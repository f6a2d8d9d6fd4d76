// One pass of dynamic programming over the day, at one resolution of the tank. It goes hour by
// hour, and within an hour one chiller at a time, so its work doesn't double with each chiller. The
// resolution only limits which plans are tried. Their amounts are always exact.
part proofs/sweep

import ./day { Chiller, Day }
import ./duties { Duties }
import ./frontier { Candidate, Choice, Frontier }
import ./outlook { Outlook, within_hour }
import ./plan { Schedule }
import ./resolution { Resolution }
import ./rules
import ./score { Score, unit_unserved }

// For each step so far, the choice that led to each of its candidates.
pub type Choices = List<Frozen<List<Choice>>>

// A sweep is copied to and from a helper thread between steps, so its large parts are frozen.
pub type Sweep {
  pub readonly resolution: Resolution,
  to_beat: Score,
  candidates: Frozen<List<Candidate>>,
  hour_outlooks: Frozen<List<Outlook>>,
  choices: Choices = [],
  pub readonly was_crowded: Bool = false,
}

// Every unfinished plan that it holds keeps this day's rules so far.
pub spec fn Sweep.keeps_rules(self, day: Day) -> Bool {
  are_sound(day, @choices, @candidates.value)
}

pub fn Sweep.new(day: Day, resolution: Resolution, to_beat: Score) -> Sweep {
  claim result.keeps_rules(day)

  start = Candidate {
    stock: day.tank.level,
    duties: Duties.at_start(day),
    score: Score {},
    estimate: Score {},
    choice: Choice { parent: 0, output: 0 },
  }

  Sweep { resolution, to_beat, candidates: Frozen.of([start]), hour_outlooks: Frozen.of([]) }
}

pub fn Sweep.is_over(self, day: Day) -> Bool {
  @candidates.is_empty() or @choices.size == day.hours() * day.chillers.size
}

pub fn Sweep.into_choices(take self) -> Choices { @choices }

// Chooses the next chiller's output, and returns how many choices it weighed.
pub fn Sweep.step(edit self, day: Day, at_hour_ends: [Outlook]) -> Int {
  require not @is_over(day)
  claim if (old self).keeps_rules(day) { @keeps_rules(day) }
  claim if old @was_crowded { @was_crowded }

  hour = @choices.size / day.chillers.size
  index = @choices.size % day.chillers.size
  if index == 0 {
    @hour_outlooks = Frozen.of(within_hour(day, hour, at_hour_ends[hour]))
  }

  Resolution { tank_step, width } = @resolution
  var step = Step {
    day,
    hour,
    index,
    tank_step,
    to_beat: @to_beat,
    unit_cost: day.unit_cost(day.chillers[index], hour),
    outlook: @hour_outlooks[index + 1],
    frontier: Frontier(-day.demand[hour], day.tank.capacity, tank_step, width),
  }

  for position, candidate in @candidates.value {
    invariant every next: Candidate {
      if step.frontier.holds(next) { follows_one_of(day, hour, index, @candidates.value, next) }
    }

    from = if index == 0 { begin_hour(candidate, day.demand[hour]) } else { candidate }
    step.try_resting(from, position)
    step.try_running(from, position)
  }

  candidates = step.frontier.candidates()
  @was_crowded = @was_crowded or step.frontier.was_crowded
  @choices.push(Frozen.of(candidates.map(candidate => candidate.choice)))
  @candidates = Frozen.of(candidates)
  prove if (old self).keeps_rules(day) { @keeps_rules(day) } by {
    step_is_sound(day, old @choices, old @candidates.value, @choices, @candidates.value)
  }

  step.weighed
}

// The plant can follow it, but it may leave an hour short while a running chiller could make more.
pub data Proposal { schedule: Schedule, score: Score }

// The best schedule that the sweep found, or none if it found none that beats `to_beat`.
pub fn Sweep.best(self, day: Day) -> Proposal? {
  require @is_over(day)
  claim if @keeps_rules(day) and result is some(best) { rules.is_feasible(day, best.schedule) }

  if day.chillers.is_empty() { return none }
  position = try @candidates.find_min_by(candidate => candidate.estimate)
  score = @candidates[position].estimate  // With nothing left to choose, it's exact.
  prove if @keeps_rules(day) { rules.is_feasible(day, traced(day, @choices, position)) } by {
    finished_is_feasible(day, traced(day, @choices, position), @candidates[position].duties)
  }

  Proposal { schedule: trace_back(day, @choices, position), score }
}

// The schedule that led to the candidate at this position in a sweep's last step.
fn trace_back(day: Day, choices: Choices, last_position: Int) -> Schedule {
  require day.chillers.size > 0 and choices.size == day.hours() * day.chillers.size
  claim result == traced(day, choices, last_position)

  count = day.chillers.size
  spec whole = traced(day, choices, last_position)
  var schedule = List.filled(day.hours(), List.filled(count, 0)), position = last_position
  for at in reverse 0..choices.size {
    invariant every hour in 0..day.hours() {
      every index in 0..count {
        whole[hour][index]
          == if is_decided(day, at, hour, index) {
            traced(day, choices[..at], position)[hour][index]
          } else {
            schedule[hour][index]
          }
      }
    }

    proof next_step(at, count)
    choice = choices[at][position]
    schedule[at / count][at % count] = choice.output
    position = choice.parent
  }

  schedule
}

// Whatever the last hour lacked becomes shortfall, and this hour's demand comes out of the stock.
fn begin_hour(candidate: Candidate, demand: Int) -> Candidate {
  unserved = max(-candidate.stock, 0)
  Candidate {
    ..candidate,
    stock: candidate.stock + unserved - demand,
    score: candidate.score.plus(unit_unserved.times(unserved)),
  }
}

// The choice of one chiller's output in one hour. `outlook` is the one after that choice.
type Step {
  day: read Day,
  hour: Int,
  index: Int,
  tank_step: Int,
  to_beat: Score,
  unit_cost: Int,
  outlook: read Outlook,
  frontier: Frontier,
  weighed: Int = 0,
} where tank_step > 0

fn Step.try_resting(edit self, from: Candidate, position: Int) {
  proved require 0 <= @index < @day.chillers.size and @hour < @day.hours()
  claim @only_extends(old self, from, position)

  duties = from.duties.after_resting(@index) else return
  _ = @offer(from, position, duties, from.stock)
}

// Tries the least and the most that the chiller can make, the amount that the outlook favors, and
// each amount that brings the stock to a multiple of the tank step.
fn Step.try_running(edit self, from: Candidate, position: Int) {
  proved require 0 <= @index < @day.chillers.size and @hour < @day.hours()
  claim @only_extends(old self, from, position)

  chiller = @day.chillers[@index]
  duties = from.duties.after_running(@day, @hour, @index) else return
  most_stock = duties.most_stock(@day, @hour, @index + 1) else return
  low = from.stock + chiller.min_output
  high = min(from.stock + chiller.capacity, most_stock)
  if low > high { return }

  // The outlook is convex, so estimates only get worse on each side of the favorite.
  favorite = (@outlook.worth_making_to(@unit_cost) else low).clamp(low, high)
  if not @offer(from, position, duties, favorite) { return }

  var stock = favorite
  while stock < high {
    stock = min(stock - stock.floor_mod(@tank_step) + @tank_step, high)
    if not @offer(from, position, duties, stock) { break }
  }

  stock = favorite
  while stock > low {
    stock = max(stock - 1 - (stock - 1).floor_mod(@tank_step), low)
    if not @offer(from, position, duties, stock) { break }
  }
}

// Returns false if making enough to reach this stock can't lead to a better plan.
fn Step.offer(edit self, from: Candidate, position: Int, duties: Duties, stock: Int) -> Bool {
  claim every next: Candidate {
    if @frontier.holds(next) and not (old @frontier).holds(next) {
      next.stock == stock
        and next.duties == duties
        and next.choice.parent == position
        and next.choice.output == stock - from.stock
    }
  }

  @weighed += 1
  output = stock - from.stock
  score = from.score.plus(Score { cost: output * @unit_cost })
  estimate = score.plus(@outlook.score_at(stock))
  if estimate >= @to_beat { return false }

  choice = Choice { parent: u32(position), output: u32(output) }
  @frontier.add(Candidate { stock, duties, score, estimate, choice })
  true
}
