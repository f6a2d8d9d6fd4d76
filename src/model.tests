// A slow, plain planner for tiny days, written from the rules. It calls none of the server's code.
import ./day { Day }
import ./score { Score }

// `run_lengths` is how long each chiller has been running, counted up to its minimum.
data Plant { level: Int, run_lengths: List<Int> }

pub fn best_score(day: Day) -> Score { scores(day).min() else panic("the day has no plan") }
pub fn has_plan(day: Day) -> Bool { not scores(day).is_empty() }

// Whether each chiller runs in each hour, as `runs[hour][chiller]`.
pub type Runs = List<List<Bool>>

pub fn runs_in(schedule: [List<Int>]) -> Runs {
  schedule.map(outputs => outputs.map(output => output > 0))
}

// The best score of a plan with just these runs, or none if no such plan is workable.
pub fn best_score_with(day: Day, runs: Runs) -> Score? { scores(day, runs).min() }

// Tries every output of every chiller and every amount served, in every hour. Returns the best
// score for each way that the plant can be left.
fn scores(day: Day, only: Runs? = none) -> List<Score> {
  lengths_at_start =
    day.chillers.map(chiller => min(Int(chiller.running_hours), chiller.min_run_hours))
  var best = Map<Plant, (Int, Int)>()
  best[Plant { level: day.tank.level, run_lengths: lengths_at_start }] = (0, 0)
  for hour, demand in day.demand {
    var next = Map<Plant, (Int, Int)>()
    for plant, (shortfall, cost) in best {
      for outputs in choices(day, hour, plant) {
        if only is some(runs) and outputs.map(output => output > 0) != runs[hour] { continue }
        var bill = cost, run_lengths = List<Int>()
        for index, chiller in day.chillers {
          bill += outputs[index] * chiller.wh_per_unit * day.prices[hour]
          longer = min(plant.run_lengths[index] + 1, chiller.min_run_hours)
          run_lengths.push(if outputs[index] == 0 { 0 } else { longer })
        }

        for served in 0..=demand {
          level = plant.level + outputs.sum() - served
          if level < 0 or level > day.tank.capacity { continue }
          score = (shortfall + demand - served, bill)
          edit known = next.get_or_insert(Plant { level, run_lengths }, score)
          if score < known { known = score }
        }
      }
    }

    best = next
  }

  best.filter_map((plant, (shortfall, cost)) => {
    if not (day.open_end or may_all_stop(day, plant)) { return none }
    Score { shortfall, reserve_missing: max(day.tank.reserve - plant.level, 0), cost }
  })
}

// A run from before the day is longer than the day so far. Only such a run may be cut short, by a
// breakdown or by the day's end.
fn may_stop(day: Day, hour: Int, plant: Plant, index: Int) -> Bool {
  chiller = day.chillers[index]
  length = plant.run_lengths[index]
  is_interrupted = hour == day.demand.size or chiller.down_hours.has(hour)
  length == 0 or length == chiller.min_run_hours or (length > hour and is_interrupted)
}

fn may_all_stop(day: Day, plant: Plant) -> Bool {
  every index in 0..day.chillers.size { may_stop(day, day.demand.size, plant, index) }
}

fn choices(day: Day, hour: Int, plant: Plant) -> List<List<Int>> {
  var all: List<List<Int>> = [[]]
  for index, chiller in day.chillers {
    var outputs = List<Int>()
    if may_stop(day, hour, plant, index) { outputs.push(0) }
    if not chiller.down_hours.has(hour) {
      for output in chiller.min_output..=chiller.capacity { outputs.push(output) }
    }

    all = all.flat_map(earlier => outputs.map(output => earlier + [output]))
  }

  all
}
