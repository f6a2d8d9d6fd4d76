// A second plain planner, which is quick enough for days of a real length. It tries every set of
// running chillers and every total that they could make, and splits that total in order of cost. It
// calls none of the server's code, and is itself tested against the model that tries everything.
import ./day { Day }
import ./model
import ./sample_days { tiny_day }
import ./score { Score }

// The best shortfall and cost so far at each level of the tank, or none if it can't be reached.
type Levels = List<(Int, Int)?>

pub fn best_score(day: Day) -> Score {
  unreached: Levels = List.filled(day.tank.capacity + 1, none)

  // A key is how long each chiller has been running, counted up to its minimum.
  var best = Map<List<Int>, Levels>()
  at_start = day.chillers.map(chiller => min(Int(chiller.running_hours), chiller.min_run_hours))
  best.get_or_insert(at_start, unreached)[day.tank.level] = (0, 0)
  for hour, demand in day.demand {
    var next = Map<List<Int>, Levels>()
    for run_lengths, levels in best {
      for after in next_run_lengths(day, hour, run_lengths) {
        bills = bills_for(day, hour, after)
        edit reached = next.get_or_insert(after, unreached)
        for level, so_far in levels {
          (shortfall, cost) = so_far else continue
          for (produced, bill) in bills {
            left = level + produced - demand
            if left > day.tank.capacity { break }
            score = (shortfall + max(-left, 0), cost + bill)
            edit known = reached[max(left, 0)]
            if score <= (known else score) { known = score }
          }
        }
      }
    }

    next.retain((_, levels) => levels != unreached)
    best = next
  }

  if not day.open_end {
    best.retain((lengths, _) => every index, length in lengths {
      may_stop(day, day.demand.size, index, length)
    })
  }

  var finished = List<Score>()
  for _, levels in best {
    for level, so_far in levels {
      (shortfall, cost) = so_far else continue
      finished.push(Score { shortfall, reserve_missing: max(day.tank.reserve - level, 0), cost })
    }
  }

  finished.min() else panic("the day has no plan")
}

fn may_stop(day: Day, hour: Int, index: Int, run_length: Int) -> Bool {
  chiller = day.chillers[index]
  if run_length == 0 or run_length == chiller.min_run_hours { return true }
  began_before_the_day = run_length > hour
  began_before_the_day and (hour == day.demand.size or chiller.down_hours.has(hour))
}

fn next_run_lengths(day: Day, hour: Int, run_lengths: [Int]) -> List<List<Int>> {
  var all: List<List<Int>> = [[]]
  for index, chiller in day.chillers {
    var lengths = List<Int>()
    if may_stop(day, hour, index, run_lengths[index]) { lengths.push(0) }
    if not chiller.down_hours.has(hour) {
      lengths.push(min(run_lengths[index] + 1, chiller.min_run_hours))
    }

    all = all.flat_map(earlier => lengths.map(length => earlier + [length]))
  }

  all
}

// Each total that the running chillers can make, from the least up, with its lowest cost.
fn bills_for(day: Day, hour: Int, run_lengths: [Int]) -> List<(Int, Int)> {
  var produced = 0, bill = 0, further_units = List<Int>()
  for index, chiller in day.chillers {
    if run_lengths[index] == 0 { continue }
    unit_cost = chiller.wh_per_unit * day.prices[hour]
    produced += chiller.min_output
    bill += chiller.min_output * unit_cost
    further_units.grow_by(chiller.capacity - chiller.min_output, unit_cost)
  }

  var bills: List<(Int, Int)> = [(produced, bill)]
  for unit_cost in further_units.sorted() {
    produced += 1
    bill += unit_cost
    bills.push((produced, bill))
  }

  bills
}

test "it agrees with the model that tries everything" {
  set_time_limit(120s)
  is_ongoing = each(false, true)
  for seed in 0..1000 {
    day = tiny_day(u64(seed), is_ongoing)
    expect best_score(day) == model.best_score(day)
  }
}
