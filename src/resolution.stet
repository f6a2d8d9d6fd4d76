// How fine each of a day's sweeps is, from the coarsest to the finest that the server allows.
import ./day { Day }

// `width` is how many unfinished plans are kept for each tank level.
pub data Resolution { tank_step: Int, width: Int }

const first_levels = 4
const first_width = 4

// These bound the time that one step of a sweep takes.
const max_levels = 1024
const max_width = 256
const max_candidates = 1 << 15

// This bounds a sweep's memory, most of which is the choices that it remembers, at 8 bytes each.
const max_choices = 8 << 20

pub fn coarsest(day: Day) -> Resolution {
  var tank_step = finest_step(day)
  while level_count(day, tank_step) > first_levels { tank_step *= 2 }
  Resolution { tank_step, width: first_width }
}

// Halves the tank step, and doubles the width if the last sweep ran out of room.
pub fn refined(day: Day, last: Resolution, was_crowded: Bool) -> Resolution? {
  room = min(max_candidates, max_choices / (day.hours() * day.chillers.size))
  halved = max(last.tank_step / 2, finest_step(day))
  can_halve = level_count(day, halved) <= min(max_levels, room / last.width)
  tank_step = if can_halve { halved } else { last.tank_step }

  widest = min(max_width, room / level_count(day, tank_step))
  width = if was_crowded { min(2 * last.width, widest) } else { last.width }
  next = Resolution { tank_step, width }
  if next == last { none } else { next }
}

// How many bands a sweep needs, from a whole hour's demand unmet up to a full tank.
fn level_count(day: Day, tank_step: Int) -> Int {
  peak = day.demand.max() else panic("a day has at least one hour")
  (day.tank.capacity + peak) / tank_step + 1
}

// The greatest number that divides all of the day's amounts. Once it's settled which chillers run,
// the rest is a flow problem, so some best plan has only multiples of this.
pub fn finest_step(day: Day) -> Int {
  claim divides_amounts(day, result)

  var amounts: List<Int> = [day.tank.capacity, day.tank.level, day.tank.reserve]
  amounts.append(day.demand.map(demand => Int(demand)))
  amounts.append(day.chillers.map(chiller => Int(chiller.capacity)))
  amounts.append(day.chillers.map(chiller => Int(chiller.min_output)))
  max(common_divisor(amounts), 1)  // It's 0 if they all are.
}

// The greatest number that divides all of the amounts.
fn common_divisor(amounts: [Int]) -> Int {
  require amounts.all(amount => amount >= 0)
  claim every amount in amounts { divides(result, amount) }

  var divisor = 0
  for amount in amounts { divisor = divisor.gcd(amount) }
  divisor
}

pub spec fn divides_amounts(day: Day, step: Int) -> Bool {
  divides(step, day.tank.capacity)
    and divides(step, day.tank.level)
    and divides(step, day.tank.reserve)
    and (every demand in day.demand { divides(step, demand) })
    and every chiller in day.chillers {
      divides(step, chiller.capacity) and divides(step, chiller.min_output)
    }
}

spec fn divides(step: Int, amount: Int) -> Bool { amount == 0 or (step > 0 and amount % step == 0) }
