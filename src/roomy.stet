// The search spreads its levels over the whole tank, so room that can never be used would only make
// it coarser. A day is planned without that room.
part proofs/roomy

import ./day { Day, Tank }
import ./plan { Plan }
import ./rules

// The same day, in a tank that's no larger than the plant could fill. The reserve is kept as it is,
// even if it's out of reach, so the tank stays large enough for that.
pub fn trimmed(day: Day) -> Day {
  claim identical(result, Day { ..day, tank: result.tank })
  claim result.tank.level == day.tank.level and result.tank.reserve == day.tank.reserve
  claim every plan: Plan {
    rules.is_workable(result, plan) == rules.is_workable(day, plan)
  } by {
    same_plans_are_workable(day, result, plan)
  }

  fullest = day.tank.level + day.chillers.sum(chiller => chiller.capacity) * day.hours()
  capacity = min(day.tank.capacity, max(fullest, day.tank.reserve))
  Day { ..day, tank: Tank { ..day.tank, capacity } }
}
