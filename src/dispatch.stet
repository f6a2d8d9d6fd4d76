// Sets the outputs exactly, once it's settled which chillers run in which hours. Each begins at its
// lowest, and then they're turned up from the cheapest unit to the dearest, each as far as it
// helps. What's left is a flow problem, so that gives the best score that those runs can have.
part proofs/dispatch

import ./day { Day }
import ./plan { Schedule }
import ./rules

// The same runs, with each chiller at its lowest output.
pub fn turned_down(day: Day, schedule: Schedule) -> Schedule {
  proved require rules.is_feasible(day, schedule)
  claim rules.is_feasible(day, result) and is_lowest_of(day, schedule, result)

  lowest = schedule.map(outputs => List.filled_by(outputs.size, index => {
    if outputs[index] == 0 { 0 } else { Int(day.chillers[index].min_output) }
  }))

  proof turning_down_is_feasible(day, schedule, lowest)
  lowest
}

// Whether `lowest` has the schedule's runs, with each running chiller at its lowest output.
pub spec fn is_lowest_of(day: Day, schedule: [[Int]], lowest: [[Int]]) -> Bool {
  rules.has_shape(day, schedule)
    and rules.has_shape(day, lowest)
    and every hour, outputs in lowest {
      every index, output in outputs {
        output == if schedule[hour][index] == 0 { 0 } else { Int(day.chillers[index].min_output) }
      }
    }
}

// The best schedule that can be had by only raising the outputs of running chillers.
pub fn turned_up(day: Day, lowest: Schedule) -> Schedule {
  proved require rules.is_feasible(day, lowest)
  claim rules.is_feasible(day, result) and rules.schedule_spares_nothing(day, result, day.hours())

  slots = slots_by_cost(day)
  var schedule = copy lowest
  for at, slot in slots {
    invariant every done in slots[..at] {
      rules.slot_spares_nothing(day, schedule, done.hour, done.index)
    }

    turn_up(day, edit schedule, slot)
  }

  prove every hour in 0..day.hours() {
    every index in 0..day.chillers.size { slots.has(Slot { hour, index }) }
  }

  schedule
}

// One chiller in one hour.
data Slot { hour: Int, index: Int }

fn slots_by_cost(day: Day) -> List<Slot> {
  claim every slot: Slot { result.has(slot) == is_in_day(day, slot) }

  var slots = List<Slot>()
  for hour in 0..day.hours() {
    for index in 0..day.chillers.size { slots.push(Slot { hour, index }) }
  }

  slots.sorted_by(slot => day.unit_cost(day.chillers[slot.index], slot.hour))
}

fn turn_up(day: Day, edit schedule: Schedule, slot: Slot) {
  proved require rules.is_feasible(day, schedule) and is_in_day(day, slot)
  claim rules.is_feasible(day, schedule)
    and rules.slot_spares_nothing(day, schedule, slot.hour, slot.index)
  claim every other: Slot {
    if rules.slot_spares_nothing(day, old schedule, other.hour, other.index) {
      rules.slot_spares_nothing(day, schedule, other.hour, other.index)
    }
  }

  Slot { hour, index } = slot
  chiller = day.chillers[index]
  output = schedule[hour][index]
  if output == 0 { return }

  // At a price below 0, it pays to make all that the tank can take.
  goal = if day.prices[hour] < 0 { day.tank.capacity } else { day.tank.reserve }
  extra = min(chiller.capacity - output, still_wanted(day, schedule, hour, goal))
  schedule[hour][index] += extra
  proof turning_up_is_sound(day, old schedule, schedule, slot, extra)
}

// How much more cold from this hour would serve demand, or bring the last hour's level up to
// `goal`, with no overflow on the way.
fn still_wanted(day: Day, schedule: Schedule, hour: Int, goal: Int) -> Int {
  proved require rules.is_feasible(day, schedule) and 0 <= hour < day.hours()
  claim result >= rules.shortfall_in(day, schedule, hour)
    and has_room(day, schedule, hour, result, day.hours())

  var level: Int = day.tank.level, unserved = 0, room = Int.max_value()
  for at, outputs in schedule {
    invariant level == rules.level_after(day, schedule, at)
    invariant unserved == shortfall_from(day, schedule, hour, at)
    invariant has_room(day, schedule, hour, room, at)
    invariant if at > hour {
      min(room, unserved) >= rules.shortfall_in(day, schedule, hour)
    } else {
      room == Int.max_value()
    }

    stock = level + outputs.sum() - day.demand[at]
    level = max(stock, 0)
    if at >= hour {
      unserved += level - stock
      room = min(room, unserved + day.tank.capacity - level)
    }
  }

  min(room, unserved + max(goal - level, 0))
}
