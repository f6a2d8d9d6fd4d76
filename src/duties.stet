// Which chillers are running, and how many more hours each one owes to its minimum run. Apart from
// the tank, that's all that a plan's past means for its future.
import ./day { Day, max_chillers, max_hours }

const off: u8 = 255

// A chiller that owes 0 hours is running, and is free to stop or to carry on.
pub type Duties { owed: [u8; max_chillers] }

pub fn Duties.at_start(day: Day) -> Duties {
  claim every index, chiller in day.chillers {
    result.owed_by(index) == if chiller.running_hours > 0 { day.hours_owed(chiller) } else { none }
  }

  var owed = [off; max_chillers]
  for index, chiller in day.chillers {
    if chiller.running_hours > 0 { owed[index] = u8(day.hours_owed(chiller)) }
  }

  Duties { owed }
}

// For proofs: the hours that a chiller owes, or none if it's off.
pub spec fn Duties.owed_by(self, index: Int) -> Int? {
  if @owed.get(index) is some(hours) and hours != off { Int(hours) } else { none }
}

pub spec fn Duties.differs_only_at(self, other: Duties, index: Int) -> Bool {
  every at in 0..max_chillers { at == index or @owed_by(at) == other.owed_by(at) }
}

fn Duties.hours_owed(self, index: Int) -> Int {
  if @owed[index] == off { 0 } else { @owed[index] }
}

// The duties after the chiller has been off for an hour, or none if it has to run.
pub fn Duties.after_resting(self, index: Int) -> Duties? {
  if @hours_owed(index) > 0 { none } else { @with_owed(index, off) }
}

// The duties after the chiller has run in this hour, or none if it can't.
pub fn Duties.after_running(self, day: Day, hour: Int, index: Int) -> Duties? {
  chiller = day.chillers[index]
  is_starting = @owed[index] == off
  end = if is_starting { day.run_end(chiller, hour) } else { hour + max(@hours_owed(index), 1) }
  if not day.is_available(chiller, hour, end) { return none }
  @with_owed(index, u8(end - hour - 1))
}

fn Duties.with_owed(take self, index: Int, hours: u8) -> Duties {
  @owed[index] = hours
  self
}

// Whether these duties allow every future that the others do.
pub fn Duties.is_as_free_as(self, other: Duties) -> Bool {
  every index in 0..max_chillers {
    mine = @owed[index]
    theirs = other.owed[index]
    mine == 0 or mine == theirs or (mine < theirs and theirs != off)
  }
}

// The most stock that leaves room in the tank for all that the chillers still owe, or none if it
// would overflow anyway. The first `decided` chillers have already had their turn in this hour.
pub fn Duties.most_stock(self, day: Day, hour: Int, decided: Int) -> Int? {
  claim if result is some(stock) { stock <= day.tank.capacity }

  var forced = [0; max_hours], end = hour + 1
  for index, chiller in day.chillers {
    start = if index < decided { hour + 1 } else { hour }
    for at in start..start + @hours_owed(index) { forced[at] += chiller.min_output }
    end = max(end, start + @hours_owed(index))
  }

  var most: Int = day.tank.capacity
  for at in reverse hour + 1..end {
    most = min(most + day.demand[at] - forced[at], day.tank.capacity)
    if most < 0 { return none }
  }

  most - forced[hour]
}
