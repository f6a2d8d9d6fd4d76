// The day to be planned: a forecast, and the plant that has to meet it. These types are read
// straight from a call, so their ranges are the server's limits. Together they keep any plan's cost
// within an Int.
import json { Json }
import ./rules

pub const max_hours = 48
pub const max_chillers = 32
pub const max_running_hours = 100_000

// An amount of cooling, in whatever unit the plant uses, such as ton-hours.
pub type Units = Int where 0 <= it <= 100_000_000

// What a running chiller can make in an hour.
pub type Rating = Int where 1 <= it <= 1_000_000

pub type Price = Int where -100_000 <= it <= 100_000  // in fils per kWh
pub type WattHours = Int where 1 <= it <= 10_000
pub type RunHours = Int where 1 <= it <= max_hours
pub type RunningHours = Int where 0 <= it <= max_running_hours
pub type Name = Text where 1 <= it.size <= 100

pub data Chiller {
  name: Name,
  capacity: Rating,
  min_output: Rating = 1,
  wh_per_unit: WattHours,
  min_run_hours: RunHours,
  down_hours: List<Int> = [],
  running_hours: RunningHours = 0,  // unbroken, as the day begins, so 0 means that it's off
}
  where min_output <= capacity, "min_output can't be more than capacity",
    down_hours.size <= max_hours, "has too many down_hours"

// `level` is what it holds as the day begins, and `reserve` is what's wanted in it at the end.
pub data Tank { capacity: Units, level: Units, reserve: Units = 0 }
  where level <= capacity, "level can't be more than capacity",
    reserve <= capacity, "reserve can't be more than capacity"

pub data Day is Json {
  demand: List<Units>,
  prices: List<Price>,
  tank: Tank,
  chillers: List<Chiller>,
  open_end: Bool = false,  // whether the plant carries on after the last hour
}
  where 1 <= demand.size <= max_hours, "demand must cover 1 to 48 hours",
    prices.size == demand.size, "prices and demand must cover the same hours",
    chillers.size <= max_chillers, "can't have more than 32 chillers",
    have_different_names(chillers), "two chillers have the same name",
    are_down_within(chillers, demand.size), "down_hours must be hours of the day, counted from 0"

fn have_different_names(chillers: [Chiller]) -> Bool {
  chillers.all(chiller => chillers.count(other => other.name == chiller.name) == 1)
}

fn are_down_within(chillers: [Chiller], hours: Int) -> Bool {
  chillers.all(chiller => chiller.down_hours.all(hour => 0 <= hour < hours))
}

pub fn Day.hours(self) -> Size { @demand.size }

// For how many of the day's first hours the chiller has to run, to make up the minimum of a run
// that began earlier. A breakdown ends that run.
pub fn Day.hours_owed(self, chiller: Chiller) -> Int {
  proved require every down in chiller.down_hours { 0 <= down < @demand.size }
  claim 0 <= result <= @demand.size
  claim every at in 0..@demand.size { (at < result) == rules.is_owed(chiller, at) }

  if chiller.running_hours == 0 { return 0 }
  rest = max(chiller.min_run_hours - chiller.running_hours, 0)
  min(rest, chiller.down_hours.min() else @hours())
}

// The hour from which a chiller that starts in this one is free to stop. With an open end, whatever
// is left of its minimum run belongs to the next day.
pub fn Day.run_end(self, chiller: Chiller, start: Int) -> Int {
  end = start + chiller.min_run_hours
  if @open_end { min(end, @hours()) } else { end }
}

// Whether the chiller can run through all of `start..end`, before any breakdown and the day's end.
pub fn Day.is_available(self, chiller: Chiller, start: Int, end: Int) -> Bool {
  end <= @hours() and not chiller.down_hours.any(down => start <= down < end)
}

// What one unit from this chiller costs in that hour, in thousandths of a fils.
pub fn Day.unit_cost(self, chiller: Chiller, hour: Int) -> Int {
  @prices[hour] * chiller.wh_per_unit
}
