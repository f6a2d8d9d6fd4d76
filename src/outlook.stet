// The best score that the rest of the day could have if chillers had no minimum output or running
// time. No real plan does better, so the search uses this both to compare unfinished plans and to
// drop those that can't win.
//
// It depends on the *stock*: the tank's level, plus what this hour has made so far, less the hour's
// demand. Each further unit of stock saves no more than the one before, so an outlook is a convex
// curve of straight segments, and is exact however large the tank is.
import ./day { Day, Tank }
import ./score { Score, unit_of_reserve, unit_unserved }

// Each of the `width` units of stock just below `end` saves `saving`.
type Segment { width: Int, saving: Score, end: Int = 0, score_at_end: Score = Score {} }

// The segments are in order of stock, and so of falling savings. The last ends at a full tank.
pub type Outlook { segments: List<Segment>, full: Int, score_when_full: Score }

// Places the segments end to end, using just their widths and savings.
fn Outlook.new(take segments: List<Segment>, full: Int, score_when_full: Score) -> Outlook {
  segments.retain(segment => segment.width > 0)
  var end = full, score = score_when_full
  for index in reverse 0..segments.size {
    edit segment = segments[index]
    segment.end = end
    segment.score_at_end = score
    end -= segment.width
    score = score.plus(segment.saving.times(segment.width))
  }

  Outlook { segments, full, score_when_full }
}

pub fn Outlook.score_at(self, stock: Int) -> Score {
  if stock == @full { return @score_when_full }
  segment = @segments[@segments.partition_point(each => each.end < stock)]
  segment.score_at_end.plus(segment.saving.times(segment.end - stock))
}

// The stock up to which it pays to make cold at this cost, or none if it never does.
pub fn Outlook.worth_making_to(self, unit_cost: Int) -> Int? {
  @segments.get(@count_saving_over(unit_cost) - 1)?.end
}

fn Outlook.count_saving_over(self, unit_cost: Int) -> Int {
  @segments.partition_point(segment => segment.saving > Score { cost: unit_cost })
}

// The outlook while a chiller may still add to the stock. It stands in for the dearest units.
fn Outlook.before_chiller(self, capacity: Int, unit_cost: Int) -> Outlook {
  var segments = copy @segments
  segments.insert(@count_saving_over(unit_cost), Segment {
    width: capacity,
    saving: Score { cost: unit_cost },
  })

  var to_replace = capacity
  for edit segment in segments {
    replaced = min(segment.width, to_replace)
    segment.width -= replaced
    to_replace -= replaced
  }

  Outlook(segments, @full, @score_when_full)
}

// Steps back from the start of an hour to the end of the one before, where a stock below 0 is
// demand that wasn't served.
fn Outlook.an_hour_earlier(self, demand: Int, earlier_demand: Int) -> Outlook {
  var segments: List<Segment> = [Segment { width: earlier_demand, saving: unit_unserved }]
  var room = @full
  for segment in @segments {
    width = min(segment.width, room)
    segments.push(Segment { width, saving: segment.saving })
    room -= width
  }

  Outlook(segments, @full, @score_at(@full - demand))
}

// Given the outlook at an hour's end, returns the one before each chiller's output is chosen, and
// then that at the end.
pub fn within_hour(day: Day, hour: Int, at_end: Outlook) -> List<Outlook> {
  var outlooks: List<Outlook> = [at_end]
  for chiller in reverse day.chillers {
    capacity: Int = if day.is_available(chiller, hour, hour + 1) { chiller.capacity } else { 0 }
    outlooks.push(
      outlooks[outlooks.size - 1].before_chiller(capacity, day.unit_cost(chiller, hour))
    )
  }

  outlooks.reverse()
  outlooks
}

// Cold that's left over counts toward the reserve, and above that is worth nothing.
fn after_the_day(tank: Tank) -> Outlook {
  reserve = Segment { width: tank.reserve, saving: unit_of_reserve }
  spare = Segment { width: tank.capacity - tank.reserve, saving: Score {} }
  Outlook([reserve, spare], tank.capacity, Score {})
}

// The outlook at the end of each hour.
pub fn at_hour_ends(day: Day) -> List<Outlook> {
  var later = after_the_day(day.tank), later_demand = 0, outlooks = List<Outlook>()
  for hour, demand in reverse day.demand {
    at_end = later.an_hour_earlier(later_demand, demand)
    later = within_hour(day, hour, at_end)[0]
    later_demand = demand
    outlooks.push(at_end)
  }

  outlooks.reverse()
  outlooks
}

// No plan for the whole day scores better than this.
pub fn score_at_start(day: Day, hour_ends: [Outlook]) -> Score {
  within_hour(day, 0, hour_ends[0])[0].score_at(day.tank.level - day.demand[0])
}
