// Where searches run. It's a port because work takes no time in a simulation, so a test of
// deadlines needs helpers that it can slow down.
import cores
import ./day { Day }
import ./score { Score }
import ./search { Search }
import ./sweep { Found }

pub data Slice { search: Search, found: Found? }

// Its search knows its best score. If the one before it kept this day's rules, so does all of this.
pub spec fn Slice.comes_after(self, day: Day, before: Search?, to_beat: Score) -> Bool {
  was_sound = if before is some(earlier) { earlier.is_for(day) } else { true }
  is_usable = if @found is some(found) { found.is_for(day) } else { true }
  @search.best == (@found?.score else before?.best else to_beat)
    and (not was_sound or (@search.is_for(day) and is_usable))
}

pub port Helpers {
  // Does one slice of the search, or begins it. Returns none if the caller's time ran out, or if
  // too much work was waiting.
  advance(day: Day, search: Search?, to_beat: Score) within forever -> Slice?
    claim if result is :ok(some(slice)) { slice.comes_after(day, search, to_beat) }
}

default Helpers = HelperThreads {}

type HelperThreads {}

HelperThreads is Helpers {
  fn advance(self, day: Day, search: Search?, to_beat: Score) -> Helpers.advance {
    :ok(cores.compute(() => next_slice(day, search, to_beat)))
  }
}

pub fn next_slice(day: Day, search: Search?, to_beat: Score) -> Slice {
  claim result.comes_after(day, search, to_beat)

  var next = search else Search(day, to_beat)
  found = next.advance(day)
  Slice { search: next, found }
}
