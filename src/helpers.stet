// Where searches run. It's a port because work takes no time in a simulation, so a test of
// deadlines needs helpers that it can slow down.
import cores
import ./day { Day }
import ./score { Score }
import ./search { Search }
import ./sweep { Found }

pub data Slice { search: Search, found: Found? }

pub port Helpers {
  // Does one slice of the search, or begins it. Returns none if the caller's time ran out, or if
  // too much work was waiting.
  advance(day: Day, search: Search?, to_beat: Score) within forever -> Slice?
    claim if result is :ok(some(slice)) {
      slice.search.best == (slice.found?.score else search?.best else to_beat)
    }
}

default Helpers = HelperThreads {}

type HelperThreads {}

HelperThreads is Helpers {
  fn advance(self, day: Day, search: Search?, to_beat: Score) -> Helpers.advance {
    :ok(cores.compute(() => next_slice(day, search, to_beat)))
  }
}

pub fn next_slice(day: Day, search: Search?, to_beat: Score) -> Slice {
  var next = search else Search(day, to_beat)
  found = next.advance(day)
  Slice { search: next, found }
}
