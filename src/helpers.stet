// Where searches run. It's a port because work takes no time in a simulation, so a test of
// deadlines needs helpers that it can slow down.
import cores
import ./day { Day }
import ./search { Found, Search }

pub data Slice { search: Search, found: Found? }

// Whether this is what `Search.advance` promises to make of the search as it was before.
pub spec fn Slice.comes_after(self, day: Day, before: Search) -> Bool {
  @search.holds_only_feasible(day)
    and @search.forgets_nothing(day, before)
    and @search.best == (@found?.score else before.best)
    and if @found is some(found) {
      found.is_fit_to_send(day) and @search.accounts_for(day, found.schedule)
    } else {
      true
    }
}

pub port Helpers {
  // Does one slice of the search. Returns none if the caller's time ran out, or if too much work
  // was waiting.
  advance(day: Day, search: Search) within forever -> Slice?
    proved require search.holds_only_feasible(day)
    claim if result is :ok(some(slice)) { slice.comes_after(day, search) }
}

default Helpers = HelperThreads {}

type HelperThreads {}

HelperThreads is Helpers {
  fn advance(self, day: Day, search: Search) -> Helpers.advance {
    :ok(cores.compute(() => next_slice(day, search)))
  }
}

pub fn next_slice(day: Day, search: Search) -> Slice {
  proved require search.holds_only_feasible(day)
  claim result.comes_after(day, search)

  var next = copy search
  found = next.advance(day)
  Slice { search: next, found }
}
