// Where searches run. It's a port because work takes no time in a simulation, so a test of
// deadlines needs helpers that it can slow down.
import cores
import ./day { Day }
import ./plan { Plan }
import ./rules
import ./search { Found, Search }

pub data Slice { search: Search, found: Found? }

// Its search knows its best score. If the one before it kept this day's rules, so does all of this.
pub spec fn Slice.comes_after(self, day: Day, before: Search?, best: Plan) -> Bool {
  was_sound = if before is some(earlier) {
    earlier.holds_only_feasible(day)
  } else {
    rules.is_feasible(day, rules.schedule_of(best))
  }

  is_usable = if @found is some(found) { found.is_fit_to_send(day) } else { true }
  @search.best == (@found?.score else before?.best else best.score())
    and (not was_sound or (@search.holds_only_feasible(day) and is_usable))
    and @forgets_nothing(day, before, best)
}

// Its search accounts for what it found, and for all that it did before unless that serves more.
spec fn Slice.forgets_nothing(self, day: Day, before: Search?, best: Plan) -> Bool {
  (if @found is some(found) { @search.accounts_for(day, found.schedule) } else { true })
    and every plan: Plan {
      schedule = rules.schedule_of(plan)
      was_known = if before is some(earlier) {
        earlier.accounts_for(day, schedule)
      } else {
        plan == best
      }

      if was_known and @search.best.shortfall == (before?.best else best.score()).shortfall {
        @search.accounts_for(day, schedule)
      }
    }
}

pub port Helpers {
  // Does one slice of the search, or begins it. Returns none if the caller's time ran out, or if
  // too much work was waiting.
  advance(day: Day, search: Search?, best: Plan) within forever -> Slice?
    claim if result is :ok(some(slice)) { slice.comes_after(day, search, best) }
}

default Helpers = HelperThreads {}

type HelperThreads {}

HelperThreads is Helpers {
  fn advance(self, day: Day, search: Search?, best: Plan) -> Helpers.advance {
    :ok(cores.compute(() => next_slice(day, search, best)))
  }
}

pub fn next_slice(day: Day, search: Search?, best: Plan) -> Slice {
  claim result.comes_after(day, search, best)

  var next = search else Search(day, best)
  found = next.advance(day)
  Slice { search: next, found }
}
