import tasks

// Helpers that take this long over each slice, and then do it, or else say that they're overloaded.
pub data SlowHelpers { slice_time: Duration, is_overloaded: Bool = false }

pub SlowHelpers is Helpers {
  fn advance(self, day: Day, search: Search) -> Helpers.advance {
    if tasks.sleep(@slice_time) is not :woke or @is_overloaded { return :ok(none) }
    :ok(next_slice(day, search))
  }
}
