// Why the plant can always follow what a sweep finds. A candidate stands for a schedule that's
// filled in up to some hour and chiller, and each choice keeps that schedule sound.
part of sweep

// Each candidate stands for the sound schedule that its choices trace out.
spec fn are_sound(day: Day, choices: [Frozen<List<Choice>>], candidates: [Candidate]) -> Bool {
  count = day.chillers.size
  count == 0 or every position, candidate in candidates {
    stands_for(
      day,
      candidate,
      traced(day, choices, position),
      choices.size / count,
      choices.size % count,
    )
  }
}

// The schedule that ends in the last step's choice at this position. What's undecided is 0.
spec fn traced(day: Day, choices: [Frozen<List<Choice>>], position: Int) -> [[Int]] {
  claim rules.has_shape(day, result)
  decreases choices.size

  step = choices.size - 1
  count = day.chillers.size
  if count == 0 or step < 0 or not (0 <= position < choices[step].value.size) {
    return day.demand.map(_ => day.chillers.map(_ => 0))
  }

  choice = choices[step].value[position]
  with_output(
    traced(day, choices[..step], choice.parent),
    step / count,
    step % count,
    choice.output,
  )
}

spec fn with_output(schedule: [[Int]], hour: Int, index: Int, output: Int) -> [[Int]] {
  if not (0 <= hour < schedule.size and 0 <= index < schedule[hour].size) { return schedule }
  schedule.with_item_at(hour, schedule[hour].with_item_at(index, output))
}

// The first `index` chillers have had their turn in this hour.
spec fn stands_for(
  day: Day,
  candidate: Candidate,
  schedule: [[Int]],
  hour: Int,
  index: Int,
) -> Bool {
  is_sound(day, schedule, candidate.duties, hour, index)
    and candidate.stock <= day.tank.capacity
    and if index == 0 {
      max(candidate.stock, 0) == rules.level_after(day, schedule, hour)
    } else {
      candidate.stock == stock_in(day, schedule, hour)
    }
}

spec fn stock_in(day: Day, schedule: [[Int]], hour: Int) -> Int {
  if not (0 <= hour < min(schedule.size, day.demand.size)) { return 0 }
  rules.level_after(day, schedule, hour) + schedule[hour].sum() - day.demand[hour]
}

spec fn is_sound(day: Day, schedule: [[Int]], duties: Duties, hour: Int, decided: Int) -> Bool {
  rules.has_shape(day, schedule)
    and 0 <= hour <= day.demand.size
    and rules.never_overflows(day, schedule, hour)
    and every index, chiller in day.chillers {
      is_proper_so_far(
        day,
        chiller,
        rules.column(schedule, index),
        if index < decided { hour + 1 } else { hour },
        duties.owed_by(index),
      )
    }
}

// The first `hours` outputs keep the chiller's rules, if it goes on to run for the hours that it
// owes.
spec fn is_proper_so_far(
  day: Day,
  chiller: Chiller,
  outputs: [Int],
  hours: Int,
  owed: Int?,
) -> Bool {
  0 <= hours <= outputs.size
    and (owed is none or rules.was_running(chiller, outputs, hours))
    and every at, output in outputs {
      if output == 0 {
        not rules.is_owed(chiller, at) or hours <= at < hours + (owed else 0)
      } else {
        at < hours
          and chiller.min_output <= output <= chiller.capacity
          and not chiller.down_hours.has(at)
          and (rules.was_running(chiller, outputs, at)
            or will_last(outputs, at, rules.earliest_stop(day, chiller, at), hours, owed else 0))
      }
    }
}

spec fn will_last(outputs: [Int], start: Int, end: Int, hours: Int, owed: Int) -> Bool {
  0 <= start
    and end <= outputs.size
    and (end <= hours or end <= hours + owed)
    and every at in start..min(end, hours) { outputs[at] != 0 }
}

// `next` comes from a candidate with this stock and these duties, by one chiller's allowed output.
spec fn follows(
  day: Day,
  hour: Int,
  index: Int,
  stock: Int,
  duties: Duties,
  next: Candidate,
) -> Bool {
  output = next.choice.output
  0 <= index < day.chillers.size
    and next.stock == stock + output
    and duties.differs_only_at(next.duties, index)
    and (output == 0 or next.stock <= day.tank.capacity)
    and may_make(
      day,
      day.chillers[index],
      hour,
      output,
      duties.owed_by(index),
      next.duties.owed_by(index),
    )
}

// Whether the chiller may make this output, if it owed `owed` hours before and `then_owed` after.
spec fn may_make(
  day: Day,
  chiller: Chiller,
  hour: Int,
  output: Int,
  owed: Int?,
  then_owed: Int?,
) -> Bool {
  if output == 0 { return (owed else 0) <= 0 and then_owed is none }
  length = owed else (rules.earliest_stop(day, chiller, hour) - hour)
  chiller.min_output <= output <= chiller.capacity
    and not chiller.down_hours.has(hour)
    and hour + length <= day.demand.size
    and then_owed is some(left)
    and left >= length - 1
}

// What the frontier has gained since `before` all comes from the candidate at this position.
spec fn Step.only_extends(self, before: Step, from: Candidate, position: Int) -> Bool {
  every next: Candidate {
    if @frontier.holds(next) and not before.frontier.holds(next) {
      next.choice.parent == position and follows(@day, @hour, @index, from.stock, from.duties, next)
    }
  }
}

spec fn follows_one_of(
  day: Day,
  hour: Int,
  index: Int,
  parents: [Candidate],
  next: Candidate,
) -> Bool {
  if next.choice.parent >= parents.size or not (0 <= hour < day.demand.size) { return false }
  parent = parents[next.choice.parent]
  stock = if index == 0 { max(parent.stock, 0) - day.demand[hour] } else { parent.stock }
  follows(day, hour, index, stock, parent.duties, next)
}

// Whether that chiller has had its turn in that hour, after this many steps.
spec fn is_decided(day: Day, steps: Int, hour: Int, index: Int) -> Bool {
  count = max(day.chillers.size, 1)
  hour < steps / count or (hour == steps / count and index < steps % count)
}

proof fn next_step(steps: Int, count: Int) {
  require steps >= 0 and count > 0
  claim if steps % count + 1 == count {
    (steps + 1) / count == steps / count + 1 and (steps + 1) % count == 0
  } else {
    (steps + 1) / count == steps / count and (steps + 1) % count == steps % count + 1
  }
}

proof fn choice_is_sound(
  day: Day,
  schedule: [[Int]],
  hour: Int,
  index: Int,
  duties: Duties,
  next: Candidate,
) {
  require hour < day.demand.size and is_sound(day, schedule, duties, hour, index)
  require follows(day, hour, index, stock_in(day, schedule, hour), duties, next)
  claim is_sound(
    day,
    with_output(schedule, hour, index, next.choice.output),
    next.duties,
    hour,
    index + 1,
  )
  claim next.stock == stock_in(day, with_output(schedule, hour, index, next.choice.output), hour)

  output = next.choice.output
  after = with_output(schedule, hour, index, output)
  outputs = rules.column(schedule, index)
  prove rules.column(after, index) == outputs.with_item_at(hour, output)
  prove every other in 0..day.chillers.size {
    if other != index { rules.column(after, other) == rules.column(schedule, other) }
  }
}

proof fn hour_begins_empty(day: Day, schedule: [[Int]], duties: Duties, hour: Int) {
  require hour < day.demand.size and is_sound(day, schedule, duties, hour, 0)
  claim schedule[hour].sum() == 0
}

proof fn follower_is_sound(
  day: Day,
  choices: [Frozen<List<Choice>>],
  parents: [Candidate],
  next: Candidate,
) {
  require day.chillers.size > 0 and are_sound(day, choices, parents)
  require follows_one_of(
    day,
    choices.size / day.chillers.size,
    choices.size % day.chillers.size,
    parents,
    next,
  )
  claim stands_for(
    day,
    next,
    with_output(
      traced(day, choices, next.choice.parent),
      choices.size / day.chillers.size,
      choices.size % day.chillers.size,
      next.choice.output,
    ),
    (choices.size + 1) / day.chillers.size,
    (choices.size + 1) % day.chillers.size,
  )

  hour = choices.size / day.chillers.size
  index = choices.size % day.chillers.size
  parent = parents[next.choice.parent]
  schedule = traced(day, choices, next.choice.parent)
  if index == 0 { hour_begins_empty(day, schedule, parent.duties, hour) }
  choice_is_sound(day, schedule, hour, index, parent.duties, next)
}

proof fn step_is_sound(
  day: Day,
  before: [Frozen<List<Choice>>],
  parents: [Candidate],
  after: [Frozen<List<Choice>>],
  candidates: [Candidate],
) {
  require day.chillers.size > 0 and are_sound(day, before, parents)
  require after.size == before.size + 1 and after[..before.size] == before
  require after[before.size].value == candidates.map(candidate => candidate.choice)
  require every next in candidates {
    follows_one_of(
      day,
      before.size / day.chillers.size,
      before.size % day.chillers.size,
      parents,
      next,
    )
  }

  claim are_sound(day, after, candidates)

  count = day.chillers.size
  prove every position, next in candidates {
    stands_for(day, next, traced(day, after, position), after.size / count, after.size % count)
  } by {
    follower_is_sound(day, before, parents, next)
  }
}

proof fn finished_is_feasible(day: Day, schedule: [[Int]], duties: Duties) {
  require is_sound(day, schedule, duties, day.demand.size, 0)
  claim rules.is_feasible(day, schedule)
}
