import ./frontier { Choice }

test "a crowd's searches are freed neither at once nor never" with Leftovers = Pile {} {
  Leftovers.add(List.filled(100_000, Frozen.of(List<Choice>())))
  tasks.limit_waits(1.1s, free_gradually)
  expect Leftovers.choices.size > 95_000
  tasks.limit_waits(15s, free_gradually)
  expect Leftovers.choices.is_empty()
}
