// Frees unfinished searches in the background, over some seconds. Many calls may share a deadline,
// and freeing theirs at once would make the last of them late. Taking turns isn't enough, since a
// helper thread can't be interrupted while it gives that much memory back to the system.
import tasks
import ./sweep { Choices }

// Each millisecond's turn frees a few steps' choices, which take up to 256 KB each, and a share of
// the pile. The share makes any pile shrink by more than half in 3 s, so that it keeps up with any
// load. But it rounds down to 0 for a small pile, which the few steps then empty in about a second.
const steps_per_turn = 4
const pile_shares = 4096

pub shared port Leftovers = Pile { add, free_some }

default Leftovers = Pile {}

pub data Pile { choices: Choices = [] }

pub fn Pile.add(edit self, take choices: Choices) { @choices.append(choices) }

// Does one turn's freeing, and returns whether any is left.
pub fn Pile.free_some(edit self) -> Bool {
  @choices.truncate(max(@choices.size - steps_per_turn - @choices.size / pile_shares, 0))
  not @choices.is_empty()
}

pub fn free_gradually() {
  var pause = 1s
  while tasks.sleep(pause) is :woke {
    pause = if Leftovers.free_some() { 1ms } else { 1s }
  }
}
