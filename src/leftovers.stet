// Frees unfinished searches in the background, over some seconds. Many calls may share a deadline,
// and freeing theirs at once would make the last of them late. Taking turns isn't enough, since a
// helper thread can't be interrupted while it gives that much memory back to the system.
import tasks
import ./sweep { Choices }

pub shared port Leftovers = Pile { add, free_some }

default Leftovers = Pile {}

pub data Pile { choices: Choices = [] }

pub fn Pile.add(edit self, take choices: Choices) { @choices.append(choices) }

// Frees more from a larger pile, so that it keeps up with any load. Returns whether any is left.
pub fn Pile.free_some(edit self) -> Bool {
  @choices.truncate(max(@choices.size - 4 - @choices.size / 4096, 0))
  not @choices.is_empty()
}

pub fn free_gradually() {
  var pause = 1s
  while tasks.sleep(pause) is :woke {
    pause = if Leftovers.free_some() { 1ms } else { 1s }
  }
}
