// Plays a timeline back. It only prints, and never touches the board.

import tasks
import ./board { Board }
import ./output
import ./timeline { Timeline, heading }

// This cuts short the operator's own pauses, and a datasheet's longer delays.
const longest_pause = 1s

pub fn play(timeline: Timeline) {
  claim never uses Board

  if timeline.entries.is_empty() { return output.print("The timeline is empty.") }

  output.print(heading)
  for index in 0..timeline.entries.size {
    if tasks.sleep(min(timeline.gap_before(index), longest_pause)) is not :woke { return }
    output.print(timeline.row(index))
  }
}
