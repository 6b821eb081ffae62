// The board that the panel is wired to, and a simulation of it.

import ./panel { Lines, State, Step }

pub port Board {
  // A step that fails leaves its line as it was.
  drive(step: Step) -> done | failed

  // Drops all four lines at once.
  cut_power()

  read_lines() readonly -> Lines
}

// Like real hardware, it does whatever it's told, in any order and at any time.
pub type SimulatedBoard { lines: Lines, faults: List<Step> }

// Each of the faults makes one attempt at that step fail.
pub fn SimulatedBoard.new(take faults: List<Step>) -> SimulatedBoard {
  claim result.lines == State.off.lines() and result.faults == old faults

  SimulatedBoard { lines: Lines {}, faults }
}

pub SimulatedBoard is Board {
  fn drive(edit self, step: Step) -> Board.drive {
    claim @lines == if result == :done { (old @lines).after(step) } else { old @lines }

    // A failure uses up one of the faults, so a step that's retried is done in the end.
    claim (result == :failed) == (old @faults).has(step)
    claim @faults.size == old @faults.size - if result == :failed { 1 } else { 0 }

    if @faults.find(step) is some(index) {
      _ = @faults.remove(index)
      return :failed
    }

    @lines = @lines.after(step)
    :done
  }

  fn cut_power(edit self) {
    claim @lines == State.off.lines() and @faults == old @faults

    @lines = Lines {}
  }

  fn read_lines(self) -> Lines {
    claim result == @lines

    @lines
  }
}
