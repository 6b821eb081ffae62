// The board that the panel is wired to, and a simulation of it.

import ./panel { Lines, Step }

pub port Board {
  // A step that fails leaves its line as it was.
  drive(step: Step) -> done | failed

  // Drops all four lines at once.
  cut_power()

  read_lines() readonly -> Lines
}

// Like real hardware, it does whatever it's told, in any order and at any time.
pub type SimulatedBoard { lines: Lines, faults: List<Step> }

// Each of the faults makes one attempt at that step fail.
pub fn SimulatedBoard.new(take faults: List<Step>) -> SimulatedBoard {
  SimulatedBoard { lines: Lines {}, faults }
}

pub SimulatedBoard is Board {
  fn drive(edit self, step: Step) -> Board.drive {
    if @faults.find(step) is some(index) {
      _ = @faults.remove(index)
      return :failed
    }

    @lines = @lines.after(step)
    :done
  }

  fn cut_power(edit self) { @lines = Lines {} }

  fn read_lines(self) -> Lines { @lines }
}
