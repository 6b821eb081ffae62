import cli
import ./board { Board, SimulatedBoard }
import ./operator { Person }
import ./panel { Step }
import ./recovery { Operator }
import ./sequencer { Sequencer }
import ./session

// Steps a simulated display panel through off, standby and on.
data Options {
  faults: List<Step>,  // make this step fail once; repeat it for more failures
}

Options is cli.Cli { faults as "--fail" }

// The lines only change through the functions that claim to keep the delays and to wait for a yes.
claim never uses Board.drive except [Sequencer.attempt]
claim never uses Board.cut_power except [recovery.run_transition]

fn main() -> u8 {
  options = cli.read<Options>("panel") catch e { return cli.report(e) }
  var sequencer = Sequencer()
  with Board = SimulatedBoard(options.faults), Operator = Person {} { session.run(edit sequencer) }
  0
}
