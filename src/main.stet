import cli
import sockets
import ./board { Board, SimulatedBoard }
import ./operator { Person }
import ./panel { Step }
import ./recovery { Operator }
import ./sequencer { Sequencer }
import ./session

// Steps a simulated display panel through off, standby and on.
data Options {
  faults: List<Step>,  // make this step fail once; repeat it for more failures
}

Options is cli.Cli { faults as "--fail" }

// The lines only change through the functions that claim to keep the delays and to wait for a yes.
claim never uses Board.drive except [Sequencer.attempt]
claim never uses Board.cut_power except [recovery.run_transition]

fn run_session(faults: List<Step>) {
  var sequencer = Sequencer()
  with Board = SimulatedBoard(faults), Operator = Person {} { session.run(edit sequencer) }
}

fn main() -> u8 {
  options = cli.read<Options>("panel") catch e { return cli.report(e) }

  // A signal cancels the session, which then powers the panel down before the program ends.
  (_, received) = sockets.until_signal([:int, :term, :hup], 5s, () => run_session(options.faults))
  if received is some(signal) { Signals.exit_with_signal(signal) }
  0
}
