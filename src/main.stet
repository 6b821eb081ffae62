// A crash could leave the panel between two states.
must only panic explicitly

import cli
import io
import screen_io { ScreenIo }
import terminal
import ./board { Board, SimulatedBoard }
import ./datasheet { Datasheet, Delays }
import ./datasheet_file
import ./exit_code
import ./input { Input, InputStatus }
import ./operator { Person }
import ./output
import ./panel { Step }
import ./questions
import ./recording
import ./recovery { Operator }
import ./replay
import ./sequencer { Sequencer }
import ./session
import ./stop
import ./timeline { Timeline }

// Steps a simulated display panel through off, standby and on.
data Options {
  faults: List<Step>,  // make this step fail once; repeat it for more failures
  panel: cli.File?,    // go by this datasheet's delays, and not the built-in ones
  replay: cli.File?,   // check a saved timeline and play it back
} where replay is none or faults.is_empty(), "--fail can't be used with --replay"

Options is cli.Cli { faults as "--fail STEP" }

// The lines only change through the functions that claim to keep the delays and to wait for a yes.
claim never uses Board.drive except [Sequencer.attempt]
claim never uses Board.cut_power except [recovery.run_transition]

// Every step belongs to a transition, and every transition to a plan that was printed.
claim never uses Sequencer.attempt except [recovery.run_transition]
claim never uses recovery.run_transition except [session.move_to]

// Nothing is recorded unless the board was told to do it, or it's read from a file.
claim never uses Timeline.add except [
  Sequencer.attempt,
  Sequencer.force_off,
  recording.decode,
  recording.decode_by,
]

// Nothing that's recorded is dropped, except by the main menu's `clear`.
claim never uses Timeline.clear except [Sequencer.clear]
claim never uses Sequencer.clear except [session.clear]

// No file is ever replaced or removed.
claim never uses files except [io.read, io.stat, io.save_new]

fn run_session(faults: List<Step>, delays: Delays) -> u8 {
  // One timeline covers the whole session, and goes by these delays.
  claim Sequencer.new.calls.size == 1
  claim before Sequencer.new(used) { identical(used, delays) }

  // Power is only cut if the latest question was the warning, and its answer was y or yes.
  claim before SimulatedBoard.cut_power {
    last questions.ask(question) returned some(answer)
      and question == :warning(operator.warning, "{operator.force_prompt} [y/N]")
      and questions.spells_yes(answer)
  }

  // A plain print would keep a signal from being acted on while nobody takes the output.
  claim never uses Console.print except [output.print, io.write_stdout, terminal.prompt, ScreenIo]

  var sequencer = Sequencer(delays), input_status = InputStatus()
  last_save = with Input = edit input_status, Board = SimulatedBoard(faults), Operator = Person {} {
    session.run(edit sequencer)
  }

  exit_code.of_session(sequencer, last_save, input_status)
}

// A datasheet that's given takes the place of the delays that the timeline was saved with.
fn load_timeline(path: Path, given: Datasheet?) -> Timeline {
  claim if succeeds and given is not none { identical(result.delays.datasheet, given) }

  contents = io.read(path)
  if given is none {
    recording.decode(contents)
  } else {
    recording.decode_by(contents, Delays { datasheet: given })
  }
}

fn replay_file(path: Path, given: Datasheet?) -> u8 {
  timeline = load_timeline(path, given) catch e {
    if e is recording.TooSoon(too_soon) {
      for early in too_soon.attempts { io.print_error(early.describe()) }
      return 1
    }

    return io.report(1, "can't replay the timeline: {e}")
  }

  timeline.delays.announce()
  replay.play(timeline)
  exit_code.of_replay(timeline)
}

// Returns none if no file is named.
fn read_datasheet(file: cli.File?) -> Datasheet? {
  claim if succeeds and file is not none {
    last datasheet_file.parse returned sheet and identical(result, sheet)
  }

  datasheet_file.parse(io.read((try file).path()))
}

fn main() -> u8 {
  // Nothing is run or played until any datasheet has been accepted, and then it goes by that.
  claim before run_session(_, used) {
    last read_datasheet returned given and identical(used.datasheet, given)
  }

  claim before replay_file(_, used) {
    last read_datasheet returned given and identical(used, given)
  }

  options = cli.read<Options>("panel") catch e { return cli.report(e) }
  given = read_datasheet(options.panel) catch e {
    return io.report(2, "can't use the datasheet: {e}")
  }

  if options.replay is some(file) { return replay_file(file.path(), given) }

  delays = Delays { datasheet: given }

  // A signal cancels the session, which then powers the panel down before the program ends.
  limit = stop.time_limit_for(options.faults, delays)
  stop.run_until_stopped(limit, () => run_session(options.faults, delays))
}
