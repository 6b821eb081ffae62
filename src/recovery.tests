import ./board { Board, SimulatedBoard }
import ./panel { Lines }
import ./timeline { Event }

// Gives no answer, unless a test has set one.
type Nobody {}

Nobody is Operator {
  fn choose_recovery(self, _stall: Stall) -> Operator.choose_recovery { :no_answer }
}

with Operator = Nobody {}

fn events(sequencer: Sequencer) -> List<Event> {
  sequencer.timeline.entries.map(entry => entry.event)
}

fn powered_on() -> Sequencer {
  var sequencer = Sequencer()
  expect run_transition(edit sequencer, :off, :on) == :reached(:on)
  sequencer
}

test "the rails come up before reset is released, and the backlight last"
    with Board = SimulatedBoard([]) {
  _ = powered_on()
  expect Board.read_lines() == State.on.lines()
  expect before Board.drive(step) {
    match step {
      :logic_on => Board.drive never called
      :analog_on => Board.drive(:logic_on) returned :done
      :reset_release =>
        Board.drive(:logic_on) returned :done and Board.drive(:analog_on) returned :done
      :backlight_on => Board.drive(:reset_release) returned :done
      else => false
    }
  }
}

test "powering down reverses the order, with its own delays" with Board = SimulatedBoard([]) {
  var sequencer = powered_on()
  expect run_transition(edit sequencer, :on, :off) == :reached(:off)
  expect Board.drive.calls[4..].map(call => call.args.step)
    == [:backlight_off, :reset_assert, :analog_off, :logic_off]
  expect sequencer.timeline.entries.map(entry => entry.at.ms())
    == [500, 510, 530, 650, 655, 705, 805, 835]
  expect Operator.choose_recovery never called
}

test "a retry carries on from the step that failed" with Board = SimulatedBoard([:analog_on]) {
  Operator.choose_recovery.answer_next(:retry)
  expect events(powered_on())[1..3] == [:failed(:analog_on), :done(:analog_on)]
  expect Operator.choose_recovery.calls.map(call => call.args.stall)
    == [Stall { step: :analog_on, goal: :on, other_end: :off }]
}

test "a power-up rolls back in order, on request or if nobody answers"
    with Board = SimulatedBoard([:reset_release]) {
  var sequencer = Sequencer()
  Operator.choose_recovery.answer_next(each(:turn_around, :no_answer, :canceled, :malformed))
  expect run_transition(edit sequencer, :off, :on) == :rolled_back(:off)
  expect events(sequencer)[2..] == [:failed(:reset_release), :done(:analog_off), :done(:logic_off)]
  expect Board.read_lines() == Lines {}
}

test "a power-down rolls back on request" with Board = SimulatedBoard([:logic_off]) {
  var sequencer = powered_on()
  Operator.choose_recovery.answer_next(:turn_around)
  expect run_transition(edit sequencer, :on, :off) == :rolled_back(:on)
  expect Board.read_lines() == State.on.lines()
}

test "a power-down keeps going if nobody answers"
    with Board = SimulatedBoard([:analog_off, :analog_off]) {
  var sequencer = powered_on()
  expect run_transition(edit sequencer, :on, :off) == :reached(:off)
  expect Board.read_lines() == Lines {}
}

test "a rollback that fails can turn around again"
    with Board = SimulatedBoard([:reset_release, :logic_off]) {
  Operator.choose_recovery.answer_next(:turn_around)
  Operator.choose_recovery.answer_next(:turn_around)
  _ = powered_on()
  expect Operator.choose_recovery.calls[1].args.stall
    == Stall { step: :logic_off, goal: :off, other_end: :on }
}
