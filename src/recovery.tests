import sim
import system { FakeStdout }
import tasks
import ./board { SimulatedBoard }
import ./samples { Numbers, built_in, delays_of }
import ./timeline { Event }

// Gives no answer, unless a test has set one.
type Nobody {}

Nobody is Operator {
  fn choose_recovery(self, _stall: Stall) -> Operator.choose_recovery { :no_answer }
  fn confirm_force_off(self) -> Operator.confirm_force_off { :no }
}

with Operator = Nobody {}, Stdout = FakeStdout.new()

fn events(sequencer: Sequencer) -> List<Event> {
  sequencer.timeline.entries.map(entry => entry.event)
}

fn powered_on() -> Sequencer {
  var sequencer = Sequencer(built_in)
  expect run_transition(edit sequencer, :off, :on) == :reached(:on)
  sequencer
}

test "the rails come up before reset is released, and the backlight last"
    with Board = SimulatedBoard([]) {
  _ = powered_on()
  expect Board.read_lines() == State.on.lines()
  expect before Board.drive(step) {
    match step {
      :logic_on => Board.drive never called
      :analog_on => Board.drive(:logic_on) returned :done
      :reset_release =>
        Board.drive(:logic_on) returned :done and Board.drive(:analog_on) returned :done
      :backlight_on => Board.drive(:reset_release) returned :done
      else => false
    }
  }
}

test "powering down reverses the order, with its own delays" with Board = SimulatedBoard([]) {
  var sequencer = powered_on()
  expect run_transition(edit sequencer, :on, :off) == :reached(:off)
  expect Board.drive.calls[4..].map(call => call.args.step)
    == [:backlight_off, :reset_assert, :analog_off, :logic_off]
  expect sequencer.timeline.entries.map(entry => entry.at.ms())
    == [500, 510, 530, 650, 655, 705, 805, 835]
  expect Operator.choose_recovery never called
}

test "a retry carries on from the step that failed" with Board = SimulatedBoard([:analog_on]) {
  Operator.choose_recovery.answer_next(:retry)
  expect events(powered_on())[1..3] == [:failed(:analog_on), :done(:analog_on)]
  expect Operator.choose_recovery.calls.map(call => call.args.stall)
    == [Stall { step: :analog_on, goal: :on, other_end: :off }]
}

test "whichever step fails, no other is taken until the operator has been asked"
    with Board = SimulatedBoard([each(Step.all)]) {
  Operator.choose_recovery.answer_next(:retry)
  var sequencer = powered_on()
  expect run_transition(edit sequencer, :on, :off) == :reached(:off)
  expect Operator.choose_recovery.calls.size == 1
  expect before Board.drive {
    after Board.drive returned :failed { Operator.choose_recovery called }
  }
}

test "a power-up rolls back in order, on request or if nobody answers"
    with Board = SimulatedBoard([:reset_release]) {
  var sequencer = Sequencer(built_in)
  Operator.choose_recovery.answer_next(each(:turn_around, :no_answer, :canceled, :malformed))
  expect run_transition(edit sequencer, :off, :on) == :rolled_back(:off)
  expect events(sequencer)[2..] == [:failed(:reset_release), :done(:analog_off), :done(:logic_off)]
  expect Board.read_lines() == Lines {}
}

test "a power-down rolls back on request" with Board = SimulatedBoard([:logic_off]) {
  var sequencer = powered_on()
  Operator.choose_recovery.answer_next(:turn_around)
  expect run_transition(edit sequencer, :on, :off) == :rolled_back(:on)
  expect Board.read_lines() == State.on.lines()
}

test "a power-down keeps going if nobody answers"
    with Board = SimulatedBoard([:analog_off, :analog_off]) {
  var sequencer = powered_on()
  expect run_transition(edit sequencer, :on, :off) == :reached(:off)
  expect Board.read_lines() == Lines {}
}

test "a rollback that fails can turn around again"
    with Board = SimulatedBoard([:reset_release, :logic_off]) {
  Operator.choose_recovery.answer_next(:turn_around)
  Operator.choose_recovery.answer_next(:turn_around)
  _ = powered_on()
  expect Operator.choose_recovery.calls[1].args.stall
    == Stall { step: :logic_off, goal: :off, other_end: :on }
}

test "a yes forces power off at once, and the timeline marks it"
    with Board = SimulatedBoard([:backlight_on]) {
  sim.set_max_delay(0ms)
  var sequencer = Sequencer(built_in)
  Operator.choose_recovery.answer_next(:force_off)
  Operator.confirm_force_off.answer_next(:yes)
  expect run_transition(edit sequencer, :off, :on) == :forced_off
  expect before Board.cut_power { Operator.confirm_force_off returned :yes }
  expect Board.read_lines() == Lines {}
  expect events(sequencer)[3..] == [:failed(:backlight_on), :forced_off]
  expect sequencer.timeline.gap_before(4) == 0s

  // The rails still get their time to drain before the next power-up.
  expect run_transition(edit sequencer, :off, :standby) == :reached(:standby)
  expect sequencer.timeline.gap_before(5) == 500ms
}

test "anything but a yes goes back to the choice" with Board = SimulatedBoard([:backlight_on]) {
  Operator.choose_recovery.answer_next(:force_off)
  Operator.confirm_force_off.answer_next(each(:no, :timed_out, :canceled, :malformed))
  Operator.choose_recovery.answer_next(:retry)
  _ = powered_on()
  expect Board.cut_power never called
  expect Board.drive.calls.size == 5
}

// The spec's rules, written without the sequencer's code.
// Its calls take their outcomes, and how long they're busy, from the ends of the two lists.
type FragileBoard {
  outcomes: List<Bool>,
  busy_ms: List<u8>,
  changed_at: MonotonicTime,
  numbers: Numbers? = none,  // These take the place of the delays in `wiring`.
  raised: List<Text> = [],
  changes: List<(MonotonicTime, Event)> = [],
}

table wiring(step: Step) -> (Str, Bool, Duration) {
  :logic_on      => ("logic", true, 500ms)
  :analog_on     => ("analog", true, 10ms)
  :reset_release => ("reset", true, 20ms)
  :backlight_on  => ("backlight", true, 120ms)
  :backlight_off => ("backlight", false, 5ms)
  :reset_assert  => ("reset", false, 50ms)
  :analog_off    => ("analog", false, 100ms)
  :logic_off     => ("logic", false, 30ms)
}

const power_up_order: List<Text> = ["logic", "analog", "reset", "backlight"]

// A change lasts until the board answers, whether or not it worked.
fn FragileBoard.change(edit self, event: Event) {
  Sim.delay(Int(@busy_ms.pop() else 0))
  @changed_at = Clock.monotonic()
  @changes.push((@changed_at, event))
}

FragileBoard is Board {
  fn drive(edit self, step: Step) -> Board.drive {
    (line, is_up, built_in_delay) = wiring(step)
    delay = @numbers.map(given => given.timing(step).min_ms.units * 1us) else built_in_delay
    expect Clock.monotonic() - @changed_at >= delay
    expect not (is_up and tasks.is_canceled())
    expect line == if is_up { power_up_order[@raised.size] } else { @raised[@raised.size - 1] }
    if @outcomes.pop() == false {
      @change(:failed(step))
      return :failed
    }

    if is_up { @raised.push(line) } else { _ = @raised.pop() }
    @change(:done(step))
    :done
  }

  fn cut_power(edit self) {
    @raised = []
    @change(:forced_off)
  }

  fn read_lines(self) -> Lines {
    Lines {
      logic: @raised.has("logic"),
      analog: @raised.has("analog"),
      is_reset_released: @raised.has("reset"),
      backlight: @raised.has("backlight"),
    }
  }
}

test "a delay counts from the end of a slow step, a slow failure or a slow cut of power"
    with Board = FragileBoard {
      outcomes: [true, false, false, true].reversed(),
      busy_ms: [u8(200), 40, 3, 70].reversed(),
      changed_at: Clock.monotonic(),
    } {
  sim.set_max_delay(0ms)
  Operator.choose_recovery.answer_next(:retry)
  Operator.choose_recovery.answer_next(:force_off)
  Operator.confirm_force_off.answer_next(:yes)
  var sequencer = Sequencer(built_in)
  expect run_transition(edit sequencer, :off, :on) == :forced_off
  expect sequencer.attempt(:logic_on)
  expect events(sequencer)
    == [:done(:logic_on), :failed(:analog_on), :failed(:analog_on), :forced_off, :done(:logic_on)]
  expect List.filled_by(5, index => sequencer.timeline.gap_before(index).ms())
    == [500 + 200, 10 + 40, 10 + 3, 70, 500]
}

test "whatever fails and whatever the answers, the panel is unharmed and ends in a state" (
  targets: List<State>,
  outcomes: List<Bool>,
  busy_ms: List<u8>,
  choices: List<Operator.choose_recovery>,
  confirmations: List<Operator.confirm_force_off>,
  numbers: Numbers?,
) with Board = FragileBoard { outcomes, busy_ms, changed_at: Clock.monotonic(), numbers } {
  for choice in choices { Operator.choose_recovery.answer_next(choice) }
  for answer in confirmations { Operator.confirm_force_off.answer_next(answer) }

  began = Clock.monotonic()
  var sequencer = Sequencer(delays_of(numbers)), state = State.off
  for target in targets {
    state = run_transition(edit sequencer, state, target).state()
    expect Board.read_lines() == state.lines()
  }

  expect sequencer.timeline.entries.map(entry => (began + entry.at, entry.event)) == Board.changes

  // A row is marked just if the board itself finished that step past its maximum.
  var done_at = began
  for index, (at, event) in Board.changes {
    limit = if event is :done(step) { numbers?.timing(step).max_ms } else { none }
    is_late = limit is some(max_ms) and (at - done_at).micros() > max_ms.units
    expect sequencer.timeline.row(index).contains("LATE") == is_late
    if event is :done(_) { done_at = at }
  }

  yeses = Operator.confirm_force_off.calls.count(call => call.result == :yes)
  expect Board.cut_power.calls.size == yeses
  expect events(sequencer).count(event => event == :forced_off) == yeses
}

test "wherever it's cleared, the panel is unharmed and the timeline has just what came since" (
  tries: List<(State, u8, Bool)>,
  outcomes: List<Bool>,
  busy_ms: List<u8>,
  choices: List<Operator.choose_recovery>,
  confirmations: List<Operator.confirm_force_off>,
  numbers: Numbers?,
) with Board = FragileBoard { outcomes, busy_ms, changed_at: Clock.monotonic(), numbers } {
  for choice in choices { Operator.choose_recovery.answer_next(choice) }
  for answer in confirmations { Operator.confirm_force_off.answer_next(answer) }

  var began = Clock.monotonic(), dropped = 0
  var sequencer = Sequencer(delays_of(numbers)), state = State.off
  for (target, pause_ms, is_cleared) in tries {
    state = run_transition(edit sequencer, state, target).state()
    _ = tasks.sleep(Int(pause_ms) * 1ms)
    if is_cleared {
      sequencer.clear()
      dropped = Board.changes.size
      began = Board.changed_at
    }

    expect Board.read_lines() == state.lines() and sequencer.lines() == state.lines()
    expect sequencer.timeline.entries.map(entry => (began + entry.at, entry.event))
      == Board.changes[dropped..]
  }
}

type StopMs = Int where 0 <= it <= 2000

test "stopped at any moment, a transition raises no line, keeps its delays and ends in a state" (
  start: State,
  target: State,
  stop_ms: StopMs,
  outcomes: List<Bool>,
  busy_ms: List<u8>,
  choices: List<Operator.choose_recovery>,
  numbers: Numbers?,
) with Board = FragileBoard { outcomes, busy_ms, changed_at: Clock.monotonic(), numbers } {
  var sequencer = Sequencer(delays_of(numbers))
  origin = run_transition(edit sequencer, :off, start).state()
  for choice in choices { Operator.choose_recovery.answer_next(choice) }
  end = tasks.cancel_when(
    () => run_transition(edit sequencer, origin, target).state(),
    () => { _ = tasks.sleep(stop_ms * 1ms) },
  )

  expect end == origin or end == target
  expect Board.read_lines() == end.lines()
}

test "stopped during its last delay, a power-up comes all the way down"
    with Board = SimulatedBoard([]) {
  var sequencer = Sequencer(built_in)
  outcome = tasks.cancel_when(
    () => run_transition(edit sequencer, :off, :on),
    () => { _ = tasks.sleep(600ms) },
  )

  expect outcome == :rolled_back(:off)
  expect Board.drive.calls.map(call => call.args.step)
    == [:logic_on, :analog_on, :reset_release, :reset_assert, :analog_off, :logic_off]
}
