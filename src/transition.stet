// A move from one state to another. Once it has begun, it has to be brought to an end.

import ./board { Board }
import ./panel { Lines, State, Step, route }
import ./sequencer { Sequencer }
import ./stop

pub unique type Transition {
  pub readonly origin: State,
  pub readonly target: State,
  pub readonly is_rolling_back: Bool,
} must finish

pub type Outcome = reached(State) | rolled_back(State) | forced_off

pub fn Outcome.state(self) -> State {
  match self {
    :reached(state) | :rolled_back(state) => state
    :forced_off => :off
  }
}

pub fn Transition.begin(origin: State, target: State) -> Transition {
  Transition { origin, target, is_rolling_back: false }
}

// The state that it's heading for now.
pub fn Transition.goal(self) -> State {
  if @is_rolling_back { @origin } else { @target }
}

// The state that it would head for if it turned around.
pub fn Transition.other_end(self) -> State {
  if @is_rolling_back { @target } else { @origin }
}

pub fn Transition.turn_around(edit self) { @is_rolling_back = not @is_rolling_back }

// Heads for whichever end has less power on.
pub fn Transition.head_down(edit self) {
  claim @goal().height == min(@origin.height, @target.height)

  @is_rolling_back = @origin.height < @target.height
}

// Looks for a stop. The claims name this and not `stop.has_come`, which the questions call too.
fn sees_stop() -> Bool { stop.has_come() }

// One of the transition's looks so far has found a stop.
pub spec fn has_seen_stop() -> Bool { sees_stop returned true }

// The steps that have been sent to the board, in order.
pub spec fn driven() -> [Step] { Board.drive.calls.map(call => call.args.step) }

// No step has failed, and the program isn't being stopped.
pub spec fn is_undisturbed() -> Bool {
  Board.drive never returned :failed and sees_stop never returned true
}

// How many attempts have failed.
pub spec fn failures() -> Int { Board.drive.calls.count(call => call.result == :failed) }

// Takes steps until the panel reaches the goal, or else returns the step that failed. If the
// program is being stopped, it heads down, and then no failure holds it up.
pub fn Transition.advance(edit self, edit sequencer: Sequencer) -> Step? {
  claim @origin == old @origin and @target == old @target
  claim match result {
    none => sequencer.lines() == @goal().lines()
    some(step) =>
      sequencer.timeline.latest().event == :failed(step) and Board.drive returned :failed
  }

  claim if is_undisturbed() {
    result is none
      and @is_rolling_back == old @is_rolling_back
      and driven() == route(old sequencer.lines(), @goal())
  }

  // Unless the program is being stopped, the first step that fails is the last, and is returned.
  claim before Board.drive { has_seen_stop() or Board.drive never returned :failed }
  claim has_seen_stop() or (result is not none) == Board.drive returned :failed

  // Apart from failures, it takes at most 8 steps: all the way up, and then all the way down.
  claim before Board.drive { Board.drive.calls.size < 8 + failures() }
  claim if result is not none { Board.drive.calls.size <= 8 and failures() == 1 }

  loop {
    invariant failures() == 0
      and Board.drive.calls.size + route(sequencer.lines(), @goal()).size <= 4
    invariant @is_rolling_back == old @is_rolling_back
    invariant driven() + route(sequencer.lines(), @goal()) == route(old sequencer.lines(), @goal())

    // A stop that comes during the delay calls the step off, so nothing may wait after this check.
    next = sequencer.lines().next_step(@goal())
    if next is some(step) { sequencer.wait_unless_stopped(step) }
    if sees_stop() { break }

    step = try next
    if not sequencer.attempt(step) { return step }
  }

  @head_down()
  retry_until_at(edit sequencer, @goal())
  none
}

fn retry_until_at(edit sequencer: Sequencer, goal: State) {
  claim sequencer.lines() == goal.lines()
  claim before Board.drive { Board.drive.calls.size < 4 + failures() }

  while sequencer.lines().next_step(goal) is some(step) {
    invariant Board.drive.calls.size + route(sequencer.lines(), goal).size <= 4 + failures()

    _ = sequencer.attempt(step)
  }
}

pub fn Transition.finish(take self, sequencer: Sequencer) -> Outcome {
  proved require sequencer.lines() == @goal().lines()
  claim sequencer.lines() == result.state().lines()

  Transition { origin, target, is_rolling_back } = take self
  if is_rolling_back { :rolled_back(origin) } else { :reached(target) }
}

pub fn Transition.force_off(take self, edit sequencer: Sequencer) -> Outcome {
  proved require sequencer.timeline.latest().event is :failed(_)

  Transition { .. } = take self
  sequencer.force_off()
  :forced_off
}
