// Sees a transition through, and asks the operator what to do when one of its steps fails.

import ./board { Board }
import ./panel { Lines, State, Step, route }
import ./sequencer { Sequencer }
import ./transition { Outcome, Transition, driven, failures, has_seen_stop, is_undisturbed }

// A step failed on the way to `goal`. Turning around would lead to `other_end`.
pub data Stall { step: Step, goal: State, other_end: State }

pub port Operator {
  choose_recovery(stall: Stall) within forever -> retry | turn_around | force_off | no_answer

  // Shows the warning. Anything short of an explicit yes is a no.
  confirm_force_off() within forever -> yes | no
}

type Decision = retry | turn_around | head_down | force_off

// A no to the warning goes back to the choice, and leaves the panel alone.
fn decide(stall: Stall) -> Decision {
  claim if result == :force_off { last Operator.confirm_force_off returned :yes }

  // It only asks again if the operator chose to force, and then didn't say yes.
  claim before Operator.choose_recovery {
    Operator.choose_recovery never called
      or (last Operator.choose_recovery returned :force_off
        and Operator.confirm_force_off never returned :yes)
  }

  loop {
    match Operator.choose_recovery(stall) {
      :retry => return :retry
      :turn_around => return :turn_around
      :force_off => if Operator.confirm_force_off() is :yes { return :force_off }
      :no_answer | :timed_out | :canceled | :malformed => return :head_down
    }
  }
}

// The operator has been asked what to do since each step that failed.
spec fn is_every_failure_asked() -> Bool {
  after Board.drive returned :failed { Operator.choose_recovery called }
}

pub fn run_transition(edit sequencer: Sequencer, origin: State, target: State) -> Outcome {
  proved require sequencer.lines() == origin.lines()

  // Whatever fails, the panel ends in one of its states, which is the one that's reported.
  claim sequencer.lines() == result.state().lines()
  claim match result {
    :reached(end) => end == target and sequencer.lines() == target.lines()
    :rolled_back(end) => end == origin and sequencer.lines() == old sequencer.lines()
    :forced_off => sequencer.lines() == Lines {}
  }

  // Unless a step fails or the program is stopped, it takes the direct route to the target.
  claim if is_undisturbed() {
    result == :reached(target) and driven() == route(origin.lines(), target)
  }

  // Unless the program is being stopped, no step follows a failed one until the operator has been
  // asked, and nor does the end of the transition.
  claim before Board.drive { has_seen_stop() or is_every_failure_asked() }
  claim has_seen_stop() or is_every_failure_asked()

  // Only failures can keep it going: it makes at most 8 attempts, and 8 more after each failure.
  claim before Board.drive { Board.drive.calls.size < 8 * (failures() + 1) }

  // Power is only cut after a yes, and then the timeline and the outcome both say so.
  claim before Board.cut_power { last Operator.confirm_force_off returned :yes }
  claim Board.cut_power.calls.size == if result == :forced_off { 1 } else { 0 }
  claim if result == :forced_off { sequencer.timeline.latest().event == :forced_off }

  var transition = Transition.begin(origin, target)
  while transition.advance(edit sequencer) is some(step) {
    invariant Board.drive.calls.size <= 8 * failures()

    stall = Stall { step, goal: transition.goal(), other_end: transition.other_end() }
    match decide(stall) {
      :retry => {}
      :turn_around => transition.turn_around()
      :head_down => transition.head_down()
      :force_off => return transition.force_off(edit sequencer)
    }
  }

  transition.finish(sequencer)
}
