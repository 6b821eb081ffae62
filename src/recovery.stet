// Sees a transition through, and asks the operator what to do when one of its steps fails.

import ./panel { State, Step }
import ./sequencer { Sequencer }
import ./transition { Outcome, Transition }

// A step failed on the way to `goal`. Turning around would lead to `other_end`.
pub data Stall { step: Step, goal: State, other_end: State }

pub port Operator {
  choose_recovery(stall: Stall) within forever -> retry | turn_around | no_answer
}

pub fn run_transition(edit sequencer: Sequencer, origin: State, target: State) -> Outcome {
  // Whatever fails, the panel ends in one of its states, which is the one that's reported.
  claim sequencer.lines() == result.state().lines()
  claim result == :reached(target) or result == :rolled_back(origin)

  var transition = Transition.begin(origin, target)
  while transition.advance(edit sequencer) is some(step) {
    stall = Stall { step, goal: transition.goal(), other_end: transition.other_end() }
    match Operator.choose_recovery(stall) {
      :retry => {}
      :turn_around => transition.turn_around()
      :no_answer | :timed_out | :canceled | :malformed => transition.head_down()
    }
  }

  transition.finish(sequencer)
}
