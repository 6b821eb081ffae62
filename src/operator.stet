// What the person at the terminal is asked when a step fails.

import ./menu { Choice }
import ./questions
import ./recovery { Operator, Stall }

// It's part of the question, so that it's still seen when the output is redirected.
pub const warning = """
  WARNING: a forced power-off drops every line at once.
  It skips the ordered teardown and its delays, and may damage the panel.
  """

pub const force_prompt = "Force the power off?"

pub data Person {}

pub Person is Operator {
  fn choose_recovery(self, stall: Stall) -> Operator.choose_recovery {
    claim questions.choose called

    choices = [
      Choice { word: "retry", meaning: "try it again, and head for [{stall.goal.name}]" },
      Choice { word: "back", meaning: "turn around, and head for [{stall.other_end.name}]" },
      Choice { word: "force", meaning: "cut all power now" },
    ]

    answers: [Operator.choose_recovery; 3] = [:retry, :turn_around, :force_off]
    index = questions.choose("The step \"{stall.step.label}\" failed. What now?", choices)
    answers[index else return :no_answer]
  }

  fn confirm_force_off(self) -> Operator.confirm_force_off {
    claim (result == :yes) == questions.confirm returned true

    if questions.confirm(warning, force_prompt) { :yes } else { :no }
  }
}
