// Asks the operator questions. Each gives none, or false, if there's no answer.
//
// Every question goes through `ask`, which either has it drawn on the terminal, by keyboard.stet,
// or printed and answered by whole lines, by plain_lines.stet.

import io
import screen_io { Interrupted }
import system
import terminal { NoTerminal }
import ./input { Input }
import ./keyboard
import ./menu { Choice }
import ./plain_lines { Source }

pub data Choices { all: [Choice] } where not all.is_empty()

// On a terminal, a warning is the only question that can't be answered ahead.
pub type Question =
  | menu(prompt: Str, Choices)
  | text(prompt: Str)
  | warning(danger: Str, prompt: Str)

// Returns the index of the choice.
pub fn choose(prompt: Str, choices: [Choice]) -> Size? {
  proved require not choices.is_empty()

  menu.find_word(choices, try ask(:menu(prompt, Choices { all: choices })))
}

// A blank line is no answer.
pub fn ask_for_text(prompt: Str) -> Text? {
  answer = try ask(:text(prompt))
  if answer.is_empty() { none } else { answer }
}

// Warns of the danger, and returns whether the operator then said yes.
pub fn confirm(danger: Str, prompt: Str) -> Bool {
  claim ask.calls.size == 1
  claim any ask(question) returned answer {
    question == :warning(danger, "{prompt} [y/N]")
      and result == (answer is some(typed) and spells_yes(typed))
  }

  ask(:warning(danger, "{prompt} [y/N]")) is some(answer) and is_yes(answer)
}

pub spec fn spells_yes(answer: [u8]) -> Bool {
  answer is ['y' | 'Y'] | ['y' | 'Y', 'e' | 'E', 's' | 'S']
}

fn is_yes(answer: Str) -> Bool {
  claim result == spells_yes(answer)

  answer.equals_no_case_ascii("y") or answer.equals_no_case_ascii("yes")
}

expect ["y", "Y", "yes", "YES"].all(answer => is_yes(answer))
expect not ["", "n", "ye", "yes?", "yes no", "force", "1"].any(answer => is_yes(answer))

// Returns the answer without the spaces around it. A menu's answer is one of its words.
fn ask(question: Question) -> Text? {
  // A pipe or a file gives every answer. Once it had ended, a drawn question would read the
  // keyboard in its place.
  if not Terminal.is_terminal(:input) { return ask_by_lines(question, :pipe) }

  // A logger's lines could come at any moment, and would garble what's drawn.
  if may_have_logger() { return ask_by_lines(question, :keyboard) }

  draw(question) catch e {
    match e {
      // Nothing can be drawn, as with TERM=dumb or `> log 2>&1`.
      NoTerminal(_) => ask_by_lines(question, :keyboard)
      Interrupted(_) => none
      system.FsError(reason) => {
        Input.report_error("{reason}")
        none
      }
    }
  }
}

// Whether standard output goes to another program. If that can't be told, it might.
fn may_have_logger() -> Bool {
  if Terminal.is_terminal(:output) { return false }

  details = io.stat("/dev/stdout") catch _ { return true }
  details?.kind is not some(:file | :char_device)
}

fn draw(question: Question) -> Text? {
  match question {
    :menu(prompt, choices) => keyboard.choose(prompt, choices.all)
    :text(prompt) => keyboard.ask_for_text(prompt)
    :warning(danger, prompt) => keyboard.warn(danger, prompt)
  }
}

fn ask_by_lines(question: Question, source: Source) -> Text? {
  match question {
    :menu(prompt, choices) => plain_lines.choose(prompt, choices.all, source)
    :text(prompt) => plain_lines.ask_for_text(prompt, source)
    :warning(danger, prompt) => plain_lines.warn(danger, prompt, source)
  }
}
