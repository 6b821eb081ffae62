// Asks the operator questions. Each gives none, or false, if there's no answer.

import io
import system

pub data Choice { word: Text, meaning: Text }

// Returns the index of the choice.
pub fn choose(question: Str, choices: [Choice]) -> Size? {
  claim if result is some(index) { index < choices.size }

  Console.print(question)
  for choice in choices { Console.print("  {choice.word.pad_end(9)}{choice.meaning}") }
  loop {
    answer = (try read_answer()).lower_ascii()
    if choices.find_where(choice => choice.word == answer) is some(index) { return index }
    Console.print("Type one of: {choices.map(choice => choice.word).join(", ")}")
  }
}

pub fn confirm(question: Str) -> Bool {
  Console.print("{question} [y/N]")
  read_answer() is some(answer) and is_yes(answer)
}

fn is_yes(answer: Str) -> Bool {
  answer.equals_no_case_ascii("y") or answer.equals_no_case_ascii("yes")
}

expect ["y", "Y", "yes", "YES"].all(answer => is_yes(answer))
expect not ["", "n", "ye", "yes?", "yes no", "force", "1"].any(answer => is_yes(answer))

fn read_answer() -> Text? {
  line = io.read_stdin_line(system.no_limit) catch e {
    if e.reason is not :canceled { Log.line("can't read the answer: {e.reason}") }
    return none
  }

  (try line).trim().utf8_lossy()
}
