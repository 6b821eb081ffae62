// Asks the operator questions. Each gives none, or false, if there's no answer.
//
// A terminal that can be drawn on gets menus. Anything else, such as a pipe, answers by lines.

import io
import screen_io { Interrupted }
import system
import terminal { NoTerminal }
import ./keyboard { TypeAhead }
import ./menu { Choice }
import ./output
import ./stop

// Input that can't be read is no answer, but the session has to know that it happened.
pub port InputHistory {
  report(reason: LogLine)

  // The end is final, though a named pipe can get another writer and a file can grow.
  note_end()
  has_ended() readonly -> Bool
}

pub type InputLog { pub readonly has_errors: Bool = false, is_ended: Bool = false }

pub fn InputLog.new() -> InputLog { InputLog {} }

pub InputLog is InputHistory {
  fn report(edit self, reason: LogLine) {
    Log.line("can't read the answer: {reason}")
    @has_errors = true
  }

  fn note_end(edit self) { @is_ended = true }
  fn has_ended(self) -> Bool { @is_ended }
}

// Returns the index of the choice.
pub fn choose(question: Str, choices: [Choice]) -> Size? {
  proved require not choices.is_empty()

  word = keyboard.choose(question, choices) catch e {
    match e {
      NoTerminal(_) => return choose_by_word(question, choices)
      Interrupted(_) => none
      system.FsError(reason) => {
        InputHistory.report("{reason}")
        none
      }
    }
  }

  menu.find_word(choices, try word)
}

fn choose_by_word(question: Str, choices: [Choice]) -> Size? {
  output.print("{question}\n{choices.map(choice => "  {choice.label()}").join("\n")}")
  loop {
    if menu.find_word(choices, try read_answer()) is some(index) { return index }
    output.print(menu.reminder(choices))
  }
}

pub fn confirm(question: Str) -> Bool {
  claim ask.calls.size == 1
  claim any ask(asked, type_ahead) returned answer {
    asked == "{question} [y/N]"
      and type_ahead == :dropped
      and result == (answer is some(typed) and spells_yes(typed))
  }

  ask("{question} [y/N]", :dropped) is some(answer) and is_yes(answer)
}

pub spec fn spells_yes(answer: [u8]) -> Bool {
  answer is ['y' | 'Y'] | ['y' | 'Y', 'e' | 'E', 's' | 'S']
}

fn is_yes(answer: Str) -> Bool {
  claim result == spells_yes(answer)

  answer.equals_no_case_ascii("y") or answer.equals_no_case_ascii("yes")
}

expect ["y", "Y", "yes", "YES"].all(answer => is_yes(answer))
expect not ["", "n", "ye", "yes?", "yes no", "force", "1"].any(answer => is_yes(answer))

// Asks for a line of text. A blank one is no answer.
pub fn ask(question: Str, type_ahead: TypeAhead = :kept) -> Text? {
  typed = ask_anywhere(question, type_ahead) catch e {
    match e {
      system.FsError(reason) => InputHistory.report("{reason}")
      NoTerminal(_) | io.Error(_) => if not stop.has_come() {
        Log.line("can't show the warning on the terminal, so it can't be answered")
      }
      Interrupted(_) => {}
    }

    none
  }

  answer = (try typed).trim()
  if answer.is_empty() { none } else { answer }
}

// Keys are dropped between the lead-in and the last line, so that an answer to that isn't lost.
fn ask_anywhere(question: Str, type_ahead: TypeAhead) -> Text? {
  var lead_in = question.lines()
  last_line = lead_in.pop() else ""
  keyboard.ask(lead_in, last_line, type_ahead) catch NoTerminal(_) {
    // A pipe gives all of its answers ahead.
    must_be_seen = type_ahead is :dropped and Terminal.is_terminal(:input)
    if must_be_seen {
      show_on_terminal(lead_in.join("\n"))
      keyboard.drop_typed_keys()
      show_on_terminal(last_line)
    }

    is_printed = must_be_seen and Terminal.is_terminal(:output)
    if not is_printed { output.print(question) }
    read_answer()
  }
}

// Goes around any logger, since there's no telling how far behind that is.
fn show_on_terminal(text: Str) {
  terminal.take_over_output(() => io.write_stdout("{text}\n")) catch NoTerminal(missing) {
    if not Terminal.is_terminal(:error) or Stderr.write("{text}\n") is not :done { fail missing }
  }
}

fn read_answer() -> Text? {
  line = read_line() catch e {
    if e.reason is not :canceled { InputHistory.report("{e.reason}") }
    return none
  }

  if stop.has_come() { return none }
  (try line).trim().utf8_lossy()
}

fn read_line() -> List<u8>? {
  if not Terminal.is_terminal(:input) { return read_piped_line() }

  // Each read of a terminal gives one line, which is unfinished if Ctrl-D ended it.
  line = try io.read_stdin_chunk()
  if line.ends_with("\n") and not keyboard.has_cancel(line) { line } else { none }
}

fn read_piped_line() -> List<u8>? {
  if InputHistory.has_ended() { return none }
  line = io.read_stdin_line(system.no_limit)
  if line is none { InputHistory.note_end() }
  line
}
