// Prints questions as plain lines, and reads a line for each answer.

import io
import system
import terminal { NoTerminal }
import ./input { Input }
import ./keyboard
import ./menu { Choice }
import ./output
import ./stop

// Where the answers come from. A file counts as a pipe.
pub type Source = pipe | keyboard

// Asks until the answer is one of the choices' words.
pub fn choose(prompt: Str, choices: [Choice], source: Source) -> Text? {
  output.print("{prompt}\n{choices.map(choice => "  {choice.label()}").join("\n")}")
  loop {
    answer = try read_answer(source)
    if menu.find_word(choices, answer) is not none { return answer }
    output.print(menu.reminder(choices))
  }
}

pub fn ask_for_text(prompt: Str, source: Source) -> Text? {
  output.print(prompt)
  read_answer(source)
}

pub fn warn(danger: Str, prompt: Str, source: Source) -> Text? {
  // A pipe gives all of its answers ahead, so to it this is a question like any other.
  if source == :pipe { return ask_for_text("{danger}\n{prompt}", source) }

  warn_on_terminal(danger, prompt) catch e {
    match e {
      system.FsError(reason) => Input.report_error("{reason}")
      NoTerminal(_) | io.Error(_) => if not stop.has_come() {
        Log.line("can't show the warning on the terminal, so it can't be answered")
      }
    }

    return none
  }

  // A log gets a copy.
  if not Terminal.is_terminal(:output) { output.print("{danger}\n{prompt}") }
  read_answer(source)
}

// Keys are dropped before the prompt and not after it, so that an answer to it isn't lost.
fn warn_on_terminal(danger: Str, prompt: Str) {
  show_on_terminal(danger)
  keyboard.drop_typed_keys()
  show_on_terminal(prompt)
}

// Goes around any logger, since there's no telling how far behind that is.
fn show_on_terminal(text: Str) {
  terminal.take_over_output(() => io.write_stdout("{text}\n")) catch NoTerminal(missing) {
    if not Terminal.is_terminal(:error) or Stderr.write("{text}\n") is not :done { fail missing }
  }
}

fn read_answer(source: Source) -> Text? {
  line = (if source == :pipe { read_piped_line() } else { read_typed_line() }) catch e {
    if e.reason is not :canceled { Input.report_error("{e.reason}") }
    return none
  }

  if stop.has_come() { return none }
  (try line).trim().utf8_lossy()
}

fn read_piped_line() -> List<u8>? {
  if Input.has_ended() { return none }
  line = io.read_stdin_line(system.no_limit)
  if line is none { Input.note_end() }
  line
}

// Each read of a terminal gives one line, which is unfinished if Ctrl-D ended it.
fn read_typed_line() -> List<u8>? {
  line = try io.read_stdin_chunk()
  if line.ends_with("\n") and not keyboard.has_cancel(line) { line } else { none }
}
