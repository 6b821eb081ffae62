// Runs the program on a simulated machine, and types at it.
import tasks
import extra/tui
import server/scenarios { HostProcess, becomes_true, run_command, start_command }
import ../panel { Step }

// Returns what a successful run printed.
pub fn output_of(arguments: Str, input: Str) -> Text {
  run = run_command(arguments, input: input.bytes)
  expect run.exit_code == 0 and run.stderr == ""
  run.stdout
}

pub fn fault_options(faults: [Step]) -> Text {
  faults.map(step => "--fail {step.name.replace("_", "-")}").join(" ")
}

// Types the keys once the program has had time to ask its next question.
pub fn press(app: HostProcess, keys: Str) {
  _ = tasks.sleep(2s)
  app.type_text(keys)
}

// Everything that the terminal has shown, as long as it fits in 200 rows.
pub fn screen(app: HostProcess) -> Text {
  var pane = tui.Pane.new(80, 200, 0)
  _ = pane.push(app.terminal_output().bytes)
  pane.frame(0).text()
}

pub fn shows(app: HostProcess, text: Str) -> Bool {
  becomes_true(5s, () => screen(app).contains(text))
}

// What the program's standard streams lead to, for a test that tries both.
pub table Streams | enter: Str {
  pipes           | "\n"
  terminal        | "\r"
}

pub fn Streams.start(self, arguments: Str) -> HostProcess {
  start_command(arguments, has_terminal: self == :terminal)
}

// Gives each answer once its question has been asked.
pub fn Streams.answer(self, app: HostProcess, answers: [Str]) {
  for answer in answers { press(app, "{answer}{@enter}") }
}

pub fn Streams.output(self, app: HostProcess) -> Text {
  if self == :terminal { screen(app) } else { app.stdout() }
}
