// Most tests of the whole program are in scenes/, with a file for each subject. Those that are here
// break or watch a session's streams, which a scene can't do.
import sim
import sockets { FakeSignals }
import system { FakeDisk, FakeEnv, FakeStdin, FakeStdout, FsError }
import tasks
import unix { FakeStderr, FakeTerminal }
import server/scenarios
import ./samples { built_in }
import ./scenes/inputs { Question }
import ./scenes/rows { events_in, power_down, power_up }

// Runs a scene, in which the real main can be started on a simulated machine.
pub fn with_machine(scene: fn()) { scenarios.run(main, autostart: false, scene) }

with Terminal = FakeTerminal { attached: false },
  Signals = FakeSignals.new(),
  Env = FakeEnv.new(),
  Stdin = FakeStdin.new([]),
  Stdout = FakeStdout.new(),
  Stderr = FakeStderr.new(),
  Fs, Disk, FileInfo, FileControl = FakeDisk.new()

// Each of the next reads gets one of the bytes.
fn give_bytes(input: Str) {
  for byte in input.bytes { Stdin.read.answer_next(:ok([byte])) }
}

test "at any question, input that can't be read is an error, and its plain end isn't" (
  reason: FsError?,
  is_mid_line: Bool,
) {
  question = each(Question.all)
  input = question.lead_up + if is_mid_line and reason is not none { "y" } else { "" }
  give_bytes(input)
  if reason is some(why) { Stdin.read.answer_next(:failed(why)) }
  code = run_session([:backlight_on], built_in)

  // A port never fails with :canceled, which stands for a stop.
  is_error = reason is some(why) and why != :canceled
  expect Log.line.calls.size == if is_error { 1 } else { 0 }
  expect code == if is_error or question == :file_name { 1 } else { 0 }
  expect events_in(Stdout.out.utf8_lossy()) == power_up[..3] + question.failures() + power_down[1..]
}

// A named pipe can get another writer after its end, and a file can grow.
test "once the answers have ended at any question, nothing that follows is an answer"
    with Stdin = FakeStdin.new("on\nforce\nyes\n") {
  give_bytes(each(Question.all).lead_up)
  Stdin.read.answer_next(:closed)
  _ = run_session([:backlight_on, :logic_off], built_in)
  expect Stdin.read.calls.last()?.result == :closed
  expect Stdin.read.calls.count(call => call.result == :closed) == 1
}

// A logger may print at any moment, and a raw terminal wouldn't start its lines at the left edge.
test "at any question, the terminal isn't left raw while the output is piped"
    with Terminal = FakeTerminal { has_piped_output: true } {
  sim.set_max_delay(0ms)
  answers = each(Question.all).lead_up + "\u{4}"
  for index, line in answers.lines() { Stdin.after(1s * (index + 1), concat([line, "\n"])) }

  _ = tasks.cancel_when(
    () => run_session([:backlight_on], built_in),
    () => {
      var was_raw = false
      while tasks.sleep(1ms) is :woke {
        is_raw = Terminal.mode != :normal
        expect not (was_raw and is_raw)
        was_raw = is_raw
      }
    },
  )
}
