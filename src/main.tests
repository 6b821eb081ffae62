// These tests run the real main on a simulated machine.
import sim
import sockets { FakeSignals }
import system { FakeDisk, FakeEnv, FakeStdin, FakeStdout, FsError }
import tasks
import unix { FakeStderr, FakeTerminal }
import server/scenarios { read_file, run_command, start_command, write_file }
import ./panel { State }
import ./samples { Numbers, acme, acme_file, old_file }
import ./scenes/inputs { FewFaults, Question }
import ./scenes/machine { fault_options, output_of, press }
import ./scenes/rows { events_in, gaps_in, power_down, power_up, rows_in }

pub fn with_machine(scene: fn()) { scenarios.run(main, autostart: false, scene) }

test "a step that doesn't exist is a usage error" with scenarios {
  with_machine(() => { expect run_command("--fail toaster").exit_code == 2 })
}

test "--help names every option and step, and shows no menu" with scenarios {
  with_machine(() => {
    help = output_of("--help", "on\n")
    for option in ["--fail", "--panel", "--replay"] { expect help.contains(option) }
    expect help.contains("logic-on, analog-on, reset-release, backlight-on, ")
    expect help.contains("backlight-off, reset-assert, analog-off, logic-off")
    expect not help.contains("What next?") and events_in(help).is_empty()
  })
}

// Each of the next reads gets one of the bytes.
fn give_bytes(input: Str) {
  for byte in input.bytes { Stdin.read.answer_next(:ok([byte])) }
}

test "at any question, input that can't be read is an error, and its plain end isn't" (
  reason: FsError?,
  is_mid_line: Bool,
)
    with Terminal = FakeTerminal { attached: false },
      Signals = FakeSignals.new(),
      Env = FakeEnv.new(),
      Stdin = FakeStdin.new([]),
      Stdout = FakeStdout.new(),
      Stderr = FakeStderr.new(),
      Fs, Disk, FileInfo, FileControl = FakeDisk.new() {
  question = each(Question.all)
  input = question.lead_up + if is_mid_line and reason is not none { "y" } else { "" }
  give_bytes(input)
  if reason is some(why) { Stdin.read.answer_next(:failed(why)) }
  code = run_session([:backlight_on], built_in)

  // A port never fails with :canceled, which stands for a stop.
  is_error = reason is some(why) and why != :canceled
  expect Log.line.calls.size == if is_error { 1 } else { 0 }
  expect code == if is_error or question == :file_name { 1 } else { 0 }
  expect events_in(Stdout.out.utf8_lossy()) == power_up[..3] + question.failures() + power_down[1..]
}

// A logger may print at any moment, and a raw terminal wouldn't start its lines at the left edge.
test "at any question, the terminal isn't left raw while the output is piped"
    with Terminal = FakeTerminal { has_piped_output: true },
      Signals = FakeSignals.new(),
      Env = FakeEnv.new(),
      Stdin = FakeStdin.new([]),
      Stdout = FakeStdout.new(),
      Stderr = FakeStderr.new(),
      Fs, Disk, FileInfo, FileControl = FakeDisk.new() {
  sim.set_max_delay(0ms)
  answers = each(Question.all).lead_up + "\u{4}"
  for index, line in answers.lines() { Stdin.after(1s * (index + 1), concat([line, "\n"])) }

  _ = tasks.cancel_when(
    () => run_session([:backlight_on], built_in),
    () => {
      var was_raw = false
      while tasks.sleep(1ms) is :woke {
        is_raw = Terminal.mode != :normal
        expect not (was_raw and is_raw)
        was_raw = is_raw
      }
    },
  )
}

// A named pipe can get another writer after its end, and a file can grow.
test "once the answers have ended at any question, nothing that follows is an answer"
    with Terminal = FakeTerminal { attached: false },
      Signals = FakeSignals.new(),
      Env = FakeEnv.new(),
      Stdin = FakeStdin.new("on\nforce\nyes\n"),
      Stdout = FakeStdout.new(),
      Stderr = FakeStderr.new(),
      Fs, Disk, FileInfo, FileControl = FakeDisk.new() {
  give_bytes(each(Question.all).lead_up)
  Stdin.read.answer_next(:closed)
  _ = run_session([:backlight_on, :logic_off], built_in)
  expect Stdin.read.calls.last()?.result == :closed
  expect Stdin.read.calls.count(call => call.result == :closed) == 1
}

test "a replay prints the same rows, and leaves the panel alone" with scenarios {
  with_machine(() => {
    output = output_of("--fail backlight-on", "replay\non\nforce\ny\nreplay\n")
    rows = rows_in(output)
    expect output.contains("The timeline is empty.")
    expect rows.size == 10 and rows[..5] == rows[5..]
    expect not output.contains("Panel: on")
  })
}

test "a saved timeline replays with the same rows" with scenarios {
  with_machine(() => {
    live = output_of("--fail reset-assert", "on\noff\nforce\nyes\nsave\nmy run.json\n")
    expect live.contains("Saved 7 events.")
    replayed = output_of("--replay 'my run.json'", "")
    expect replayed.lines()[1..].map(row => "{row}") == rows_in(live)
    expect replayed.contains("FORCED")
  })
}

test "on a terminal, the file's name is typed at a prompt" with scenarios {
  with_machine(() => {
    app = start_command("", has_terminal: true)
    for keys in ["on\r", "save\r", "run.json\r", "quit\r"] { press(app, keys) }
    expect app.wait_for_exit(5s) == 0
    expect events_in(output_of("--replay run.json", "")) == power_up
  })
}

test "a save never replaces a file or leaves the folder, and can be tried again" with scenarios {
  with_machine(() => {
    write_file("notes.txt", "mine")
    for name in ["notes.txt", "../run.json", "/run.json", ".."] {
      run = run_command("", input: "on\nsave\n{name}\n")
      expect run.exit_code == 1 and run.stderr.starts_with("can't save the timeline: ")
      expect events_in(run.stdout) == power_up + power_down
    }

    expect run_command("", input: "save\na/b\n").stderr.ends_with("isn't a plain file name\n")
    expect run_command("", input: "save\n\n").stdout.contains("Nothing was saved.")
    expect run_command("", input: "save\nnotes.txt\nsave\nrun.json\n").exit_code == 0
    expect read_file("notes.txt") == "mine"
    expect output_of("--replay run.json", "") == "The timeline is empty.\n"
  })
}

test "a byte in the file's name that isn't UTF-8 becomes U+FFFD" with scenarios {
  with_machine(() => {
    run = run_command("", input: concat(["save\nr", [0xff], ".json\n"]))
    expect run.exit_code == 0 and run.stdout.contains("Saved 0 events.\n")
    expect read_file("r\u{fffd}.json") is not none
  })
}

test "a bad file is refused before any of it is played" with scenarios {
  with_machine(() => {
    write_file("bad.json", `{"events":[{"at_micros":900000,"event":{"done":"backlight_on"}}]}`)
    run = run_command("--replay bad.json")
    expect run.exit_code == 1 and run.stdout == ""
    expect run.stderr == "can't replay the timeline: event 1: the step is out of order\n"
    expect run_command("--replay missing.json").exit_code == 1
    expect run_command("--replay bad.json --fail logic-on").exit_code == 2
  })
}

test "a session names its datasheet first, and plans and waits by it" with scenarios {
  with_machine(() => {
    write_file("acme", acme_file([]))
    sim.set_max_delay(0ms)
    output = output_of("--panel acme", "on\nquit\n")
    expect output.starts_with("Datasheet: ACME 7\n")
    expect output.lines().filter(line => line.starts_with("  wait")) == [
      "  wait 200 ms, logic rail on",
      "  wait 0.5 ms, analog rail on (max 300 ms)",
      "  wait 40 ms, reset released",
      "  wait 250 ms, backlight on",
      "  wait 0 ms, backlight off",
      "  wait 15 ms, reset asserted",
      "  wait 60 ms, analog rail off",
      "  wait 25 ms, logic rail off (max 400 ms)",
    ]

    expect events_in(output) == power_up + power_down

    // A simulated sleep lasts whole milliseconds, so 0.5 becomes 1.
    expect gaps_in(output).join(" ")
      == "+200.000 +1.000 +40.000 +250.000 +0.000 +15.000 +60.000 +25.000"

    reversed = acme_file([(4, "analog-on 0.500 300.0 # T2")]).lines().reversed()
    write_file("reversed", reversed.join("\r\n") + "\r\n")
    expect output_of("--panel reversed", "on\nquit\n") == output
  })
}

test "the menu's replay doesn't name the datasheet again" with scenarios {
  with_machine(() => {
    write_file("acme", acme_file([]))
    output = output_of("--panel acme", "standby\nreplay\nquit\n")
    expect output.starts_with("Datasheet: ACME 7\n") and output.count("Datasheet") == 1
    expect events_in(output) == power_up[..3] + power_up[..3] + power_down[1..]
    expect rows_in(output)[..3] == rows_in(output)[3..6]
  })
}

test "retries and rollbacks wait by the datasheet too" with scenarios {
  with_machine(() => {
    sim.set_max_delay(0ms)
    write_file("acme", acme_file([]))
    output =
      output_of("--panel acme --fail reset-release --fail reset-release", "on\nretry\nback\n")
    expect events_in(output)[2..]
      == ["FAILED: reset released", "FAILED: reset released"] + power_down[2..]
    expect gaps_in(output)[2..] == ["+40.000", "+40.000", "+60.000", "+25.000"]
  })
}

// Returns why the datasheet was refused.
fn refusal_of(contents: Str) -> Text {
  write_file("bad", contents)
  run = run_command("--panel bad", input: "on\n")
  expect run.exit_code == 2 and run.stdout == ""
  expect run_command("--panel bad --replay missing.json") == run
  "{run.stderr.strip_prefix("can't use the datasheet: ") else ""}"
}

test "a bad datasheet is refused before any menu or step" with scenarios {
  with_machine(() => {
    for numbers in ["0.0005", "-1", ".5", "1e3", "10ms", "10000.001", "20 10", "1 2 3", ""] {
      expect refusal_of(acme_file([(4, "analog-on {numbers}")])).starts_with("line 4: ")
    }

    expect refusal_of(acme_file([(4, "vgh-on 5")])).starts_with("line 4: ")
    expect refusal_of(acme_file([(3, "logic-on 200 900")])).starts_with("line 3: ")
    expect refusal_of(acme_file([]) + "logic-on 200\n")
      == "line 11: an earlier line already gave this entry\n"
    expect refusal_of(acme_file([]).cut_text("analog-off").0)
      == "it has no line for analog-off, logic-off\n"

    run = run_command("--panel missing", input: "on\n")
    expect run.exit_code == 2 and run.stdout == "" and run.stderr.contains("no such file")
  })
}

test "without a datasheet, a session starts at its menu" with scenarios {
  with_machine(() => {
    output = output_of("", "on\nquit\n")
    expect output.starts_with("\nPanel: off") and not output.contains("Datasheet")
  })
}

test "a save holds the datasheet, and replays by it without its file" with scenarios {
  with_machine(() => {
    sim.set_max_delay(0ms)
    write_file("acme", acme_file([]))
    live = output_of("--panel acme", "standby\nsave\nb.json\nquit\n")
    write_file("acme", "")
    replayed = output_of("--replay b.json", "")
    expect replayed.starts_with("Datasheet: ACME 7\n")
    expect rows_in(replayed) == rows_in(live)[..3]
    expect gaps_in(replayed)[0] == "+200.000"

    write_file("bad.json", (read_file("b.json") else "").replace("300.000", "0.1"))
    run = run_command("--replay bad.json")
    expect run.exit_code == 1 and run.stdout == ""
    expect run.stderr.starts_with("can't replay the timeline: ")
    expect run.stderr.contains("the maximum is below the minimum")
  })
}

test "an older file goes by the built-in delays" with scenarios {
  with_machine(() => {
    write_file("old.json", old_file)
    output = output_of("--replay old.json", "")
    expect events_in(output) == power_up and not output.contains("Datasheet")
  })
}

test "a replay by a given datasheet lists every attempt that came too soon" with scenarios {
  with_machine(() => {
    write_file("old.json", old_file)
    write_file("acme", acme_file([]))
    run = run_command("--replay old.json --panel acme")
    expect run.exit_code == 1 and run.stdout == ""
    expect run.stderr == """
      event 3: reset released came after 20.000 ms, and needs 40 ms
      event 4: backlight on came after 120.000 ms, and needs 250 ms

      """
  })
}

test "a given datasheet takes the saved one's place" with scenarios {
  with_machine(() => {
    write_file("acme", acme_file([]))
    live = output_of("--panel acme", "standby\nsave\nb.json\nquit\n")
    write_file("revised", acme_file([(2, "name ACME 8"), (3, "logic-on 100")]))
    replayed = output_of("--replay b.json --panel revised", "")
    expect replayed.starts_with("Datasheet: ACME 8\n") and not replayed.contains("ACME 7")
    expect rows_in(replayed) == rows_in(live)[..3]

    // The saved minimums no longer count.
    write_file("slow.json", (read_file("b.json") else "").replace("200.000", "900"))
    expect run_command("--replay slow.json").exit_code == 1
    expect output_of("--replay slow.json --panel revised", "") == replayed
  })
}

test "time at the questions makes a step late, in the session and in its replay" with scenarios {
  with_machine(() => {
    write_file("acme", acme_file([]))
    app = start_command("--panel acme --fail analog-on")
    app.type_text("on\n")
    _ = tasks.sleep(1201ms)
    app.type_text("retry\noff\nsave\nlate.json\nquit\n")
    expect app.wait_for_exit(5s) == 1
    expect app.stdout().contains("Reached on.") and app.stderr() == ""
    expect events_in(app.stdout())
      == ["logic rail on", "FAILED: analog rail on", "analog rail on LATE (max 300 ms)"]
        + power_up[2..]
        + power_down

    write_file("acme", "")
    replayed = run_command("--replay late.json")
    expect replayed.exit_code == 1 and replayed.stdout.starts_with("Datasheet: ACME 7\n")
    expect rows_in(replayed.stdout) == rows_in(app.stdout())

    // The marks go by a datasheet that's given in its place.
    write_file("lenient", acme_file([(4, "analog-on 0.5")]))
    expect not output_of("--replay late.json --panel lenient", "").contains("LATE")
  })
}

test "a retry's own delay can make it late, but a forced power-off isn't" with scenarios {
  with_machine(() => {
    sim.set_max_delay(0ms)
    write_file("acme", acme_file([(10, "logic-off 250 400")]))
    run = run_command("--panel acme --fail logic-off", input: "standby\noff\nretry\n")
    expect run.exit_code == 1
    expect rows_in(run.stdout)[6].ends_with("+250.000  logic rail off [off] LATE (max 400 ms)")

    forced = output_of("--panel acme --fail logic-off", "standby\noff\nforce\nyes\n")
    expect forced.contains("FORCED") and not forced.contains("LATE")
  })
}

test "an older file is marked by a given datasheet, and exactly the maximum isn't late"
    with scenarios {
  with_machine(() => {
    write_file("old.json", old_file)
    for (name, line) in [("exact", "reset-release 20 20"), ("tight", "reset-release 0 19.999")] {
      write_file(name, acme_file([(4, "analog-on 0 10"), (5, line), (6, "backlight-on 120")]))
    }

    expect events_in(output_of("--replay old.json --panel exact", "")) == power_up
    run = run_command("--replay old.json --panel tight")
    expect run.exit_code == 1
    expect events_in(run.stdout)
      == power_up[..2] + ["reset released [standby] LATE (max 19.999 ms)"] + power_up[3..]
  })
}

expect stop_time_limit([], built_in) == 5s + 185ms + 4 * spare_per_attempt

expect stop_time_limit([:analog_off, :logic_on, :analog_off], acme())
  == 5s + 220ms + 6 * spare_per_attempt

// The lines that say how many events were cleared or saved, or that there are none.
fn counts_in(output: Str) -> List<Text> {
  output.lines()
    .filter(line => ["Cleared ", "Saved ", "The timeline "].any(start => line.starts_with(start)))
    .map(line => "{line}")
}

test "a clear drops every row, and the main menu comes back" with scenarios {
  with_machine(() => {
    output = output_of("", "on\noff\nclear\nreplay\nclear\nquit\n")
    expect counts_in(output) == ["Cleared 8 events.", "The timeline is empty.", "Cleared 0 events."]
    expect events_in(output) == power_up + power_down
    expect output.contains("""
        save     write the timeline so far to a file
        clear    drop the timeline so far, and leave the panel alone
        quit     power down in order, and leave
      Cleared 8 events.

      Panel: off
      """)
  })
}

test "a save has just the rows since the clear, timed from the last dropped one" with scenarios {
  with_machine(() => {
    sim.set_max_delay(0ms)
    live = output_of("", "standby\noff\nclear\non\noff\nsave\na.json\nquit\n")
    expect counts_in(live) == ["Cleared 6 events.", "Saved 8 events."]
    expect rows_in(live)[6] == "     500.000     +500.000  logic rail on"
    expect rows_in(output_of("--replay a.json", "")) == rows_in(live)[6..]
  })
}

test "clear is picked by its whole word, in either case" with scenarios {
  with_machine(() => {
    output = output_of("--fail logic-on", "on\nback\nCLEAR\ncle\nquit\n")
    expect counts_in(output) == ["Cleared 1 event."]
    expect output.ends_with("Type one of: on, standby, off, replay, save, clear, quit\n")
  })
}

test "clear isn't a choice after a failure, and leaves the other faults" with scenarios {
  with_machine(() => {
    input = "on\nclear\nback\nclear\non\nretry\nreplay\nquit\n"
    output = output_of("--fail analog-on --fail analog-on", input)
    expect output.contains("Type one of: retry, back, force\n")
    expect counts_in(output) == ["Cleared 3 events."]
    second_try = power_up[..1] + ["FAILED: analog rail on"] + power_up[1..]
    expect events_in(output)[3..] == second_try + second_try + power_down
  })
}

test "a late row that's cleared still fails the session, but not its save" with scenarios {
  with_machine(() => {
    write_file("acme", acme_file([(10, "logic-off 250 400")]))
    clears = each("clear\n", "clear\nclear\n")
    input = "standby\noff\nretry\n{clears}standby\nsave\nb.json\nquit\n"
    run = run_command("--panel acme --fail logic-off", input: input.bytes)
    expect run.exit_code == 1 and run.stderr == ""
    expect events_in(run.stdout)[6] == "logic rail off [off] LATE (max 400 ms)"
    expect run.stdout.count("LATE") == 1
    expect counts_in(run.stdout).first() == "Cleared 7 events."
    expect counts_in(run.stdout).last() == "Saved 3 events."

    replayed = output_of("--replay b.json", "")
    expect replayed.starts_with("Datasheet: ACME 7\n")
    expect events_in(replayed) == power_up[..3]
  })
}

test "time that passed before a clear counts toward the next delay" with scenarios {
  with_machine(() => {
    sim.set_max_delay(0ms)
    app = start_command("")
    app.type_text("standby\noff\n")
    _ = tasks.sleep(710ms + 1s)
    app.type_text("clear\nstandby\nquit\n")
    _ = tasks.sleep(1ms)
    expect rows_in(app.stdout())[6..] == ["    1000.000    +1000.000  logic rail on"]
    expect app.wait_for_exit(5s) == 0
  })
}

test "a clear doesn't make up for a save that saved nothing" with scenarios {
  with_machine(() => {
    expect run_command("", input: "on\nsave\n\nclear\nquit\n").exit_code == 1
    expect run_command("", input: "on\nsave\n\nclear\nsave\nrun.json\n").exit_code == 0
  })
}

test "a panel that has power keeps it through a clear, and what follows replays" with scenarios {
  with_machine(() => {
    sim.set_max_delay(0ms)
    (state, first_row, events) = each(
      ("on", "       5.000       +5.000  backlight off [standby]", power_down[..]),
      ("standby", "      50.000      +50.000  reset asserted", power_down[1..]),
    )

    live = output_of("", "{state}\nsave\nbefore.json\nclear\noff\nsave\nafter.json\n")
    after_clear = live.cut_text("Cleared ").1 else ""
    expect after_clear.lines()[2].starts_with("Panel: {state} (logic on, analog on, reset released")
    expect events_in(after_clear) == events and rows_in(after_clear)[0] == first_row
    expect rows_in(output_of("--replay before.json", ""))
        + rows_in(output_of("--replay after.json", ""))
      == rows_in(live)
  })
}

test "with no row since the clear, a save is the same as a new session's" with scenarios {
  with_machine(() => {
    _ = output_of("", "save\nnew.json\n")
    output = output_of("", "{each(State.all).name}\nclear\nreplay\nsave\ncleared.json\n")
    expect counts_in(output)[1..] == ["The timeline is empty.", "Saved 0 events."]
    expect read_file("cleared.json") == read_file("new.json")
  })
}

test "a given datasheet doesn't check the rows that were cleared" with scenarios {
  with_machine(() => {
    write_file("acme", acme_file([]))
    _ = output_of("", "on\nsave\nup.json\nclear\noff\nsave\nc.json\n")
    expect run_command("--replay up.json --panel acme").exit_code == 1
    replayed = output_of("--replay c.json --panel acme", "")
    expect replayed.starts_with("Datasheet: ACME 7\n") and events_in(replayed) == power_down
  })
}

// These can be given at either menu, which refuses the words that aren't its own.
table Attempt | answers: Str {
  on          | "on\nretry\n"
  standby     | "standby\nretry\n"
  off         | "off\nretry\n"
  turn_back   | "back\n"
  force       | "force\nyes\n"
  clear       | "clear\n"
}

type Attempts = List<Attempt> where it.size <= 10

test "wherever it's cleared, a session takes the same steps, and saves those since the last clear" (
  attempts: Attempts,
  faults: FewFaults,
  numbers: Numbers,
) with scenarios {
  with_machine(() => {
    sim.set_max_delay(0ms)
    write_file("any", numbers.lines().join("\n"))
    options = "--panel any {fault_options(faults)}"
    input = attempts.map(attempt => attempt.answers).join("") + "retry\n".repeat(faults.size)
    plain = run_command(options, input: "{input.replace("clear\n", "")}save\nplain.json\n".bytes)
    run = run_command(options, input: "{input}save\nrun.json\n".bytes)
    expect events_in(run.stdout) == events_in(plain.stdout)
    expect gaps_in(run.stdout) == gaps_in(plain.stdout)
    expect run.exit_code == plain.exit_code

    since_clear = run.stdout.cut_text("Saved ").0.split_text("Cleared ").list().last() else ""
    replayed = run_command("--replay run.json")
    expect rows_in(replayed.stdout) == rows_in(since_clear) and replayed.stderr == ""
    expect replayed.exit_code == if since_clear.contains("LATE") { 1 } else { 0 }
  })
}
