// The main menu's `clear` drops the timeline so far, and changes nothing else.
import sim
import tasks
import server/scenarios { read_file, run_command, start_command, write_file }
import ../main { with_machine }
import ../panel { State }
import ../samples { Numbers, acme_file }
import ./inputs { FewFaults }
import ./machine { fault_options, output_of }
import ./rows { events_in, gaps_in, power_down, power_up, rows_in }

// These can be given at either menu, which refuses the words that aren't its own.
table Attempt | answers: Str {
  on          | "on\nretry\n"
  standby     | "standby\nretry\n"
  off         | "off\nretry\n"
  turn_back   | "back\n"
  force       | "force\nyes\n"
  clear       | "clear\n"
}

type Attempts = List<Attempt> where it.size <= 10

// The lines that say how many events were cleared or saved, or that there are none.
fn counts_in(output: Str) -> List<Text> {
  output.lines()
    .filter(line => ["Cleared ", "Saved ", "The timeline "].any(start => line.starts_with(start)))
    .map(line => "{line}")
}

test "a clear drops every row, and the main menu comes back" with scenarios {
  with_machine(() => {
    output = output_of("", "on\noff\nclear\nreplay\nclear\nquit\n")
    expect counts_in(output) == ["Cleared 8 events.", "The timeline is empty.", "Cleared 0 events."]
    expect events_in(output) == power_up + power_down
    expect output.contains("""
        save     write the timeline so far to a file
        clear    drop the timeline so far, and leave the panel alone
        quit     power down in order, and leave
      Cleared 8 events.

      Panel: off
      """)
  })
}

test "clear is picked by its whole word, in either case" with scenarios {
  with_machine(() => {
    output = output_of("--fail logic-on", "on\nback\nCLEAR\ncle\nquit\n")
    expect counts_in(output) == ["Cleared 1 event."]
    expect output.ends_with("Type one of: on, standby, off, replay, save, clear, quit\n")
  })
}

test "clear isn't a choice after a failure, and leaves the other faults" with scenarios {
  with_machine(() => {
    input = "on\nclear\nback\nclear\non\nretry\nreplay\nquit\n"
    output = output_of("--fail analog-on --fail analog-on", input)
    expect output.contains("Type one of: retry, back, force\n")
    expect counts_in(output) == ["Cleared 3 events."]
    second_try = power_up[..1] + ["FAILED: analog rail on"] + power_up[1..]
    expect events_in(output)[3..] == second_try + second_try + power_down
  })
}

test "time that passed before a clear counts toward the next delay" with scenarios {
  with_machine(() => {
    sim.set_max_delay(0ms)
    app = start_command("")
    app.type_text("standby\noff\n")
    _ = tasks.sleep(710ms + 1s)
    app.type_text("clear\nstandby\nquit\n")
    _ = tasks.sleep(1ms)
    expect rows_in(app.stdout())[6..] == ["    1000.000    +1000.000  logic rail on"]
    expect app.wait_for_exit(5s) == 0
  })
}

// What's saved and replayed after it.

test "a save has just the rows since the clear, timed from the last dropped one" with scenarios {
  with_machine(() => {
    sim.set_max_delay(0ms)
    live = output_of("", "standby\noff\nclear\non\noff\nsave\na.json\nquit\n")
    expect counts_in(live) == ["Cleared 6 events.", "Saved 8 events."]
    expect rows_in(live)[6] == "     500.000     +500.000  logic rail on"
    expect rows_in(output_of("--replay a.json", "")) == rows_in(live)[6..]
  })
}

test "a panel that has power keeps it through a clear, and what follows replays" with scenarios {
  with_machine(() => {
    sim.set_max_delay(0ms)
    (state, first_row, events) = each(
      ("on", "       5.000       +5.000  backlight off [standby]", power_down[..]),
      ("standby", "      50.000      +50.000  reset asserted", power_down[1..]),
    )

    live = output_of("", "{state}\nsave\nbefore.json\nclear\noff\nsave\nafter.json\n")
    after_clear = live.cut_text("Cleared ").1 else ""
    expect after_clear.lines()[2].starts_with("Panel: {state} (logic on, analog on, reset released")
    expect events_in(after_clear) == events and rows_in(after_clear)[0] == first_row
    expect rows_in(output_of("--replay before.json", ""))
        + rows_in(output_of("--replay after.json", ""))
      == rows_in(live)
  })
}

test "with no row since the clear, a save is the same as a new session's" with scenarios {
  with_machine(() => {
    _ = output_of("", "save\nnew.json\n")
    output = output_of("", "{each(State.all).name}\nclear\nreplay\nsave\ncleared.json\n")
    expect counts_in(output)[1..] == ["The timeline is empty.", "Saved 0 events."]
    expect read_file("cleared.json") == read_file("new.json")
  })
}

test "a given datasheet doesn't check the rows that were cleared" with scenarios {
  with_machine(() => {
    write_file("acme", acme_file([]))
    _ = output_of("", "on\nsave\nup.json\nclear\noff\nsave\nc.json\n")
    expect run_command("--replay up.json --panel acme").exit_code == 1
    replayed = output_of("--replay c.json --panel acme", "")
    expect replayed.starts_with("Datasheet: ACME 7\n") and events_in(replayed) == power_down
  })
}

test "wherever it's cleared, a session takes the same steps, and saves those since the last clear" (
  attempts: Attempts,
  faults: FewFaults,
  numbers: Numbers,
) with scenarios {
  with_machine(() => {
    sim.set_max_delay(0ms)
    write_file("any", numbers.lines().join("\n"))
    options = "--panel any {fault_options(faults)}"
    input = attempts.map(attempt => attempt.answers).join("") + "retry\n".repeat(faults.size)
    plain = run_command(options, input: "{input.replace("clear\n", "")}save\nplain.json\n".bytes)
    run = run_command(options, input: "{input}save\nrun.json\n".bytes)
    expect events_in(run.stdout) == events_in(plain.stdout)
    expect gaps_in(run.stdout) == gaps_in(plain.stdout)
    expect run.exit_code == plain.exit_code

    since_clear = run.stdout.cut_text("Saved ").0.split_text("Cleared ").list().last() else ""
    replayed = run_command("--replay run.json")
    expect rows_in(replayed.stdout) == rows_in(since_clear) and replayed.stderr == ""
    expect replayed.exit_code == if since_clear.contains("LATE") { 1 } else { 0 }
  })
}

// The exit code.

test "a late row that's cleared still fails the session, but not its save" with scenarios {
  with_machine(() => {
    write_file("acme", acme_file([(10, "logic-off 250 400")]))
    clears = each("clear\n", "clear\nclear\n")
    input = "standby\noff\nretry\n{clears}standby\nsave\nb.json\nquit\n"
    run = run_command("--panel acme --fail logic-off", input: input.bytes)
    expect run.exit_code == 1 and run.stderr == ""
    expect events_in(run.stdout)[6] == "logic rail off [off] LATE (max 400 ms)"
    expect run.stdout.count("LATE") == 1
    expect counts_in(run.stdout).first() == "Cleared 7 events."
    expect counts_in(run.stdout).last() == "Saved 3 events."

    replayed = output_of("--replay b.json", "")
    expect replayed.starts_with("Datasheet: ACME 7\n")
    expect events_in(replayed) == power_up[..3]
  })
}

test "a clear doesn't make up for a save that saved nothing" with scenarios {
  with_machine(() => {
    expect run_command("", input: "on\nsave\n\nclear\nquit\n").exit_code == 1
    expect run_command("", input: "on\nsave\n\nclear\nsave\nrun.json\n").exit_code == 0
  })
}
