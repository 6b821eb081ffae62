// A session or a replay goes by the datasheet that's given or saved.
import sim
import server/scenarios { read_file, run_command, write_file }
import ../main { with_machine }
import ../samples { acme_file, old_file }
import ./machine { output_of }
import ./rows { events_in, gaps_in, power_down, power_up, rows_in }

// Returns why the datasheet was refused.
fn refusal_of(contents: Str) -> Text {
  write_file("bad", contents)
  run = run_command("--panel bad", input: "on\n")
  expect run.exit_code == 2 and run.stdout == ""
  expect run_command("--panel bad --replay missing.json") == run
  "{run.stderr.strip_prefix("can't use the datasheet: ") else ""}"
}

// Sessions.

test "without a datasheet, a session starts at its menu" with scenarios {
  with_machine(() => {
    output = output_of("", "on\nquit\n")
    expect output.starts_with("\nPanel: off") and not output.contains("Datasheet")
  })
}

test "a session names its datasheet first, and plans and waits by it" with scenarios {
  with_machine(() => {
    write_file("acme", acme_file([]))
    sim.set_max_delay(0ms)
    output = output_of("--panel acme", "on\nquit\n")
    expect output.starts_with("Datasheet: ACME 7\n")
    expect output.lines().filter(line => line.starts_with("  wait")) == [
      "  wait 200 ms, logic rail on",
      "  wait 0.5 ms, analog rail on (max 300 ms)",
      "  wait 40 ms, reset released",
      "  wait 250 ms, backlight on",
      "  wait 0 ms, backlight off",
      "  wait 15 ms, reset asserted",
      "  wait 60 ms, analog rail off",
      "  wait 25 ms, logic rail off (max 400 ms)",
    ]

    expect events_in(output) == power_up + power_down

    // A simulated sleep lasts whole milliseconds, so 0.5 becomes 1.
    expect gaps_in(output).join(" ")
      == "+200.000 +1.000 +40.000 +250.000 +0.000 +15.000 +60.000 +25.000"

    reversed = acme_file([(4, "analog-on 0.500 300.0 # T2")]).lines().reversed()
    write_file("reversed", reversed.join("\r\n") + "\r\n")
    expect output_of("--panel reversed", "on\nquit\n") == output
  })
}

test "the menu's replay doesn't name the datasheet again" with scenarios {
  with_machine(() => {
    write_file("acme", acme_file([]))
    output = output_of("--panel acme", "standby\nreplay\nquit\n")
    expect output.starts_with("Datasheet: ACME 7\n") and output.count("Datasheet") == 1
    expect events_in(output) == power_up[..3] + power_up[..3] + power_down[1..]
    expect rows_in(output)[..3] == rows_in(output)[3..6]
  })
}

test "retries and rollbacks wait by the datasheet too" with scenarios {
  with_machine(() => {
    sim.set_max_delay(0ms)
    write_file("acme", acme_file([]))
    output =
      output_of("--panel acme --fail reset-release --fail reset-release", "on\nretry\nback\n")
    expect events_in(output)[2..]
      == ["FAILED: reset released", "FAILED: reset released"] + power_down[2..]
    expect gaps_in(output)[2..] == ["+40.000", "+40.000", "+60.000", "+25.000"]
  })
}

test "a bad datasheet is refused before any menu or step" with scenarios {
  with_machine(() => {
    for numbers in ["0.0005", "-1", ".5", "1e3", "10ms", "10000.001", "20 10", "1 2 3", ""] {
      expect refusal_of(acme_file([(4, "analog-on {numbers}")])).starts_with("line 4: ")
    }

    expect refusal_of(acme_file([(4, "vgh-on 5")])).starts_with("line 4: ")
    expect refusal_of(acme_file([(3, "logic-on 200 900")])).starts_with("line 3: ")
    expect refusal_of(acme_file([]) + "logic-on 200\n")
      == "line 11: an earlier line already gave this entry\n"
    expect refusal_of(acme_file([]).cut_text("analog-off").0)
      == "it has no line for analog-off, logic-off\n"

    run = run_command("--panel missing", input: "on\n")
    expect run.exit_code == 2 and run.stdout == "" and run.stderr.contains("no such file")
  })
}

// Saves and replays.

test "a save holds the datasheet, and replays by it without its file" with scenarios {
  with_machine(() => {
    sim.set_max_delay(0ms)
    write_file("acme", acme_file([]))
    live = output_of("--panel acme", "standby\nsave\nb.json\nquit\n")
    write_file("acme", "")
    replayed = output_of("--replay b.json", "")
    expect replayed.starts_with("Datasheet: ACME 7\n")
    expect rows_in(replayed) == rows_in(live)[..3]
    expect gaps_in(replayed)[0] == "+200.000"

    write_file("bad.json", (read_file("b.json") else "").replace("300.000", "0.1"))
    run = run_command("--replay bad.json")
    expect run.exit_code == 1 and run.stdout == ""
    expect run.stderr.starts_with("can't replay the timeline: ")
    expect run.stderr.contains("the maximum is below the minimum")
  })
}

test "an older file goes by the built-in delays" with scenarios {
  with_machine(() => {
    write_file("old.json", old_file)
    output = output_of("--replay old.json", "")
    expect events_in(output) == power_up and not output.contains("Datasheet")
  })
}

test "a replay by a given datasheet lists every attempt that came too soon" with scenarios {
  with_machine(() => {
    write_file("old.json", old_file)
    write_file("acme", acme_file([]))
    run = run_command("--replay old.json --panel acme")
    expect run.exit_code == 1 and run.stdout == ""
    expect run.stderr == """
      event 3: reset released came after 20.000 ms, and needs 40 ms
      event 4: backlight on came after 120.000 ms, and needs 250 ms

      """
  })
}

test "a given datasheet takes the saved one's place" with scenarios {
  with_machine(() => {
    write_file("acme", acme_file([]))
    live = output_of("--panel acme", "standby\nsave\nb.json\nquit\n")
    write_file("revised", acme_file([(2, "name ACME 8"), (3, "logic-on 100")]))
    replayed = output_of("--replay b.json --panel revised", "")
    expect replayed.starts_with("Datasheet: ACME 8\n") and not replayed.contains("ACME 7")
    expect rows_in(replayed) == rows_in(live)[..3]

    // The saved minimums no longer count.
    write_file("slow.json", (read_file("b.json") else "").replace("200.000", "900"))
    expect run_command("--replay slow.json").exit_code == 1
    expect output_of("--replay slow.json --panel revised", "") == replayed
  })
}
