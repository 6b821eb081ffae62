// A step that's done past its maximum is marked, and makes the exit code 1.
import sim
import tasks
import server/scenarios { run_command, start_command, write_file }
import ../main { with_machine }
import ../samples { acme_file, old_file }
import ./machine { output_of }
import ./rows { events_in, power_down, power_up, rows_in }

test "time at the questions makes a step late, in the session and in its replay" with scenarios {
  with_machine(() => {
    write_file("acme", acme_file([]))
    app = start_command("--panel acme --fail analog-on")
    app.type_text("on\n")
    _ = tasks.sleep(1201ms)
    app.type_text("retry\noff\nsave\nlate.json\nquit\n")
    expect app.wait_for_exit(5s) == 1
    expect app.stdout().contains("Reached on.") and app.stderr() == ""
    expect events_in(app.stdout())
      == ["logic rail on", "FAILED: analog rail on", "analog rail on LATE (max 300 ms)"]
        + power_up[2..]
        + power_down

    write_file("acme", "")
    replayed = run_command("--replay late.json")
    expect replayed.exit_code == 1 and replayed.stdout.starts_with("Datasheet: ACME 7\n")
    expect rows_in(replayed.stdout) == rows_in(app.stdout())

    // The marks go by a datasheet that's given in its place.
    write_file("lenient", acme_file([(4, "analog-on 0.5")]))
    expect not output_of("--replay late.json --panel lenient", "").contains("LATE")
  })
}

test "a retry's own delay can make it late, but a forced power-off isn't" with scenarios {
  with_machine(() => {
    sim.set_max_delay(0ms)
    write_file("acme", acme_file([(10, "logic-off 250 400")]))
    run = run_command("--panel acme --fail logic-off", input: "standby\noff\nretry\n")
    expect run.exit_code == 1
    expect rows_in(run.stdout)[6].ends_with("+250.000  logic rail off [off] LATE (max 400 ms)")

    forced = output_of("--panel acme --fail logic-off", "standby\noff\nforce\nyes\n")
    expect forced.contains("FORCED") and not forced.contains("LATE")
  })
}

test "an older file is marked by a given datasheet, and exactly the maximum isn't late"
    with scenarios {
  with_machine(() => {
    write_file("old.json", old_file)
    for (name, line) in [("exact", "reset-release 20 20"), ("tight", "reset-release 0 19.999")] {
      write_file(name, acme_file([(4, "analog-on 0 10"), (5, line), (6, "backlight-on 120")]))
    }

    expect events_in(output_of("--replay old.json --panel exact", "")) == power_up
    run = run_command("--replay old.json --panel tight")
    expect run.exit_code == 1
    expect events_in(run.stdout)
      == power_up[..2] + ["reset released [standby] LATE (max 19.999 ms)"] + power_up[3..]
  })
}
