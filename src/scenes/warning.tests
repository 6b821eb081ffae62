// Power is only forced off by a yes that answers the warning.
import tasks
import server/scenarios { start_command }
import ../main { with_machine }
import ./inputs { Bursts }
import ./machine { Streams, output_of, press, screen, shows }
import ./rows { events_in, power_up }

test "a forced power-off follows the warning and a yes" with scenarios {
  with_machine(() => {
    output = output_of("--fail analog-on", "on\nforce\nyes\n")
    expect events_in(output) == [
      "logic rail on",
      "FAILED: analog rail on",
      "FORCED power-off, ordered teardown skipped [off]",
    ]

    expect output.cut_text("FORCED").0.contains("may damage the panel.\nForce the power off? [y/N]")
  })
}

test "y and yes get past the warning in either case, on a terminal or not" with scenarios {
  with_machine(() => {
    streams = each(Streams.all)
    app = streams.start("--fail analog-on")
    streams.answer(app, ["on", "force", each("y", "Y", "yes", " YeS "), "quit"])
    expect app.wait_for_exit(5s) == 0
    expect app.stdout().contains("Power was FORCED off.")
  })
}

test "without a yes, the panel is rolled back in order" with scenarios {
  with_machine(() => {
    for rest in ["", "\n", "no\n", "no\nyes\n", "force\nback\n", "yes please\n"] {
      output = output_of("--fail analog-on", "on\nforce\n{rest}")
      expect events_in(output)
        == ["logic rail on", "FAILED: analog rail on", "logic rail off [off]"]
      expect output.contains("Rolled back to off.")
    }
  })
}

test "on a terminal, only a yes gets past the warning" with scenarios {
  with_machine(() => {
    app = start_command("--fail analog-on", has_terminal: true)
    press(app, "on\r")
    for refusal in ["\r", "n\r", "\u{3}"] {
      press(app, "force\r")
      press(app, refusal)
    }

    press(app, "force\r")
    _ = tasks.sleep(1m)
    expect screen(app).count("may damage the panel") == 4
    expect not screen(app).contains("FORCED")
    press(app, "y\r")
    expect shows(app, "FORCED power-off")
    press(app, "quit\r")
    expect app.wait_for_exit(5s) == 0
  })
}

test "on a terminal, a near miss at the warning is a no" with scenarios {
  with_machine(() => {
    app = start_command("--fail analog-on", has_terminal: true)
    near_miss = each("ye", "yes please", "yy", "ny", "okay", "1")
    for keys in ["on\r", "force\r", "{near_miss}\r", "back\r", "quit\r"] { press(app, keys) }
    expect app.wait_for_exit(5s) == 0
    expect screen(app).contains("may damage the panel.\nForce the power off? [y/N] {near_miss}\n")
    expect events_in(screen(app))
      == ["logic rail on", "FAILED: analog rail on", "logic rail off [off]"]
  })
}

test "a yes that's typed ahead is dropped on a terminal, and counts from a pipe" with scenarios {
  with_machine(() => {
    app = start_command("--fail reset-release", has_terminal: true)
    app.type_text("on\rforce\ry\r")
    _ = tasks.sleep(1m)
    expect events_in(screen(app)) == power_up[..2] + ["FAILED: reset released"]
    expect screen(app).trim().ends_with("Force the power off? [y/N]")
    press(app, "yes\r")
    expect shows(app, "FORCED power-off")

    expect output_of("--fail reset-release", "on\nforce\ny\n").contains("FORCED power-off")
  })
}

test "whatever is typed before the warning appears, it waits for its own answer" (
  bursts: Bursts,
  is_second_warning: Bool,
) with scenarios {
  with_machine(() => {
    app = start_command("--fail reset-release", has_terminal: true)
    app.type_text("on\rforce\r")
    if is_second_warning { press(app, "n\rforce\r") }
    warnings = if is_second_warning { 2 } else { 1 }
    for (pause_ms, burst) in bursts {
      if pause_ms > 0 { _ = tasks.sleep(Int(pause_ms) * 1ms) }
      if screen(app).count("WARNING") == warnings { break }
      app.type_text(burst.keys)
    }

    _ = tasks.sleep(1m)
    expect screen(app).count("WARNING") == warnings
    expect screen(app).trim().ends_with("Force the power off? [y/N]")
    answer = each("", "es", "yes")
    app.type_text("{answer}\r")
    _ = tasks.sleep(1m)
    expect screen(app).contains("FORCED") == (answer == "yes")
    app.signal(:kill)
  })
}
