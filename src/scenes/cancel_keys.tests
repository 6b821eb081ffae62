// On a terminal, Esc, Ctrl-C and Ctrl-D leave any question with no answer.
import tasks
import server/scenarios { read_file, start_command }
import ../main { with_machine }
import ./inputs { Question, Strokes }
import ./machine { Streams, press, screen, shows }
import ./rows { events_in, power_down, power_up }

table Cancel | keys: Str {
  escape     | "\u{1b}"
  ctrl_c     | "\u{3}"
  ctrl_d     | "\u{4}"
}

test "on a terminal, Esc, Ctrl-C and Ctrl-D power down and leave" with scenarios {
  with_machine(() => {
    for key in ["\u{1b}", "\u{3}", "\u{4}"] {
      app = start_command("", has_terminal: true)
      press(app, "on\r")
      press(app, key)
      expect app.wait_for_exit(5s) == 0
      expect events_in(screen(app)) == power_up + power_down
    }
  })
}

test "on a terminal, Esc and Ctrl-D are no answer when they're typed ahead too" with scenarios {
  with_machine(() => {
    app = start_command("--fail reset-release", has_terminal: true)
    press(app, "on\r")
    _ = tasks.sleep(5ms)

    // Linux turns a Ctrl-D into a zero byte while no question is open.
    app.type_text("retry{each("\u{1b}", "\u{1b}[", "\u{1b}O", "\u{0}")}\r")
    expect shows(app, "Rolled back to off.")
  })
}

test "on a terminal, Esc, Ctrl-C and Ctrl-D don't answer the warning" with scenarios {
  with_machine(() => {
    app = start_command("--fail analog-on", has_terminal: true)
    for keys in ["on\r", "force\r"] { press(app, keys) }

    for keys in each("\u{1b},\r", "yes,\u{3}", "\u{4}").split(',') { press(app, keys) }
    for keys in ["back\r", "quit\r"] { press(app, keys) }
    expect app.wait_for_exit(5s) == 0
    expect events_in(screen(app))
      == ["logic rail on", "FAILED: analog rail on", "logic rail off [off]"]
  })
}

test "on a terminal, Esc and Ctrl-D take back a yes" with scenarios {
  with_machine(() => {
    app = start_command("--fail reset-release", has_terminal: true)
    for keys in ["on\r", "force\r", "y", each("\u{1b}", "\u{4}"), "\r"] { press(app, keys) }
    _ = tasks.sleep(1m)
    expect events_in(screen(app)) == power_up[..2] + ["FAILED: reset released"]
    expect screen(app).trim().ends_with("force    cut all power now")
  })
}

test "on a terminal, Ctrl-C or Ctrl-D at the file's name saves nothing" with scenarios {
  with_machine(() => {
    app = start_command("", has_terminal: true)
    for keys in ["save\r", each("run.json\u{3}", "\u{4}"), "quit\r"] { press(app, keys) }
    expect app.wait_for_exit(5s) == 1
    expect screen(app).contains("Nothing was saved.")
    expect read_file("run.json") is none
  })
}

test "on a terminal, Esc at the file's name saves nothing" with scenarios {
  with_machine(() => {
    app = start_command("", has_terminal: true)
    for keys in ["save\r", "run.json\u{1b}"] { press(app, keys) }
    expect shows(app, "Nothing was saved.")
    expect screen(app).trim().ends_with("quit     power down in order, and leave")
    expect read_file("run.json") is none
  })
}

test "whatever has been typed at any question, Esc, Ctrl-C and Ctrl-D are no answer" (
  strokes: Strokes,
  cancel: Cancel,
  pause_ms: u8,
) with scenarios {
  with_machine(() => {
    question = each(Question.all)
    app = start_command("--fail backlight-on", has_terminal: true)
    Streams.terminal.answer(app, question.lead_up.lines())
    press(app, strokes.map(stroke => stroke.keys).join(""))
    press(app, cancel.keys)
    _ = tasks.sleep(Int(pause_ms) * 1ms)
    app.type_text("\r")
    _ = tasks.sleep(3s)

    goes_down = question is :main_menu | :three_choices
    expect events_in(screen(app))
      == power_up[..3] + question.failures() + power_down[if goes_down { 1 } else { 4 }..]
    expect screen(app).contains("Nothing was saved.") == (question == :file_name)
    if question == :warning { expect screen(app).trim().ends_with("cut all power now") }
    expect app.exit_code() == if question == :main_menu { 0 } else { none }
    app.signal(:kill)
  })
}
