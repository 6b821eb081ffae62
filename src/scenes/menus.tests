// A menu acts only on a whole word, or on the choice that the arrows have reached.
import tasks
import server/scenarios { run_command, start_command }
import ../main { with_machine }
import ./inputs { Stroke, Strokes }
import ./machine { press, screen, shows }
import ./rows { events_in, power_down, power_up }

const main_words: List<Text> = ["on", "standby", "off", "replay", "save", "clear", "quit"]
const recovery_words: List<Text> = ["retry", "back", "force"]
type Tries = List<Strokes> where it.size <= 4

// The line that says the same from a pipe: what was typed after the last arrow, or else the word
// that the arrows reached.
fn as_line(strokes: [Stroke], words: [Text]) -> Text {
  last_arrow = strokes.find_last_where(stroke => stroke.step != 0)
  typed = strokes[(last_arrow else 0)..].map(stroke => stroke.text).join("")
  if last_arrow is none or not typed.is_empty() { return typed }
  words[strokes.sum(stroke => stroke.step).floor_mod(words.size)]
}

test "an answer that isn't on the menu is asked for again" with scenarios {
  with_machine(() => {
    run = run_command("", input: concat(["force\n\n", [0xff, '\n']]))
    expect run.stdout.count("Type one of: on, standby, off") == 3
    expect events_in(run.stdout).is_empty()
  })
}

test "on a terminal, a target is picked by the arrows or by typing it" with scenarios {
  with_machine(() => {
    app = start_command("", has_terminal: true)
    press(app, "\u{1b}[B\r")
    expect shows(app, "Reached standby.")
    expect events_in(screen(app)) == power_up[..3]
    press(app, "on\r")
    expect shows(app, "Reached on.")
    press(app, "off\r")
    expect shows(app, "Reached off.")
    press(app, "quit\r")
    expect app.wait_for_exit(5s) == 0
    expect events_in(screen(app)) == power_up + power_down
  })
}

test "on a terminal, the main menu takes only a whole word, in either case" with scenarios {
  with_machine(() => {
    app = start_command("", has_terminal: true)
    for keys in ["n\r", "reset\r", "yes\r", "\r"] { press(app, keys) }
    _ = tasks.sleep(1m)
    expect events_in(screen(app)).is_empty()
    expect screen(app).count("Type one of: {main_words.join(", ")}\n") == 4
    press(app, "ON\r")
    expect shows(app, "Reached on.")
    press(app, " Off \r")
    expect shows(app, "Reached off.")
    expect events_in(screen(app)) == power_up + power_down
  })
}

test "on a terminal, the three choices take only a whole word, in either case" with scenarios {
  with_machine(() => {
    app = start_command("--fail reset-release", has_terminal: true)
    for keys in ["on\r", "y\r", "on\r", "\r"] { press(app, keys) }
    _ = tasks.sleep(1m)
    expect events_in(screen(app)) == power_up[..2] + ["FAILED: reset released"]
    expect screen(app).count("Type one of: {recovery_words.join(", ")}\n") == 3
    press(app, "BACK\r")
    expect shows(app, "Rolled back to off.")
    expect events_in(screen(app))[3..] == power_down[2..]
  })
}

test "whatever is pressed at a menu, a terminal does just what a pipe does for that answer" (
  tries: Tries,
  has_failed: Bool,
  is_ahead: Bool,
) with scenarios {
  with_machine(() => {
    options = if has_failed { "--fail reset-release" } else { "" }
    words = if has_failed { recovery_words } else { main_words }
    (typed, piped) = (start_command(options, has_terminal: true), start_command(options))
    if has_failed {
      for app in [typed, piped] { app.type_text("on\n") }
    }

    var refusals = 0
    for strokes in tries {
      if not is_ahead { _ = tasks.sleep(2s) }
      line = as_line(strokes, words)
      typed.type_text(strokes.map(stroke => stroke.keys).join("") + "\r")
      piped.type_text("{line}\n")
      if words.has(line.trim().lower_ascii()) { break }
      refusals += 1
    }

    _ = tasks.sleep(3s)
    shown = screen(typed)
    expect events_in(shown) == events_in(piped.stdout())
    expect shown.count("Type one of: {words.join(", ")}\n") == refusals
    for reaction in ["already there", "is empty", "Name for the new file", "Cleared", "WARNING"] {
      expect shown.contains(reaction) == piped.stdout().contains(reaction)
    }

    expect typed.exit_code() == piped.exit_code()
    for app in [typed, piped] { app.signal(:kill) }
  })
}
