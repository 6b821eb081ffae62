// A timeline is saved and played back.
import server/scenarios { read_file, run_command, start_command, write_file }
import ../main { with_machine }
import ./machine { output_of, press }
import ./rows { events_in, power_down, power_up, rows_in }

test "a replay prints the same rows, and leaves the panel alone" with scenarios {
  with_machine(() => {
    output = output_of("--fail backlight-on", "replay\non\nforce\ny\nreplay\n")
    rows = rows_in(output)
    expect output.contains("The timeline is empty.")
    expect rows.size == 10 and rows[..5] == rows[5..]
    expect not output.contains("Panel: on")
  })
}

test "a saved timeline replays with the same rows" with scenarios {
  with_machine(() => {
    live = output_of("--fail reset-assert", "on\noff\nforce\nyes\nsave\nmy run.json\n")
    expect live.contains("Saved 7 events.")
    replayed = output_of("--replay 'my run.json'", "")
    expect replayed.lines()[1..].map(row => "{row}") == rows_in(live)
    expect replayed.contains("FORCED")
  })
}

test "on a terminal, the file's name is typed at a prompt" with scenarios {
  with_machine(() => {
    app = start_command("", has_terminal: true)
    for keys in ["on\r", "save\r", "run.json\r", "quit\r"] { press(app, keys) }
    expect app.wait_for_exit(5s) == 0
    expect events_in(output_of("--replay run.json", "")) == power_up
  })
}

test "a save never replaces a file or leaves the folder, and can be tried again" with scenarios {
  with_machine(() => {
    write_file("notes.txt", "mine")
    for name in ["notes.txt", "../run.json", "/run.json", ".."] {
      run = run_command("", input: "on\nsave\n{name}\n")
      expect run.exit_code == 1 and run.stderr.starts_with("can't save the timeline: ")
      expect events_in(run.stdout) == power_up + power_down
    }

    expect run_command("", input: "save\na/b\n").stderr.ends_with("isn't a plain file name\n")
    expect run_command("", input: "save\n\n").stdout.contains("Nothing was saved.")
    expect run_command("", input: "save\nnotes.txt\nsave\nrun.json\n").exit_code == 0
    expect read_file("notes.txt") == "mine"
    expect output_of("--replay run.json", "") == "The timeline is empty.\n"
  })
}

test "a byte in the file's name that isn't UTF-8 becomes U+FFFD" with scenarios {
  with_machine(() => {
    run = run_command("", input: concat(["save\nr", [0xff], ".json\n"]))
    expect run.exit_code == 0 and run.stdout.contains("Saved 0 events.\n")
    expect read_file("r\u{fffd}.json") is not none
  })
}

test "a bad file is refused before any of it is played" with scenarios {
  with_machine(() => {
    write_file("bad.json", `{"events":[{"at_micros":900000,"event":{"done":"backlight_on"}}]}`)
    run = run_command("--replay bad.json")
    expect run.exit_code == 1 and run.stdout == ""
    expect run.stderr == "can't replay the timeline: event 1: the step is out of order\n"
    expect run_command("--replay missing.json").exit_code == 1
    expect run_command("--replay bad.json --fail logic-on").exit_code == 2
  })
}
