// When the answers come from a pipe, a terminal and its keyboard make no difference.
import tasks
import server/scenarios { HostProcess, main_host, run_command, start_command }
import ../main { with_machine }
import ./inputs { Bursts, FewFaults }
import ./machine { fault_options, screen }
import ./rows { events_in, power_down, power_up }

type Word = on | standby | off | save | quit | retry | back | force | yes
type Words = List<Word> where it.size <= 6

fn start_with_piped_answers(arguments: Str, answers: Str) -> HostProcess {
  start_command(arguments, piped_input: answers.bytes, has_terminal: true)
}

test "on a terminal, the end of piped answers powers the panel down" with scenarios {
  with_machine(() => {
    retried = start_with_piped_answers("--fail logic-off", "on\n")
    expect retried.wait_for_exit(5s) == 0
    expect events_in(screen(retried))
      == power_up + power_down[..3] + ["FAILED: logic rail off"] + power_down[3..]

    for (answers, exit_code) in [("on", 0), ("on\nsave\n", 1)] {
      app = start_with_piped_answers("", answers)
      expect app.wait_for_exit(5s) == exit_code
      expect events_in(screen(app)) == power_up + power_down
      expect screen(app).contains("Nothing was saved.") == (exit_code == 1)
    }
  })
}

test "on a terminal, only the pipe that gives the answers can say yes" with scenarios {
  with_machine(() => {
    (answers, last_event) = each(
      ("on\nforce", "logic rail off [off]"),
      ("on\nforce\nyes", "FORCED power-off, ordered teardown skipped [off]"),
    )

    app = start_with_piped_answers("--fail analog-on", answers)
    app.type_text("yes\r")
    expect app.wait_for_exit(5s) == 0
    expect events_in(screen(app)) == ["logic rail on", "FAILED: analog rail on", last_event]
  })
}

test "whatever is typed, piped answers give the same steps and exit code on a terminal as off one" (
  words: Words,
  has_line_feed: Bool,
  faults: FewFaults,
  bursts: Bursts,
) with scenarios {
  with_machine(() => {
    answers = words.map(word => word.name).join("\n") + if has_line_feed { "\n" } else { "" }
    app = start_with_piped_answers(fault_options(faults), answers)
    for (pause_ms, burst) in bursts {
      app.type_text(burst.keys)
      _ = tasks.sleep(Int(pause_ms) * 1ms)
    }

    exit_code = app.wait_for_exit(1m)
    for name in Word.all {
      main_host().edit_disk(disk => { _ = disk.files.swap_remove(name.name) })
    }

    plain = run_command(fault_options(faults), input: answers.bytes)
    expect exit_code == plain.exit_code
    expect events_in(app.terminal_output()) == events_in(plain.stdout)
  })
}
