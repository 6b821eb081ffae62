// A signal or a closed output pipe powers the panel down, and then ends the program.
import sim
import tasks
import unix { SignalKind }
import server/scenarios { HostProcess, start_command, write_file }
import ../main { with_machine }
import ../panel { State, Step }
import ../samples { Numbers, acme_file }
import ./inputs { FewFaults, Question }
import ./machine { Streams, fault_options, press, screen }
import ./rows { events_in, gaps_in, power_down, power_up }

// Every signal that asks a program to stop, as opposed to killing it.
const stop_signals: List<SignalKind> = [:int, :term, :hup, :quit, :xcpu]

type StopMs = Int where 1 <= it <= 2000
type PauseMs = Int where 1 <= it <= 300

// The last change that the output shows left every line down, or nothing was changed.
fn ends_off(output: Str) -> Bool {
  changes = events_in(output).filter(event => not event.starts_with("FAILED"))
  changes.last() is not some(change) or change.cut_text(" LATE").0.ends_with("[off]")
}

// Nothing can be read from a closed pipe, so these tests know the steps by how long they take.
fn expect_pipe_exit_after(app: HostProcess, time: Duration) {
  began = Clock.monotonic()
  expect app.wait_for_exit(5s) == 141
  expect Clock.monotonic() - began == time
  expect app.stderr() == ""
}

// Signals, at each moment of a session.

test "a stop during the first delay ends the program at once" with scenarios {
  with_machine(() => {
    write_file("slow", acme_file([(3, "logic-on 10000")]))
    app = start_command("--panel slow")
    app.type_text("on\n")
    _ = tasks.sleep(500ms)
    app.signal(:term)
    expect app.wait_for_exit(10ms) == 143
    expect events_in(app.stdout()).is_empty()
  })
}

test "a signal during a power-up rolls it back, with every delay kept" with scenarios {
  with_machine(() => {
    sim.set_max_delay(0ms)
    app = start_command("--fail analog-off")
    app.type_text("on\nforce\nyes\n")
    _ = tasks.sleep(515ms)
    app.signal(each(:int, :term, :hup))
    expect app.wait_for_exit(4s) is not none
    expect app.stdout().ends_with("""
           510.000      +10.000  analog rail on
           610.000     +100.000  FAILED: analog rail off
           710.000     +100.000  analog rail off
           740.000      +30.000  logic rail off [off]
      Rolled back to off.

      """)
  })
}

test "Ctrl-C during the backlight's delay leaves it off" with scenarios {
  with_machine(() => {
    app = start_command("")
    app.type_text("on\n")
    _ = tasks.sleep(600ms)
    app.signal(:int)
    expect app.wait_for_exit(4s) == 130
    expect events_in(app.stdout()) == power_up[..3] + power_down[1..]
  })
}

test "SIGQUIT during a power-down lets it finish" with scenarios {
  with_machine(() => {
    app = start_command("")
    app.type_text("on\noff\n")
    _ = tasks.sleep(750ms)
    app.signal(:quit)
    expect app.wait_for_exit(4s) == 131
    expect events_in(app.stdout()) == power_up + power_down
  })
}

test "a signal at any question powers the panel down" with scenarios {
  with_machine(() => {
    streams = each(Streams.all)
    app = streams.start("--fail backlight-off")
    streams.answer(app, ["on", "standby", "force"][..each(1..4)])
    _ = tasks.sleep(2s)
    signal = each(stop_signals)
    app.signal(signal)
    expect app.wait_for_exit(4s) == 128 + signal.number
    expect events_in(streams.output(app)) == power_up + ["FAILED: backlight off"] + power_down
  })
}

test "a signal during a replay or at the file's name powers the panel down" with scenarios {
  with_machine(() => {
    streams = each(Streams.all)
    app = streams.start("")
    streams.answer(app, ["on", each("replay", "save")])
    _ = tasks.sleep(100ms)
    app.signal(:term)
    expect app.wait_for_exit(4s) == 143
    expect events_in(streams.output(app)) == power_up + power_down
  })
}

test "whenever and however it's asked to stop, the program leaves the panel off" (
  faults: FewFaults,
  targets: List<State>,
  stop_ms: StopMs,
) with scenarios {
  with_machine(() => {
    for signal in stop_signals {
      app = start_command(fault_options(faults))
      for target in targets { app.type_text("{target.name}\n") }
      _ = tasks.sleep(stop_ms * 1ms)
      app.signal(signal)
      expect app.wait_for_exit(4s) == 128 + signal.number
      expect ends_off(app.stdout())
    }
  })
}

test "whatever the datasheet and the faults, a stop at any moment leaves the panel off" (
  numbers: Numbers,
  faults: FewFaults,
  stop_ms: u16,
) with scenarios {
  with_machine(() => {
    write_file("any", numbers.lines().join("\n"))
    app = start_command("--panel any {fault_options(faults)}")
    app.type_text("on\nretry\nstandby\nretry\n")
    _ = tasks.sleep(Int(stop_ms) * 1ms + 1ms)
    signal = each(stop_signals)
    app.signal(signal)
    expect app.wait_for_exit(101s) == 128 + signal.number
    expect ends_off(app.stdout())
  })
}

// More than one signal.

test "a second Ctrl-C lets the power-down finish" with scenarios {
  with_machine(() => {
    app = start_command("--fail analog-off")
    app.type_text("on\n")
    _ = tasks.sleep(2s)
    app.signal(:int)
    _ = tasks.sleep(210ms)
    app.signal(:int)
    expect app.wait_for_exit(4s) == 130
    expect events_in(app.stdout())
      == power_up + power_down[..2] + ["FAILED: analog rail off"] + power_down[2..]
  })
}

test "after two signals, the power-down finishes and the stronger one ends the program"
    with scenarios {
  with_machine(() => {
    write_file("slow", acme_file([(9, "analog-off 1000")]))
    (weaker, stronger) = each((SignalKind.hup, SignalKind.quit), (:quit, :int), (:quit, :term))
    (first, second) = each((weaker, stronger), (stronger, weaker))
    app = start_command("--panel slow")
    app.type_text("on\n")
    _ = tasks.sleep(2s)
    app.signal(first)
    _ = tasks.sleep(300ms)
    app.signal(second)
    expect app.wait_for_exit(4s) == 128 + stronger.number
    expect events_in(app.stdout()) == power_up + power_down
  })
}

test "however often it's asked to stop, the program leaves the panel off" (
  faults: FewFaults,
  stop_ms: StopMs,
  pause_ms: PauseMs,
) with scenarios {
  with_machine(() => {
    streams = each(Streams.all)
    first = each(stop_signals)

    // The last step keeps failing, so that the power-down lasts longer than any pause.
    slow_end = List.filled(12, Step.logic_off)
    app = streams.start(fault_options(faults + slow_end))
    app.type_text("on{streams.enter}")
    _ = tasks.sleep(stop_ms * 1ms)
    app.signal(first)
    while app.wait_for_exit(pause_ms * 1ms) is none {
      for signal in stop_signals { app.signal(signal) }
    }

    expect ends_off(streams.output(app))
  })
}

// Long power-downs, which the time limit has to allow for.

test "a stop waits out delays that come to more than 5 s" with scenarios {
  with_machine(() => {
    write_file("slow", acme_file([(9, "analog-off 2700")]))
    app = start_command("--panel slow --fail analog-off")
    app.type_text("on\n")
    _ = tasks.sleep(2s)
    app.signal(:term)
    expect app.wait_for_exit(5400ms) is none
    expect app.wait_for_exit(200ms) == 143
    expect events_in(app.stdout())
      == power_up + power_down[..2] + ["FAILED: analog rail off"] + power_down[2..]
    expect gaps_in(app.stdout())[6..] == ["+2700.000", "+2700.000", "+25.000"]
  })
}

test "a stop at a drawn question waits out long delays too, despite Ctrl-C" with scenarios {
  with_machine(() => {
    write_file("slow", acme_file([(9, "analog-off 10000")]))
    app = start_command("--panel slow --fail backlight-on", has_terminal: true)
    Streams.terminal.answer(app, each(Question.all).lead_up.lines())
    _ = tasks.sleep(2s)
    signal = each(SignalKind.int, :term)
    app.signal(signal)
    press(app, "\u{3}")
    app.signal(:int)
    expect app.wait_for_exit(9s) == 128 + signal.number
    expect ends_off(screen(app))
  })
}

test "a stop waits out any number of faults, by the built-in delays too" with scenarios {
  with_machine(() => {
    app = start_command(fault_options(List.filled(1200, Step.analog_off)))
    app.type_text("on\n")
    _ = tasks.sleep(2s)
    app.signal(:term)
    expect app.wait_for_exit(121s) == 143
    expect ends_off(app.stdout()) and events_in(app.stdout()).size == 8 + 1200
  })
}

// A closed output pipe.

test "a pipe that's closed during a power-up rolls it back, with every delay kept" with scenarios {
  with_machine(() => {
    sim.set_max_delay(0ms)

    // The last step fails once, which shows that it's tried, and retried with no question.
    app = start_command("--fail logic-off")
    app.type_text("on\nforce\nyes\n")
    _ = tasks.sleep(505ms)
    app.close_output()

    // The analog rail's row finds the pipe closed, so reset is never released.
    expect_pipe_exit_after(app, 5ms + 100ms + 30ms + 30ms)
  })
}

test "a pipe that's closed at the menu powers the panel down at the next print" with scenarios {
  with_machine(() => {
    sim.set_max_delay(0ms)
    app = start_command("--fail backlight-off --fail logic-off")
    app.type_text("on\n")
    _ = tasks.sleep(2s)
    app.close_output()
    app.type_text("{each("on", "standby", "off", "replay", "save", "clear", "nonsense")}\n")

    // The first attempt's delay has already passed.
    expect_pipe_exit_after(app, 5ms + 50ms + 100ms + 30ms + 30ms)
  })
}

test "a closed pipe calls off a step up that has no delay" with scenarios {
  with_machine(() => {
    sim.set_max_delay(0ms)
    write_file("quick", acme_file([(4, "analog-on 0")]))
    app = start_command("--panel quick")
    app.type_text("on\n")
    _ = tasks.sleep(100ms)
    app.close_output()

    // The logic rail's row finds the pipe closed, and only that rail has to come down.
    expect_pipe_exit_after(app, 100ms + 25ms)
  })
}

test "a closed pipe waits out long delays too" with scenarios {
  with_machine(() => {
    sim.set_max_delay(0ms)
    write_file("slow", acme_file([(8, "reset-assert 10000"), (9, "analog-off 10000")]))
    app = start_command("--panel slow --fail analog-off")
    app.type_text("on\n")
    _ = tasks.sleep(2s)
    app.close_output()
    app.type_text("on\n")
    expect app.wait_for_exit(30_024ms) is none
    expect_pipe_exit_after(app, 1ms)
  })
}

// The exit code.

test "a signal or a closed pipe decides the exit code, though a step was late" with scenarios {
  with_machine(() => {
    write_file("acme", acme_file([]))
    app = start_command("--panel acme --fail analog-on")
    for answer in ["on\n", "retry\n", "off\n"] { press(app, answer) }
    _ = tasks.sleep(2s)
    expect app.stdout().contains("LATE")
    if each(false, true) {
      app.signal(:term)
      expect app.wait_for_exit(1s) == 143
    } else {
      app.close_output()
      app.type_text("off\nquit\n")
      expect app.wait_for_exit(1s) == 141
    }
  })
}
