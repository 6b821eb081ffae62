// A target is planned and driven, and a step that fails can be rolled back.
import sim
import server/scenarios
import ../main { with_machine }
import ./machine { output_of }
import ./rows { events_in, power_down, power_up }

const planned_up: List<Text> = [
  "  wait 500 ms, logic rail on",
  "  wait 10 ms, analog rail on",
  "  wait 20 ms, reset released",
  "  wait 120 ms, backlight on",
]

const planned_down: List<Text> = [
  "  wait 5 ms, backlight off",
  "  wait 50 ms, reset asserted",
  "  wait 100 ms, analog rail off",
  "  wait 30 ms, logic rail off",
]

test "a target is planned, driven and reported" with scenarios {
  with_machine(() => {
    sim.set_max_delay(0ms)
    expect output_of("", "standby\n").contains("""
      Plan, from off to standby:
        wait 500 ms, logic rail on
        wait 10 ms, analog rail on
        wait 20 ms, reset released
         time (ms)     gap (ms)  event
           500.000     +500.000  logic rail on
           510.000      +10.000  analog rail on
           530.000      +20.000  reset released [standby]
      Reached standby.

      Panel: standby (logic on, analog on, reset released, backlight off)
      """)
  })
}

test "between any two states, the printed plan is what's then driven" with scenarios {
  with_machine(() => {
    for (start, target, plan, events) in [
      ("off", "standby", planned_up[..3], power_up[..3]),
      ("off", "on", planned_up[..], power_up[..]),
      ("standby", "on", planned_up[3..], power_up[3..]),
      ("on", "standby", planned_down[..1], power_down[..1]),
      ("on", "off", planned_down[..], power_down[..]),
      ("standby", "off", planned_down[1..], power_down[1..]),
    ] {
      (_, after_title) =
        output_of("", "{start}\n{target}\n").cut_text("from {start} to {target}:\n")
      (report, ending) = (after_title else "").cut_text("Reached {target}.")
      expect ending is not none
      expect report.cut_text("   time (ms)").0 == plan.join("\n") + "\n"
      expect events_in(report) == events
    }
  })
}

test "a target that the panel is already at gets no plan" with scenarios {
  with_machine(() => {
    output = output_of("", "off\non\non\n")
    expect output.count("The panel is already there.\n") == 2
    expect output.lines().filter(line => line.starts_with("Plan"))
      == ["Plan, from off to on:", "Plan, from on to off:"]
    expect events_in(output) == power_up + power_down
  })
}

test "leaving powers the panel down in order" with scenarios {
  with_machine(() => {
    for input in ["on\nquit\non\n", "on\n", " ON \r\non\nstandby\noff"] {
      expect events_in(output_of("", input)) == power_up + power_down
    }

    expect events_in(output_of("", "")).is_empty()
  })
}

test "a backlight that fails to go off is asked about before any other step" with scenarios {
  with_machine(() => {
    output = output_of("--fail backlight-off", "on\nstandby\nback\nquit\n")
    expect output.contains("""
      FAILED: backlight off
      The step "backlight off" failed. What now?
        retry    try it again, and head for [standby]
        back     turn around, and head for [on]
        force    cut all power now
      Rolled back to on.
      """)
    expect events_in(output) == power_up + ["FAILED: backlight off"] + power_down
  })
}

test "a rollback returns to standby, if that's where it began" with scenarios {
  with_machine(() => {
    for (fault, target) in [("backlight-on", "on"), ("logic-off", "off")] {
      output = output_of("--fail {fault}", "standby\n{target}\nback\n")
      expect output.contains("""
        Rolled back to standby.

        Panel: standby (logic on, analog on, reset released, backlight off)
        """)
    }
  })
}

test "rolling back the last power-down keeps the session open" with scenarios {
  with_machine(() => {
    output = output_of("--fail reset-assert", "on\nquit\nback\nquit\n")
    expect output.contains("Rolled back to on.")
    expect events_in(output)[7..] == power_down
  })
}
