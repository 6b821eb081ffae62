// The command line.
import server/scenarios { run_command }
import ../main { with_machine }
import ./machine { output_of }
import ./rows { events_in }

test "--help names every option and step, and shows no menu" with scenarios {
  with_machine(() => {
    help = output_of("--help", "on\n")
    for option in ["--fail", "--panel", "--replay"] { expect help.contains(option) }
    expect help.contains("logic-on, analog-on, reset-release, backlight-on, ")
    expect help.contains("backlight-off, reset-assert, analog-off, logic-off")
    expect not help.contains("What next?") and events_in(help).is_empty()
  })
}

test "a step that doesn't exist is a usage error" with scenarios {
  with_machine(() => { expect run_command("--fail toaster").exit_code == 2 })
}
