# Panel Power Sequencer

Takes a simulated display panel through off, standby and on. You pick a target, and it plans the
steps, waits out each one's minimum delay, and prints a timeline that you can replay or save. If a
step fails, you can retry it, turn back, or force the power off after a warning.

| Going up | Least wait before it | Coming down | Least wait before it |
|-|-:|-|-:|
| logic rail on | 500 ms | backlight off (**standby**) | 5 ms |
| analog rail on | 10 ms | reset asserted | 50 ms |
| reset released (**standby**) | 20 ms | analog rail off | 100 ms |
| backlight on (**on**) | 120 ms | logic rail off (**off**) | 30 ms |

## Running it

    stet build
    tmp/main

On a terminal, pick from the menu with the arrow keys or by typing, and press Enter. From a pipe,
give one word on each line. The menu has `on`, `standby`, `off`, `replay`, `save` and `quit`, and
after a failure it has `retry`, `back` and `force`. Leaving powers the panel down in order.

`--fail STEP` makes the next attempt at that step fail, and may be repeated. `--help` lists the
steps. `--replay FILE` checks a saved timeline against the panel's rules, and plays it back.

    printf 'on\nforce\nyes\nsave\nrun.json\n' | tmp/main --fail reset-release
    tmp/main --replay run.json

The replay looks like this. Times come from the real clock, so they vary a little.

       time (ms)     gap (ms)  event
         500.968     +500.968  logic rail on
         511.172      +10.204  analog rail on
         531.446      +20.274  FAILED: reset released
         531.502       +0.056  FORCED power-off, ordered teardown skipped [off]

## What's proved

These hold whichever steps fail and whatever you answer. They assume that the board does what it
reports, and that a failed step leaves its line as it was.

- The backlight is never on unless both rails are up and reset was released at least 120 ms earlier.
- Lines only come up in the order above and go down in its reverse, unless power is forced off.
- No step is sent to the board until its delay has passed since the change before it. Apart from
  the backlight's 120 ms, that the delays are the numbers in the table is only tested.
- A transition that ends has reached its target, gone back to where it began, or been forced off,
  and a session that ends without being killed leaves the panel off. That they do end is only tested.
- Power is only forced off when a step has failed and the latest warning in that transition got a
  yes, and the timeline then records it as forced. Which typed answers count as a yes is only tested.
- A timeline that's loaded from a file keeps the same order and delays, or it's refused.

## What's only tested

The simulated board, the menus, the printed plan and rows, that a saved timeline reads back the
same, and powering down at a signal or at the end of the input. Generated faults and answers are
also run against a separate model of the panel, which fails the test at any step that's early or
out of order.
