# Panel Power Sequencer

Takes a simulated display panel through off, standby and on. You pick a target, and it plans the
steps, waits out each one's minimum delay, and prints a timeline that you can replay or save. If a
step fails, you can retry it, turn back, or force the power off after a warning.

| Going up | Least wait before it | Coming down | Least wait before it |
|-|-:|-|-:|
| logic rail on | 500 ms | backlight off (**standby**) | 5 ms |
| analog rail on | 10 ms | reset asserted | 50 ms |
| reset released (**standby**) | 20 ms | analog rail off | 100 ms |
| backlight on (**on**) | 120 ms | logic rail off (**off**) | 30 ms |

## Running it

    stet build
    tmp/main

On a terminal, type a choice's whole word in either case, or move to it with the arrow keys, and
press Enter. From a pipe, give one word on each line. The menu has `on`, `standby`, `off`, `replay`,
`save` and `quit`, and after a failure it has `retry`, `back` and `force`. Leaving powers the panel
down in order.

Esc, Ctrl-C and Ctrl-D are no answer, whatever you've typed. A menu can be answered ahead, but on a
terminal the warning drops whatever was typed before it appeared.

`--fail STEP` makes the next attempt at that step fail, and may be repeated. `--help` lists the
steps. `--replay FILE` checks a saved timeline against the panel's rules, and plays it back.

    printf 'on\nforce\nyes\nsave\nrun.json\n' | tmp/main --fail reset-release
    tmp/main --replay run.json

The replay looks like this. Times come from the real clock, so they vary a little.

       time (ms)     gap (ms)  event
         500.968     +500.968  logic rail on
         511.172      +10.204  analog rail on
         531.446      +20.274  FAILED: reset released
         531.502       +0.056  FORCED power-off, ordered teardown skipped [off]

## What's proved

These hold whichever steps fail and whatever you answer. They're about what's sent to the board and
what it answers, so they assume that it does what it reports, and that a failed step leaves its
line as it was. The simulated board is proved to. They also trust the clock and Stet's libraries.

- The backlight is never on unless both rails are up and reset was released at least 120 ms earlier.
- Lines only come up in the order above and go down in its reverse, unless power is forced off.
- No step is sent to the board until its delay in the table has passed. That counts from when the
  board finished the change before it, even if that was a failed attempt or a forced power-off.
- A plan is printed before any step is driven. Unless a step fails or the program is stopped, the
  board gets just those steps, in that order, and the panel reaches the target. The wording of the
  plan's rows is only tested.
- A transition that ends has reached its target, put the lines back as they stood when it began, or
  been forced off. A session that ends without being killed leaves the panel off.
- Unless the program is being stopped, you're asked what to do after every failed step, before any
  other step is taken. Showing that menu, and noticing a stop, are only tested.
- A transition makes at most 8 attempts, and 8 more after each one that fails, and each failure of
  the simulated board uses up one of its faults. Once you've picked one of a failure's three
  choices, they're only offered again if it was `force` and you didn't say yes. That each wait for a
  delay or an answer ends is only tested.
- Power is only forced off when a step has failed, the latest typed question in that transition was
  the warning, and its answer was `y` or `yes`, in either case. The timeline then records it as
  forced. Showing the warning and reading the answer from the keyboard or a pipe are only tested.
- A session has one timeline. It gains one entry for each attempt and each forced power-off, and
  nothing else, and no entry is changed or lost.
- A saved timeline reads back with the same events and times, including failures and forced
  power-offs. A timeline that's loaded from any other file keeps the panel's order and delays and
  ends in a state, or it's refused. A replay never touches the board, and a save never replaces a
  file.
- The program's own code can't crash at an index, an overflow or a broken precondition.

One thing is checked at run time: the program stops with a panic if the sleep for a delay is ever
cut short, which Stet's library says can't happen.

## What's only tested

- The menus, and that each choice does what it says, including `retry`, `back` and no answer.
  Generated keys check that a terminal's menus act only on a whole word or an arrow's choice.
- That Esc, Ctrl-C and Ctrl-D take back what was typed, and that a terminal drops what was typed
  before the warning. These are tried with generated keys, and on a real pseudo-terminal.
- That input that can't be read makes the exit code 1.
- The printed rows and messages, and the pace of a replay.
- Powering down at a signal, at a closed output pipe or at the end of the input. Nothing can be read
  from a closed pipe, so there the tests know the steps only by how long they take.
- Noticing that the program has been stopped, raising no line after that, and finishing the
  power-down despite a second Ctrl-C.
- Generated faults, answers, slow steps and stops are also run against a separate model of the
  panel, which fails the test at any step that's early or out of order.

Nothing covers a program that's killed, that runs out of memory, or that's still running 5 s after
it was told to stop. It leaves the panel as it stood.
