# Panel Power Sequencer

Takes a simulated display panel through off, standby and on. You pick a target, and it plans the
steps, waits out each one's minimum delay, and prints a timeline that you can replay or save. If a
step fails, you can retry it, turn back, or force the power off after a warning.

These are the built-in delays. `--panel FILE` replaces them with your own panel's.

| Going up | Least wait before it | Coming down | Least wait before it |
|-|-:|-|-:|
| logic rail on | 500 ms | backlight off (**standby**) | 5 ms |
| analog rail on | 10 ms | reset asserted | 50 ms |
| reset released (**standby**) | 20 ms | analog rail off | 100 ms |
| backlight on (**on**) | 120 ms | logic rail off (**off**) | 30 ms |

## Running it

    stet build
    tmp/main

On a terminal, type a choice's whole word in either case, or move to it with the arrow keys, and
press Enter. The menu has `on`, `standby`, `off`, `replay`, `save`, `clear` and `quit`, and after a
failure it has `retry`, `back` and `force`. Leaving powers the panel down in order.

From a pipe or a file, give one word on each line. No answer then comes from the keyboard, though
Ctrl-C still stops the program, and the end of the answers is no answer at every later question.

`clear` drops the timeline so far and leaves the panel as it is, whether that's off, standby or on.
`replay` and `save` then cover only the rows that follow, whose times count from the last row that
was dropped. A late row that's been cleared still makes the session's exit code 1.

Esc, Ctrl-C and Ctrl-D are no answer, whatever you've typed. A menu can be answered ahead, but on a
terminal the warning drops whatever was typed before it appeared.

`--fail STEP` makes the next attempt at that step fail, and may be repeated. `--help` lists the
steps. `--replay FILE` checks a saved timeline against the panel's rules, and plays it back.

    printf 'on\nforce\nyes\nsave\nrun.json\n' | tmp/main --fail reset-release
    tmp/main --replay run.json

The replay looks like this. Times come from the real clock, so they vary a little.

       time (ms)     gap (ms)  event
         500.968     +500.968  logic rail on
         511.172      +10.204  analog rail on
         531.446      +20.274  FAILED: reset released
         531.502       +0.056  FORCED power-off, ordered teardown skipped [off]

## Logging a session

    tmp/main | tee -i log

When the output goes to another program, the questions are plain lines that go through it too, so
that program has to show them. Ctrl-C is then a stop, and `-i` keeps `tee` alive to log the
power-down. With `> log`, the menus are drawn as usual, and aren't in the log.

A logger may be any way behind, so the warning is written straight to the terminal, and only a yes
that's typed after that counts. It then goes through the logger as well, so you see it twice. If you
answer ahead of the logger, the first copy appears among the lines that are still on their way.

There are three limits:
- The warning counts as seen once the terminal has taken it. The program can't know of a delay
  beyond that, as over a slow SSH link.
- If it can't reach the terminal, as with `setsid` and `2>&1` together, it says so, and power can't
  be forced off from the keyboard.
- Dropping the keys that were typed before the warning changes the terminal's mode for an instant.
  If a logger prints just then, the line after that one won't start at the left edge.

## Your own datasheet

`--panel FILE` reads a datasheet, and works with `--fail` or `--replay`.

    # rev B
    name ACME 7
    logic-on 200
    analog-on 0.5 300
    reset-release 40
    backlight-on 250
    backlight-off 0
    reset-assert 15
    analog-off 60
    logic-off 25 400

- The name and each of the eight steps come exactly once, in any order. Blank lines and anything
  from `#` on are ignored. The name is 1 to 40 printable ASCII characters.
- A step's first number is its minimum delay, from 0 to 10000 ms, with up to three decimal places.
- A second number is its maximum, which can't be below the minimum. Only `analog-on`,
  `reset-release`, `analog-off` and `logic-off` may have one.
- Any other file is refused with exit code 2, and its first bad line or its missing entries.

A maximum counts from the last step that was done, so failed attempts and your time at the questions
count toward it. A step that's done later is still taken, but its row ends with ` LATE (max 300 ms)`
and the exit code is 1.

A save holds the datasheet, so `--replay` needs no other file. To check a saved run against a
revised datasheet, give both options. If any attempts came too soon by it, they're listed, nothing
is played, and the exit code is 1.

    $ tmp/main --replay run.json --panel rev-b.txt
    event 3: reset released came after 20.000 ms, and needs 40 ms

## What's proved

These rules hold whichever steps fail and whatever you answer. They assume that the board does what
it reports, and that a failed step leaves its line as it was. Both are proved of the simulated
board. They also trust the clock and Stet's libraries.

The proofs stop short of these jobs, which are only tested:
- **The datasheet in use:** reading the file that `--panel` names, and handing it to the session or
  the replay. The rules go by the datasheet that's handed over, or by the table above if none is.
- **Your answers:** showing each question, reading your answer, and running just what you chose.
- **The output:** the wording of rows and messages, the counts and the exit code.
- **Stops:** noticing a signal, a closed output pipe or the end of the input.

Order and delays:
- The backlight is never on unless both rails are up and reset was released at least the backlight's
  minimum delay earlier.
- Lines only come up in the order above and go down in its reverse, unless power is forced off.
- No step is sent to the board until its minimum delay has passed. That counts from when the board
  finished the change before it, even a failed attempt, a forced power-off or one that's been
  cleared.
- A row is marked LATE exactly when its step was done past its maximum, counting from the last step
  that was done. Resting in off, standby or on never makes a step late, and no maximum counts from a
  row that's been cleared.
- A datasheet is used whole or refused, and never filled in from the built-in delays. That's proved
  from its lines once they've been read. Reading them, refusing a line that can't be read and
  accepting every good file are only tested.

Transitions and failures:
- A plan is printed before any step is taken. Unless a step fails or the program is stopped, the
  board gets just those steps, in that order, and the panel reaches the target.
- A transition ends at its target, back where it began, or forced off. A session leaves the panel
  off, unless the program is killed.
- Unless the program is being stopped, you're asked what to do after every failed step, before any
  other step is taken. Once you've chosen, you're only asked again about that failure if you chose
  `force` and then didn't say yes.
- Only failures can keep a transition going. It makes at most 8 attempts, and 8 more for each that
  fails. Each failure uses up one of the simulated board's faults. That every wait ends is only
  tested.
- Power is only forced off after a step has failed and you've just answered the warning with `y` or
  `yes`, in either case. The timeline then records it as forced.

The timeline:
- It gains one row for each attempt and each forced power-off, and nothing else. No row is changed,
  and none is lost unless you choose `clear`.
- Clearing drops every row, and never touches the board. Times then count from the last row that was
  dropped. The datasheet stays, and the session remembers whether a dropped row was late.
- A saved timeline reads back with the same datasheet, events, times and late steps, even one that
  starts in standby or on after a `clear`. A save never replaces a file.
- A replay never touches the board. Its file is refused unless it keeps the panel's order and
  minimum delays, from the state that it says it starts in, and ends in off, standby or on.
- With `--replay` and `--panel`, just the attempts that came too soon are listed, in order. Finding
  them by a datasheet is proved. That it's the given one, and not the saved one, is only tested.

The program's own code can't crash at an index, an overflow or a broken precondition. One thing is
checked at run time: the program stops with a panic if the sleep for a delay is ever cut short,
which Stet's library says can't happen.

## What's only tested

- The menus, and that each choice does what it says, including `retry`, `back` and no answer.
  Generated keys check that a terminal's menus act only on a whole word or an arrow's choice.
- That Esc, Ctrl-C and Ctrl-D take back what was typed, and that a terminal drops what was typed
  before the warning. These are tried with generated keys, and on a real pseudo-terminal.
- That the warning is on the screen before a yes counts, however the session is logged, and that a
  logger's lines stay whole. These are tried on a real pseudo-terminal.
- That generated answers from a pipe give the same steps and exit code on a terminal as off one,
  whatever is typed, and that nothing after their end is an answer.
- That input that can't be read makes the exit code 1.
- That a refusal names a datasheet's first bad line, and that a bad saved datasheet is refused.
- The printed rows and messages, and the pace of a replay.
- That a generated session takes the same steps, with the same gaps, marks and exit code, with its
  clears as without them, and that its save replays just the rows since the last one.
- Powering down at a signal, at a closed output pipe or at the end of the input. Nothing can be read
  from a closed pipe, so there the tests know the steps only by how long they take.
- Noticing that the program has been stopped, raising no line after that, and finishing the
  power-down despite any number of Ctrl-Cs, however long the delays and however many faults are
  left. Stops are also tried on a real pseudo-terminal while the program is paused or suspended.
- Generated datasheets, faults, answers, slow steps and stops are also run against a separate model
  of the panel, which fails the test at any step that's early or out of order, or wrongly marked.

Nothing covers a program that's killed, that runs out of memory, or whose stop takes 5 s longer than
its delays need, as when nobody reads its output. It leaves the panel as it stood.

## Known limits

- Ctrl-S and Ctrl-Z hold a transition where it is, even between two states, until you resume it.
- A signal that isn't listed as a stop, such as SIGUSR1, can end the program with no power-down.
- A check by a revised datasheet covers only the rows since the last `clear`, and doesn't say so.
- A save whose `datasheet` key is misspelled goes by the built-in delays.
- If `--panel` or `--replay` is repeated, only the last one counts.
- `--panel` and `--replay` refuse a link in the working folder that leads out of it. Name the file
  itself instead.
- When the question for a file's name is drawn on a terminal, an Enter alone that was typed ahead is
  lost, and so are the answers behind it.
