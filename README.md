# Panel Power Sequencer

This program is for someone who is bringing up a display board, and has to take its panel through
off, standby and on without damaging it. The panel is simulated, and has four lines: a logic rail,
an analog rail, a reset line and a backlight. You pick a target state, and the program plans the
steps, waits out each one's minimum delay, and prints a timeline that you can replay or save. If a
step fails, you can retry it, turn back, or force the power off after a warning.

These are the steps and their built-in delays. You can also give [your own](#your-own-datasheet).

| Going up | Least wait before it | Coming down | Least wait before it |
|-|-:|-|-:|
| logic rail on | 500 ms | backlight off (**standby**) | 5 ms |
| analog rail on | 10 ms | reset asserted | 50 ms |
| reset released (**standby**) | 20 ms | analog rail off | 100 ms |
| backlight on (**on**) | 120 ms | logic rail off (**off**) | 30 ms |

## Running it

Build the program, and start a session.

```sh
stet build
tmp/main
```

At the menu, type a choice's whole word in either case, or move to it with the arrow keys, and press
Enter. You can answer ahead. Esc, Ctrl-C and Ctrl-D are no answer, whatever you've typed.

- `on`, `standby` and `off` take the panel to that state.
- `replay` plays back the timeline so far.
- `save` asks for a name, and writes the timeline so far to a new JSON file in the working folder.
  Choose `off` first if you want the last power-down in it.
- `clear` drops the timeline so far, and leaves the panel as it is. `replay` and `save` then cover
  only the rows that follow, whose times count from the last row that was dropped.
- `quit` powers the panel down in order, and leaves. So does no answer.

The answers can also come from a pipe or a file, with one on each line. None then comes from the
keyboard, and their end is no answer at every later question. This example turns the panel on and
saves the timeline. `--replay FILE` then checks that against the panel's rules, and plays it back.

```sh
printf 'on\nsave\nrun.json\nquit\n' | tmp/main
tmp/main --replay run.json
```

The replay looks like this. Times come from the real clock, so they vary a little.

```text
   time (ms)     gap (ms)  event
     500.968     +500.968  logic rail on
     511.172      +10.204  analog rail on
     531.446      +20.274  reset released [standby]
     651.785     +120.339  backlight on [on]
```

## When a step fails

`--fail STEP` makes the next attempt at that step fail, and may be repeated. `--help` lists the
steps. After a failure you have three choices.

- `retry` tries the step again.
- `back` turns around, and heads for the state that you came from.
- `force` drops every line at once, but only if you answer its warning with `y` or `yes`, in either
  case. Anything else leads back to the three choices. On a terminal, the warning drops all that was
  typed before it appeared, even answers that were meant for later questions.

```sh
printf 'on\nforce\nyes\nsave\nforced.json\n' | tmp/main --fail reset-release
tmp/main --replay forced.json
```

The replay shows both the failure and the forced power-off.

```text
   time (ms)     gap (ms)  event
     500.968     +500.968  logic rail on
     511.172      +10.204  analog rail on
     531.446      +20.274  FAILED: reset released
     531.502       +0.056  FORCED power-off, ordered teardown skipped [off]
```

## Your own datasheet

`--panel FILE` replaces the built-in delays with a datasheet's, and works with `--fail` or
`--replay`. This example writes a datasheet, and takes the panel up and down by it.

```sh
cat > rev-b.txt <<END
# rev B
name ACME 7
logic-on 200
analog-on 0.5 300
reset-release 40
backlight-on 250
backlight-off 0
reset-assert 15
analog-off 60
logic-off 25 400
END
printf 'on\nquit\n' | tmp/main --panel rev-b.txt
```

- The name and each of the eight steps come exactly once, in any order. Blank lines and anything
  from `#` on are ignored. The name is 1 to 40 printable ASCII characters.
- A step's first number is its minimum delay, from 0 to 10000 ms, with up to three decimal places.
- A second number is its maximum, which can't be below the minimum. Only `analog-on`,
  `reset-release`, `analog-off` and `logic-off` may have one.
- Any other file is refused, and the message names its first bad line or its missing entries.

A maximum counts from the last step that was done, so failed attempts and your time at the questions
count toward it. A step that's done later is still taken, but its row ends with a mark such as
`LATE (max 300 ms)`.

A save holds the datasheet, so `--replay` needs no other file. To check a saved run against a
revised datasheet, give both options, and that datasheet takes the saved one's place.

```sh
tmp/main --replay run.json --panel rev-b.txt
```

If any attempts came too soon by it, they're listed and nothing is played. Two did in the run that
was saved above.

```text
event 3: reset released came after 20.274 ms, and needs 40 ms
event 4: backlight on came after 120.339 ms, and needs 250 ms
```

## Stops and exit codes

SIGINT, SIGTERM, SIGHUP, SIGQUIT, SIGXCPU and a closed output pipe are *stops*. So is Ctrl-C, unless
a question is drawn on the terminal. A stop powers the panel down in order, with no questions, and
then ends the program by its signal. Otherwise the exit code is the first of these that applies.

| Code | When |
|-:|-|
| 2 | An option is wrong, or the datasheet is refused. |
| 1 | An answer couldn't be read, a file can't be replayed, or the last `save` saved nothing. |
| 101 | Output was lost, as on a full disk. |
| 1 | A row was late, even one that has been cleared since. |
| 0 | None of those happened. |

## Logging a session

```sh
tmp/main | tee -i log
```

When the output goes to another program, the questions are plain lines that go through it too, so
that program has to show them. Ctrl-C is then a stop, and `-i` keeps `tee` alive to log the
power-down. With `> log`, the menus are drawn as usual, and aren't in the log.

A logger may be any way behind, so the warning is written straight to the terminal, and only a yes
that's typed after that counts. It then goes through the logger as well, so you see it twice. If you
answer ahead of the logger, the first copy appears among the lines that are still on their way.

## What's proved

These rules hold whichever steps fail and whatever you answer. They go by the datasheet that the
session or the replay is handed, or by the built-in delays if there's none.

### Order and delays
- The backlight is never on unless both rails are up and reset was released at least the backlight's
  minimum delay earlier.
- Lines only come up in the order above and go down in its reverse, unless power is forced off.
- No step is sent to the board until its minimum delay has passed. That counts from when the board
  finished the change before it, even a failed attempt, a forced power-off or one that's been
  cleared.
- A row is marked LATE exactly when its step was done past its maximum, counting from the last step
  that was done. Resting in off, standby or on never makes a step late, and no maximum counts from a
  row that's been cleared.
- Once a datasheet's lines have been read, it's used whole or refused, and never filled in from the
  built-in delays.

### Transitions and failures
- A plan is printed before any step is taken. Unless a step fails or the program is stopped, the
  board gets just those steps, in that order, and the panel reaches the target.
- A transition ends at its target, back where it began, or forced off. A session leaves the panel
  off, unless the program is killed.
- Unless the program is being stopped, you're asked what to do after every failed step, before any
  other step is taken. Once you've chosen, you're only asked again about that failure if you chose
  `force` and then didn't say yes.
- Only failures can keep a transition going. It makes at most 8 attempts, and 8 more for each that
  fails. Each failure uses up one of the simulated board's faults.
- Power is only forced off after a step has failed and you've just answered the warning with `y` or
  `yes`, in either case. The timeline then records it as forced.

### The timeline
- The timeline gains one row for each attempt and each forced power-off, and nothing else. No row is
  changed, and none is lost unless you choose `clear`.
- Clearing drops every row, and never touches the board. Times then count from the last row that was
  dropped. The datasheet stays, and the session remembers whether a dropped row was late.
- A saved timeline reads back with the same datasheet, events, times and late steps, even one that
  starts in standby or on after a `clear`. A save never replaces a file.
- A replay never touches the board. Its file is refused unless it keeps the panel's order and
  minimum delays, from the state that it says it starts in, and ends in off, standby or on.
- The search for attempts that came too soon by a datasheet finds just those, in order.

### What the proofs rest on
The proofs assume that the board does what it reports, and that a failed step leaves its line as it
was. Both are proved of the simulated board. They also trust the clock and Stet's libraries.

The program's own code can't crash at an index, an overflow or a broken precondition. One thing is
checked at run time: the program stops with a panic if the sleep for a delay is ever cut short,
which Stet's library says can't happen.

## What's only tested

### Your answers
Showing each question, reading your answer and running just what you chose are only tested.
- Each choice does what it says, including `retry`, `back` and no answer. Generated keys check that
  a terminal's menus act only on a whole word or an arrow's choice.
- Esc, Ctrl-C and Ctrl-D take back what was typed, and a terminal drops what was typed before the
  warning. These are tried with generated keys, and on a real pseudo-terminal.
- The warning is on the screen before a yes counts, however the session is logged, and a logger's
  lines stay whole. These are tried on a real pseudo-terminal.
- Generated answers from a pipe give the same steps and exit code on a terminal as off one, whatever
  is typed, and nothing after their end is an answer.

### The datasheet in use
Reading the file that `--panel` names, and handing it to the session or the replay, are only tested.
- Every good file is accepted, and a line that can't be read is refused. A refusal names the first
  bad line, and a bad saved datasheet is refused too.
- With `--replay` and `--panel`, the attempts that are listed go by the given datasheet, and not by
  the saved one.

### The output
The wording of rows and messages, the counts, the pace of a replay and the exit code are only
tested. That includes the exit code of 1 for input that can't be read.

### Stops and waits
Noticing a signal, a closed output pipe or the end of the input is only tested, and so is that every
wait ends.
- The panel is powered down in each of those cases. Nothing can be read from a closed pipe, so there
  the tests know the steps only by how long they take.
- No line is raised after a stop, and the power-down finishes despite any number of Ctrl-Cs, however
  long the delays and however many faults are left. Stops are also tried on a real pseudo-terminal
  while the program is paused or suspended.

### Generated sessions
- A generated session takes the same steps, with the same gaps, marks and exit code, with its clears
  as without them, and its save replays just the rows since the last one.
- Generated datasheets, faults, answers, slow steps and stops are also run against a separate model
  of the panel, which fails the test at any step that's early or out of order, or wrongly marked.

## Known limits

- Nothing covers a program that's killed, that runs out of memory, or whose stop takes 5 s longer
  than its delays need, as when nobody reads its output. It leaves the panel as it stood.
- A signal that isn't listed as a stop, such as SIGUSR1, can end the program with no power-down.
- Ctrl-S and Ctrl-Z hold a transition where it is, even between two states, until you resume it.
- A check by a revised datasheet covers only the rows since the last `clear`, and doesn't say so.
- A save whose `datasheet` key is misspelled goes by the built-in delays.
- If `--panel` or `--replay` is repeated, only the last one counts.
- `--panel` and `--replay` refuse a link in the working folder that leads out of it. Name the file
  itself instead.
- When the question for a file's name is drawn on a terminal, an Enter alone that was typed ahead is
  lost, and so are the answers behind it.
- The warning counts as seen once the terminal has taken it. The program can't know of a delay
  beyond that, as over a slow SSH link.
- If the warning can't reach the terminal, as with `setsid` and `2>&1` together, the program says
  so, and power can't be forced off from the keyboard.
- Dropping the keys that were typed before the warning changes the terminal's mode for an instant.
  If a logger prints just then, the line after that one won't start at the left edge.

## Working on it

[NOTES.md](NOTES.md) has the rules that must always hold, and the finer points of the program's
behavior. `stet prove` checks the proofs, and `stet test --scripts` runs every test. A module's
tests are beside it in src/, and tests of the whole program are in src/scenes/, by subject. The
scripts in test/ run the built program on a real clock and terminal.
