# Reviews

Bugs 1, 2, 5, 6 and 7 have been fixed since. Bugs 3 and 4, and the gaps, are still open.

## 2027-01-07, at 3b910b2

All of this was run on the built program. "A terminal" is a pseudo-terminal with `TERM=xterm`.

### Bugs, worst first

**1. On a terminal, the end of piped answers can leave the panel powered and waiting.**
- Input: in a terminal, `printf 'on\n' | tmp/main --fail logic-off`.
- Right: by NOTES.md, the end of the input is no answer at every question. So it should power down,
  retry the failed step, end off and exit with 0. It does, in under a second, with `TERM=dumb`.
- Seen: after `FAILED: logic rail off` it draws the three choices and waits for the keyboard, with
  the logic rail up. It was still waiting 30 s later.
- `printf on | tmp/main`, with no last line feed, and `printf 'on\nsave\n' | tmp/main` both wait at
  the main menu with the panel on. Answers from `< file` do the same. After
  `printf 'on\nforce' | tmp/main --fail analog-on`, a `yes` from the keyboard forces power off.

**2. A Ctrl-C after a stop can still cut the power-down short.**
- Input: in a terminal, choose `on` and then `off`. Press Ctrl-S as `backlight off` is printed. Send
  SIGTERM half a second later, and press Ctrl-C a second after that.
- Right: the power-down finishes. By NOTES.md a second Ctrl-C doesn't cut it short, and the program
  is only killed after 5 s more than it needs. With Ctrl-Q in place of Ctrl-C, it does finish.
- Seen, 3 times of 3: it dies by SIGINT after `analog rail off`, with the logic rail up.
- It also happens with no pause. With README.md's datasheet and `backlight-off 400`, go from `on` to
  `standby`, and during that delay send SIGINT every 20 µs. It died before the panel was off, 15
  times of 15. A held Ctrl-C, at 30 a second, never did it in 600 runs.

**3. A good datasheet or save is refused if a link in the working folder leads to it.**
- Input: with README.md's datasheet in `../ds/acme`, `ln -s ../ds/acme sheet` and then
  `tmp/main --panel sheet`.
- Right: it runs by that datasheet, as `--panel ../ds/acme` does. The user named the file and can
  read it, and neither README.md nor NOTES.md rules out a link.
- Seen: `can't use the datasheet: "sheet": access is denied`, with advice to edit package.stet, and
  exit code 2. A linked folder is refused too, and so is `--replay` of a link, with exit code 1. A
  link that's outside the working folder, or that stays inside it, works.

**4. An Enter typed ahead at the file's name is lost, with every answer behind it.**
- Input: in a terminal, choose `on`. While it powers up, type `save`, Enter, Enter, `quit`, Enter.
- Right: `Nothing was saved.`, and then it powers down and exits with 1, as with `TERM=dumb`. By
  NOTES.md, every question but the warning can be answered ahead.
- Seen: it waits at the file's name with the panel on. Typing `quit` again saves a file of that
  name.

### Gaps, for the owner to decide
- **Output that's paused holds up the panel.** Ctrl-S during a power-up left it on the logic rail
  alone for as long as the pause, and made the next step late. With SIGTERM during a pause, the
  program was killed about 5 s later with the panel still powered, as README.md warns.
- **A check by a revised datasheet says nothing of cleared rows.** Save `on`, `clear`, `off`, and
  replay it with a `--panel` whose `backlight-on` is far longer. It exits with 0, and doesn't say
  that the file has no power-up to check.
- **A save whose `datasheet` key is misspelled goes by the built-in delays.** With `data_sheet`, a
  run that was late replays with no mark and exits with 0. A misspelled maximum is refused.
- **A maximum that equals its minimum is accepted, but is missed.** `reset-release 20 20` gave a
  LATE row at 20.158 ms, with no warning beforehand.
- **Signals that NOTES.md doesn't list skip the power-down.** SIGUSR1 left the panel on.

### Tried, with no bug found
- 3,000 random piped sessions with random datasheets, faults, answers, clears and saves, against a
  separate model: steps, gaps, marks, counts and exit codes. Their 2,816 saves were each replayed by
  their own datasheet and by another.
- Stops at each question, during a replay and by closing the terminal, with a 7 s power-down. Stops
  during endless input. Closed standard input and output.
- Editing keys at the warning, pastes, and arrows, Esc and Ctrl-D typed ahead.
- Odd numbers in a datasheet. Saves that were cut short, or had repeated fields or extreme times.
  Odd file names, and names that leave the folder. A save and replay of 200,000 rows.

### What's called proved
In a scratch copy, these five slips together passed every proof. README.md now says that those jobs
are only tested.
- `--panel` is ignored when there's a `--fail`.
- `--replay` ignores the datasheet that's given.
- The list of attempts that came too soon goes by the saved datasheet, and not the given one.
- A datasheet's bad lines are skipped.
- The menu's `clear` powers the panel down first.

## 2027-01-07, second review, at 4002d06

This looked where the review above didn't, and the code hasn't changed since. All of it was run on
the built program, with "a terminal" as above. What README.md calls proved wasn't checked again.

### Bugs, worst first

**5. A line is raised after a stop, if the program was held up when the stop came.**
- Input: in a terminal, choose `on`. Press Ctrl-S once the plan is printed, and Ctrl-C 1.5 s later.
- Right: the logic rail, which came up during the pause, goes down again, and nothing else comes up.
  By NOTES.md, no line is raised after the stop.
- Seen, 8 times of 8: `analog rail on` is done after the Ctrl-C, and only then does it roll back.
  It's the same with `TERM=dumb`, and with SIGTERM, SIGHUP or SIGQUIT followed by Ctrl-Q.
- It can light the backlight. With README.md's datasheet and `reset-release 1000`, press Ctrl-S
  after `analog rail on`, and Ctrl-C 2 s later. It prints `backlight on [on]` and `Reached on.`
  before it powers down, 5 times of 5.
- It also happens with no paused output. In bash, choose `on`, press Ctrl-Z just after
  `reset released [standby]`, and run `kill %1` half a second later. The backlight came on after the
  kill, 7 times of 10.
- Each time, one line was raised, and the panel then went down in order. This isn't bug 2, where the
  power-down is cut short.

**6. If the output lags, a `y` that's typed before the warning appears forces the power off.**
- Input: in a terminal, run the program through a slow logger, as below. Choose `on`. At the three
  choices type `force`, Enter, and 0.3 s later, with no warning on the screen yet, `y`, Enter.

      tmp/main --fail analog-on 2>&1 | while read -r l; do sleep 0.5; echo "$l"; done

- Right: the `y` is dropped, and the warning waits for its own answer. That's rule 8 of NOTES.md,
  which makes no exception for piped output, and NOTES.md counts `2>&1 | tee` as a terminal.
- Seen, 3 times of 3: `FORCED power-off, ordered teardown skipped [off]`. It's the same with a lag
  of 0.1 s and a `y` after 80 ms.

**7. Logging a session with `| tee` garbles the screen.**
- Input: in an 80-column tmux, `tmp/main --fail backlight-on | tee log`. Choose `on`, `retry`,
  `off`, `clear` and `quit`, each after its menu has appeared.
- Right: whole lines, each from the left edge, as SPEC.md asks. That's how it looks with
  `2>&1 | tee log`, or with no pipe.
- Seen, 19 times of 20: lines start where the one before ended, and wrap in the middle of a word.

          1108.035     +457.171  backlight on [on]
                                                  Reached on.

                                                             Panel: on (logic on, anal
      og on, reset released, backlight on)

- A line can also land inside the menu, as in `> on       Panel: off (logic off, ...`. With a filter
  that takes 20 ms a line, the plan and the rows overwrite the three choices after a failure, so
  that `back` and its meaning can't be read. The steps themselves were right.

### Gaps, for the owner to decide
- **A repeated `--panel` or `--replay` drops all but the last, with no warning.**
  `--replay missing.json --replay good.json` exits with 0. So does a check by two datasheets, when
  the run is too fast for the first.
- **Ctrl-Z suspends a transition between two states.** The panel stays as it is until `fg`, `bg` or
  a kill. NOTES.md doesn't mention Ctrl-Z.

### Tried, with no bug found
- Ctrl-Z at the menu, and then `fg`, `bg` or `kill`. A piped session in the background, and `nohup`.
  The terminal's modes and cursor after `quit`, Ctrl-C and three signals.
- Terminals of size 0, one row or one column, a resize while typing, and an unset or unknown `TERM`.
- On a terminal: answers from a slow pipe, a closed output pipe with a 7 s power-down, and a closed
  standard error. A `force` and `yes` that were waiting in the input weren't acted on after a stop.
- Four sessions saving to one name at once, 100 times: one won each time, and its file was whole.
  SIGTERM during 300 saves left a file just when it said `Saved`, and no temporary one. Saves with a
  file size limit of 0 and in a deleted folder.
- A datasheet or save from a pipe or `/dev/stdin`, a datasheet replaced during the session, and the
  program piped into itself.
- Saves that were reformatted, doubled or nested, or had a step twice in their datasheet, two cases
  in one event, nulls or other spellings of a number.
- A paste of 200,000 characters takes 0.1 s. Sent as plain keys, 20,000 take 30 s, but nobody would
  type that many.
