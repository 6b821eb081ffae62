# Reviews

## 2027-01-07, at 3b910b2

All of this was run on the built program. "A terminal" is a pseudo-terminal with `TERM=xterm`.

### Bugs, worst first

**1. On a terminal, the end of piped answers can leave the panel powered and waiting.**
- Input: in a terminal, `printf 'on\n' | tmp/main --fail logic-off`.
- Right: by NOTES.md, the end of the input is no answer at every question. So it should power down,
  retry the failed step, end off and exit with 0. It does, in under a second, with `TERM=dumb`.
- Seen: after `FAILED: logic rail off` it draws the three choices and waits for the keyboard, with
  the logic rail up. It was still waiting 30 s later.
- `printf on | tmp/main`, with no last line feed, and `printf 'on\nsave\n' | tmp/main` both wait at
  the main menu with the panel on. Answers from `< file` do the same. After
  `printf 'on\nforce' | tmp/main --fail analog-on`, a `yes` from the keyboard forces power off.

**2. A Ctrl-C after a stop can still cut the power-down short.**
- Input: in a terminal, choose `on` and then `off`. Press Ctrl-S as `backlight off` is printed. Send
  SIGTERM half a second later, and press Ctrl-C a second after that.
- Right: the power-down finishes. By NOTES.md a second Ctrl-C doesn't cut it short, and the program
  is only killed after 5 s more than it needs. With Ctrl-Q in place of Ctrl-C, it does finish.
- Seen, 3 times of 3: it dies by SIGINT after `analog rail off`, with the logic rail up.
- It also happens with no pause. With README.md's datasheet and `backlight-off 400`, go from `on` to
  `standby`, and during that delay send SIGINT every 20 µs. It died before the panel was off, 15
  times of 15. A held Ctrl-C, at 30 a second, never did it in 600 runs.

**3. A good datasheet or save is refused if a link in the working folder leads to it.**
- Input: with README.md's datasheet in `../ds/acme`, `ln -s ../ds/acme sheet` and then
  `tmp/main --panel sheet`.
- Right: it runs by that datasheet, as `--panel ../ds/acme` does. The user named the file and can
  read it, and neither README.md nor NOTES.md rules out a link.
- Seen: `can't use the datasheet: "sheet": access is denied`, with advice to edit package.stet, and
  exit code 2. A linked folder is refused too, and so is `--replay` of a link, with exit code 1. A
  link that's outside the working folder, or that stays inside it, works.

**4. An Enter typed ahead at the file's name is lost, with every answer behind it.**
- Input: in a terminal, choose `on`. While it powers up, type `save`, Enter, Enter, `quit`, Enter.
- Right: `Nothing was saved.`, and then it powers down and exits with 1, as with `TERM=dumb`. By
  NOTES.md, every question but the warning can be answered ahead.
- Seen: it waits at the file's name with the panel on. Typing `quit` again saves a file of that
  name.

### Gaps, for the owner to decide
- **Output that's paused holds up the panel.** Ctrl-S during a power-up left it on the logic rail
  alone for as long as the pause, and made the next step late. With SIGTERM during a pause, the
  program was killed about 5 s later with the panel still powered, as README.md warns.
- **A check by a revised datasheet says nothing of cleared rows.** Save `on`, `clear`, `off`, and
  replay it with a `--panel` whose `backlight-on` is far longer. It exits with 0, and doesn't say
  that the file has no power-up to check.
- **A save whose `datasheet` key is misspelled goes by the built-in delays.** With `data_sheet`, a
  run that was late replays with no mark and exits with 0. A misspelled maximum is refused.
- **A maximum that equals its minimum is accepted, but is missed.** `reset-release 20 20` gave a
  LATE row at 20.158 ms, with no warning beforehand.
- **Signals that NOTES.md doesn't list skip the power-down.** SIGUSR1 left the panel on.

### Tried, with no bug found
- 3,000 random piped sessions with random datasheets, faults, answers, clears and saves, against a
  separate model: steps, gaps, marks, counts and exit codes. Their 2,816 saves were each replayed by
  their own datasheet and by another.
- Stops at each question, during a replay and by closing the terminal, with a 7 s power-down. Stops
  during endless input. Closed standard input and output.
- Editing keys at the warning, pastes, and arrows, Esc and Ctrl-D typed ahead.
- Odd numbers in a datasheet. Saves that were cut short, or had repeated fields or extreme times.
  Odd file names, and names that leave the folder. A save and replay of 200,000 rows.

### What's called proved
In a scratch copy, these five slips together passed every proof. README.md now says that those jobs
are only tested.
- `--panel` is ignored when there's a `--fail`.
- `--replay` ignores the datasheet that's given.
- The list of attempts that came too soon goes by the saved datasheet, and not the given one.
- A datasheet's bad lines are skipped.
- The menu's `clear` powers the panel down first.
