# Notes

## Open questions
None.

## Rules that must always hold
1. The backlight is never on unless both rails are up and reset was released at least its minimum
   delay earlier.
2. Powering down reverses the power-up order.
3. No step comes sooner after the change before it than the datasheet in use allows, going up or
   coming down. Without a datasheet, that's the built-in delays.
4. A transition that stops partway always ends in a state the panel allows: off, standby or on.
5. Power is only forced off after I've said yes to the warning, and the timeline marks it as forced.
6. The timeline shows what really happened to the panel, and a saved one replays with the same rows
   and marks, without the datasheet's file.
7. A menu acts only on a choice that I spelled out in full or moved to with the arrow keys.
8. On a terminal, power is only forced off by a yes that I typed after the warning appeared, and
   didn't take back, even when the session is logged.
9. Unless the program is being stopped, I'm asked after every failed step, before any other step is
   taken.
10. A datasheet is used whole or refused, and never filled in from the built-in delays.
11. A row is marked LATE exactly when its step was done past its maximum.
12. `clear` never changes one of the panel's lines.
13. The timeline has every row since the latest `clear`, and none from before it.
14. Once the program is stopped, no line is raised, and no Ctrl-C cuts the power-down short.
15. Answers from a pipe or a file give the same steps and exit code on a terminal as off one.

## Other rules
- A datasheet's words are in lower case, and only spaces and tabs separate them. A byte-order mark,
  a carriage return with no line feed after it and a tab inside the name are all refused. A comment
  may hold any bytes, and a number may have leading zeros.
- A datasheet that's refused gives exit code 2, even if the `--replay` file is bad too.
- A maximum counts from the last step that was done, in either direction, to when the board finished
  this one. So failed attempts and time at the questions count. Exactly the maximum isn't late.
- A late step is still taken. Failed attempts and forced power-offs are never late.
- A wait can overrun by about a millisecond plus a thousandth of its length, which is 6 ms for a
  wait of 5 s. Under `nice` it's five thousandths, and on a busy machine it can be more. A maximum
  that close to its minimum may be missed.
- A session starts with the panel off, and counts it as having just gone off.
- A failed attempt and a forced power-off both count as a change, so the next step waits its whole
  delay after them. A forced power-off has no delay of its own, and can't fail.
- A delay counts from when the board finished the change before it, however long that took.
- Spaces around a menu's word are ignored. Any other answer, or Enter alone, shows "Type one of:"
  with the words, and asks again.
- Up and Down start from a menu's first choice, and wrap around. An arrow clears what was typed,
  and whatever is typed after an arrow counts in its place.
- A terminal is read by lines if it can't be drawn on, as with `TERM=dumb` or `> log 2>&1`, or if
  the output goes to another program. There the arrows pick nothing, an Esc takes effect at Enter,
  and Ctrl-C is SIGINT.
- Only `y` or `yes`, in either case, answers the warning. Anything else leaves the power alone,
  and goes back to the three choices.
- On a terminal, all that was typed before the warning is dropped, even answers that were meant for
  later questions. The other questions can be answered ahead, and a pipe gives every answer ahead.
- If a step fails and nobody answers, the sequencer heads for the lower of the transition's two
  states, and retries until it gets there.
- A rollback keeps the usual order and delays. If one of its steps fails, the same three choices are
  offered, and `back` then heads for the original target again.
- Esc, Ctrl-C, Ctrl-D and the end of the input are no answer at every question, whatever has been
  typed. At the main menu that means `quit`, at the warning it leads back to the three choices, and
  at the file's name nothing is saved.
- A terminal sends Alt with a key as Esc, and Ctrl-Space as it does a Ctrl-D that's typed ahead, so
  those are no answer too. A key that comes within 50 ms of an Esc, or is typed ahead behind one, is
  lost.
- Turning back from the power-down that `quit` began keeps the session open.
- SIGINT, SIGTERM, SIGHUP, SIGQUIT, SIGXCPU or a closed output pipe powers the panel down in order,
  with no questions, and then ends the program. That includes a signal that came while the program
  was paused or suspended. A closed pipe is only noticed at a print.
- If several stops come, the program ends by the first of them in this order: SIGTERM, SIGINT,
  SIGQUIT, SIGHUP, and then the others. A signal that was ignored at startup is no stop.
- A stop waits out every delay and every `--fail` that's left. The program is killed, which leaves
  the panel as it stands, only if it runs 5 s longer than the longest power-down that the session
  could need: the one from on, with all of its `--fail`s, and 10 ms to spare for each attempt. If
  SIGINT comes while an error message is waiting to be shown, that time may start some seconds late.
- `clear` works in any of the three states. The next delay and the new times both count from the
  last row that was dropped, even if that was a failed attempt or a forced power-off.
- `save` writes JSON to a new file in the working folder, and never replaces a file. It holds the
  timeline since the latest `clear`, so choose `off` first to include the last power-down. Any bytes
  in the name that aren't UTF-8 become U+FFFD.
- A save whose first row starts from standby or on says so, in `starts_in`, and is checked from that
  state. A file that doesn't say starts from off. A save with no rows is just like a new session's.
- A save holds the session's datasheet, if it has one. A file without one goes by the built-in
  delays. A file with one is refused if it has an unknown field, which may be a misspelled maximum.
- With `--replay` and `--panel`, the given datasheet takes the saved one's place. Every attempt that
  came too soon by it is listed, failed ones included, and nothing is played. Any other fault in the
  events is only reported if none came too soon. A bad saved datasheet is still refused.
- The `Datasheet:` line isn't printed for a file that's refused, or by the menu's `replay`.
- A replay only prints. It keeps the recorded pace, but waits at most 1 s between rows.
- A saved timeline that ends between two states is refused.
- Input that can't be read is reported, and counts as no answer. Its plain end is no error.
- The exit code is 1 if any answer couldn't be read, a file can't be replayed or the session's last
  `save` saved nothing, and 2 for a wrong option or datasheet. Otherwise it's 101 if output was
  lost, as on a full disk, or else 1 if any row was late. A `clear` makes up for neither a late row
  nor a `save` that saved nothing. A stop ends the program by its signal.
