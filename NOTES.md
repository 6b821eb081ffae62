# Notes

## Open questions
None.

## Rules that must always hold
1. The backlight is never on unless both rails are up and reset was released at least its minimum
   delay earlier.
2. Powering down reverses the power-up order.
3. No step comes sooner after the change before it than the datasheet in use allows, going up or
   coming down. Without a datasheet, that's the built-in delays.
4. A transition that stops partway always ends in a state the panel allows: off, standby or on.
5. Power is only forced off after I've said yes to the warning, and the timeline marks it as forced.
   On a terminal, that's a yes that I typed after the warning appeared, and didn't take back, even
   when the session is logged.
6. The timeline shows what really happened to the panel, with every row since the latest `clear` and
   none from before it. A saved one replays with the same rows and marks, without the datasheet's
   file.
7. A menu acts only on a choice that I spelled out in full or moved to with the arrow keys.
8. Unless the program is being stopped, I'm asked after every failed step, before any other step is
   taken.
9. A datasheet is used whole or refused, and never filled in from the built-in delays.
10. A row is marked LATE exactly when its step was done past its maximum.
11. `clear` never changes one of the panel's lines.
12. Once the program is stopped, no line is raised, and no Ctrl-C cuts the power-down short.
13. Answers from a pipe or a file give the same steps and exit code on a terminal as off one.

## Other rules
These are the ones that neither SPEC.md nor README.md gives.

### Datasheets and delays
- A datasheet's words are in lower case, and only spaces and tabs separate them. A byte-order mark,
  a carriage return with no line feed after it and a tab inside the name are all refused. A comment
  may hold any bytes, and a number may have leading zeros.
- A session starts with the panel off, and counts it as having just gone off.
- A maximum counts from a step in either direction, up to when the board finished this one. Exactly
  the maximum isn't late.
- A wait can overrun by about a millisecond plus a thousandth of its length, which is 6 ms for a
  wait of 5 s. Under `nice` it's five thousandths, and on a busy machine it can be more. A maximum
  that close to its minimum may be missed.

### Questions
- Spaces around a menu's word are ignored. Any other answer, or Enter alone, shows "Type one of:"
  with the words, and asks again.
- Up and Down start from a menu's first choice, and wrap around. An arrow clears what was typed,
  and whatever is typed after an arrow counts in its place.
- A terminal that can't be drawn on, as with `TERM=dumb` or `> log 2>&1`, gets plain lines as a
  logged one does. With plain lines the arrows pick nothing, and an Esc takes effect at Enter.
- A terminal sends Alt with a key as Esc, and Ctrl-Space as it does a Ctrl-D that's typed ahead, so
  those are no answer too. A key that comes within 50 ms of an Esc, or is typed ahead behind one, is
  lost.
- Input that can't be read is reported, and counts as no answer. Its plain end is no error.

### Failures
- If a step fails and nobody answers, the sequencer heads for the lower of the transition's two
  states, and retries until it gets there.
- If a step of a rollback fails, `back` heads for the original target again.
- Turning back from the power-down that `quit` began keeps the session open.
- A forced power-off has no delay of its own, and can't fail.

### Stops
- A signal that came while the program was paused or suspended is still a stop, but one that was
  ignored at startup isn't. A closed pipe is only noticed at a print.
- If several stops come, the program ends by the first of them in this order: SIGTERM, SIGINT,
  SIGQUIT, SIGHUP, and then the others.
- A stop's time limit is 5 s more than the longest power-down that the session could need: the one
  from on, with all of its `--fail`s, and 10 ms to spare for each attempt. The program is killed at
  that limit. If SIGINT comes while an error message is waiting to be shown, that time may start
  some seconds late.

### Saves and replays
- With no answer at the file's name, nothing is saved. Any bytes in the name that aren't UTF-8
  become U+FFFD.
- A save whose first row starts from standby or on says so, in `starts_in`. A file that doesn't say
  starts from off. A save with no rows is just like a new session's.
- A file without a datasheet goes by the built-in delays. A file with one is refused if it has an
  unknown field, which may be a misspelled maximum.
- With `--replay` and `--panel`, any other fault in the events is only reported if no attempt came
  too soon. A bad saved datasheet is still refused, though the given one would take its place.
- The `Datasheet:` line isn't printed for a file that's refused, or by the menu's `replay`.
- A replay keeps the recorded pace, but waits at most 1 s between rows.
