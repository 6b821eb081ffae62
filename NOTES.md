# Notes

## Open questions
- **Is it enough that a terminal that can't be drawn on is read by lines?** That's so with
  `TERM=dumb` or `2>&1 | tee`. There the arrows pick nothing, an Esc takes effect at Enter, and
  Ctrl-C is SIGINT, so it powers down and ends the program. The rules below still hold.

## Rules that must always hold
1. The backlight is never on unless both rails are up and reset was released at least its minimum
   delay earlier.
2. Powering down reverses the power-up order.
3. No step comes sooner after the change before it than its minimum delay, going up or coming down.
4. A transition that stops partway always ends in a state the panel allows: off, standby or on.
5. Power is only forced off after I've said yes to the warning, and the timeline marks it as forced.
6. The timeline shows what really happened to the panel, and a saved one replays the same.
7. A menu acts only on a choice that I spelled out in full or moved to with the arrow keys.
8. On a terminal, power is only forced off by a yes that I typed after the warning appeared, and
   didn't take back.
9. Unless the program is being stopped, I'm asked after every failed step, before any other step is
   taken.

## Other rules
- A session starts with the panel off, and counts it as having just gone off.
- A failed attempt and a forced power-off both count as a change, so the next step waits its whole
  delay after them. A forced power-off has no delay of its own, and can't fail.
- A delay counts from when the board finished the change before it, however long that took.
- Spaces around a menu's word are ignored. Any other answer, or Enter alone, shows "Type one of:"
  with the words, and asks again.
- Up and Down start from a menu's first choice, and wrap around. An arrow clears what was typed,
  and whatever is typed after an arrow counts in its place.
- Only `y` or `yes`, in either case, answers the warning. Anything else leaves the power alone,
  and goes back to the three choices.
- On a terminal, all that was typed before the warning is dropped, even answers that were meant for
  later questions. The other questions can be answered ahead, and a pipe gives every answer ahead.
- If a step fails and nobody answers, the sequencer heads for the lower of the transition's two
  states, and retries until it gets there.
- A rollback keeps the usual order and delays. If one of its steps fails, the same three choices are
  offered, and `back` then heads for the original target again.
- Esc, Ctrl-C, Ctrl-D and the end of the input are no answer at every question, whatever has been
  typed. At the main menu that means `quit`, at the warning it leads back to the three choices, and
  at the file's name nothing is saved.
- A terminal sends Alt with a key as Esc, and Ctrl-Space as it does a Ctrl-D that's typed ahead, so
  those are no answer too. A key that comes within 50 ms of an Esc, or is typed ahead behind one, is
  lost.
- Turning back from the power-down that `quit` began keeps the session open.
- SIGINT, SIGTERM, SIGHUP, SIGQUIT, SIGXCPU or a closed output pipe powers the panel down in order,
  with no questions, and then ends the program. No line is raised after the stop, and a second
  Ctrl-C doesn't cut it short. A closed pipe is only noticed at a print. The program is killed if
  it's still running 5 s after the stop, which leaves the panel as it stands.
- `save` writes JSON to a new file in the working folder, and never replaces a file. It holds the
  timeline so far, so choose `off` first to include the last power-down. Any bytes in the name that
  aren't UTF-8 become U+FFFD.
- A replay only prints. It keeps the recorded pace, but waits at most 1 s between rows.
- A saved timeline that ends between two states is refused.
- Input that can't be read is reported, and counts as no answer. Its plain end is no error.
- The exit code is 1 if any answer couldn't be read, a file can't be replayed or the session's last
  `save` saved nothing, and 2 for a wrong option. It's 101 if output was lost, as on a full disk.
