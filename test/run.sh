#!/bin/sh
# Runs the built program, $PROGRAM, on the real clock.
set -e
. "$(dirname "$0")/helpers.sh"

# Up and down in order, and no gap is shorter than its delay.
printf 'on\noff\nsave\nrun.json\nquit\n' | "$PROGRAM" > live
goes_up_and_down live
keeps_delays live '500 10 20 120 5 50 100 30'

# The saved file replays the same rows.
"$PROGRAM" --replay run.json > replayed
rows live > expected
rows replayed | diff expected -

# After a clear in standby, the backlight still waits for its delay, and the rest replays.
printf 'standby\nclear\non\noff\nsave\ncleared.json\n' | "$PROGRAM" > live
goes_up_and_down live
rows live | awk 'NR == 4 { exit $1 + 0 != $2 + 0 || $2 + 0 < 120 }'
"$PROGRAM" --replay cleared.json > replayed
rows live | tail -n 5 > expected
rows replayed | diff expected -

# Power is forced off after a yes, and not without one.
printf 'on\nforce\nyes\n' | "$PROGRAM" --fail analog-on > forced
grep -q 'FORCED power-off' forced
printf 'on\nforce\n' | "$PROGRAM" --fail analog-on > unanswered
rows unanswered | tail -n 1 | grep -q 'logic rail off'
[ "$(grep -c FORCED unanswered)" = 0 ]

# Input that can't be read is an error, and its plain end isn't.
exits_with 1 "$PROGRAM" < . > unread 2> complaint
grep -q "can't read the answer" complaint
[ -z "$(rows unread)" ]
"$PROGRAM" < /dev/null > ended 2> complaint
[ ! -s complaint ]

# A signal at the menu powers the panel down before it ends the program.
start_with_panel_on
kill -TERM "$program"
exits_with 143 wait "$program"
goes_up_and_down stopped

# A closed pipe powers the panel down too. Nothing more can be read, so the power-down is known by
# its length: after 650 ms of power-up, a last step that fails 40 times takes 1,200 ms more.
mkfifo piped_answers piped_output
began=$(date +%s%N)
"$PROGRAM" $(seq 40 | sed 's/.*/--fail logic-off/') < piped_answers > piped_output &
program=$!
exec 3> piped_answers
echo on >&3
grep -q 'Panel: on' piped_output
(trap '' PIPE; echo on >&3) || true  # The program may have found the closed pipe already.
exits_with 141 wait "$program"
[ $(($(date +%s%N) - began)) -ge 1850000000 ]

# A long file is checked to its last event, which is out of order.
awk 'BEGIN {
  printf "{\"events\":["
  for (i = 1; i <= 200000; i++) {
    printf "{\"at_micros\":%d000000,\"event\":{\"done\":\"logic_%s\"}},", i, i % 2 ? "on" : "off"
  }
  print "{\"at_micros\":300000000000,\"event\":{\"done\":\"backlight_on\"}}]}"
}' > long.json
exits_with 1 "$PROGRAM" --replay long.json 2> refused
grep -q 'event 200001: the step is out of order' refused
