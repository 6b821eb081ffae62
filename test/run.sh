#!/bin/sh
# Runs the built program, $PROGRAM, on the real clock. It starts in an empty folder.
set -e

rows() { grep -F ' +' "$1"; }

# Up and down in order, and no gap is shorter than its delay in milliseconds.
printf 'on\noff\nsave\nrun.json\nquit\n' | "$PROGRAM" > live
rows live | awk '
  BEGIN { split("500 10 20 120 5 50 100 30", delay) }
  $2 + 0 < delay[NR] + 0 { print "too soon: " $0; is_bad = 1 }
  END { exit is_bad || NR != 8 }'
rows live | cut -c 28- > events
diff - events <<END
logic rail on
analog rail on
reset released [standby]
backlight on [on]
backlight off [standby]
reset asserted
analog rail off
logic rail off [off]
END

# The saved file replays the same rows.
"$PROGRAM" --replay run.json > replayed
rows live > expected
rows replayed | diff expected -

# After a clear in standby, the backlight still waits for its delay, and the rest replays.
printf 'standby\nclear\non\noff\nsave\ncleared.json\n' | "$PROGRAM" > live
rows live | cut -c 28- | diff events -
rows live | awk 'NR == 4 { exit $1 + 0 != $2 + 0 || $2 + 0 < 120 }'
"$PROGRAM" --replay cleared.json > replayed
rows live | tail -n 5 > expected
rows replayed | diff expected -

# Power is forced off after a yes, and not without one.
printf 'on\nforce\nyes\n' | "$PROGRAM" --fail analog-on > forced
grep -q 'FORCED power-off' forced
printf 'on\nforce\n' | "$PROGRAM" --fail analog-on > unanswered
rows unanswered | tail -n 1 | grep -q 'logic rail off'
[ "$(grep -c FORCED unanswered)" = 0 ]

# Input that can't be read is an error, and its plain end isn't.
code=0
"$PROGRAM" < . > unread 2> complaint || code=$?
[ "$code" = 1 ]
grep -q "can't read the answer" complaint
[ -z "$(rows unread)" ]
"$PROGRAM" < /dev/null > ended 2> complaint
[ ! -s complaint ]

# A signal at the menu powers the panel down before it ends the program.
mkfifo answers
: > stopped
"$PROGRAM" < answers > stopped &
program=$!
exec 3> answers
echo on >&3
tries=0
until grep -q 'Panel: on' stopped; do
  tries=$((tries + 1))
  [ "$tries" -lt 300 ]
  sleep 0.1
done
kill -TERM "$program"
code=0
wait "$program" || code=$?
[ "$code" = 143 ]
rows stopped | cut -c 28- | diff events -

# A closed pipe powers the panel down too. Nothing more can be read, so the power-down is known by
# its length: after 650 ms of power-up, a last step that fails 40 times takes 1,200 ms more.
mkfifo piped_answers piped_output
began=$(date +%s%N)
"$PROGRAM" $(seq 40 | sed 's/.*/--fail logic-off/') < piped_answers > piped_output &
program=$!
exec 3> piped_answers
echo on >&3
grep -q 'Panel: on' piped_output
(trap '' PIPE; echo on >&3) || true  # The program may have found the closed pipe already.
code=0
wait "$program" || code=$?
[ "$code" = 141 ]
[ $(($(date +%s%N) - began)) -ge 1850000000 ]

# A long file is checked to its last event, which is out of order.
awk 'BEGIN {
  printf "{\"events\":["
  for (i = 1; i <= 200000; i++) {
    printf "{\"at_micros\":%d000000,\"event\":{\"done\":\"logic_%s\"}},", i, i % 2 ? "on" : "off"
  }
  print "{\"at_micros\":300000000000,\"event\":{\"done\":\"backlight_on\"}}]}"
}' > long.json
code=0
"$PROGRAM" --replay long.json 2> refused || code=$?
[ "$code" = 1 ]
grep -q 'event 200001: the step is out of order' refused
