#!/bin/sh
# Runs the built program, $PROGRAM, by a datasheet on the real clock.
set -e
. "$(dirname "$0")/helpers.sh"

# The maximums are far off, so that a busy machine makes no step late.
cat > sheet <<END
name ACME 7
logic-on 200
analog-on 0.5 10000
reset-release 40
backlight-on 250
backlight-off 0
reset-assert 15
analog-off 60
logic-off 25 10000
END

# No gap is shorter than its minimum.
printf 'on\nquit\n' | "$PROGRAM" --panel sheet > live
[ "$(head -n 1 live)" = 'Datasheet: ACME 7' ]
keeps_delays live '200 0.5 40 250 0 15 60 25'

# A late step is marked, and replays the same once the datasheet's file is gone.
sed 's/^logic-off.*/logic-off 250 400/' sheet > tight
printf 'standby\noff\nretry\nsave\nlate.json\n' |
  exits_with 1 "$PROGRAM" --panel tight --fail logic-off > late
rows late | tail -n 1 | grep -qF 'logic rail off [off] LATE (max 400 ms)'

# Lost output outranks it.
printf 'standby\noff\nretry\n' |
  exits_with 101 "$PROGRAM" --panel tight --fail logic-off > /dev/full 2> /dev/null
exits_with 101 "$PROGRAM" --replay late.json > /dev/full 2> /dev/null

# It still counts once it's been cleared, but isn't in a later save.
printf 'standby\noff\nretry\nclear\nstandby\nsave\ncleared.json\n' |
  exits_with 1 "$PROGRAM" --panel tight --fail logic-off > cleared
grep -q '^Cleared 7 events.$' cleared
grep -q '^Saved 3 events.$' cleared
printf 'standby\noff\nretry\nclear\n' |
  exits_with 101 "$PROGRAM" --panel tight --fail logic-off > /dev/full 2> /dev/null
"$PROGRAM" --replay cleared.json > replayed

rm tight
exits_with 1 "$PROGRAM" --replay late.json > replayed
rows late > expected_rows
rows replayed | diff expected_rows -

# A stop waits out a power-down of more than 5 s, and then ends the program by its signal.
sed 's/^analog-off.*/analog-off 2700/' sheet > slow
start_with_panel_on --panel slow --fail analog-off
kill -TERM "$program"
exits_with 143 wait "$program"
rows stopped | awk '/analog rail off/ && $2 + 0 >= 2700 { waits++ } END { exit waits != 2 }'
rows stopped | tail -n 1 | grep -q 'logic rail off \[off\]$'
