# What the shell scripts in this folder share. Each starts in an empty folder, and finds the built
# program in $PROGRAM.

# Prints the timeline's rows from a file of output.
rows() { grep -F ' +' "$1"; }

# Runs the command, and checks its exit code.
exits_with() {
  expected=$1
  shift
  code=0
  "$@" || code=$?
  [ "$code" = "$expected" ]
}

# Checks that the file has a row for each of these delays in ms, and that no gap is shorter.
keeps_delays() {
  rows "$1" | awk -v delays="$2" '
    BEGIN { count = split(delays, delay) }
    $2 + 0 < delay[NR] + 0 { print "too soon: " $0; is_bad = 1 }
    END { exit is_bad || NR != count }'
}

# Checks that the file's rows are a whole power-up and then a whole power-down.
goes_up_and_down() {
  rows "$1" | cut -c 28- > actual_events
  diff - actual_events <<END
logic rail on
analog rail on
reset released [standby]
backlight on [on]
backlight off [standby]
reset asserted
analog rail off
logic rail off [off]
END
}

# Starts the program in the background with these options, and waits at its menu with the panel on.
# Its process is then $program, and its output goes to the file `stopped`.
start_with_panel_on() {
  mkfifo answers
  : > stopped
  "$PROGRAM" "$@" < answers > stopped &
  program=$!
  exec 3> answers
  echo on >&3
  tries=0
  until grep -q 'Panel: on' stopped; do
    tries=$((tries + 1))
    [ "$tries" -lt 300 ]
    sleep 0.1
  done
}
