#!/usr/bin/env python3
# Types at the built program while its output goes through a logger.
from pseudo_terminal import Session


def slow_logger(seconds):
    return f'while IFS= read -r line; do sleep {seconds}; echo "$line"; done'


def check_yes_ahead_of_a_slow_logger():
    command = 'TERM=xterm "$PROGRAM" --fail analog-on 2>&1 | ' + slow_logger(0.1)
    with Session(command) as session:
        session.press("on\r")
        session.wait_for("cut all power now")
        session.press("force\r")
        session.watch(0.08)
        session.press("y\r")
        session.watch(0.01)
        was_warned = "[y/N]" in session.shown
        session.watch(1)
        if "FORCED" in session.shown:
            assert was_warned, "forced before the warning was shown"
        else:
            session.press("y\r")
        session.wait_for("Power was FORCED off.")


check_yes_ahead_of_a_slow_logger()
