#!/usr/bin/env python3
# Checks which signal ends the built program, if several come or one was ignored at startup.
from signal import SIGHUP, SIGINT, SIGQUIT, SIGTERM

from pseudo_terminal import DRAWN, POWER_DOWN, POWER_UP, README_DELAYS
from pseudo_terminal import Session, events_in, panel_with, with_answers


def check_two_signals(first, second, strongest):
    options = panel_with({**README_DELAYS, "analog-off": 1000})
    with Session(with_answers(r"on\n"), options) as session:
        session.wait_for("Panel: on")
        session.wait_for("and leave")
        session.send(first)
        session.watch(0.3)
        session.send(second)
        assert session.wait_for_exit() == -strongest, (first, second, session.exit_code)
        assert events_in(session.shown) == POWER_UP + POWER_DOWN, events_in(session.shown)


# A shell without job control starts its background jobs in this way.
def check_ignored_sigint():
    with Session("trap '' INT; " + DRAWN, panel_with({})) as session:
        session.send(SIGINT)
        session.watch(0.1)
        session.press("on\rquit\r")
        assert session.wait_for_exit() == 0
        assert events_in(session.shown) == POWER_UP + POWER_DOWN


check_ignored_sigint()
check_two_signals(SIGHUP, SIGQUIT, strongest=SIGQUIT)
check_two_signals(SIGQUIT, SIGHUP, strongest=SIGQUIT)
check_two_signals(SIGINT, SIGQUIT, strongest=SIGINT)
check_two_signals(SIGQUIT, SIGTERM, strongest=SIGTERM)
