#!/usr/bin/env python3
# Stops the built program while it's paused or suspended, which a simulated machine can't do.
from signal import SIGINT

from pseudo_terminal import CTRL_C, CTRL_S, CTRL_Z, DRAWN, POWER_DOWN, POWER_UP
from pseudo_terminal import STEPS, Session, events_in, panel_with

BASH = "TERM=xterm HISTFILE= exec bash --norc -i"
README_DELAYS = dict(zip(STEPS, [200, "0.5 300", 40, 250, 0, 15, 60, "25 400"]))


def check_ctrl_c_in_a_paused_power_up():
    with Session(DRAWN, panel_with({**README_DELAYS, "reset-release": 1000})) as session:
        session.press("on\r")
        session.wait_for("gap (ms)")
        session.wait_for("analog rail on")
        session.watch(0.1)
        session.press(CTRL_S)
        session.watch(2)
        session.press(CTRL_C)
        assert session.wait_for_exit() == -SIGINT
        assert events_in(session.shown) == POWER_UP[:3] + POWER_DOWN[1:], events_in(session.shown)


def check_kill_of_a_suspended_job():
    options = panel_with({**README_DELAYS, "backlight-on": 1000})
    with Session(BASH, keys=f'"$PROGRAM" {options}\r') as session:
        session.press("on\r")
        session.wait_for("reset released [standby]")
        session.press(CTRL_Z)
        session.watch(2)
        session.press("kill %1\r")
        session.wait_for("logic rail off [off]")
        assert events_in(session.shown) == POWER_UP[:3] + POWER_DOWN[1:], events_in(session.shown)


check_ctrl_c_in_a_paused_power_up()
check_kill_of_a_suspended_job()
