#!/usr/bin/env python3
# Checks that only steps down follow a stop, even one that came while the built program was paused
# or suspended, which a simulated one can't be.
from signal import SIGCONT, SIGINT, SIGSTOP

from pseudo_terminal import CTRL_C, CTRL_Q, CTRL_S, CTRL_Z, DRAWN, POWER_DOWN, POWER_UP
from pseudo_terminal import README_DELAYS, STEPS, STOP_SIGNALS
from pseudo_terminal import Session, events_in, panel_with, with_answers

BASH = "TERM=xterm HISTFILE= exec bash --norc -i"


def check_ctrl_c_in_a_paused_power_up():
    with Session(DRAWN, panel_with({**README_DELAYS, "reset-release": 1000})) as session:
        session.press("on\r")
        session.wait_for("gap (ms)")
        session.wait_for("analog rail on")
        session.watch(0.1)
        session.press(CTRL_S)
        session.watch(2)
        session.press(CTRL_C)
        assert session.wait_for_exit() == -SIGINT
        assert events_in(session.shown) == POWER_UP[:3] + POWER_DOWN[1:], events_in(session.shown)


def check_kill_of_a_suspended_job():
    options = panel_with({**README_DELAYS, "backlight-on": 1000})
    with Session(BASH, keys=f'"$PROGRAM" {options}\r') as session:
        session.press("on\r")
        session.wait_for("reset released [standby]")
        session.press(CTRL_Z)
        session.watch(2)
        session.press("kill %1\r")
        session.wait_for("logic rail off [off]")
        assert events_in(session.shown) == POWER_UP[:3] + POWER_DOWN[1:], events_in(session.shown)


# Holds the program up for longer than its delays, and stops it meanwhile. Returns how many attempts
# it may have made by then, since a pause holds back the row of the last one.
def stop_while_held_up(session, signal, is_paused):
    session.press(CTRL_S) if is_paused else session.send(SIGSTOP)
    session.watch(0.25)
    attempts = len(events_in(session.shown)) + is_paused
    session.send(signal)
    session.press(CTRL_Q) if is_paused else session.send(SIGCONT)
    assert session.wait_for_exit() == -signal, (signal, session.exit_code)
    return attempts


def check_only_steps_down_follow(signal, is_paused, slow_step):
    with Session(DRAWN, panel_with({STEPS[slow_step]: 150})) as session:
        session.press("on\r")
        session.wait_for("gap (ms)")
        for event in POWER_UP[:slow_step]:
            session.wait_for(event)
        attempts = stop_while_held_up(session, signal, is_paused)
        events = events_in(session.shown)
        height = len(events) // 2
        assert height <= attempts, (signal, is_paused, events)
        assert events == POWER_UP[:height] + POWER_DOWN[4 - height :], events


def check_no_waiting_answer_counts(signal):
    options = "--fail logic-on " + panel_with({"logic-on": 150})
    with Session(with_answers(r"on\nforce\nyes\n"), options) as session:
        attempts = stop_while_held_up(session, signal, is_paused=True)
        assert events_in(session.shown)[attempts:] == [], events_in(session.shown)


for signal in STOP_SIGNALS:
    for slow_step in range(4):
        for is_paused in [False, True]:
            check_only_steps_down_follow(signal, is_paused, slow_step)
    check_no_waiting_answer_counts(signal)
check_ctrl_c_in_a_paused_power_up()
check_kill_of_a_suspended_job()
