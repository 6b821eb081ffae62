#!/usr/bin/env python3
# Checks that only its time limit cuts a stop's power-down short, even with the output paused, which
# a simulated terminal can't be.
import re
import time
from signal import SIGINT, SIGTERM

from pseudo_terminal import CTRL_C, CTRL_Q, CTRL_S, DRAWN, DUMB, POWER_DOWN, POWER_UP
from pseudo_terminal import STOP_SIGNALS, Session, events_in, panel_with


def check_ctrl_c_after_a_paused_stop():
    with Session(DRAWN) as session:
        session.press("on\roff\r")
        session.wait_for("backlight off [standby]")
        session.press(CTRL_S)
        session.watch(0.5)
        session.send(SIGTERM)
        session.watch(1)
        session.press(CTRL_C)
        exit_code = session.wait_for_exit()
        assert events_in(session.shown) == POWER_UP + POWER_DOWN, events_in(session.shown)
        gaps = re.findall(r"\+(\d+\.\d+)", session.shown)[5:]
        assert all(float(gap) >= delay for gap, delay in zip(gaps, [50, 100, 30])), gaps
        assert exit_code == -SIGTERM


# SIGINT keeps coming for longer than the 200 ms in which the runtime takes it for a repeat.
def check_ctrl_c_never_kills(first, answers, moment, is_paused):
    with Session(DRAWN, panel_with({"backlight-off": 150, "logic-off": 150})) as session:
        session.press(answers)
        session.wait_for(moment)
        if is_paused:
            session.press(CTRL_S)
            session.watch(0.2)
        session.send(first)
        for keys in [CTRL_Q, ""]:
            deadline = time.monotonic() + 0.25
            while time.monotonic() < deadline:
                session.send(SIGINT)
                time.sleep(0.00002)
            session.press(keys)
        exit_code = session.wait_for_exit()
        assert events_in(session.shown) == POWER_UP + POWER_DOWN, (first, events_in(session.shown))
        assert exit_code in [-first, -SIGINT]


# The limit is 5 s and a little, and its output is never taken.
def check_time_limit(signal):
    with Session(DUMB, panel_with({})) as session:
        session.press(CTRL_S + "on\r")
        session.watch(0.3)
        stopped_at = time.monotonic()
        session.send(signal)
        assert session.wait_for_exit() == -signal
        assert 5 <= time.monotonic() - stopped_at < 9


for signal in [SIGINT, SIGTERM]:
    check_time_limit(signal)
for first in STOP_SIGNALS:
    check_ctrl_c_never_kills(first, "on\r", "Panel: on", is_paused=False)
    for is_paused in [False, True]:
        check_ctrl_c_never_kills(first, "on\rstandby\r", "from on to standby", is_paused)
check_ctrl_c_after_a_paused_stop()
