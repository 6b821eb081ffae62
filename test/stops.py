#!/usr/bin/env python3
# Stops the built program while it's held up, which can't be done on a simulated machine.
import re
from signal import SIGTERM

from pseudo_terminal import CTRL_C, CTRL_S, DRAWN, POWER_DOWN, POWER_UP, Session, events_in


def check_ctrl_c_after_a_paused_stop():
    with Session(DRAWN) as session:
        session.press("on\roff\r")
        session.wait_for("backlight off [standby]")
        session.press(CTRL_S)
        session.watch(0.5)
        session.send(SIGTERM)
        session.watch(1)
        session.press(CTRL_C)
        exit_code = session.wait_for_exit()
        assert events_in(session.shown) == POWER_UP + POWER_DOWN, events_in(session.shown)
        gaps = re.findall(r"\+(\d+\.\d+)", session.shown)[5:]
        assert all(float(gap) >= delay for gap, delay in zip(gaps, [50, 100, 30])), gaps
        assert exit_code == -SIGTERM


check_ctrl_c_after_a_paused_stop()
