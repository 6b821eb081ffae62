#!/usr/bin/env python3
# Types at the built program, $PROGRAM, on a real pseudo-terminal. A simulated one doesn't gather
# lines or act on Ctrl-C and Ctrl-D, as a real one does whenever no question is drawn on it.
import os
import signal

from pseudo_terminal import CTRL_C, CTRL_D, DRAWN, DUMB, ESC, POWER_DOWN, POWER_UP
from pseudo_terminal import Session, events_in, with_answers

BY_LINES = [DUMB, 'TERM=xterm "$PROGRAM" {} 2>&1 | cat']


def check_no_answer(command, cancel):
    with Session(command, "--fail analog-on") as session:
        session.expect_no_step("save\r", "this folder:")
        session.expect_no_step("run.json" + cancel, "Nothing was saved.")
        session.wait_for("and leave")
        session.press("on\r")
        session.wait_for("cut all power now")
        session.expect_no_step("force\r", "[y/N]")
        session.expect_no_step("y" + cancel, "cut all power now")
        session.expect_no_step("\r", "Type one of: retry, back, force")
        session.press("retry" + cancel)
        session.wait_for("Rolled back to off.")
    assert os.listdir() == []


def check_no_answer_typed_ahead(cancel):
    with Session(DRAWN, "--fail backlight-on") as session:
        session.press("on\r")
        session.wait_for("Plan")
        session.press("retry" + cancel + "\r")
        session.wait_for("Rolled back to off.")


def check_yes_typed_ahead(command, early):
    with Session(command, "--fail reset-release") as session:
        session.press("on\rforce\r" + early)
        session.wait_for("FAILED")
        session.expect_no_step("", "[y/N]")
        session.expect_no_step("es\r", "cut all power now")
        session.expect_no_step("force\r", "[y/N]")
        session.press("yes\r")
        session.wait_for("Power was FORCED off.")


def check_unreadable():
    with Session('TERM=xterm "$PROGRAM" 0> /dev/tty; echo "exit code $?"') as session:
        session.expect_no_step("on\r", "can't read the answer")
        session.expect_no_step("", "exit code 1\r")


def check_end_of_answers(command):
    with Session(command, "--fail logic-off") as session:
        assert session.wait_for_exit() == 0
        failure = ["FAILED: logic rail off"]
        assert events_in(session.shown) == POWER_UP + POWER_DOWN[:3] + failure + POWER_DOWN[3:]


def check_ctrl_c_with_piped_answers():
    with Session(with_answers(r"on\n")) as session:
        session.wait_for("Panel: on")
        session.wait_for("and leave")
        session.press(CTRL_C)
        assert session.wait_for_exit() == -signal.SIGINT
        assert events_in(session.shown) == POWER_UP + POWER_DOWN


for cancel in [ESC, CTRL_C, CTRL_D]:
    check_no_answer(DRAWN, cancel)
for command in BY_LINES:
    for cancel in [ESC + "\r", CTRL_D]:
        check_no_answer(command, cancel)
for cancel in [ESC, CTRL_D]:
    check_no_answer_typed_ahead(cancel)
for command in [DRAWN] + BY_LINES:
    # The last is more than the terminal hands over at once.
    for early in ["y\r", "y", "y\r" * 3000]:
        check_yes_typed_ahead(command, early)
check_unreadable()
check_ctrl_c_with_piped_answers()
check_end_of_answers("echo on | " + DRAWN)
check_end_of_answers("echo on > answers; " + DRAWN + " < answers")
