#!/usr/bin/env python3
# Types at the built program while its output goes through a logger.
import os

from pseudo_terminal import CTRL_C, CTRL_Q, CTRL_S, ESC, POWER_DOWN, POWER_UP
from pseudo_terminal import Session, events_in, panel_with

WARNING = """WARNING: a forced power-off drops every line at once.
It skips the ordered teardown and its delays, and may damage the panel.
Force the power off? [y/N]
"""
FAILURE = ["logic rail on", "FAILED: analog rail on"]

# None of these shows what it logs, so each is as slow as a logger can be.
# setsid takes /dev/tty away.
UNSEEN_LOGS = [
    'TERM=xterm "$PROGRAM" {} 2>&1 | cat > log',
    'TERM=xterm "$PROGRAM" {} | cat > log',
    'TERM=xterm "$PROGRAM" {} > log 2>&1',
    'TERM=dumb "$PROGRAM" {} | cat > log',
    'TERM=dumb "$PROGRAM" {} > log',
    'TERM=dumb setsid -w "$PROGRAM" {} | cat > log',
]


def read_log():
    with open("log") as log:
        return log.read()


def slow_logger(seconds):
    return f'while IFS= read -r line; do sleep {seconds}; echo "$line"; done'


def check_yes_ahead_of_a_slow_logger():
    command = 'TERM=xterm "$PROGRAM" --fail analog-on 2>&1 | ' + slow_logger(0.1)
    with Session(command) as session:
        session.press("on\r")
        session.wait_for("cut all power now")
        session.press("force\r")
        session.watch(0.08)
        session.press("y\r")
        session.watch(0.01)
        was_warned = "[y/N]" in session.shown
        session.watch(1)
        if "FORCED" in session.shown:
            assert was_warned, "forced before the warning was shown"
        else:
            session.press("y\r")
        session.wait_for("Power was FORCED off.")


# The screen is paused, so the early keys are sure to come before the warning.
def check_only_a_later_yes_counts(command, early):
    options = "--fail analog-on " + panel_with({})
    with Session(command, options, keys=CTRL_S + "on\rforce\r", first_text=None) as session:
        session.watch(0.3)
        session.press(early)
        session.watch(0.1)
        assert "WARNING" not in session.shown
        session.press(CTRL_Q)
        session.wait_for(WARNING.replace("\n", "\r\n"))
        session.press("\rforce\r")
        session.wait_for(WARNING.replace("\n", "\r\n"))
        assert "FORCED" not in read_log()
        session.press("y\rquit\r")
        assert session.wait_for_exit() == 0
    forced = ["FORCED power-off, ordered teardown skipped [off]"]
    assert events_in(read_log()) == FAILURE + forced and read_log().count(WARNING) == 2


def check_no_yes_counts_with_no_way_to_the_screen():
    command = 'TERM=xterm setsid -w "$PROGRAM" --fail analog-on 2>&1 | cat'
    with Session(command, keys="on\rforce\r") as session:
        session.wait_for("can't show the warning")
        session.expect_no_step("y\r", "Type one of: retry, back, force")
        session.press("back\rquit\r")
        assert session.wait_for_exit() == 0
        assert events_in(session.shown) == FAILURE + ["logic rail off [off]"]


# Apart from the echo of the answers, the screen has just the log's lines, each from the left edge.
def expect_whole_lines(session, answers):
    assert session.wait_for_exit() == 0
    lines = [line for line in session.shown.split("\r\n") if line not in answers]
    assert lines == read_log().split("\n"), session.shown
    assert ESC not in read_log()


def check_tee():
    answers = ["on", "retry", "off", "clear", "quit"]
    command = 'stty cols 80 rows 24; TERM=xterm "$PROGRAM" --fail backlight-on | tee log'
    with Session(command, first_text=None) as session:
        for answer in answers:
            session.wait_for("cut all power now" if answer == "retry" else "and leave")
            session.watch(0.05)
            session.press(answer + "\r")
        expect_whole_lines(session, answers)
    failure = ["FAILED: backlight on"]
    assert events_in(read_log()) == POWER_UP[:3] + failure + POWER_UP[3:] + POWER_DOWN
    assert "\nReached on.\n" in read_log() and "\nCleared 9 events.\n" in read_log()


# The trap keeps the shell waiting for both programs, as an interactive one would.
def check_ctrl_c_is_logged_by_tee():
    with Session('trap : INT; TERM=xterm "$PROGRAM" | tee -i log') as session:
        session.press("on\r")
        session.wait_for("Panel: on")
        session.wait_for("and leave")
        session.press(CTRL_C)
        session.wait_for_exit()
    assert events_in(read_log()) == POWER_UP + POWER_DOWN


# Every answer is typed ahead, so the logger is as far behind as it can be.
def check_lagging_logger(seconds):
    answers = ["on", "nonsense", "back", "save", "run.json", "replay", "quit"]
    command = 'TERM=xterm "$PROGRAM" --fail analog-on | tee log | ' + slow_logger(seconds)
    keys = "".join(answer + "\r" for answer in answers)
    with Session(command, keys=keys, first_text=None) as session:
        expect_whole_lines(session, answers)
    os.remove("run.json")


# A file shows nothing, so the questions have to be drawn.
def check_output_to_a_file():
    with Session('TERM=xterm "$PROGRAM" > log') as session:
        session.press(ESC + "[B\rquit\r")
        assert session.wait_for_exit() == 0
    assert events_in(read_log()) == POWER_UP[:3] + POWER_DOWN[1:] and "What next?" not in read_log()


check_output_to_a_file()
for seconds in [0, 0.002, 0.02]:
    check_lagging_logger(seconds)
check_tee()
check_ctrl_c_is_logged_by_tee()
for command in UNSEEN_LOGS:
    for early in ["y\r", "y"]:
        check_only_a_later_yes_counts(command, early)
check_no_yes_counts_with_no_way_to_the_screen()
check_yes_ahead_of_a_slow_logger()
