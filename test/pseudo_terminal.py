# Runs the built program, $PROGRAM, on a real pseudo-terminal, for the scripts in this folder.
import errno
import os
import pty
import re
import select
import time
from signal import SIG_DFL, SIGHUP, SIGINT, SIGPIPE, SIGQUIT, SIGTERM, SIGXCPU
from signal import signal as set_handler

ESC, CTRL_C, CTRL_D, CTRL_Q, CTRL_S, CTRL_Z = "\x1b", "\x03", "\x04", "\x11", "\x13", "\x1a"
DRAWN = 'TERM=xterm exec "$PROGRAM" {}'
DUMB = 'TERM=dumb exec "$PROGRAM" {}'

POWER_UP = ["logic rail on", "analog rail on", "reset released [standby]", "backlight on [on]"]
POWER_DOWN = [
    "backlight off [standby]",
    "reset asserted",
    "analog rail off",
    "logic rail off [off]",
]
STOP_SIGNALS = [SIGINT, SIGTERM, SIGHUP, SIGQUIT, SIGXCPU]
STEPS = "logic-on analog-on reset-release backlight-on".split()
STEPS += "backlight-off reset-assert analog-off logic-off".split()
README_DELAYS = dict(zip(STEPS, [200, "0.5 300", 40, 250, 0, 15, 60, "25 400"]))


# Returns the option for a datasheet with these delays, and none before the other steps.
def panel_with(delays):
    with open("sheet", "w") as sheet:
        sheet.write("name Any\n" + "".join(f"{step} {delays.get(step, 0)}\n" for step in STEPS))
    return "--panel sheet"


# A command whose answers come from a pipe that never ends.
def with_answers(answers):
    return f"mkfifo pipe; exec 0<> pipe; rm pipe; printf '{answers}' >&0; {DRAWN}"


# Picks out the timeline's rows, and drops their times.
def events_in(output):
    return re.findall(r"\+\d+\.\d{3}  ([^\r\n]*)", output)


class Session:
    def __init__(self, command, options="", keys="", first_text="and leave"):
        self.first_text = first_text
        self.shown, self.unread, self.exit_code = "", "", None
        self.pid, self.terminal = pty.fork()
        if self.pid == 0:
            # The program would go on ignoring those that this script was started with ignored.
            for kind in STOP_SIGNALS + [SIGPIPE]:
                set_handler(kind, SIG_DFL)
            os.execvp("sh", ["sh", "-c", command.format(options)])
        self.press(keys)

    def __enter__(self):
        if self.first_text:
            self.wait_for(self.first_text)
        return self

    def __exit__(self, *_):
        os.close(self.terminal)
        if self.exit_code is None:
            os.waitpid(self.pid, 0)

    def press(self, keys):
        os.write(self.terminal, keys.encode())

    # This reaches the program if the command runs it by exec.
    def send(self, signal):
        os.kill(self.pid, signal)

    # Returns false if nothing was shown by the deadline, or nothing has the terminal open any more.
    def read(self, deadline):
        if not select.select([self.terminal], [], [], max(deadline - time.monotonic(), 0))[0]:
            return False
        try:
            text = os.read(self.terminal, 65536).decode()
        except OSError as error:
            assert error.errno == errno.EIO
            return False
        self.shown += text
        self.unread += text
        return text != ""

    # Returns what was shown before the text.
    def wait_for(self, text):
        deadline = time.monotonic() + 20
        while text not in self.unread:
            assert self.read(deadline), (text, self.unread)
        before, _, self.unread = self.unread.partition(text)
        return before

    def watch(self, seconds):
        deadline = time.monotonic() + seconds
        while self.read(deadline):
            pass

    # Returns the exit code, or minus the signal that ended it.
    def wait_for_exit(self):
        began = time.monotonic()
        self.watch(20)
        assert time.monotonic() - began < 20, self.shown
        self.exit_code = os.waitstatus_to_exitcode(os.waitpid(self.pid, 0)[1])

        # On a busy machine, the runtime sometimes exits with this signal's code in place of it.
        return -SIGXCPU if self.exit_code == 128 + SIGXCPU else self.exit_code

    # Presses the keys, and checks that the text comes next, with no row of the timeline before it.
    def expect_no_step(self, keys, text):
        self.press(keys)
        shown = self.wait_for(text)
        assert " +" not in shown, shown
