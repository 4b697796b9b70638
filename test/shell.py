#!/usr/bin/env python3
"""Runs the built program, $PROGRAM, as a shell's job, on a terminal that may freeze.

A simulated terminal never blocks, so only this can show what's saved when a real one does.
"""
import fcntl
import os
import select
import signal
import struct
import subprocess
import sys
import tempfile
import termios
import time
from concurrent.futures import ThreadPoolExecutor
from pathlib import Path

KEYS = {"R": "\x1b[C", ">": "\x1b[1;2C"}
NEARLY_WON = "dinner-gong 1\nlast 1\nplay 1 RRgfRRg>>>\n"
WON = "dinner-gong 1\nlast 1\nbest 1 RRgfRRgRRRRRRRRg\n"

# Starts a job in the foreground of its terminal. It reports the job's id, and then each time that
# the job is suspended or ends.
SHELL = """
import fcntl, os, signal, sys, termios
fcntl.ioctl(0, termios.TIOCSCTTY, 0)
job = os.fork()
if job == 0:
    os.setpgid(0, 0)
    signal.signal(signal.SIGTTOU, signal.SIG_IGN)
    os.tcsetpgrp(0, os.getpid())
    for each in [signal.SIGTTOU, signal.SIGTSTP, signal.SIGHUP]:
        signal.signal(each, signal.SIG_DFL)
    os.dup2(0, 1)
    os.dup2(0, 2)
    os.execv(sys.argv[1], sys.argv[1:])
print(job, flush=True)
while os.WIFSTOPPED(status := os.waitpid(job, os.WUNTRACED)[1]):
    print("suspended", flush=True)
print(os.waitstatus_to_exitcode(status), flush=True)
"""


def wait_until(is_done, what):
    deadline = time.monotonic() + 20
    while not is_done():
        assert time.monotonic() < deadline, f"gave up waiting for {what}"
        time.sleep(0.005)


class Game:
    def __init__(self, file=None):
        self.file = file or Path(tempfile.mkdtemp(dir=".")) / "progress"
        self.keyboard, self.terminal = os.openpty()
        fcntl.ioctl(self.terminal, termios.TIOCSWINSZ, struct.pack("4H", 24, 80, 0, 0))
        self.shell = subprocess.Popen(
            [sys.executable, "-c", SHELL, os.environ["PROGRAM"], "--save", self.file],
            stdin=self.terminal, stdout=subprocess.PIPE, bufsize=0, start_new_session=True)
        self.pid = int(self.shell.stdout.readline())
        self.output = b""

    def __enter__(self):
        self.wait_for("First Day")
        return self

    def __exit__(self, *_):
        try:
            self.signal(signal.SIGKILL)
        except ProcessLookupError:
            pass
        self.shell.wait()
        os.close(self.keyboard)
        os.close(self.terminal)

    def shows(self, text):
        while select.select([self.keyboard], [], [], 0)[0]:
            self.output += os.read(self.keyboard, 65536)
        return text.encode() in self.output

    def wait_for(self, text):
        wait_until(lambda: self.shows(text), text)

    def saved(self):
        return self.file.read_text() if self.file.exists() else None

    def press(self, keys):
        """Types the keys, and waits for the game to read them."""
        os.write(self.keyboard, "".join(KEYS.get(key, key) for key in keys).encode())
        # Polling the terminal first makes it count keys that are still on their way.
        wait_until(lambda: not select.select([self.terminal], [], [], 0)[0], "keys to be read")

    def nearly_win(self):
        self.press("\rRRgfRRg>>>")
        wait_until(lambda: self.saved() == NEARLY_WON, "the first save")
        time.sleep(0.5)
        self.wait_for("Yard 1")

    def stop_output(self):
        termios.tcflow(self.terminal, termios.TCOOFF)

    def signal(self, number):
        os.kill(self.pid, number)

    def next_report(self):
        """On a frozen terminal, the game takes up to 12 seconds to end."""
        assert select.select([self.shell.stdout], [], [], 15)[0], "it neither ended nor stopped"
        return self.shell.stdout.readline().decode().strip()


def signal_on_frozen_terminal(number):
    with Game() as game:
        game.nearly_win()
        game.stop_output()
        game.press("g")
        time.sleep(0.1)
        game.signal(number)
        assert game.next_report() == f"-{number.value}"
        assert game.saved() == WON, f"it saved {game.saved()!r}"


cases = [(signal_on_frozen_terminal, number) for number in [signal.SIGTERM, signal.SIGHUP]]

# Most of the time goes on waiting for a frozen game to end, so the cases run side by side.
with ThreadPoolExecutor(len(cases)) as pool:
    runs = [(case, pool.submit(*case)) for case in cases]
failures = [f"{case[0].__name__}{case[1:]}: {run.exception()!r}" for case, run in runs
            if run.exception()]
sys.exit("\n".join(failures) or 0)
