#!/usr/bin/env python3
"""Runs the built program, $PROGRAM, as a shell's job, on a terminal that may freeze.

A simulated terminal never blocks, so only this can show what's saved when a real one does.
"""
import contextlib
import fcntl
import os
import re
import select
import signal
import struct
import subprocess
import sys
import tempfile
import termios
import time
from concurrent.futures import ThreadPoolExecutor
from pathlib import Path

KEYS = {"L": "\x1b[D", "R": "\x1b[C", ">": "\x1b[1;2C"}
CTRL_C, CTRL_L, CTRL_Z = "\x03", "\x0c", "\x1a"
LEAVE_SCREEN = "\x1b[?1049l"
NEARLY_WON = "dinner-gong 1\nlast 1\nplay 1 RRgfRRg>>>\n"
WON = "dinner-gong 1\nlast 1\nbest 1 RRgfRRgRRRRRRRRg\n"

# Starts a job in the foreground of its terminal. It reports the job's id, and then each time that
# the job is suspended or ends.
SHELL = """
import fcntl, os, signal, sys, termios
fcntl.ioctl(0, termios.TIOCSCTTY, 0)
job = os.fork()
if job == 0:
    os.setpgid(0, 0)
    signal.signal(signal.SIGTTOU, signal.SIG_IGN)
    os.tcsetpgrp(0, os.getpid())
    for each in [signal.SIGTTOU, signal.SIGTSTP, signal.SIGHUP]:
        signal.signal(each, signal.SIG_DFL)
    os.dup2(0, 1)
    os.dup2(0, 2)
    os.execv(sys.argv[1], sys.argv[1:])
print(job, flush=True)
while os.WIFSTOPPED(status := os.waitpid(job, os.WUNTRACED)[1]):
    print("suspended", flush=True)
print(os.waitstatus_to_exitcode(status), flush=True)
"""


def wait_until(is_done, what):
    deadline = time.monotonic() + 20
    while not is_done():
        assert time.monotonic() < deadline, f"gave up waiting for {what}"
        time.sleep(0.005)


class Game:
    def __init__(self, file=None):
        self.file = file or Path(tempfile.mkdtemp(dir=".")) / "progress"
        self.keyboard, self.terminal = os.openpty()
        fcntl.ioctl(self.terminal, termios.TIOCSWINSZ, struct.pack("4H", 60, 200, 0, 0))
        self.shell = subprocess.Popen(
            [sys.executable, "-c", SHELL, os.environ["PROGRAM"], "--save", self.file],
            stdin=self.terminal, stdout=subprocess.PIPE, bufsize=0, start_new_session=True)
        self.pid = int(self.shell.stdout.readline())
        self.output = b""

    def __enter__(self):
        self.wait_for("First Day")
        return self

    def __exit__(self, *_):
        with contextlib.suppress(ProcessLookupError):
            self.signal(signal.SIGKILL)
        self.shell.wait()
        os.close(self.keyboard)
        os.close(self.terminal)

    def shows(self, text, times=1):
        while select.select([self.keyboard], [], [], 0)[0]:
            self.output += os.read(self.keyboard, 65536)
        return self.output.count(text.encode()) >= times

    def wait_for(self, text, times=1):
        wait_until(lambda: self.shows(text, times), text)

    def saved(self):
        return self.file.read_text() if self.file.exists() else None

    def press(self, keys):
        """Types the keys, and waits for the game to read them."""
        os.write(self.keyboard, "".join(KEYS.get(key, key) for key in keys).encode())
        # Polling the terminal first makes it count keys that are still on their way.
        wait_until(lambda: not select.select([self.terminal], [], [], 0)[0], "keys to be read")

    def nearly_win(self):
        self.press("\rRRgfRRg>>>")
        wait_until(lambda: self.saved() == NEARLY_WON, "the first save")
        time.sleep(0.5)
        self.wait_for("Yard 1")

    def stop_output(self):
        termios.tcflow(self.terminal, termios.TCOOFF)

    def nearly_fill_output(self):
        """Leaves the terminal's buffer with room for only part of a screen."""
        writer = os.open(os.ttyname(self.terminal), os.O_WRONLY | os.O_NONBLOCK | os.O_NOCTTY)
        while select.select([], [writer], [], 0.1)[1]:
            with contextlib.suppress(BlockingIOError):
                os.write(writer, b" ")
        while not select.select([], [writer], [], 0.02)[1]:
            os.read(self.keyboard, 64)
        os.close(writer)

    def signal(self, number):
        os.kill(self.pid, number)

    def resume(self):
        self.wait_for(LEAVE_SCREEN)
        self.output = b""
        self.signal(signal.SIGCONT)

    def next_report(self):
        """On a frozen terminal, the game takes up to 12 seconds to end."""
        assert select.select([self.shell.stdout], [], [], 15)[0], "it neither ended nor stopped"
        return self.shell.stdout.readline().decode().strip()


# Each of these leaves a win that the file doesn't have, once the keys that it returns are pressed.
def latest_move(game):
    return "g"


def removed_file(game):
    game.press("g")
    game.wait_for("Everybody's home")
    wait_until(lambda: game.saved() == WON, "the win to be saved")
    game.file.unlink()
    return ""


def failed_save(game):
    game.file.write_text("bad")
    game.press("g")
    game.wait_for("Not saved")
    game.wait_for("Everybody's home")
    game.file.write_text(NEARLY_WON)
    return ""


def signal_on_frozen_terminal(leave_unsaved, freeze, last_key, number):
    with Game() as game:
        game.nearly_win()
        keys = leave_unsaved(game)
        freeze(game)
        game.press(keys + last_key)
        time.sleep(0.1)
        game.signal(number)
        assert game.next_report() == f"-{number.value}"
        assert game.saved() == WON, f"it saved {game.saved()!r}"


def signal_amid_keys():
    with Game() as game:
        game.press("\r" + "p" * 3000)
        game.signal(signal.SIGTERM)
        game.wait_for(LEAVE_SCREEN)
        assert game.next_report() == "-15"
        shown = int(re.findall(rb"Noises (\d+)", b"Noises 0" + game.output)[-1])
        saved = re.findall("play 1 (p*)", game.saved() or "")
        assert len("".join(saved)) >= shown, f"it showed {shown} noises, and saved fewer"


def ctrl_z_straight_after_a_win():
    with Game() as game:
        game.nearly_win()
        game.press("g" + CTRL_Z)
        assert game.next_report() == "suspended"
        assert game.saved() == WON, f"it saved {game.saved()!r}"
        with Game(game.file) as second:
            second.wait_for("won with 3 noises")
        game.resume()
        game.wait_for("Everybody's home")


def ctrl_z_when_the_save_fails():
    with Game() as game:
        game.nearly_win()
        game.file.write_text("bad")
        game.press("g" + CTRL_Z)
        assert game.next_report() == "suspended"
        game.resume()
        game.wait_for("Not saved")
        assert game.saved() == "bad"
        game.file.write_text(NEARLY_WON)
        game.press("q")
        game.wait_for(LEAVE_SCREEN)
        assert game.next_report() == "0" and game.saved() == WON
        assert not game.shows("isn't saved")


def ctrl_z_in_a_replay():
    file = Path(tempfile.mkdtemp(dir=".")) / "progress"
    file.write_text(WON)
    with Game(file) as game:
        game.press("vRRRR" + CTRL_Z)
        assert game.next_report() == "suspended"
        game.resume()
        game.wait_for("Replay 1: First Day")
        game.wait_for("♪[3]", times=2)
        game.press("L")
        game.wait_for("♪ 0 ?", times=2)
        game.press("q")
        game.wait_for(LEAVE_SCREEN)
        assert game.next_report() == "0" and game.saved() == WON


def by_key(game, keys):
    game.press(keys + CTRL_Z)


def by_signal(game, keys):
    game.press(keys)
    time.sleep(0.05)
    game.signal(signal.SIGTSTP)


def suspended_game_has_saved(leave_unsaved, suspend):
    with Game() as game:
        game.nearly_win()
        suspend(game, leave_unsaved(game))
        assert game.next_report() == "suspended"
        assert game.saved() == WON, f"it saved {game.saved()!r}"

        # It carries on, and does as well a second time.
        game.resume()
        game.wait_for("Everybody's home")
        suspend(game, "u")
        assert game.next_report() == "suspended"
        assert game.saved() == WON + "play 1 RRgfRRg>>>\n", f"it saved {game.saved()!r}"

        # This is what a shell's kill does.
        game.signal(signal.SIGTERM)
        game.resume()
        assert game.next_report() == "-15"


UNSAVED = [latest_move, removed_file, failed_save]

# What the game is doing when it finds the terminal frozen. Ctrl-L draws the whole screen.
STALLS = [(Game.stop_output, key) for key in ["", "q", CTRL_C, CTRL_Z]]
STALLS += [(Game.nearly_fill_output, CTRL_L)]

cases = [(signal_on_frozen_terminal, unsaved, *stall, number)
         for unsaved in UNSAVED for stall in STALLS for number in [signal.SIGTERM, signal.SIGHUP]]
cases += [(suspended_game_has_saved, unsaved, suspend)
          for unsaved in UNSAVED for suspend in [by_key, by_signal]]
cases += [(signal_amid_keys,), (ctrl_z_straight_after_a_win,), (ctrl_z_when_the_save_fails,)]
cases += [(ctrl_z_in_a_replay,)]

# Most of the time goes on waiting for a frozen game to end, so the cases run side by side.
with ThreadPoolExecutor(len(cases)) as pool:
    runs = [(case, pool.submit(*case)) for case in cases]
failures = [f"{[getattr(part, '__name__', part) for part in case]}: {run.exception()!r}"
            for case, run in runs if run.exception()]
sys.exit("\n".join(failures) or 0)
