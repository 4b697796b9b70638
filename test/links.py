#!/usr/bin/env python3
"""Starts the built program, $PROGRAM, on progress files that are links.

Only the built program prints the runtime's own advice when its limits deny a file.
"""
import os
import subprocess
import tempfile
from pathlib import Path

PROGRESS = "dinner-gong 1\nlast 2\nplay 2 UUU\n"
ADVICE = "is a link that leads out of the game's folder, so give --save the file that it leads to"


def start(top, *arguments, state="state", within="."):
    """Returns what the game prints. It loads its file, and then finds that it has no terminal."""
    settings = {"XDG_STATE_HOME": str(top / state), "HOME": str(top / "home")}
    run = subprocess.run(
        [os.environ["PROGRAM"], *arguments], env=settings, cwd=top / within, text=True,
        stdin=subprocess.DEVNULL, stdout=subprocess.PIPE, stderr=subprocess.STDOUT,
        start_new_session=True)
    assert run.returncode == 1, run
    return run.stdout


def refusal(link):
    return f'dinner-gong: can\'t load progress: "{link}" {ADVICE}\n'


def new_top():
    top = Path(tempfile.mkdtemp(dir=".")).resolve()
    for folder in ["state/dinner-gong", "other"]:
        (top / folder).mkdir(parents=True)
    return top


def link_to_another_folder():
    top = new_top()
    link, file = top / "state/dinner-gong/progress", top / "other/progress"
    file.write_text(PROGRESS)
    link.symlink_to(file)
    for arguments in [[], ["--save", link]]:
        printed = start(top, *arguments)
        assert printed == refusal(link), printed
    assert link.readlink() == file and file.read_text() == PROGRESS


link_to_another_folder()
