#!/usr/bin/env python3
"""Starts the built program, $PROGRAM, on progress files that are links.

Only the built program prints the runtime's own advice when its limits deny a file.
"""
import os
import random
import subprocess
import tempfile
from pathlib import Path

PROGRESS = "dinner-gong 1\nlast 2\nplay 2 UUU\n"
ADVICE = "is a link that leads out of the game's folder, so give --save the file that it leads to"


def start(top, *arguments, state="state", within="."):
    """Returns what the game prints. It loads its file, and then finds that it has no terminal."""
    settings = {"XDG_STATE_HOME": str(top / state), "HOME": str(top / "home")}
    run = subprocess.run(
        [os.environ["PROGRAM"], *arguments], env=settings, cwd=top / within, text=True,
        stdin=subprocess.DEVNULL, stdout=subprocess.PIPE, stderr=subprocess.STDOUT,
        start_new_session=True)
    assert run.returncode == 1, run
    return run.stdout


def refusal(link):
    return f'dinner-gong: can\'t load progress: "{link}" {ADVICE}\n'


def new_top():
    top = Path(tempfile.mkdtemp(dir=".")).resolve()
    for folder in ["state/dinner-gong", "other"]:
        (top / folder).mkdir(parents=True)
    return top


def link_to_another_folder():
    top = new_top()
    link, file = top / "state/dinner-gong/progress", top / "other/progress"
    file.write_text(PROGRESS)
    link.symlink_to(file)
    for arguments in [[], ["--save", link]]:
        printed = start(top, *arguments)
        assert printed == refusal(link), printed
    assert link.readlink() == file and file.read_text() == PROGRESS


# Ways to write the game's folder and another one in a link. `alias` is a link to `state`.
INSIDE = ["", "./", "sub/", "sub/../", "../dinner-gong/", "{top}/state/dinner-gong/",
          "{top}/{state}/dinner-gong/", "../../other/../state/dinner-gong/", "inward/"]
OUTSIDE = ["../", "../../other/", "{top}/other/", "{top}/other/dinner-gong/", "sub/../../",
           "{top}/state/dinner-gong-2/", "outward/"]


def drawn_links(seed):
    """The game follows a chain of links if it ends in its folder, and otherwise says one line."""
    draw = random.Random(seed)
    top = new_top()
    folder = top / "state/dinner-gong"
    for name in ["state/dinner-gong/sub", "state/dinner-gong-2", "other/dinner-gong"]:
        (top / name).mkdir()
    if draw.random() < 0.3:
        folder = folder.rename(top / "state/moved")
        (top / "state/dinner-gong").symlink_to("moved")
    (top / "alias").symlink_to("state")
    (folder / "inward").symlink_to("sub")
    (folder / "outward").symlink_to(top / "other")
    (folder / "backup").write_text(PROGRESS)
    state = draw.choice(["state", "alias"])
    target = draw.choice(INSIDE + OUTSIDE).format(top=top, state=state) + "file"
    if draw.random() < 0.3:
        (folder / "hop").symlink_to(target)
        target = "hop"
    (folder / "progress").symlink_to(target)

    end = (folder / "progress").resolve()
    # The game knows a third name for its folder only by finding the file there, as links.stet says.
    has_third_name = folder.name == "moved" and state == "alias"
    exists = has_third_name or draw.random() < 0.7
    if exists:
        end.write_text("bad")  # The complaint about this shows that the link was followed.

    usual = top / state / "dinner-gong/progress"
    named, within = draw.choice([(None, "."), (usual, "."), ("progress", folder)])
    arguments = ["--save", named] if named else []
    printed = start(top, *arguments, state=state, within=within)
    if end.is_relative_to(folder):
        expected = "line 1 is bad" if exists else "can't use the terminal"
        is_right = expected in printed and printed.count("\n") == 1
    else:
        is_right = printed == refusal(named or usual)
    assert is_right, f"seed {seed}, a link to {target}: {printed}"


def links_that_are_not_the_usual_file():
    top = new_top()
    (top / "other/file").write_text("bad")
    (top / "state/dinner-gong/progress").symlink_to(top / "other/file")
    (top / "progress").symlink_to("other/file")
    assert "line 1 is bad" in start(top, "--save", "progress")
    assert "line 1 is bad" in start(top, "--save", top / "state/dinner-gong/../../other/file")

    # The folder under HOME is the game's too, even when it isn't the usual one.
    folder = top / "home/.local/state/dinner-gong"
    folder.mkdir(parents=True)
    (folder / "saves").symlink_to(top / "other")
    assert start(top, "--save", folder / "saves/file") == refusal(folder / "saves/file")


def link_by_another_name_for_the_folder():
    top = new_top()
    (top / "game").symlink_to("state/dinner-gong")
    (top / "state/dinner-gong/file").write_text("bad")
    (top / "state/dinner-gong/progress").symlink_to(top / "game/file")
    assert "line 1 is bad" in start(top)


def link_to_itself():
    top = new_top()
    (top / "state/dinner-gong/progress").symlink_to("progress")
    assert start(top).endswith("the path or the operation is invalid\n")


for seed in range(300):
    drawn_links(seed)
link_to_another_folder()
links_that_are_not_the_usual_file()
link_by_another_name_for_the_folder()
link_to_itself()
