#!/usr/bin/env python3
"""Follows README.md's advice to a player, on a real disk, while two animators edit the shot."""
import json
from concurrent.futures import ThreadPoolExecutor
from pathlib import Path

from tool import conform

PICTURES = 120
TURNS = 15


def read_shot():
    return json.loads(Path("shot/shot.json").read_text())


def open_frame(frame):
    try:
        return Path(f"shot/playback/{frame:06}.jpg").read_text()
    except FileNotFoundError:
        return None


def play():
    """Returns the shot.json that was played, or None if an edit got in the way."""
    saved = read_shot()
    shot = saved["shot"]
    ready = [frame for span in saved["ready"] for frame in range(span["first"], span["last"] + 1)]
    opened = [open_frame(frame) for frame in ready]
    if read_shot()["shot"]["revision"] != shot["revision"]:
        return None
    wanted = [shot["pictures"][number - 1]["source"] for number in shot["timeline"]["frames"]]
    assert opened == [wanted[frame - 1] for frame in ready], f"revision {shot['revision']}"
    return saved


def animate(*edits):
    for _ in range(TURNS):
        for edit in edits:
            conform("shot", edit)


# Each picture holds its own name.
names = [f"{number}.jpg" for number in range(PICTURES)]
for name in names:
    Path(name).write_text(name)
conform("shot", "init")
conform("shot", f"capture {' '.join(names)}")

played = 0
with ThreadPoolExecutor() as pool:
    animators = [
        pool.submit(animate, "hold 1 7", "cut 3-9"),
        pool.submit(animate, "move 1-10 100", "reshoot 20-40 5.jpg"),
    ]
    while not all(animator.done() for animator in animators):
        played += play() is not None
    for animator in animators:
        animator.result()

assert played > 0, "the player never got through"
last = play()
assert last["finished"] and last["shot"]["revision"] == 1 + 4 * TURNS
assert len(last["shot"]["timeline"]["frames"]) == PICTURES
