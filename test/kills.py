#!/usr/bin/env python3
"""Kills real updates of a long shot, one after another, and checks shot.json against the disk."""
import json
import os
import subprocess
from pathlib import Path

from tool import command_line, conform

PICTURES = 200
EXPOSURES = 50


def audit(wanted):
    saved = json.loads(Path("shot/shot.json").read_text())
    ready = [frame for span in saved["ready"] for frame in range(span["first"], span["last"] + 1)]
    for frame in ready:
        assert Path(f"shot/playback/{frame:06}.jpg").read_text() == wanted[frame - 1], frame
    if saved["finished"]:
        assert len(ready) == len(wanted)
        assert sorted(os.listdir("shot/playback")) == [f"{frame:06}.jpg" for frame in ready]
    return saved["finished"]


# Each picture holds its own name.
names = [f"{number}.jpg" for number in range(PICTURES)]
for name in names:
    Path(name).write_text(name)
conform("shot", "init")
conform("shot", f"capture --on {EXPOSURES} {' '.join(names)}")
wanted = [name for name in names for _ in range(EXPOSURES)]
assert audit(wanted)

versions = [[], wanted]
going_back = {10: ("undo", 10), 11: ("redo", 11), 12: ("restore 2", 2), 13: ("undo", 13)}
interrupted = 0
for turn in range(14):
    if turn in going_back:
        edit, revision = going_back[turn]
        wanted = versions[revision]
    elif turn % 2 == 0:
        edit, wanted = "hold 1 170", wanted[:1] * 170 + wanted
    else:
        edit, wanted = "cut 1-230", wanted[230:]
    with subprocess.Popen(command_line("shot", edit), stdout=subprocess.PIPE) as update:
        # The first line says that the edit is saved, and each later one follows a batch.
        for _ in range(1 + turn):
            update.stdout.readline()
        update.kill()
    interrupted += not audit(wanted)
    versions.append(wanted)
    history = conform("shot", "history").splitlines()
    assert [line.split()[-2] for line in history] == [f"{len(frames):,}" for frames in versions]

assert interrupted > 0, "every update finished before its kill"
conform("shot", "sync")
assert audit(wanted)
assert [path.read_text() for path in sorted(Path("shot/pictures").iterdir())] == names
assert sorted(os.listdir("shot")) == ["pictures", "playback", "shot.json"]
