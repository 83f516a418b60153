#!/usr/bin/env python3
"""Checks what a history costs in space, and in CPU time, since scripts share the disk."""
import json
import resource
from pathlib import Path

from tool import conform


def cpu_seconds():
    usage = resource.getrusage(resource.RUSAGE_CHILDREN)
    return usage.ru_utime + usage.ru_stime


def cost_of(shot, command):
    start = cpu_seconds()
    conform(shot, command)
    return cpu_seconds() - start


def capture(contents, options=""):
    Path("next.jpg").write_text(contents)
    return cost_of("walk", f"capture next.jpg {options}")


def without_history(text):
    saved = json.loads(text)
    del saved["shot"]["history"]
    return json.dumps(saved, separators=(",", ":"))


conform("walk", "init")
for number in range(2_000):
    capture(f"picture {number}", "--defer")
conform("walk", "sync")
manifest = Path("walk/shot.json")
whole = manifest.read_text()
assert len(whole) - len(without_history(whole)) < 2_000_000
assert cost_of("walk", "undo") < 1

# The same capture is made again and again, with and without the history.
timings = {whole: [], without_history(whole): []}
for _ in range(15):
    for text, seconds in timings.items():
        manifest.write_text(text)
        seconds.append(capture("one more"))
assert min(timings[whole]) <= 2 * min(timings[without_history(whole)]), list(timings.values())

# An old shot's history starts with a copy of its frames, so that's the largest.
names = [f"{number}.jpg" for number in range(1_000)]
for name in names:
    Path(name).write_text(name)
conform("run", "init")
conform("run", f"capture {' '.join(names)} --on 100 --defer")
manifest = Path("run/shot.json")
manifest.write_text(without_history(manifest.read_text()))
size = manifest.stat().st_size
edits = ["move 1 100000", "hold 1 1 --cut 99999", "undo", "redo", "cut 7", "insert 9 5.jpg"]
edits += ["reshoot 50000 7.jpg", "restore 1", "pin 5 oh", "unpin 5"]
for edit in edits * 10:
    conform("run", f"{edit} --defer")
assert manifest.stat().st_size - size < 1_000_000
