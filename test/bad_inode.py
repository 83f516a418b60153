#!/usr/bin/env python3
"""Has the real disk give EIO on every call that names certain files, as a damaged inode does."""
import json
import os
import subprocess
import sys
from pathlib import Path

from tool import command_line, conform

if subprocess.run("strace -o /dev/null true", shell=True, capture_output=True).returncode != 0:
    Path(os.environ["SKIP_FILE"]).write_text("it needs strace")
    sys.exit()


def with_faults(command, bad, calls="%file"):
    """The tool names a file from the shot's folder, or from the folder that it's in."""
    faults = [f"-P{name}" for path in bad for name in (path, os.path.basename(path))]
    strace = ["strace", "-f", "-o", "/dev/null", *faults, "-e", f"inject={calls}:error=EIO"]
    return subprocess.run(strace + command_line("s", command), capture_output=True, text=True)


def marks():
    saved = json.loads(Path("s/shot.json").read_text())
    return [(span["first"], span["last"]) for span in saved["ready"]], saved["finished"]


def shown():
    return "".join(path.read_text() for path in sorted(Path("s/playback").iterdir()))


for letter in "abc":
    Path(f"{letter}.jpg").write_text(letter)
conform("s", "init")
conform("s", "capture a.jpg b.jpg --on 2")
bad = ["pictures/000001-ca978112ca1bbdca.jpg", "playback/000001.jpg", "playback/000002.jpg"]

outcome = with_faults("verify", bad)
assert outcome.returncode == 3 and f"unreadable: {bad[0]}" in outcome.stderr, outcome
assert marks() == ([(3, 4)], False)
assert "ready: 3-4\nnot ready: 1-2\n" in with_faults("status", bad).stdout

outcome = with_faults("capture c.jpg", bad)
assert outcome.returncode == 4 and all(path in outcome.stderr for path in bad), outcome
assert marks() == ([(3, 5)], False) and shown() == "aabbc"

outcome = with_faults("cut 1-2", bad)
assert outcome.returncode == 4 and all(path in outcome.stderr for path in bad[1:]), outcome
assert marks() == ([(3, 3)], False) and shown() == "aac"

conform("s", "sync")
assert marks() == ([(1, 3)], True) and shown() == "bbc"

# The picture is recaptured if the disk lets its file be moved, and the edit is saved either way.
outcome = with_faults("insert 1 a.jpg", bad[:1])
assert outcome.returncode == 4 and "isn't restored" in outcome.stderr, outcome
assert marks() == ([(2, 4)], False)
assert "moved 1 stray file" in with_faults("reshoot 1 a.jpg --defer", bad[:1], "openat2").stdout
conform("s", "sync")
assert shown() == "abbc"
