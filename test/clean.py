#!/usr/bin/env python3
"""Empties the strays folder of a copied shot on a real disk, whatever is in it."""
import os
import shutil
from pathlib import Path

from tool import conform

for letter in "ab":
    Path(f"{letter}.jpg").write_text(letter * 100_000)
conform("shot", "init")
conform("shot", "capture a.jpg b.jpg --on 600")
shutil.copytree("shot", "copy")
conform("copy", "sync")
assert conform("copy", "clean") == "deleted 1,200 stray files\n"
assert sorted(os.listdir("copy")) == ["pictures", "playback", "shot.json"]

# With a picture missing, it reads the strays, and mustn't wait on a pipe or follow a link.
next(Path("copy/pictures").glob("000002-*")).unlink()
conform("copy", "cut 601-1200")
junk = Path("copy/strays/0")
junk.mkdir()
os.mkfifo(junk / "pipe")
(junk / "file").symlink_to("../../../b.jpg")
(junk / "folder").symlink_to("../../../shot")
(junk / os.fsdecode(b"not \xff UTF-8")).touch()

# This file's path is longer than the 4,096 bytes that a system call takes.
start = Path.cwd()
os.chdir(junk)
for _ in range(100):
    os.mkdir("deep" * 20)
    os.chdir("deep" * 20)
Path(".hidden").touch()
os.chdir(start)

assert conform("copy", "clean") == "kept strays/1/000601.jpg\ndeleted 604 stray files\n"
conform("copy", "capture copy/strays/1/000601.jpg")
assert conform("copy", "clean") == "deleted 1 stray file\n"
for shot in ["shot", "copy"]:
    assert conform(shot, "verify") == "2 pictures intact\n"
    assert sorted(os.listdir(shot)) == ["pictures", "playback", "shot.json"]
