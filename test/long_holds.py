#!/usr/bin/env python3
"""Rearranges holds that come near ext4's limit of 65,000 links to one file."""
import os
from pathlib import Path

from tool import conform

HOLD = 40_000


def expect_shown(letters):
    names = sorted(os.listdir("shot/playback"))
    assert names == [f"{frame:06}.jpg" for frame in range(1, len(letters) + 1)]
    assert "".join(Path("shot/playback", name).read_text() for name in names) == letters


for letter in "ab":
    Path(f"{letter}.jpg").write_text(letter)
conform("shot", "init")
conform("shot", f"capture a.jpg b.jpg --on {HOLD}")

# Each picture fills as many frames as before, but none of the same ones.
conform("shot", f"move 1-{HOLD} {HOLD + 1}")
expect_shown("b" * HOLD + "a" * HOLD)
