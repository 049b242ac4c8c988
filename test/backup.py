#!/usr/bin/env python3
"""Puts an old backup back between runs of the built program, $PROGRAM.

Unlike the tests on a fake disk, this is bound by the limits in package.stet. So neither the
register nor the links to it are in the working folder.
"""
import os
from pathlib import Path

from terminal import Terminal

BACKUP = (Path(__file__).parent.parent / "examples/collection.json").read_bytes()

for folder in ["shelf", "desk", "elsewhere"]:
    os.mkdir(folder)
register = Path("shelf/rice.json")
register.write_bytes(BACKUP)
os.symlink("../shelf/rice.json", "desk/link.json")
os.symlink("link.json", "desk/link to link.json")


def run(path, *steps):
    """For each step, types its keys and waits for its text. Then it quits."""
    with Terminal(f"../{path}", folder="elsewhere") as terminal:
        for keys, expected in steps:
            terminal.press(keys, expected)
        terminal.press("q")
        terminal.expect_exit()


started = ("", "Seed parent")
to_collection = ("\x1b", "Nicknames or date")

run(register, started, to_collection, ("\r", "Field tag"))
assert os.listdir("shelf") == ["rice.json"] and register.read_bytes() == BACKUP

run("desk/link to link.json", started, ("IR8\rTN1\ry", "Cross #3"))
register.write_bytes(BACKUP)
run(register, ("", "old backup"), ("Peta\rJaya\ry", "Cross #4"))
register.write_bytes(BACKUP)
run("desk/link.json", ("", "up to #4"), ("Peta\rJaya\ry", "Cross #5"))
assert sorted(os.listdir("shelf")) == ["rice.json", "rice.json.issued"]
assert len(os.listdir("desk")) == 2 and os.listdir("elsewhere") == []

saved = register.read_bytes()
Path("shelf/rice.json.issued").write_text("oops")
asked = ("IR5\rJaya\r", "y yes")
run(register, ("", "is damaged"), asked, ("y", "shelf/rice.json.issued"), to_collection)
assert register.read_bytes() == saved
