#!/usr/bin/env python3
"""Puts an old backup back between runs of the built program, $PROGRAM.

Unlike the tests on a fake disk, this is bound by the limits in package.stet. So neither the
register nor the links to it are in the working folder.
"""
import fcntl
import os
import pty
import re
import select
import struct
import subprocess
import termios
from pathlib import Path

BACKUP = (Path(__file__).parent.parent / "examples/collection.json").read_bytes()

for folder in ["shelf", "desk", "elsewhere"]:
    os.mkdir(folder)
register = Path("shelf/rice.json")
register.write_bytes(BACKUP)
os.symlink("../shelf/rice.json", "desk/link.json")
os.symlink("link.json", "desk/link to link.json")


def run(path, *steps):
    """For each step, types its keys and waits for its text. Then it quits."""
    keyboard, terminal = pty.openpty()
    fcntl.ioctl(terminal, termios.TIOCSWINSZ, struct.pack("4H", 24, 80, 0, 0))
    command = [os.environ["PROGRAM"], f"../{path}"]
    program = subprocess.Popen(command, cwd="elsewhere", stdin=terminal, stdout=terminal)
    try:
        for keys, expected in [*steps, ("q", "")]:
            os.write(keyboard, keys.encode())
            output, text = b"", ""
            while expected.replace(" ", "") not in text:
                assert select.select([keyboard], [], [], 30)[0], f"no {expected} in {text}"
                output += os.read(keyboard, 65536)
                text = re.sub(r"\x1b\[[0-9;?]*[a-zA-Z]|\s", "", output.decode(errors="replace"))
        assert program.wait(30) == 0
    finally:
        program.kill()


started = ("", "Seed parent")
to_collection = ("\x1b", "Nicknames or date")

run(register, started, to_collection, ("\r", "Field tag"))
assert os.listdir("shelf") == ["rice.json"] and register.read_bytes() == BACKUP

run("desk/link to link.json", started, ("IR8\rTN1\ry", "Cross #3"))
register.write_bytes(BACKUP)
run(register, ("", "old backup"), ("Peta\rJaya\ry", "Cross #4"))
register.write_bytes(BACKUP)
run("desk/link.json", ("", "up to #4"), ("Peta\rJaya\ry", "Cross #5"))
assert sorted(os.listdir("shelf")) == ["rice.json", "rice.json.issued"]
assert len(os.listdir("desk")) == 2 and os.listdir("elsewhere") == []

saved = register.read_bytes()
Path("shelf/rice.json.issued").write_text("oops")
asked = ("IR5\rJaya\r", "y yes")
run(register, ("", "is damaged"), asked, ("y", "shelf/rice.json.issued"), to_collection)
assert register.read_bytes() == saved
