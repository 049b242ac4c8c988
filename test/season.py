"""A season's selections in a register of 60,400 rows, through the built program, $PROGRAM.

The register has 400 founders and 25 cycles of 400 crosses, each with five steps of selection. The
tags are worked out here, by the rules in README.md.
"""
import fcntl
import json
import os
import pty
import random
import re
import select
import struct
import subprocess
import termios
import time

WIDTH = 400
CYCLES = 25
LAST = WIDTH * CYCLES
ESCAPE = "\x1b[27u"  # This form of it can't be read as Alt with the next key.
LEAVE_SCREEN = b"\x1b[?1049l"


def breed():
    """Returns the register's text, and each cross's pedigree by its number."""
    rng = random.Random(1)
    parents = [f"Landrace {n}" for n in range(WIDTH)]
    rows = [{"type": "founder", "name": name} for name in parents]
    as_parent, pedigrees = {name: (name, 0) for name in parents}, {}

    def joined(seed, pollen):
        level = max(seed[1], pollen[1]) + 1
        return seed[0] + ("/" * level if level <= 2 else f"/{level}/") + pollen[0], level

    for cycle in range(CYCLES):
        chosen = []
        for number in range(cycle * WIDTH + 1, (cycle + 1) * WIDTH + 1):
            seed, pollen = rng.sample(parents, 2)
            rows.append({"type": "cross", "number": number, "date": "2026-01-01", "seed": seed, "pollen": pollen})
            rows += [{"type": "plant", "from": f"#{number}" + "-1" * step, "number": 1} for step in range(5)]
            chosen.append(f"#{number}" + "-1" * 5)
            in_full = joined(as_parent[seed], as_parent[pollen])
            is_alike = as_parent[seed] == as_parent[pollen]
            pedigrees[number] = (joined(as_parent[seed], (pollen, 0)) if is_alike else in_full)[0]
            as_parent[chosen[-1]] = in_full if len(in_full[0]) <= 60 else (chosen[-1], 0)
        parents = chosen
    return json.dumps({"last_number": LAST, "plants": rows}), pedigrees


REGISTER, PEDIGREES = breed()


class Season:
    """Starts the program on a new copy of the register, and selects from its last crosses."""

    def __init__(self, crosses, plants):
        with open("rice.json", "w") as file:
            file.write(REGISTER)
        if os.path.exists("rice.json.issued"):
            os.remove("rice.json.issued")
        self.keyboard, terminal = pty.openpty()
        fcntl.ioctl(terminal, termios.TIOCSWINSZ, struct.pack("4H", 24, 80, 0, 0))
        command = [os.environ["PROGRAM"], "rice.json"]
        self.program = subprocess.Popen(command, stdin=terminal, stdout=terminal, stderr=subprocess.PIPE)
        os.close(terminal)
        self.crosses, self.plants, self.output = range(LAST, LAST - crosses, -1), plants, b""

    def __enter__(self):
        try:
            self.wait_for("Seed parent")
            self.press(ESCAPE)
            for number in self.crosses:
                # Ctrl-L redraws every cell, and not just those that have changed.
                self.press(f"/#{number}\rs{self.plants}\ry\x0c")
                self.wait_for(f"#{number}-{self.plants + 1} selected from")
        except BaseException:
            self.program.kill()
            raise
        return self

    def __exit__(self, *_):
        self.program.kill()
        os.close(self.keyboard)

    def press(self, keys):
        self.output = b""
        os.write(self.keyboard, keys.encode())

    def read(self, deadline):
        """Returns false once the program has closed the terminal."""
        is_ready = select.select([self.keyboard], [], [], max(deadline - time.monotonic(), 0))[0]
        assert is_ready, f"it took too long, after {self.output[-300:]}"
        try:
            more = os.read(self.keyboard, 65536)
        except OSError:
            return False
        self.output += more
        return bool(more)

    def wait_for(self, text):
        deadline = time.monotonic() + 60
        while text.replace(" ", "").encode() not in re.sub(rb"\x1b\[[0-9;?]*[a-zA-Z]|\s", b"", self.output):
            assert self.read(deadline), f"it ended before {text}, with {self.output[-300:]}"

    def expect_tags(self, exit_code, seconds=5):
        """Checks that all the tags, and nothing else, are printed in the next few seconds."""
        started = time.monotonic()
        while self.read(started + seconds):
            pass
        print(f"{time.monotonic() - started:.2f} s for the tags, and exit code {exit_code}")
        printed = re.sub(rb"\x1b\[[0-9;?]*[a-zA-Z]|\r", b"", self.output.partition(LEAVE_SCREEN)[2]).decode()
        assert printed == "".join(
            f"Selection #{number}-{plant}  F2\nFrom:   #{number}\n{PEDIGREES[number]}\n\n"
            for number in self.crosses
            for plant in range(2, self.plants + 2)
        ), f"{printed.count('Selection')} tags, ending in {printed[-300:]!r}"
        assert self.program.wait(5) == exit_code and self.program.stderr.read() == b""
