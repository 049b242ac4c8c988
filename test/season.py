"""A season's selections in a register of 60,400 rows, through the built program, $PROGRAM.

The register has 400 founders and 25 cycles of 400 crosses, each with five steps of selection. The
tags are worked out here, by the rules in README.md.
"""
import json
import os
import random
import time

from terminal import ESCAPE, REDRAW, Terminal, without_escapes

WIDTH = 400
CYCLES = 25
LAST = WIDTH * CYCLES
LEAVE_SCREEN = b"\x1b[?1049l"


def breed():
    """Returns the register's text, and each cross's pedigree by its number."""
    rng = random.Random(1)
    parents = [f"Landrace {n}" for n in range(WIDTH)]
    rows = [{"type": "founder", "name": name} for name in parents]
    as_parent, pedigrees = {name: (name, 0) for name in parents}, {}

    def joined(seed, pollen):
        level = max(seed[1], pollen[1]) + 1
        return seed[0] + ("/" * level if level <= 2 else f"/{level}/") + pollen[0], level

    for cycle in range(CYCLES):
        chosen = []
        for number in range(cycle * WIDTH + 1, (cycle + 1) * WIDTH + 1):
            seed, pollen = rng.sample(parents, 2)
            rows.append({"type": "cross", "number": number, "date": "2026-01-01", "seed": seed, "pollen": pollen})
            rows += [{"type": "plant", "from": f"#{number}" + "-1" * step, "number": 1} for step in range(5)]
            chosen.append(f"#{number}" + "-1" * 5)
            in_full = joined(as_parent[seed], as_parent[pollen])
            is_alike = as_parent[seed] == as_parent[pollen]
            pedigrees[number] = (joined(as_parent[seed], (pollen, 0)) if is_alike else in_full)[0]
            as_parent[chosen[-1]] = in_full if len(in_full[0]) <= 60 else (chosen[-1], 0)
        parents = chosen
    return json.dumps({"last_number": LAST, "plants": rows}), pedigrees


REGISTER, PEDIGREES = breed()


class Season(Terminal):
    """Starts the program on a new copy of the register, and selects from its last crosses."""

    def __init__(self, crosses, plants):
        with open("rice.json", "w") as file:
            file.write(REGISTER)
        if os.path.exists("rice.json.issued"):
            os.remove("rice.json.issued")
        super().__init__(patience=60)
        self.crosses, self.plants = range(LAST, LAST - crosses, -1), plants

    def __enter__(self):
        try:
            self.press("", "Seed parent")
            self.press(ESCAPE)
            for number in self.crosses:
                self.press(f"/#{number}\rs{self.plants}\ry{REDRAW}", f"#{number}-{self.plants + 1} selected from")
        except BaseException:
            self.__exit__()
            raise
        return self

    def expect_tags(self, exit_code, seconds=5):
        """Checks that all the tags, and nothing else, are printed in the next few seconds."""
        started = time.monotonic()
        self.expect_exit(exit_code, seconds)
        print(f"{time.monotonic() - started:.2f} s for the tags, and exit code {exit_code}")
        printed = without_escapes(self.output.partition(LEAVE_SCREEN)[2]).replace("\r", "")
        assert printed == "".join(
            f"Selection #{number}-{plant}  F2\nFrom:   #{number}\n{PEDIGREES[number]}\n\n"
            for number in self.crosses
            for plant in range(2, self.plants + 2)
        ), f"{printed.count('Selection')} tags, ending in {printed[-300:]!r}"
