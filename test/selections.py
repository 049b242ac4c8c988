#!/usr/bin/env python3
"""Selects the largest batch in a large collection, through the built program, $PROGRAM.

The collection is written as README.md tells a script to. Each of its cycles is a cross, a bulk, a
plant from that and two from that plant. The inbreeding on the screen is worked out here by the
rules in NOTES.md, in Python's own exact arithmetic, and so is the pedigree on the tags.
"""
import json
from fractions import Fraction

from terminal import ESCAPE, REDRAW, Terminal

CYCLES = 200
OTHER_PLANTS = 100_000

plants = [{"type": "founder", "name": name} for name in "AB"]
parents, shared = ("A", "B"), Fraction(0)
seed, pollen, level = "A", "B", 1
for number in range(1, CYCLES + 1):
    cross = f"#{number}"
    slash = "/" * level if level <= 2 else f"/{level}/"
    pedigree = seed + slash + (parents[1] if seed == pollen else pollen)
    in_full = seed + slash + pollen
    plants += [
        {"type": "cross", "number": number, "date": "2026-01-01", "seed": parents[0], "pollen": parents[1]},
        {"type": "bulk", "from": cross},
        {"type": "plant", "from": f"{cross}-B", "number": 1},
        {"type": "plant", "from": f"{cross}-B-1", "number": 1},
        {"type": "plant", "from": f"{cross}-B-1", "number": 2},
    ]

    # The two sisters are three selfings from the cross, and share as much as each is inbred.
    parents = (f"{cross}-B-1-1", f"{cross}-B-1-2")
    for _ in range(3):
        shared = (1 + shared) / 2
    seed, pollen, level = (in_full, in_full, level + 1) if len(in_full) <= 60 else (*parents, 1)

plants += [{"type": "plant", "from": f"#{n % 100 + 1}", "number": n // 100 + 1} for n in range(OTHER_PLANTS)]
backup = json.dumps({"last_number": CYCLES, "plants": plants})
source = f"#{CYCLES}-B-1"


def run(*steps):
    """Starts on the backup. For each step, it types the keys and waits for the text."""
    with open("rice.json", "w") as file:
        file.write(backup)
    with Terminal(columns=420, rows=40) as terminal:
        terminal.timed_press("", "Seed parent")
        for keys, expected in [(ESCAPE, "Nicknames or date"), *steps]:
            terminal.timed_press(keys if keys.endswith("q") else keys + REDRAW, expected)
        terminal.expect_exit()


def last_tag(number):
    return f"Selection {source}-{number} F4 From: {source} {pedigree}"


to_form = (f"/{source}\rs", "How many")
run(
    to_form,
    ("500\r", f"{source}-3 to {source}-502"),
    ("y", "Collection"),
    ("\r", f"({shared})"),
    ("q", last_tag(502)),
)
with open("rice.json") as file:
    assert len(json.load(file)["plants"]) == len(plants) + 500

run(to_form, ("1\r", "Numbers were skipped"), ("yq", last_tag(503)))
