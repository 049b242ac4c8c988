#!/usr/bin/env python3
"""Registers a cross in a large, deep and inbred collection, through the built program, $PROGRAM.

The shared ancestry and the founders' shares on the screen are compared with the textbook's tabular
method, in Python's own exact arithmetic.
"""
import json
import random
import re
from fractions import Fraction

from terminal import Terminal

GENERATIONS = 40
WIDTH = 30
OTHER_CROSSES = 100_000

# Each generation is bred from the one before. Odd ones are numbered crosses, and even ones lines.
rng = random.Random(1)
plants = [{"type": "founder", "name": f"Founder {n}"} for n in range(WIDTH)]
plants[0] = {"type": "line", "name": "Stray"}
names = [plant["name"] for plant in plants]
shares = [{name: Fraction(1)} for name in ["Unknown ancestry"] + names[1:]]
kinship = [[Fraction(i == j) for j in range(WIDTH)] for i in range(WIDTH)]
last_number = 0


def add_cross(seed, pollen):
    global last_number
    last_number += 1
    plants.append(
        {"type": "cross", "number": last_number, "date": "2026-01-01", "seed": seed, "pollen": pollen}
    )
    return f"#{last_number}"


def mean(first, second):
    return {name: Fraction(first.get(name, 0) + second.get(name, 0), 2) for name in first | second}


for generation in range(1, GENERATIONS + 1):
    pairs = [rng.sample(range(WIDTH), 2) for _ in range(WIDTH)]
    earlier, names = names, []
    for n, (seed, pollen) in enumerate(pairs):
        if generation % 2:
            names.append(add_cross(earlier[seed], earlier[pollen]))
        else:
            names.append(f"G{generation}-{n}")
            plants.append(
                {"type": "line", "name": names[-1], "seed": earlier[seed], "pollen": earlier[pollen]}
            )

    shares = [mean(shares[seed], shares[pollen]) for seed, pollen in pairs]
    table = [[sum(kinship[a][b] for a in x for b in y) / 4 for y in pairs] for x in pairs]
    for n, (seed, pollen) in enumerate(pairs):
        table[n][n] = (1 + kinship[seed][pollen]) / 2 if generation % 2 else Fraction(1)
    kinship = table

for _ in range(OTHER_CROSSES):
    add_cross(*rng.sample(names[2:], 2))
with open("rice.json", "w") as file:
    json.dump({"last_number": last_number, "plants": plants}, file)

with Terminal(columns=160, rows=60, patience=60) as terminal:
    terminal.timed_press("", "Seed parent")
    screen = terminal.timed_press(f"{names[0]}\r{names[1]}", "family tree")
    assert f"({kinship[0][1]})coefficient" in screen, (kinship[0][1], screen)
    for name, share in mean(shares[0], shares[1]).items():
        assert re.search(rf"{name.replace(' ', '')}[<0-9.]+%█*{share}\D", screen), (name, share, screen)

    terminal.timed_press("\ry", f"Cross #{last_number + 1}")
    terminal.timed_press("q", f"{names[0]}/{names[1]}")
    terminal.expect_exit()

with open("rice.json") as file:
    saved = json.load(file)
assert saved["last_number"] == last_number + 1 and len(saved["plants"]) == len(plants) + 1
assert (saved["plants"][-1]["seed"], saved["plants"][-1]["pollen"]) == (names[0], names[1])
