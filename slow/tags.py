#!/usr/bin/env python3
"""Checks that the tags of one plant from each of 500 crosses are printed within seconds.

The 500 saves take over a minute. Run it in an empty folder, with the built program in $PROGRAM.
"""
import sys
from pathlib import Path

sys.path.append(str(Path(__file__).parent.parent / "test"))
from season import Season

with Season(crosses=500, plants=1) as season:
    season.press("q")
    season.expect_tags(0)
