#!/usr/bin/env python3
"""Checks that a season's 10,000 tags are printed within seconds, however the program is ended."""
import signal

from season import Season

for keys, exit_code in [("q", 0), ("\x03", 130)]:
    with Season(crosses=20, plants=500) as season:
        season.press(keys)
        season.expect_tags(exit_code)

with Season(crosses=20, plants=500) as season:
    season.program.terminate()
    season.expect_tags(-signal.SIGTERM)
