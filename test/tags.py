#!/usr/bin/env python3
"""Checks that a season's 10,000 tags are printed within seconds, however the program is ended."""
import signal
import time

from season import Season

for keys, exit_code in [("q", 0), ("\x03", 130)]:
    with Season(crosses=20, plants=500) as season:
        season.press(keys)
        season.expect_tags(exit_code)

with Season(crosses=20, plants=500) as season:
    season.program.terminate()
    season.expect_tags(-signal.SIGTERM)

# A terminal that isn't read holds the program up, as a slow one or a long calculation would. A
# signal mustn't cut the tags short, whether it comes before they've begun or in the middle of them.
for is_printing, stop in [(False, signal.SIGTERM), (True, signal.SIGTERM), (True, signal.SIGINT)]:
    with Season(crosses=4, plants=500) as season:
        if is_printing:
            season.press("q", "Selection #")
        season.program.send_signal(stop)
        time.sleep(0.5 if is_printing else 12)
        season.expect_tags(-stop)
