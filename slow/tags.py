#!/usr/bin/env python3
"""Checks the tags of one plant from each of 500 crosses, and of a run that's stopped while it's busy.

The 500 saves take about a minute. Run it in an empty folder, with the built program in $PROGRAM.
"""
import signal
import sys
import time
from pathlib import Path

sys.path.append(str(Path(__file__).parent.parent / "test"))
from season import Season

with Season(crosses=500, plants=1) as season:
    season.press("q")
    season.expect_tags(0)

# The pollen parent's name passes six plants, and each takes about 4 seconds to compare. A signal
# only waits for the one that's under way.
with Season(crosses=1, plants=500) as season:
    season.press("n#10000-1-1-1-1-1\r#9999-1-1-1-1-1")
    time.sleep(0.5)
    season.program.terminate()
    season.expect_tags(-signal.SIGTERM, seconds=10)
