#!/usr/bin/env python3
"""A sheet is reviewed at each move, while the page waits, so even the fullest has to be quick."""
import json
import subprocess
import sys

# Stet counts the same work on any machine. Composing the puzzle takes under half of this, and
# looking for the clash one mark at a time took over ten times as much.
MOST_WORK = 2_500_000_000

line = "review(compose(:festa, 3), everything_crossed_out()).clash.size"
command = ["stet", "eval", "site/src/review.stet", "--cost", "--json", "--for", "9m", line]
[case] = json.loads(subprocess.run(command, stdout=subprocess.PIPE).stdout)["lines"][0]["cases"]

assert case["ending"] == "finished", case
if case["work"] > MOST_WORK:
    sys.exit(f"A sheet with every name crossed out takes {case['work']:,} units of work.")
