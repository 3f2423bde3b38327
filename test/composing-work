#!/usr/bin/env python3
"""A puzzle is composed while the page waits, so none may take much more work than the usual one."""
import json
import subprocess
import sys

# Stet counts the same work on any machine. The usual Festa major takes about a seventh of this.
MOST_WORK = 4_000_000_000

# The first are those with the longest searches, and the rest are spread over the level.
NUMBERS = [287, 640, 645, 5036, 5245] + list(range(26, 10000, 500))

line = f"compose(:festa, each({NUMBERS})).size()"
command = ["stet", "eval", "site/src/setter.stet", "--cost", "--json", "--for", "9m", line]
cases = json.loads(subprocess.run(command, stdout=subprocess.PIPE).stdout)["lines"][0]["cases"]

assert len(cases) == len(NUMBERS) and all(case["ending"] == "finished" for case in cases), cases
too_slow = [case for case in cases if case["work"] > MOST_WORK]
for case in too_slow:
    print(f"Festa major No. {case['choices'][0]} takes {case['work']:,} units of work.")

sys.exit(1 if too_slow else 0)
