#!/usr/bin/env python3
"""Runs a million positions through each command of the built program. Half of them come late."""
import os
import subprocess
import time
from collections import Counter

PROGRAM = os.environ["PROGRAM"]
BIRDS = 200
HOURS = 5000
TIMES = [time.strftime("%Y-%m-%dT%H:%M:%SZ", time.gmtime(hour * 3600)) for hour in range(HOURS)]


def run(*arguments, stdin=""):
    result = subprocess.run([PROGRAM, *arguments], input=stdin, check=True, stdout=subprocess.PIPE, text=True)
    return result.stdout.splitlines()


def batch(hours):
    """Each bird flies north along its own meridian, at a hundredth of a degree an hour."""
    rows = (f"bird{bird:03},{TIMES[hour]},{hour / 100:g},{bird / 2:g}\n" for hour in hours for bird in range(BIRDS))
    return "bird,time,lat,lon\n" + "".join(rows)


run("init", "db")
run("add", "db", stdin=batch(range(1, HOURS, 2)))
run("add", "db", stdin=batch(range(0, HOURS, 2)))
assert run("check", "db")[0].startswith("ok: 200 birds, 1,000,000 positions")
assert run("birds", "db")[1:] == [f"bird{bird:03},{TIMES[0]},{TIMES[-1]}" for bird in range(BIRDS)]
assert [row.split(",")[2] for row in run("track", "db", "bird007")[1:]] == TIMES

# This strip lies between two positions of each bird.
strip = "10,24.0025,11,24.0075"
assert run("crossings", "db", "--area", strip)[1:] == [
    f"{number},bird{19 + number:03},1970-04-11T00:15:00Z,1970-04-11T00:45:00Z,0" for number in (1, 2, 3)
]

phases = [row.split(",")[2] for row in run("journeys", "db", "--area", strip)[1:]]
assert phases == (["before"] * 2401 + ["after"] * (HOURS - 2401)) * 3

assert run("crossings", "db", "--area", "-180,-90,180,90")[1:] == [
    f"{bird + 1},bird{bird:03},{TIMES[0]},{TIMES[-1]},{HOURS}" for bird in range(BIRDS)
]

# Every other position goes, and so does a stretch of whole leaves, which includes the strip.
bad_hours = [hour for hour in range(HOURS) if hour % 2 == 0 or 2000 <= hour < 3000]
bad = batch(bad_hours)
journeys = run("journeys", "db", "--area", strip)
assert run("withdraw", "db", stdin=bad) == ["withdrew 600,000 positions, skipped 0 repeats"]
assert run("add", "db", stdin=batch(range(HOURS))) == [
    "added 0 positions, skipped 400,000 repeats and 600,000 withdrawn"
]
assert run("check", "db")[0].startswith("ok: 200 birds, 400,000 positions")
assert run("crossings", "db", "--area", strip)[1:] == []
assert run("withdrawn", "db")[1:] == sorted(bad.splitlines()[1:])

assert run("restore", "db", stdin=bad) == ["restored 600,000 positions, skipped 0 repeats"]
assert run("check", "db")[0].startswith("ok: 200 birds, 1,000,000 positions")
assert run("journeys", "db", "--area", strip) == journeys

# Each bird rests in a marsh and feeds outside it for half of each day. One trip has a long silence.
hours = [hour for hour in range(HOURS) if not 2414 <= hour < 2420]
rows = (f"bird{bird:03},{TIMES[hour]},{hour % 24 // 12},0\n" for hour in hours for bird in range(BIRDS))
run("init", "marsh")
run("add", "marsh", stdin="bird,time,lat,lon\n" + "".join(rows))
search = ["marsh", "--area", "0,0,0,0", "--max-absence", "13h"]
assert [row.split(",", 1)[1] for row in run("crossings", *search)[1:]] == [
    f"bird{bird:03},{TIMES[entered]},{TIMES[left]},{inside}"
    for entered, left, inside in [(0, 2411, 101 * 12), (2424, HOURS - 1, 107 * 12 + 8)]
    for bird in range(BIRDS)
]

phases = Counter(row.split(",")[2] for row in run("journeys", *search)[1:])
assert phases == {"before": 4 * BIRDS, "inside": 2504 * BIRDS, "away": 207 * 12 * BIRDS, "after": 2 * BIRDS}
