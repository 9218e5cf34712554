#!/usr/bin/env python3
"""Kills the built program while it commits late positions, and checks the chains after each kill."""
import os
import subprocess
import time

PROGRAM = os.environ["PROGRAM"]
ROUNDS = 12
BIRDS = 20
BATCH_PER_BIRD = 1000


def run(*arguments):
    return subprocess.run([PROGRAM, *arguments], check=True, stdout=subprocess.PIPE, text=True).stdout


def times_of(round_number):
    """Each round's times fall between those of the rounds before, so every leaf changes."""
    seconds = (step * ROUNDS + round_number for step in range(BATCH_PER_BIRD))
    return [time.strftime("%Y-%m-%dT%H:%M:%SZ", time.gmtime(second)) for second in seconds]


def stored_times():
    run("check", "db")
    tracks = [run("track", "db", f"bird{bird}").splitlines()[1:] for bird in range(BIRDS)]
    return [[row.split(",")[2] for row in track] for track in tracks]


def write_batch(times):
    with open("batch.csv", "w") as batch:
        batch.write("bird,time,lat,lon\n")
        batch.writelines(f"bird{bird},{when},{bird},0\n" for when in times for bird in range(BIRDS))


run("init", "db")
before = times_of(0)
write_batch(before)
run("add", "db", "batch.csv")

interrupted = 0
for round_number in range(1, ROUNDS):
    write_batch(times_of(round_number))
    after = sorted(before + times_of(round_number))

    writer = subprocess.Popen([PROGRAM, "add", "db", "batch.csv"], stdout=subprocess.DEVNULL)
    while writer.poll() is None and not os.path.exists("db/journal"):
        pass
    time.sleep(0.0002 * (round_number - 1))
    writer.kill()
    writer.wait()

    # The commit had begun, so it's either finished or has left its journal.
    has_journal = os.path.exists("db/journal")
    interrupted += has_journal
    assert stored_times() == [before if has_journal else after] * BIRDS

    run("add", "db", "batch.csv")
    assert stored_times() == [after] * BIRDS
    before = after

print(f"{interrupted} of {ROUNDS - 1} commits were interrupted")
