#!/usr/bin/env python3
"""Kills the built program while it commits each kind of batch, and checks the chains after each kill."""
import os
import pathlib
import subprocess
import time

PROGRAM = os.environ["PROGRAM"]
ROUNDS = 12
BIRDS = 20
BATCH_PER_BIRD = 1000
MAX_TRIES = 200
PAGES = pathlib.Path("db/pages")
JOURNAL = pathlib.Path("db/journal")


def run(*arguments):
    return subprocess.run([PROGRAM, *arguments], check=True, stdout=subprocess.PIPE, text=True).stdout


def times_of(round_number):
    """Each round's times fall between those of the rounds before, so every leaf changes."""
    seconds = (step * ROUNDS + round_number for step in range(BATCH_PER_BIRD))
    return [time.strftime("%Y-%m-%dT%H:%M:%SZ", time.gmtime(second)) for second in seconds]


def stored_times():
    run("check", "db")
    tracks = [run("track", "db", f"bird{bird}").splitlines()[1:] for bird in range(BIRDS)]
    return [[row.split(",")[2] for row in track] for track in tracks]


def write_batch(times):
    with open("batch.csv", "w") as batch:
        batch.write("bird,time,lat,lon\n")
        batch.writelines(f"bird{bird},{when},{bird},0\n" for when in times for bird in range(BIRDS))


def kill_writer(command, is_due, delay):
    """Returns whether the kill left a journal, and whether the pages had changed by then."""
    original = PAGES.read_bytes()
    writer = subprocess.Popen([PROGRAM, command, "db", "batch.csv"], stdout=subprocess.DEVNULL)
    while writer.poll() is None and not is_due():
        time.sleep(0.00001)  # Waking up gets this script a turn, even on the writer's core.
    time.sleep(delay)
    writer.kill()
    writer.wait()
    return JOURNAL.exists(), PAGES.read_bytes() != original


def check_recovery(command, survivors, after):
    assert stored_times() == [survivors] * BIRDS
    run(command, "db", "batch.csv")
    assert stored_times() == [after] * BIRDS
    assert not JOURNAL.exists()


def tear_commit(command, original):
    """Tries again from the same pages, until a kill lands between a commit's first write and its end."""
    for _ in range(MAX_TRIES):
        JOURNAL.unlink(missing_ok=True)
        PAGES.write_bytes(original)
        os.utime(PAGES, (0, 0))
        if kill_writer(command, lambda: PAGES.stat().st_mtime != 0, delay=0) == (True, True):
            return
    raise AssertionError(f"none of {MAX_TRIES} kills interrupted a commit")


run("init", "db")
before = times_of(0)
write_batch(before)
run("add", "db", "batch.csv")

for round_number in range(1, ROUNDS):
    write_batch(times_of(round_number))
    after = sorted(before + times_of(round_number))
    original = PAGES.read_bytes()

    # The commit had begun, so it's either finished or has left its journal.
    has_journal, _ = kill_writer("add", JOURNAL.exists, delay=0.0002 * (round_number - 1))
    check_recovery("add", before if has_journal else after, after)

    tear_commit("add", original)
    check_recovery("add", before, after)
    before = after

# The first leaves of each chain are freed, and all of the others shrink.
everything = before
bad = set(everything[:1000] + times_of(0))
kept = [when for when in everything if when not in bad]
write_batch(sorted(bad))
for command, before, after in [("withdraw", everything, kept), ("restore", kept, everything)]:
    withdrawn = run("withdrawn", "db")
    tear_commit(command, PAGES.read_bytes())
    assert run("withdrawn", "db") == withdrawn
    check_recovery(command, before, after)
    assert len(run("withdrawn", "db").splitlines()[1:]) == (len(everything) - len(after)) * BIRDS
