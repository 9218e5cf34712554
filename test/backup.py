#!/usr/bin/env python3
"""Runs README.md's commands for backing up and restoring, as they're printed there."""
import os
import pathlib
import re
import subprocess
import tempfile
import unittest

PROGRAM = os.environ["PROGRAM"]
README = (pathlib.Path(__file__).resolve().parent.parent / "README.md").read_text()
TOP = os.getcwd()
BACK_UP = re.search(r"`(flock .*?)`", README)[1]


def run(*arguments, stdin=""):
    return subprocess.run([PROGRAM, *arguments], input=stdin, check=True, stdout=subprocess.PIPE, text=True).stdout


def rows(hour, count=1):
    return "bird,time,lat,lon\n" + "".join(f"b{bird},2026-04-01T0{hour}:00:00Z,1,1\n" for bird in range(count))


def positions(store):
    return int(re.search(r"([\d,]+) position", run("check", store))[1].replace(",", ""))


def succeeds(commands):
    return subprocess.run(["sh", "-c", commands], stderr=subprocess.DEVNULL).returncode == 0


def start_afresh(is_linked=False):
    """Moves to a new folder, where the store `birds` has one position."""
    os.chdir(tempfile.mkdtemp(dir=TOP))
    if is_linked:
        os.makedirs("large disk/store")
        os.symlink("large disk/store", "birds")
    run("init", "birds")
    run("add", "birds", stdin=rows(0))


class BackingUp(unittest.TestCase):
    def test_damage_to_the_store_does_not_reach_the_backup(self):
        for is_linked in (False, True):
            start_afresh(is_linked)
            self.assertTrue(succeeds(BACK_UP))
            os.truncate("birds/pages", 4096)
            self.assertEqual(positions("backup"), 1)

    def test_a_second_backup_to_the_same_place_fails(self):
        start_afresh()
        self.assertTrue(succeeds(BACK_UP))
        run("add", "birds", stdin=rows(1))
        self.assertFalse(succeeds(BACK_UP))
        self.assertEqual((os.listdir("backup"), positions("backup")), (["pages"], 1))


unittest.main()
