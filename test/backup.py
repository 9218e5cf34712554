#!/usr/bin/env python3
"""Runs README.md's commands for backing up and restoring, as they're printed there."""
import os
import pathlib
import re
import subprocess
import tempfile
import unittest

PROGRAM = os.environ["PROGRAM"]
README = (pathlib.Path(__file__).resolve().parent.parent / "README.md").read_text()
TOP = os.getcwd()


def commands_under(heading):
    return re.search(f"### {heading}\n.*?```sh\n(.*?)```", README, re.DOTALL)[1]


BACK_UP = commands_under("Backing up")


def run(*arguments, stdin=""):
    return subprocess.run([PROGRAM, *arguments], input=stdin, check=True, stdout=subprocess.PIPE, text=True).stdout


def rows(hour, count=1):
    return "bird,time,lat,lon\n" + "".join(f"b{bird},2026-04-01T0{hour}:00:00Z,1,1\n" for bird in range(count))


def positions(store):
    return int(re.search(r"([\d,]+) position", run("check", store))[1].replace(",", ""))


def succeeds(commands):
    return subprocess.run(["sh", "-c", commands], stderr=subprocess.DEVNULL).returncode == 0


def start_afresh(is_linked=False):
    """Moves to a new folder, where the store `birds` has one position."""
    os.chdir(tempfile.mkdtemp(dir=TOP))
    if is_linked:
        os.makedirs("large disk/store")
        os.symlink("large disk/store", "birds")
    run("init", "birds")
    run("add", "birds", stdin=rows(0))


def everything(folder):
    """Describes all that's in a folder, without following links."""
    return {
        path.relative_to(folder): os.readlink(path) if path.is_symlink() else path.is_dir() or path.read_bytes()
        for path in pathlib.Path(folder).rglob("*")
    }


class BackingUp(unittest.TestCase):
    def test_damage_to_the_store_does_not_reach_the_backup(self):
        for is_linked in (False, True):
            start_afresh(is_linked)
            self.assertTrue(succeeds(BACK_UP))
            os.truncate("birds/pages", 4096)
            self.assertEqual(positions("backup"), 1)

    def test_a_second_backup_to_the_same_place_fails(self):
        start_afresh()
        self.assertTrue(succeeds(BACK_UP))
        run("add", "birds", stdin=rows(1))
        self.assertFalse(succeeds(BACK_UP))
        self.assertEqual((os.listdir("backup"), positions("backup")), (["pages"], 1))

    def test_however_a_store_is_kept_its_backup_needs_nothing_else_and_is_as_private(self):
        for layout in [
            "true",
            "mv birds disk; ln -s disk birds",
            'mv birds disk; ln -s "$PWD/disk" birds',
            "mv birds disk; ln -s disk hop; ln -s hop birds",
            "mv birds/pages birds/spring; ln -s spring birds/pages",
        ]:
            with self.subTest(layout):
                start_afresh()
                self.assertTrue(succeeds(f"chmod 750 birds; {layout}") and succeeds(BACK_UP))
                self.assertTrue(succeeds(": > birds/pages; rm -rf birds disk hop"))
                self.assertEqual((positions("backup"), os.stat("backup").st_mode & 0o777), (1, 0o750))

    def test_whatever_is_in_the_way_it_fails_and_changes_nothing(self):
        for obstacle in [
            "mkdir backup",
            "mkdir backup; touch backup/journal",
            "touch backup",
            "ln -s birds backup",
            "ln -s nowhere backup",
            "mv birds elsewhere",
        ]:
            for is_linked in (False, True):
                with self.subTest(obstacle, is_linked=is_linked):
                    start_afresh(is_linked)
                    self.assertTrue(succeeds(obstacle))
                    before = everything(".")
                    self.assertFalse(succeeds(BACK_UP))
                    self.assertEqual(everything("."), before)


unittest.main()
