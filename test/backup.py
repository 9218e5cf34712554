#!/usr/bin/env python3
"""Runs README.md's commands for backing up and restoring, as they're printed there."""
import os
import pathlib
import re
import signal
import subprocess
import tempfile
import time
import unittest

PROGRAM = os.environ["PROGRAM"]
README = (pathlib.Path(__file__).resolve().parent.parent / "README.md").read_text()
TOP = os.getcwd()
LARGE_BATCH = 3000
MAX_TRIES = 200
REPLACED = "flights: the store was moved or replaced while this command ran\n"


def commands_under(heading):
    return re.search(f"### {heading}\n.*?```sh\n(.*?)```", README, re.DOTALL)[1]


BACK_UP = commands_under("Backing up")
RESTORE = commands_under("Restoring a backup")


def run(*arguments, stdin=""):
    return subprocess.run([PROGRAM, *arguments], input=stdin, check=True, stdout=subprocess.PIPE, text=True).stdout


def rows(hour, count=1):
    return "bird,time,lat,lon\n" + "".join(f"b{bird},2026-04-01T0{hour}:00:00Z,1,1\n" for bird in range(count))


def positions(store):
    return int(re.search(r"([\d,]+) position", run("check", store))[1].replace(",", ""))


def succeeds(commands):
    return subprocess.run(["sh", "-c", commands], stderr=subprocess.DEVNULL).returncode == 0


def start_afresh(is_linked=False):
    """Moves to a new folder, where the store `birds` has one position."""
    os.chdir(tempfile.mkdtemp(dir=TOP))
    if is_linked:
        os.makedirs("large disk/store")
        os.symlink("large disk/store", "birds")
    run("init", "birds")
    run("add", "birds", stdin=rows(0))


def everything(folder):
    """Describes all that's in a folder, without following links."""
    return {
        path.relative_to(folder): os.readlink(path) if path.is_symlink() else path.is_dir() or path.read_bytes()
        for path in pathlib.Path(folder).rglob("*")
    }


def writer_stopped_in_commit(is_linked, backs_up):
    """Starts afresh until a large batch is caught with its journal saved."""
    for _ in range(MAX_TRIES):
        start_afresh(is_linked)
        assert not backs_up or succeeds(BACK_UP)
        run("add", "birds", stdin=rows(1))
        pathlib.Path("batch.csv").write_text(rows(2, LARGE_BATCH))
        writer = subprocess.Popen(
            [PROGRAM, "add", "birds", "batch.csv"], stdout=subprocess.PIPE, stderr=subprocess.PIPE, text=True
        )
        while writer.poll() is None and not os.path.exists("birds/journal"):
            time.sleep(0.00001)
        writer.send_signal(signal.SIGSTOP)
        if writer.returncode is None:
            os.waitid(os.P_PID, writer.pid, os.WSTOPPED | os.WEXITED | os.WNOWAIT)
        if os.path.exists("birds/journal"):
            return writer
        finish(writer, signal.SIGKILL)
    raise AssertionError(f"none of {MAX_TRIES} batches was stopped in its commit")


def finish(writer, how=signal.SIGCONT):
    writer.send_signal(how)
    stdout, stderr = writer.communicate()
    return writer.returncode, stdout, stderr


def check_waits_for(writer, commands):
    shell = subprocess.Popen(["sh", "-c", commands])
    time.sleep(0.5)
    has_waited = shell.poll() is None
    assert finish(writer) == (0, f"added {LARGE_BATCH:,} positions, skipped 0 repeats\n", "")
    assert shell.wait() == 0 and has_waited


class BackingUp(unittest.TestCase):
    def test_damage_to_the_store_does_not_reach_the_backup(self):
        for is_linked in (False, True):
            start_afresh(is_linked)
            self.assertTrue(succeeds(BACK_UP))
            os.truncate("birds/pages", 4096)
            self.assertEqual(positions("backup"), 1)

    def test_a_second_backup_to_the_same_place_fails(self):
        start_afresh()
        self.assertTrue(succeeds(BACK_UP))
        run("add", "birds", stdin=rows(1))
        self.assertFalse(succeeds(BACK_UP))
        self.assertEqual((os.listdir("backup"), positions("backup")), (["pages"], 1))

    def test_however_a_store_is_kept_its_backup_needs_nothing_else_and_is_as_private(self):
        for layout in [
            "true",
            "mv birds disk; ln -s disk birds",
            'mv birds disk; ln -s "$PWD/disk" birds',
            "mv birds disk; ln -s disk hop; ln -s hop birds",
            "mv birds/pages birds/spring; ln -s spring birds/pages",
        ]:
            with self.subTest(layout):
                start_afresh()
                self.assertTrue(succeeds(f"chmod 750 birds; {layout}") and succeeds(BACK_UP))
                self.assertTrue(succeeds(": > birds/pages; rm -rf birds disk hop"))
                self.assertEqual((positions("backup"), os.stat("backup").st_mode & 0o777), (1, 0o750))

    def test_whatever_is_in_the_way_it_fails_and_changes_nothing(self):
        for obstacle in [
            "mkdir backup",
            "mkdir backup; touch backup/journal",
            "touch backup",
            "ln -s birds backup",
            "ln -s nowhere backup",
            "mv birds elsewhere",
        ]:
            for is_linked in (False, True):
                with self.subTest(obstacle, is_linked=is_linked):
                    start_afresh(is_linked)
                    self.assertTrue(succeeds(obstacle))
                    before = everything(".")
                    self.assertFalse(succeeds(BACK_UP))
                    self.assertEqual(everything("."), before)

    def test_it_waits_for_a_running_batch(self):
        for is_linked in (False, True):
            check_waits_for(writer_stopped_in_commit(is_linked, backs_up=False), BACK_UP)
            self.assertEqual(positions("backup"), 2 + LARGE_BATCH)


class Restoring(unittest.TestCase):
    def test_it_waits_for_a_running_batch_and_keeps_the_backup_and_the_old_store(self):
        for is_linked in (False, True):
            check_waits_for(writer_stopped_in_commit(is_linked, backs_up=True), RESTORE)
            run("add", "birds", stdin=rows(3, 5))
            stores = ["backup", "birds", os.path.realpath("birds") + ".old"]
            self.assertEqual([positions(store) for store in stores], [1, 6, 2 + LARGE_BATCH])
            self.assertEqual(os.path.islink("birds"), is_linked)

    def test_whatever_is_in_the_way_it_fails_and_changes_nothing(self):
        for obstacle in ["mkdir birds.old", "mkdir birds.new", "rm -r backup", "rm -r birds"]:
            with self.subTest(obstacle):
                start_afresh()
                self.assertTrue(succeeds(BACK_UP) and succeeds(obstacle))
                before = everything(".")
                self.assertFalse(succeeds(RESTORE))
                self.assertEqual(everything("."), before)

    def test_replacing_a_store_without_waiting_harms_neither(self):
        for is_linked, commands, old in [
            (False, "mv birds old && cp -r backup birds", "old"),
            (True, "cp -r backup other && ln -sfn other birds", "large disk/store"),
        ]:
            for how, outcome, kept in [
                (signal.SIGKILL, (-9, "", ""), 2),
                (signal.SIGCONT, (3, "", REPLACED), 2 + LARGE_BATCH),
            ]:
                with self.subTest(commands, how=how):
                    writer = writer_stopped_in_commit(is_linked, backs_up=True)
                    self.addCleanup(writer.kill)
                    self.assertTrue(succeeds(commands))
                    run("add", "birds", stdin=rows(3, 5))
                    self.assertEqual(finish(writer, how), outcome)
                    self.assertEqual((positions("birds"), positions(old)), (6, kept))


unittest.main()
