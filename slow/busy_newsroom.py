#!/usr/bin/env python3
"""Runs the built program, $PROGRAM, on a busy machine. Start it in an empty folder on ext4.

These tests are slow, and they'd disturb any others that ran beside them.
"""
import fcntl
import os
import signal
import sys
import time
import unittest

sys.path.append(os.path.join(os.path.dirname(__file__), "..", "test"))
from harness import create, delays_by_path, last_report, start_profiler

NEWS, STAGING = os.path.realpath("news"), os.path.realpath("staging")
ARCHIVE = f"{NEWS}/desk/archive"


def hold(path):
    fcntl.lockf(os.open(path, os.O_RDWR), fcntl.LOCK_EX)
    signal.pause()


def stir_archive():
    os.remove(create(f"{ARCHIVE}/scratch"))


def keep_archive_busy():
    while True:
        stir_archive()
        time.sleep(1)


class BusyNewsroom(unittest.TestCase):
    @classmethod
    def setUpClass(cls):
        os.mkdir(NEWS)
        os.mkdir(STAGING)
        os.makedirs(ARCHIVE)
        for number in range(120_000):
            os.mknod(f"{ARCHIVE}/old-{number}")

    def start(self, work, *arguments):
        pid = os.fork()
        if pid == 0:
            try:
                signal.alarm(60)
                work(*arguments)
            finally:
                os._exit(0)
        self.running.append(pid)
        return pid

    def setUp(self):
        self.running = []
        self.addCleanup(self.stop, self.running)

    def stop(self, pids):
        for pid in reversed(list(pids)):
            os.kill(pid, signal.SIGKILL)
            os.waitpid(pid, 0)
            self.running.remove(pid)

    def start_wait(self, path):
        """Returns the holder and the waiter."""
        with open(path, "r+") as file:
            holder = self.start(hold, path)
            while True:
                try:
                    os.lockf(file.fileno(), os.F_TEST, 0)
                except OSError:
                    return [holder, self.start(hold, path)]

    def watch(self, *options):
        self.profiler = start_profiler(self, NEWS, *options)
        self.began = time.monotonic()

    def sleep_until(self, seconds):
        time.sleep(max(self.began + seconds - time.monotonic(), 0))

    def test_a_wait_for_a_replaced_file_lasts_while_other_locks_come_and_go(self):
        def churn(path):
            while True:
                with open(path, "w") as file:
                    for byte in range(0, 200, 2):
                        fcntl.lockf(file, fcntl.LOCK_EX, 1, byte)
                    time.sleep(0.002)
                time.sleep(0.002)

        story = create(f"{NEWS}/front")
        self.start_wait(story)
        for number in range(3):
            self.start(churn, f"{STAGING}/busy-{number}")
        self.watch("-d", "20s")
        self.sleep_until(1)
        os.rename(create(f"{NEWS}/draft"), story)
        delays = delays_by_path(last_report(self.profiler))
        self.assertCountEqual(delays, [story, f"(gone) {story}"])
        self.assertAlmostEqual(delays[story], 1, delta=0.5)
        self.assertGreaterEqual(sum(delays.values()), 18)

    def watch_a_wait_outside(self):
        # ext4 chooses a file's inode by its folder, so this one's is the next to be used in NEWS.
        job = f"{STAGING}/job.lock"
        os.rename(create(f"{NEWS}/job.lock"), job)
        self.start(keep_archive_busy)
        wait = self.start_wait(job)
        self.watch("-d", "8s")
        return job, wait

    def test_a_wait_outside_is_not_charged_to_a_new_file_with_its_inode(self):
        job, wait = self.watch_a_wait_outside()
        inode = os.stat(job).st_ino
        self.sleep_until(6.3)
        self.stop(wait)
        os.remove(job)
        with open(f"{NEWS}/story", "w") as story:
            story.write("new")
        self.assertEqual(os.stat(story.name).st_ino, inode)
        self.assertIn("Nobody was seen waiting for a lock.", last_report(self.profiler))

    def test_a_wait_counts_from_when_its_file_is_moved_in(self):
        job, _ = self.watch_a_wait_outside()
        self.sleep_until(2)
        os.rename(job, f"{NEWS}/wire")
        delays = delays_by_path(last_report(self.profiler))
        self.assertCountEqual(delays, [f"{NEWS}/wire"])
        self.assertAlmostEqual(delays[f"{NEWS}/wire"], 6, delta=0.3)

    def test_a_folder_that_is_renamed_and_renamed_back_hides_no_file(self):
        self.watch("-d", "9s", "--top", "20")
        stir_archive()
        self.sleep_until(2.5)
        wait = self.start_wait(create(f"{NEWS}/new"))
        self.sleep_until(2.7)
        os.rename(f"{NEWS}/desk", f"{NEWS}/desk.tmp")
        self.sleep_until(2.8)
        self.stop(wait)
        self.sleep_until(3.2)
        os.rename(f"{NEWS}/desk.tmp", f"{NEWS}/desk")
        self.sleep_until(4.2)
        paths = [f"{ARCHIVE}/old-{number}" for number in range(0, 120_000, 12_000)]
        waits = [pid for path in paths for pid in self.start_wait(path)]
        self.sleep_until(7.2)
        self.stop(waits)
        delays = delays_by_path(last_report(self.profiler))
        self.assertCountEqual(delays, paths + [f"{NEWS}/new"])
        for path, delay in delays.items():
            self.assertAlmostEqual(delay, 3 if path in paths else 0.3, delta=0.2)


unittest.main()
