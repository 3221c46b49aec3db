#!/usr/bin/env python3
"""Runs the built program, $PROGRAM, on a busy machine. Start it in an empty folder on ext4.

These tests are slow, and they'd disturb any others that ran beside them.
"""
import fcntl
import os
import re
import signal
import subprocess
import time
import unittest

NEWS, STAGING = os.path.realpath("news"), os.path.realpath("staging")


def create(path):
    open(path, "w").close()
    return path


def hold(path):
    fcntl.lockf(os.open(path, os.O_RDWR), fcntl.LOCK_EX)
    signal.pause()


class BusyNewsroom(unittest.TestCase):
    @classmethod
    def setUpClass(cls):
        os.mkdir(NEWS)
        os.mkdir(STAGING)

    def start(self, work, *arguments):
        pid = os.fork()
        if pid == 0:
            try:
                signal.alarm(60)
                work(*arguments)
            finally:
                os._exit(0)
        self.running.append(pid)
        return pid

    def setUp(self):
        self.running = []
        self.addCleanup(self.stop, self.running)

    def stop(self, pids):
        for pid in reversed(list(pids)):
            os.kill(pid, signal.SIGKILL)
            os.waitpid(pid, 0)
            self.running.remove(pid)

    def start_wait(self, path):
        """Returns the holder and the waiter."""
        with open(path, "r+") as file:
            holder = self.start(hold, path)
            while True:
                try:
                    os.lockf(file.fileno(), os.F_TEST, 0)
                except OSError:
                    return [holder, self.start(hold, path)]

    def watch(self, *options):
        command = [os.environ["PROGRAM"], NEWS, *options]
        self.profiler = subprocess.Popen(command, text=True, stdout=-1, stderr=-1)
        self.addCleanup(self.profiler.kill)
        self.assertIn("watching", self.profiler.stderr.readline())
        self.began = time.monotonic()

    def sleep_until(self, seconds):
        time.sleep(max(self.began + seconds - time.monotonic(), 0))

    def delays(self):
        """Returns the seconds under each path in the hottest ranges."""
        report, _ = self.profiler.communicate()
        rows = re.findall(r"^ *([\d.]+)s +[\d.]+% +0-end +(.*)$", report, re.MULTILINE)
        return {path: float(delay) for delay, path in rows}

    def test_a_wait_for_a_replaced_file_lasts_while_other_locks_come_and_go(self):
        def churn(path):
            while True:
                with open(path, "w") as file:
                    for byte in range(0, 200, 2):
                        fcntl.lockf(file, fcntl.LOCK_EX, 1, byte)
                    time.sleep(0.002)
                time.sleep(0.002)

        story = create(f"{NEWS}/front")
        self.start_wait(story)
        for number in range(3):
            self.start(churn, f"{STAGING}/busy-{number}")
        self.watch("-d", "20s")
        self.sleep_until(1)
        os.rename(create(f"{NEWS}/draft"), story)
        delays = self.delays()
        self.assertCountEqual(delays, [story, f"(gone) {story}"])
        self.assertAlmostEqual(delays[story], 1, delta=0.5)
        self.assertGreaterEqual(sum(delays.values()), 18)


unittest.main()
