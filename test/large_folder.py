#!/usr/bin/env python3
"""Runs the built program, $PROGRAM, on real waits for new files in a folder of 120,000."""
import fcntl
import os
import time
import unittest

from harness import create, delays_by_path, finish, start_profiler

NEWS = os.path.realpath("news")


def wait_for(path):
    """Has a child wait 0.3 s for this process's lock, and returns how long that really took."""
    with open(path, "r+") as file:
        fcntl.lockf(file, fcntl.LOCK_EX)
        pid = os.fork()
        if pid == 0:
            fcntl.lockf(file, fcntl.LOCK_EX)
            os._exit(0)
        began = time.monotonic()
        time.sleep(0.3)
        waited = time.monotonic() - began
    os.waitpid(pid, 0)
    return waited


class LargeFolder(unittest.TestCase):
    @classmethod
    def setUpClass(cls):
        os.mkdir(NEWS)
        for number in range(120_000):
            os.mknod(f"{NEWS}/old-{number}")

    def setUp(self):
        self.profiler = start_profiler(self, NEWS, "-d", "120s", "--top", "100")

    def check(self, waits):
        """The report has to give these paths' waits to within a fifth, and no others."""
        delays = delays_by_path(finish(self.profiler))
        self.assertLessEqual(set(delays), set(waits))
        total = sum(waits.values())
        self.assertAlmostEqual(sum(delays.values()), total, delta=total / 5)

    def test_waits_for_new_files_are_counted_in_full(self):
        waits = {}
        for number in range(16):
            path = create(f"{NEWS}/story-{number}")
            waits[path] = wait_for(path)
            time.sleep(0.7)
        self.check(waits)

    def test_a_wait_is_counted_however_its_file_arrived_and_whatever_else_is_sought(self):
        def renamed_over_another(number):
            os.rename(create(f"{NEWS}/draft"), f"{NEWS}/old-{number}")
            return f"{NEWS}/old-{number}"

        def moved_in(number):
            os.rename(create("draft"), f"{NEWS}/wire-{number}")
            return f"{NEWS}/wire-{number}"

        def renamed(number):
            os.rename(f"{NEWS}/old-{number}", f"{NEWS}/final-{number}")
            return f"{NEWS}/final-{number}"

        def in_a_new_folder(number):
            os.mkdir(f"{NEWS}/desk-{number}")
            return create(f"{NEWS}/desk-{number}/story")

        waits = {}
        arrivals = [moved_in, renamed, in_a_new_folder, renamed_over_another]
        for number, arrive in enumerate(arrivals * 5):
            if number % 3 == 0:
                wait_for(create(f"outside-{number}"))
            path = arrive(number)
            waits[path] = wait_for(path)
            time.sleep(0.3)
        self.check(waits)


unittest.main()
