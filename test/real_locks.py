#!/usr/bin/env python3
"""Runs the built program, $PROGRAM, against real processes that take real locks.

Each test has a folder of its own, and arranges its locks before the profiler starts or between two
of its reports, so that the shares are exact however slow the machine is.
"""
import contextlib
import ctypes
import datetime
import fcntl
import itertools
import os
import resource
import signal
import struct
import subprocess
import tempfile
import threading
import time
import unittest
import unittest.mock

from harness import create, delays, finish, rows, run_profiler, seconds, section, start_profiler

READ, WRITE = fcntl.F_RDLCK, fcntl.F_WRLCK

# How far a time in the report can be from the true one, in seconds.
ROUNDING = 0.0005

BRIEF_WATCH = ["-d", "200ms", "-i", "20ms"]


def posix(mode, first, last, command=fcntl.F_SETLKW):
    request = struct.pack("hhqqi4x", mode, os.SEEK_SET, first, last - first + 1, 0)
    return lambda fd: fcntl.fcntl(fd, command, request)


def ofd(mode, first, last):
    return posix(mode, first, last, fcntl.F_OFD_SETLKW)


def flock(fd):
    fcntl.flock(fd, fcntl.LOCK_EX)


def hide_open_files():
    """Keeps this process's open files from any process that may not trace others."""
    pr_set_dumpable = 4
    ctypes.CDLL(None).prctl(pr_set_dumpable, 0, 0, 0, 0)


def give_up_tracing():
    """Takes that right from the next program. An ordinary user has none to give up."""
    pr_capbset_drop, cap_sys_ptrace = 24, 19
    ctypes.CDLL(None).prctl(pr_capbset_drop, cap_sys_ptrace, 0, 0, 0)


def rename(name):
    pr_set_name = 15
    ctypes.CDLL(None).prctl(pr_set_name, name.encode(), 0, 0, 0)


def adopt_orphans():
    pr_set_child_subreaper = 36
    ctypes.CDLL(None).prctl(pr_set_child_subreaper, 1, 0, 0, 0)


def entries(path):
    with open("/proc/locks") as table:
        return table.read().count(f":{os.stat(path).st_ino} ")


class RealLocks(unittest.TestCase):
    def setUp(self):
        self.folder = os.path.realpath(tempfile.mkdtemp(dir="."))
        self.story = create(f"{self.folder}/story")

    def start(self, take_lock, path=None):
        """Starts a process that takes a lock, and returns its pid once it holds it or is queued."""
        path = path or self.story
        before = entries(path)
        pid = os.fork()
        if pid == 0:
            try:
                signal.alarm(120)
                take_lock(os.open(path, os.O_RDONLY if os.path.isdir(path) else os.O_RDWR))
                signal.pause()
            finally:
                os._exit(1)
        self.addCleanup(self.stop, pid)
        deadline = time.monotonic() + 30
        while entries(path) == before:
            self.assertLess(time.monotonic(), deadline, "the lock never reached the table")
            time.sleep(0.005)
        return pid

    def stop(self, pid):
        with contextlib.suppress(ChildProcessError):
            if os.waitpid(pid, os.WNOHANG)[0] == 0:
                os.kill(pid, signal.SIGKILL)
                os.waitpid(pid, 0)

    def profile(self, *options, folder=None):
        return run_profiler(folder or self.folder, *BRIEF_WATCH, *options).stdout

    def watch(self, *options, **streams):
        return start_profiler(self, self.folder, "-d", "120s", "-i", "20ms", *options, **streams)

    def sample_now(self, profiler):
        """Returns once the profiler has taken another sample, which SIGUSR1 makes it do."""
        profiler.send_signal(signal.SIGUSR1)
        self.assertTrue(any(line.startswith("Watched for") for line in profiler.stdout))

    def holders(self, report):
        return {int(row[1]): row[0] for row in section(report, "Costliest holders\n")}

    def test_a_wait_of_known_length_is_reported_in_seconds(self):
        holder = self.start(posix(WRITE, 0, 9))
        profiler = self.watch()
        time.sleep(0.5)

        # A sample just outside the wait's start and one just inside its end make the limits exact.
        before_start = time.monotonic()
        self.sample_now(profiler)
        waiter = self.start(posix(WRITE, 5, 5))
        after_start = time.monotonic()
        time.sleep(2)
        before_end = time.monotonic()
        self.sample_now(profiler)
        self.stop(waiter)
        after_end = time.monotonic()

        time.sleep(0.5)
        report = finish(profiler)
        delay = seconds(report, "Sampled delay: {}")
        unobserved = seconds(report, "{} went unobserved")
        self.assertGreaterEqual(delay + unobserved, before_end - after_start - 2 * ROUNDING)
        self.assertLessEqual(delay, after_end - before_start + ROUNDING)
        self.assertEqual(delays(report, "Hottest"), {"0-9": delay})
        self.assertEqual(delays(report, "Costliest holders\n"), {str(holder): delay})
        self.assertEqual(delays(report, "Most delayed"), {str(waiter): delay})

    def test_each_steady_waiter_is_delayed_for_all_the_time_that_was_observed(self):
        holder = self.start(posix(WRITE, 0, 9))
        waiters = [self.start(posix(READ, 0, 9)) for _ in range(3)]
        began = time.monotonic()
        report = self.profile("-d", "1s")
        watched = seconds(report, "Watched for {}")
        self.assertTrue(1 <= watched <= time.monotonic() - began + ROUNDING, report)
        observed = watched - seconds(report, "{} went unobserved")
        suffered = delays(report, "Most delayed")
        self.assertCountEqual(suffered, map(str, waiters))
        for delay in suffered.values():
            self.assertAlmostEqual(delay, observed, delta=3 * ROUNDING)
        charged = delays(report, "Costliest holders\n")[str(holder)]
        self.assertAlmostEqual(charged, 3 * observed, delta=7 * ROUNDING)

    def test_times_are_in_the_zone_that_tz_names(self):
        self.start(flock)
        self.start(flock)
        nepal = "Asia/Kathmandu"
        has_nepal = os.path.exists(f"/usr/share/zoneinfo/{nepal}")
        zones = [(nepal, "+0545" if has_nepal else "+0000"), ("NST3:30", "-0330"), ("Mars", "+0000")]
        for zone, offset in zones:
            with self.subTest(zone), unittest.mock.patch.dict(os.environ, TZ=zone):
                before = time.time()
                report = self.profile("--period", "1h")
                (stall,) = rows(report, "Longest stalls")
                began = datetime.datetime.strptime(" ".join(stall[2:5]), "%Y-%m-%d %H:%M:%S %z")
                self.assertTrue(int(before) <= began.timestamp() <= time.time(), report)
                hours = [" ".join(row[2:5]) for row in rows(report, "Delay by period")]
                self.assertIn(f"{began:%Y-%m-%d %H}:00:00 {offset}", hours)

    def test_stopping_the_profiler_empties_a_period_and_ends_a_stall(self):
        self.start(flock)
        self.start(flock)
        profiler = self.watch("--period", "1s")
        self.sample_now(profiler)
        profiler.send_signal(signal.SIGSTOP)
        time.sleep(3)
        profiler.send_signal(signal.SIGCONT)
        time.sleep(1)
        report = finish(profiler)
        periods, stalls = rows(report, "Delay by period"), rows(report, "Longest stalls")
        self.assertIn(["0.000s"] * 3 + ["-"] * 2, [row[:1] + row[5:] for row in periods])
        self.assertCountEqual([row[0].endswith("+") for row in stalls], [True, False])
        total = seconds(report, "Sampled delay: {}")
        for cells in [[row[0] for row in periods], [row[1] for row in stalls]]:
            added = sum(float(cell.rstrip("s")) for cell in cells)
            self.assertAlmostEqual(added, total, delta=(len(cells) + 1) * ROUNDING)

    def test_every_reader_in_the_way_is_charged_and_no_other(self):
        first = self.start(posix(READ, 0, 99))
        second = self.start(posix(READ, 50, 149))
        self.start(posix(READ, 100, 199))
        self.start(flock)
        self.start(posix(WRITE, 60, 99))
        report = self.profile()
        self.assertEqual(self.holders(report), {first: "50.0%", second: "50.0%"})
        self.assertCountEqual(
            section(report, "Hottest"),
            [["50.0%", "0-99", self.story], ["50.0%", "50-149", self.story]],
        )

    def test_a_holder_that_keeps_extending_its_lock_is_charged_for_all_of_the_wait(self):
        def publish(fd):
            for first in itertools.count(0, 100):
                posix(WRITE, first, first + 99)(fd)

        holder = self.start(publish)
        self.start(posix(WRITE, 0, 9))
        report = self.profile("-d", "1s")
        self.assertEqual(self.holders(report), {holder: "100.0%"})
        self.assertNotIn("unexplained", report)

    def test_a_reader_who_upgrades_does_not_block_itself(self):
        other = self.start(posix(READ, 0, 9))
        self.start(lambda fd: (posix(READ, 0, 9)(fd), posix(WRITE, 0, 9)(fd)))
        self.assertEqual(self.holders(self.profile()), {other: "100.0%"})

    def test_an_ofd_lock_is_charged_to_its_range_and_to_no_process(self):
        self.start(ofd(WRITE, 0, 9))
        self.start(posix(READ, 5, 5))
        report = self.profile()
        self.assertIn("100.0%  unexplained: the lock has no identifiable owner", report)
        self.assertEqual(section(report, "Hottest"), [["100.0%", "0-9", self.story]])
        self.assertIn("Costliest holders: none", report)

    def test_an_flock_is_charged_to_its_holder(self):
        holder = self.start(flock)
        self.start(flock)
        self.assertEqual(self.holders(self.profile()), {holder: "100.0%"})

    def test_an_flock_is_not_charged_to_a_process_that_has_passed_it_on(self):
        with open(self.story) as kept:
            closed, done = os.pipe()

            def take_and_leave(_):
                flock(kept)
                kept.close()
                os.write(done, b".")

            self.start(take_and_leave)
            os.read(closed, 1)
            self.start(lambda fd: (kept.close(), flock(fd)))
            report = self.profile()
        self.assertIn("100.0%  unexplained: the lock has no identifiable owner", report)

    def test_a_holder_keeps_its_first_parent_and_a_later_watch_shows_its_adopter(self):
        def family(report):
            return [row[:5] for row in section(report, "Costliest holders\n")]

        def nightly(fd):
            rename("nightly")
            child = self.start(lambda story: (rename("render"), flock(story)))
            os.write(fd, str(child).encode())
            flock(fd)

        adopt_orphans()
        pid_file = create(f"{self.folder}/render.pid")
        parent = self.start(nightly, pid_file)
        with open(pid_file) as pid, open("/proc/self/comm") as name:
            holder, adopter = pid.read(), [str(os.getpid()), name.read().strip()]
        self.addCleanup(self.stop, int(holder))
        self.start(flock)

        profiler = self.watch("--parents")
        self.sample_now(profiler)
        self.stop(parent)
        row = ["100.0%", holder, "render"]
        self.assertEqual(family(self.profile("--parents")), [row + adopter])
        self.assertEqual(family(finish(profiler)), [row + [str(parent), "nightly"]])

    def test_other_processes_and_folders_are_left_out(self):
        given = self.start(posix(READ, 0, 9))
        self.start(posix(READ, 0, 9))
        writer = self.start(posix(WRITE, 0, 9))
        report = self.profile("-p", str(given), "-p", str(writer))
        self.assertEqual(self.holders(report), {given: "50.0%"})
        self.assertIn("Nobody was seen waiting", self.profile("-p", str(given)))
        elsewhere = os.path.dirname(create(f"{self.folder}/other/page"))
        self.assertIn("Nobody was seen waiting", self.profile(folder=elsewhere))

    def test_only_a_pid_that_the_table_can_name_is_accepted(self):
        self.start(flock)
        waiter = self.start(lambda fd: threading.Thread(target=flock, args=[fd]).start())
        for task in os.listdir(f"/proc/{waiter}/task"):
            if task == str(waiter):
                self.assertCountEqual(delays(self.profile("-p", task), "Most delayed"), [task])
            else:
                with self.assertRaisesRegex(subprocess.CalledProcessError, "exit status 2"):
                    self.profile("-p", task)

    def test_a_file_that_is_made_during_the_watch_is_found(self):
        profiler = self.watch()
        late = create(f"{self.folder}/late/extra")
        self.start(posix(WRITE, 0, 9), late)
        self.start(posix(WRITE, 0, 9), late)
        self.assertEqual(section(finish(profiler), "Hottest"), [["100.0%", "0-9", late]])

    def test_a_wait_is_reported_whatever_kind_of_file_it_is_for(self):
        for make in [os.mknod, os.mkdir, os.mkfifo]:
            folder = tempfile.mkdtemp(dir=self.folder)
            path = os.path.join(folder, make.__name__)
            make(path)
            self.start(flock, path)
            self.start(flock, path)
            self.assertIn(f"100.0%  flock  {path}", self.profile(folder=folder))

    def test_a_writer_is_starved_by_readers_who_overlap(self):
        reader = self.start(posix(READ, 0, 99))
        writer = self.start(posix(WRITE, 0, 9))
        profiler = self.watch()
        for _ in range(6):
            time.sleep(0.2)
            earlier, reader = reader, self.start(posix(READ, 0, 99))
            self.stop(earlier)
        (row,) = section(finish(profiler), "Writers kept waiting")
        self.assertEqual((row[4], row[-2:]), (str(writer), ["0-9", self.story]))

    def test_a_table_of_many_pages(self):
        readers = [self.start(posix(READ, 0, 99)) for _ in range(60)]
        writers = [self.start(posix(WRITE, byte, byte)) for byte in range(60)]
        with open(create(f"{self.folder}/index"), "w") as index:
            for byte in range(0, 6000, 2):
                posix(WRITE, byte, byte)(index)
            report = self.profile("--top", "100", "-d", "1s")
        self.assertCountEqual(self.holders(report), readers)
        self.assertCountEqual([int(row[1]) for row in section(report, "Most delayed")], writers)

    def test_the_watch_goes_on_when_a_report_has_no_room(self):
        self.start(posix(WRITE, 0, 9))
        self.start(posix(WRITE, 0, 9))
        unlimited = resource.getrlimit(resource.RLIMIT_FSIZE)[1]
        for later_room, status in [(unlimited, 0), (40, 1)]:
            with self.subTest(status=status), tempfile.TemporaryFile("w+", dir=".") as output:
                began = time.monotonic()
                profiler = self.watch("-d", "3s", stdout=output)
                resource.prlimit(profiler.pid, resource.RLIMIT_FSIZE, (40, unlimited))
                time.sleep(1)
                profiler.send_signal(signal.SIGUSR1)
                self.assertIn("report was lost", profiler.stderr.readline())
                resource.prlimit(profiler.pid, resource.RLIMIT_FSIZE, (later_room, unlimited))
                profiler.communicate()
                self.assertEqual(profiler.returncode, status)
                self.assertGreaterEqual(time.monotonic() - began, 3)
                output.seek(0)
                torn, _, report = output.read().partition("\n")
                self.assertEqual(len(torn), 40)
                if status == 0:
                    self.assertTrue(report.startswith("Watched for"), report)
                    self.assertAlmostEqual(seconds(report, "Sampled delay: {}"), 3, delta=0.5)

    def test_a_report_that_is_not_written_changes_no_total(self):
        self.start(posix(WRITE, 0, 9))
        self.start(posix(WRITE, 0, 9))
        unlimited = resource.getrlimit(resource.RLIMIT_FSIZE)[1]

        def ask_for_reports(profiler, count):
            for _ in range(count):
                profiler.send_signal(signal.SIGUSR1)
                time.sleep(0.05)
                self.assertIsNone(profiler.poll(), "the watch has ended")

        def check(profiler, output):
            self.assertEqual(profiler.wait(), 0)
            self.assertNotRegex(output, ".Watched for")
            report = output[output.rindex("Watched for") :]
            self.assertEqual(seconds(report, "Sampled delay: {}"), seconds(report, "Watched for {}"))

        for room, has_stderr in itertools.product([0, 1, 40, 1000], [True, False]):
            with self.subTest(room=room), tempfile.TemporaryFile("w+", dir=".") as output:
                profiler = self.watch(stdout=output)
                if not has_stderr:
                    profiler.stderr.close()
                for limit in [room, 2 * room, unlimited]:
                    resource.prlimit(profiler.pid, resource.RLIMIT_FSIZE, (limit, unlimited))
                    ask_for_reports(profiler, 2)
                profiler.send_signal(signal.SIGINT)
                profiler.wait()
                output.seek(0)
                check(profiler, output.read())

        with self.subTest("a pipe that isn't being read"):
            profiler = self.watch()
            fcntl.fcntl(profiler.stdout, fcntl.F_SETPIPE_SZ, 4096)
            ask_for_reports(profiler, 40)
            profiler.send_signal(signal.SIGINT)
            check(profiler, profiler.communicate()[0])

    def test_a_busy_server_is_named_about_as_often_as_an_idle_one(self):
        def unexplained_share(other_files):
            def take_turns(first):
                os.close(first)
                for _ in range(other_files):
                    os.open(os.devnull, os.O_RDONLY)
                fd = os.open(self.story, os.O_RDWR)
                fcntl.flock(os.open(ready, os.O_RDONLY), fcntl.LOCK_SH)
                while True:
                    posix(WRITE, 0, 99)(fd)
                    time.sleep(0.001)
                    posix(fcntl.F_UNLCK, 0, 99)(fd)
                    time.sleep(0.00025)

            ready = create(f"{self.folder}/ready")
            servers = [self.start(take_turns, ready) for _ in range(4)]
            report = self.profile("-d", "3s")
            for server in servers:
                self.stop(server)
            charged = delays(report, "Sampled delay").get("charged", 0)
            return 1 - charged / seconds(report, "Sampled delay: {}")

        self.assertAlmostEqual(unexplained_share(1000), unexplained_share(0), delta=0.2)

    def test_a_holder_that_is_hidden_for_lack_of_permission_is_owned_up_to(self):
        self.start(lambda fd: (hide_open_files(), flock(fd)))
        self.start(flock)
        result = run_profiler(self.folder, *BRIEF_WATCH, preexec_fn=give_up_tracing)
        self.assertIn("100.0%  unexplained: the lock has no identifiable owner", result.stdout)
        for stream in [result.stdout, result.stderr]:
            self.assertEqual(stream.count("run as root to name them.\n"), 1)


unittest.main()
