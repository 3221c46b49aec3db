"""What the scripts in test/ and slow/ share: making files, running $PROGRAM and reading its report."""
import os
import re
import signal
import subprocess


def create(path):
    """Makes an empty file, and any folders above it, and returns its path."""
    os.makedirs(os.path.dirname(os.path.abspath(path)), exist_ok=True)
    open(path, "w").close()
    return path


def start_profiler(test, *arguments, stdout=subprocess.PIPE):
    """Returns the profiler once it's watching. It's killed when the test ends."""
    command = [os.environ["PROGRAM"], *arguments]
    profiler = subprocess.Popen(command, text=True, stdout=stdout, stderr=subprocess.PIPE)
    test.addCleanup(profiler.kill)
    test.assertIn("watching", profiler.stderr.readline())
    return profiler


def run_profiler(*arguments, **options):
    """Runs a whole watch, which has to succeed."""
    command = [os.environ["PROGRAM"], *arguments]
    return subprocess.run(command, text=True, capture_output=True, check=True, **options)


def last_report(profiler):
    """Waits for the watch to end."""
    output, errors = profiler.communicate()
    assert profiler.returncode == 0, errors
    return output[output.rindex("Watched for") :]


def finish(profiler):
    """Ends the watch now, and returns its last report."""
    profiler.send_signal(signal.SIGINT)
    return last_report(profiler)


def rows(report, title):
    """Returns the rows under a title, as lists of words."""
    (part,) = [part for part in report.split("\n\n") if part.startswith(title)]
    return [line.split() for line in part.splitlines()[2:]]


def section(report, title):
    """Returns the rows without their first cell, the delay."""
    return [row[1:] for row in rows(report, title)]


def delays(report, title):
    """Returns the seconds in each row, by the cell after its share."""
    return {row[2]: float(row[0].rstrip("s")) for row in rows(report, title)}


def seconds(report, pattern):
    """Returns the time that stands where `pattern` has {}, or 0 if the report has no such line."""
    found = re.search(pattern.format(r"(\d+\.\d{3})s"), report)
    return float(found[1]) if found else 0


def delays_by_path(report):
    """Returns the seconds under each path, for the hottest ranges that are a whole file."""
    whole_files = [row for row in rows(report, "Hottest ranges") if row[2] == "0-end"]
    return {" ".join(row[3:]): float(row[0].rstrip("s")) for row in whole_files}
