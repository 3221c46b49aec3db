// What the profiler couldn't see or read. Slow searches are in searches.tests.
import server/scenarios { remove_file, run_command, start_command, wait, write_file }
import ../main { in_newsroom }
import ../report_reader { has_row }
import ./stage { deny, finish, set_readers }

test "samples that fail or make no sense are owned up to, and the watch goes on" with scenarios {
  in_newsroom(has_exact_times: false, () => {
    profiler = start_command("/news -d 10s")
    wait(1s)
    remove_file("/proc/locks")
    wait(1s)
    write_file("/proc/locks", "1: NEW KIND\n")
    wait(1s)
    set_readers([11])
    shown = finish(profiler)
    expect shown.contains("went unobserved")
    expect has_row(shown, `Warning: a sample failed: "/proc/locks": no such file or folder.`)
    expect shown.contains("lines of the lock table couldn't be understood")
    expect shown.contains("layout")
  })
}

test "a folder that can't be searched is owned up to" with scenarios {
  in_newsroom(has_exact_times: false, () => {
    write_file("/news/legal/memo", "")
    deny(["/news/legal"])
    expect run_command("/news -d 1s").stdout.contains("Warning: couldn't look in /news/legal, so")
  })
}

const needs_root =
  "Warning: some holders couldn't be confirmed without permission; run as root to name them.\n"

test "a holder that can't be confirmed without permission is owned up to, once" with scenarios {
  in_newsroom(has_exact_times: false, () => {
    set_readers([11])
    deny(["/proc/11/fdinfo"])
    result = run_command("/news -d 1s")
    expect result.stdout.contains("100.0%  unexplained: the lock has no identifiable owner")
    expect result.stdout.count(needs_root) == 1 and result.stderr.count(needs_root) == 1

    write_file("/sport/scores", "")
    quiet = run_command(each("/news -d 1s --pid 20", "/sport -d 1s"))
    expect quiet.exit_code == 0 and not (quiet.stdout + quiet.stderr).contains("Warning")
  })
}

test "the need for root is told when it's first met, and in every later report" with scenarios {
  in_newsroom(has_exact_times: false, () => {
    set_readers([12])
    profiler = start_command("/news -d 5s")
    wait(1s)
    profiler.signal(:usr1)
    wait(1s)
    expect not (profiler.stdout() + profiler.stderr()).contains("Warning")
    deny(["/proc/12/fdinfo"])
    wait(1s)
    expect profiler.stderr().count(needs_root) == 1
    deny([])
    profiler.signal(:usr1)
    expect finish(profiler).count(needs_root) == 2 and profiler.stderr().count(needs_root) == 1
  })
}
