// What --parents shows.
import server/scenarios { remove_file, run_command, start_command, wait, write_file }
import ../main { in_newsroom }
import ../report_reader { rows_under }
import ./stage {
  deny, finish, resume_disk, sample_after, set_clock, set_process, set_readers, stall_disk,
}

// Its child keeps an editor waiting.
fn start_nightly() {
  set_process(20, "editor")
  set_process(300, "keeper")
  set_process(400, "nightly", parent: 300)
  set_process(410, "python3", parent: 400)
  set_readers([410])
}

fn end_nightly() {
  remove_file("/proc/400/stat")
  set_process(410, "python3", parent: 300)
}

test "--parents adds two columns to the costliest holders, and nothing else" with scenarios {
  in_newsroom(() => {
    start_nightly()
    names = each("", " -n editor -n python3 -n nightly")
    reports = ["", " --parents"].map(option => {
      set_clock("2027-01-07T17:00:00Z")
      run_command("/news -d 2s -i 1h{names}{option}").stdout
    })

    plain = """
      Costliest holders
       DELAY   SHARE  PID  NAME     WORST BYTES  FILE
      2.000s  100.0%  410  python3  0-99         /news/front
      """

    wider = """
      Costliest holders
       DELAY   SHARE  PID  NAME     PPID  PARENT   WORST BYTES  FILE
      2.000s  100.0%  410  python3   400  nightly  0-99         /news/front
      """

    expect reports[0].contains(plain) and not reports[0].contains("nightly")
    expect reports[1] == reports[0].replace(plain, wider)
  })
}

test "holders with one name each have their own parent, and the rest have none" with scenarios {
  in_newsroom(() => {
    set_process(400, "nightly")
    set_process(410, "flock", parent: 400)
    set_process(500, "publish")
    set_process(510, "flock", parent: 500)
    (top, second_row) = each(
      (10, "1.000s 25.0% 510 flock 500 publish 0-99 /news/front"),
      (1, "1.000s 25.0% (1 more)"),
    )
    set_readers([410])
    profiler = start_command("/news -d 4s --parents --top {top}")
    sample_after(profiler, 3s)
    set_readers([510])
    shown = finish(profiler)
    expect rows_under("Costliest holders", shown)
      == ["3.000s 75.0% 410 flock 400 nightly 0-99 /news/front", second_row]
    expect rows_under("Costliest holders, by name", shown) == ["4.000s 100.0% flock"]
  })
}

test "a parent and its child are each charged for their own lock" with scenarios {
  in_newsroom(() => {
    set_process(90, "cron")
    set_process(500, "publish", parent: 90)
    set_process(510, "render", parent: 500)
    set_readers([500, 510])
    expect rows_under("Costliest holders", run_command("/news -d 2s --parents").stdout) == [
      "1.000s 50.0% 500 publish 90 cron 0-99 /news/front",
      "1.000s 50.0% 510 render 500 publish 0-99 /news/front",
    ]
  })
}

test "a parent stays though it's renamed and exits, and a later watch has the adopter"
    with scenarios {
  in_newsroom(() => {
    start_nightly()
    profiler = start_command("/news -d 2s --parents")
    wait(500ms)
    set_process(400, "done", parent: 300)
    wait(500ms)
    end_nightly()
    sample_after(profiler, 500ms)
    expect rows_under("Costliest holders", profiler.stdout())
      == ["1.500s 100.0% 410 python3 400 nightly 0-99 /news/front"]
    expect rows_under("Costliest holders", run_command("/news -d 500ms --parents").stdout)
      == ["0.500s 100.0% 410 python3 300 keeper 0-99 /news/front"]
    expect rows_under("Costliest holders", finish(profiler))
      == ["2.000s 100.0% 410 python3 400 nightly 0-99 /news/front"]
  })
}

test "a parent is as of its sample, however late that's counted" with scenarios {
  in_newsroom(() => {
    remove_file("/news/front")
    profiler = start_command("/news -d 3s -i 1h --parents")
    sample_after(profiler, 1s)
    write_file("/news/front", "")
    start_nightly()
    stall_disk("/news")
    sample_after(profiler, 99ms)
    end_nightly()
    wait(500ms)
    expect not profiler.stdout().contains("python3")
    resume_disk()
    expect rows_under("Costliest holders", finish(profiler))
      == ["2.000s 100.0% 410 python3 400 nightly 0-99 /news/front"]
  })
}

test "a holder's new name has a row of its own, with the parent that it has by then"
    with scenarios {
  in_newsroom(() => {
    start_nightly()
    profiler = start_command("/news -d 4s --parents")
    sample_after(profiler, 3s)
    set_process(410, "indexer", parent: 300)
    expect rows_under("Costliest holders", finish(profiler)) == [
      "3.000s 75.0% 410 python3 400 nightly 0-99 /news/front",
      "1.000s 25.0% 410 indexer 300 keeper 0-99 /news/front",
    ]
  })
}

type MissingParent = pid_zero | gone | hidden | not_given

test "a parent that can't be shown has dashes, and brings no warning" with scenarios {
  in_newsroom(() => {
    start_nightly()
    var command = "/news -d 2s --parents"
    match each(MissingParent.all) {
      :pid_zero => set_process(410, "python3", parent: 0)
      :gone => remove_file("/proc/400/stat")
      :hidden => deny(["/proc/400/stat"])
      :not_given => command += " -n editor -n python3"
    }

    result = run_command(command)
    expect rows_under("Costliest holders", result.stdout)
      == ["2.000s 100.0% 410 python3 - - 0-99 /news/front"]
    expect result.exit_code == 0 and not (result.stdout + result.stderr).contains("Warning")
  })
}

test "a parent's name can't forge a row or send the terminal an escape" with scenarios {
  in_newsroom(has_exact_times: false, () => {
    start_nightly()
    set_process(400, "a\nb\u{1b}c")
    expect run_command("/news -d 1s --parents").stdout.contains(" 400  a\u{fffd}b\u{fffd}c ")
  })
}
