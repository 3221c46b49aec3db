// These tests run the real main on a simulated machine, whose /proc they write.
// Here are its main job, its signals and its command line. The other subjects are in scenes/.
import sim
import server/scenarios { CommandResult, remove_file, run_command, start_command, wait, write_file }
import ./proc_text { stat_text }
import ./report_reader { has_row }
import ./scenes/stage { finish, set_readers }

// The simulated clock adds a few microseconds, so it could never be set to a period's start.
type WholeMilliseconds {}

WholeMilliseconds is Clock {
  forward monotonic, monotonic_micros
  fn now(self) -> Moment { Clock.now().round_down(1ms) }
}

fn main_on_exact_clock() -> u8 {
  with Clock = WholeMilliseconds {} { main() }
}

// Without exact times, fakes take a little time, which shows in the report's last digits.
pub fn in_newsroom(time_zone: Str = "CET-1", has_exact_times: Bool = true, scene: fn()) {
  if has_exact_times { sim.set_max_delay(0ms) }
  files: List<(Str, [u8])> = [
    ("/proc/locks", ""),
    ("/proc/self/mountinfo", ""),
    ("/news/front", ""),
  ]
  jobs = [
    (11, "layout"),
    (12, "render"),
    (13, "render"),
    (14, "backup"),
    (15, "publish"),
    (16, "preview"),
    (20, "save"),
  ]
  scenarios.run(
    main_on_exact_clock,
    autostart: false,
    settings: ["TZ={time_zone}"],
    files: files,
    () => {
      for (pid, name) in jobs { write_file("/proc/{pid}/stat", stat_text(pid, name)) }

      scene()
    },
  )
}

test "a steady wait is charged for the whole time" with scenarios {
  in_newsroom(() => {
    set_readers([11, 12])
    result = run_command("/news --duration 10s")
    expect result.exit_code == 0
    expect result.stderr == "lockhogs: watching; press Ctrl-C to stop and see the report\n"
    expect result.stdout.starts_with("Watched for 10.000s from ")
    expect has_row(result.stdout, "Sampled delay: 10.000s")
    expect has_row(result.stdout, "10.000s 100.0% 0-99 /news/front")
    expect has_row(result.stdout, "5.000s 50.0% 11 layout 0-99 /news/front")
    expect has_row(result.stdout, "10.000s 100.0% 20 save")
    expect has_row(result.stdout, "Writers kept waiting by a changing crowd of readers: none")
    expect not result.stdout.contains("Warning")
  })
}

test "processes are chosen by pid or by name, and the others aren't named" with scenarios {
  in_newsroom(() => {
    set_readers([11, 12])
    shown = run_command("/news -d 10s --pid 20 --name render").stdout
    expect has_row(shown, "5.000s 50.0% 12 render 0-99 /news/front")
    expect has_row(shown, "5.000s 50.0% unexplained: the holder isn't one of the given processes")
    expect not shown.contains("layout")
    expect has_row(
      run_command("/news -d 1s -n render").stdout,
      "Nobody was seen waiting for a lock.",
    )
  })
}

test "a signal ends the watch with a report, and SIGUSR1 doesn't end it" with scenarios {
  in_newsroom(() => {
    set_readers([11])
    profiler = start_command("/news")
    wait(2s)
    profiler.signal(:usr1)
    wait(3s)
    profiler.signal(each(:int, :term, :hup))
    shown = finish(profiler)
    expect has_row(shown, "Sampled delay: 2.000s") and has_row(shown, "Sampled delay: 5.000s")
  })
}

test "a report that can't be written is an error" with scenarios {
  in_newsroom(has_exact_times: false, () => {
    profiler = start_command("/news -d 1s")
    profiler.close_output()
    expect profiler.wait_for_exit(1m) == 1
  })
}

const help = """
  usage: lockhogs [options] [FOLDER...]
  Samples the kernel's lock table, and reports whose locks kept others waiting. With no --pid or
  --name, it watches every process. Ctrl-C ends it early, and SIGUSR1 prints the report so far.
    FOLDER               watch the files in and below these folders
    -p, --pid PID        watch this process (at least 1) (can be repeated)
    -n, --name NAME      watch every process with this name (can be repeated)
    -d, --duration TIME  how long to watch (28800s by default)
    -i, --interval TIME  the average pause between samples (100ms by default)
    --period TIME        how long each period in the report is (900s by default)
    --top N              how many rows each ranking has (at least 1) (10 by default)
    --parents            show each costly holder's parent, if that's watched too
    -h, --help

  """

test "the help gives every option" with scenarios {
  in_newsroom(has_exact_times: false, () => {
    expect run_command("--help") == CommandResult { exit_code: 0, stdout: help }
  })
}

test "a mistake is refused before the watch begins" with scenarios {
  in_newsroom(has_exact_times: false, () => {
    expect run_command("/news -p 99")
      == CommandResult { exit_code: 2, stderr: "lockhogs: there's no process 99\n" }
    expect run_command("/sport")
      == CommandResult { exit_code: 2, stderr: "lockhogs: \"/sport\": no such file or folder\n" }
    for arguments in ["", "/news -i 0s", "/news -d 0s", "/news --top 0", "/news -p 0"] {
      expect run_command(arguments).exit_code == 2
    }

    remove_file("/proc/locks")
    expect run_command("/news").exit_code == 2
  })
}

test "a refusal names the mistake, and prints no report" with scenarios {
  in_newsroom(has_exact_times: false, () => {
    for path in ["news/story", "news/desk/archive/story", "staging/job.lock"] {
      write_file(path, "x\n")
    }

    (arguments, mistake) = each(
      ("-d 50ms news/story", "folder"),
      ("-d 50ms news archive", "archive"),
      ("-p 4194305 -d 50ms news", "4194305"),
      ("-i 0ms -d 50ms news", "--interval"),
      ("-d 50ms --parents", "needed"),
      ("-d 50ms --parents news/story", "folder"),
      ("-d 50ms news --parents archive", "archive"),
      ("--parents -p 4194305 -d 50ms news", "4194305"),
      ("--parents=true -d 50ms news", "--parents"),
      ("-d 50ms news/desk.tmp", "desk.tmp"),
      ("-d 50ms news staging/job.lock", "folder"),
      ("-d 0s news", "--duration"),
      ("--top 0 -d 50ms news", "--top"),
      ("-i 999us -d 50ms news", "1ms"),
      ("-d 50 news", "--duration"),
      ("-p editor -d 50ms news", "integer"),
      ("-d 50ms news --name", "--name"),
      ("--json -d 50ms news", "--json"),
    )
    result = run_command(arguments)
    expect result.exit_code == 2 and result.stdout == "" and result.stderr.contains(mistake)
  })
}

test "a period has to be whole seconds that divide an hour" with scenarios {
  in_newsroom(has_exact_times: false, () => {
    write_file("news/story", "x\n")
    for period in ["0s", "1500ms", "7m", "2h", "500ms"] {
      result = run_command("--period {period} -d 50ms news")
      expect result.exit_code == 2 and result.stdout == ""
      expect result.stderr.contains("--period: has to be whole seconds that divide an hour")
    }

    for period in ["1s", "2000ms", "90s", "1h"] {
      expect run_command("--period {period} -d 50ms news").exit_code == 0
    }
  })
}
