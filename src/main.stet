// lockhogs [--pid PID]... [--name NAME]... FOLDER...
import cli
import io
import sockets
import system
import tasks
import unix
import zone { Zone }
import ./folders { Folders }
import ./locks { Pid }
import ./output
import ./owners { Selection }
import ./sampler { Sampler }
import ./session { PeriodLength, Session, Settings }
import ./stalls { Top }
import ./timekeeper { Interval }

// The profiler only looks.
claim never uses files except [files.read]

// Samples the kernel's lock table, and reports whose locks kept others waiting. With no --pid or
// --name, it watches every process. Ctrl-C ends it early, and SIGUSR1 prints the report so far.
data Options {
  folders: FolderList,         // watch the files in and below these folders
  pids: List<Pid>,             // watch this process
  names: List<Text>,           // watch every process with this name
  duration: Length = 8h,       // how long to watch
  interval: Interval = 100ms,  // the average pause between samples
  period: PeriodLength = 15m,  // how long each period in the report is
  top: Top = 10,               // how many rows each ranking has
  parents: Bool,               // show each costly holder's parent, if that's watched too
}

type FolderList = List<cli.File> where it.size > 0, "is needed"
type Length = Duration where it > 0s, "has to be more than 0s"

Options is cli.Cli {
  folders as "FOLDER",
  pids as "-p --pid PID",
  names as "-n --name NAME",
  duration as "-d --duration TIME",
  interval as "-i --interval TIME",
  period as "--period TIME",
  top as "--top N"
}

type NoSuchProcess { pid: Pid }

// Whatever would make the whole day's watch useless fails here, and not in the evening.
fn prepare(options: Options) -> Session {
  _ = io.read("/proc/locks")
  processes = options.pids.map(pid => owners.find_process(pid) else fail NoSuchProcess { pid })
  watched = Folders.open(options.folders.map(folder => folder.path()))
  sampler = Sampler.new(Selection { processes, names: options.names })
  Session.start(sampler, watched, Settings {
    interval: options.interval,
    period: options.period,
    top: options.top,
    zone: zone.local(system.time_zone()) catch _ { Zone.new_utc() },
    shows_parents: options.parents,
  })
}

// Returns early only with a signal.
fn wait_until(due: MonotonicTime, signals: sockets.SignalQueue) -> unix.SignalKind? {
  claim if result is none {
    any Clock.monotonic() returned now { now >= due }
  }

  signal = signals.next(wait: max(due - Clock.monotonic(), 0s))
  if signal is not none { return signal }

  // That wait is cut to whole milliseconds.
  loop {
    left = due - Clock.monotonic()
    if left <= 0s { return none }
    _ = Timer.sleep(left)
  }
}

fn watch(edit run: Session, options: Options) {
  sockets.receive_signals([:int, :term, :hup, :usr1], signals => output.print_reports(print => {
    Log.line("lockhogs: watching; press Ctrl-C to stop and see the report")

    // A report waits until the samples before its signal have been counted.
    var asked_at = Deque<Duration>()
    while run.time.covered() < options.duration {
      pause = min(run.time.next_pause(), run.time.left_until(options.duration))
      due = Clock.monotonic() + pause
      run.catch_up(deadline: due)
      while asked_at.first() is some(time) and time <= run.counted_until() {
        asked_at.pop_front()
        print(run.report())
      }

      _ = tasks.yield_now()  // The reports get written even if searches fill every pause.
      signal = wait_until(due, signals)
      run.take_sample()
      match signal {
        none => {}
        some(:usr1) => {
          asked_at.push_back(run.time.covered())
          run.hurry()
        }
        some(_) => break
      }
    }

    run.catch_up(deadline: none)
    for _ in asked_at { print(run.report()) }
    run.report()
  }))
}

fn main() -> u8 {
  options = cli.read<Options>("lockhogs") catch e { return cli.report(e) }
  var run = prepare(options) catch e {
    return match e {
      NoSuchProcess(missing) => io.report(2, "lockhogs: there's no process {missing.pid}")
      io.Error(reason) => io.report(2, "lockhogs: {reason}")
    }
  }

  watch(edit run, options) catch e { return io.report(1, "lockhogs: the report was lost: {e}") }

  0
}
