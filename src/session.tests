import io
import sim
import system
import tasks
import ./examples { id_at }
import ./locks { Kind, Lock, Range }
import ./newsroom { set_open_file, set_process, set_table }
import ./owners { Selection }
import ./proc_text { stat_text }
import ./report_reader { rows_under, sections_in, without_sections, words_under }

// A small newsroom, in which locks often meet. The profiler is given /news, and the names of the
// first two processes.
table Job | pid: Int | program: Str | is_given: Bool {
  layout  | 1        | "layout"     | true
  render  | 2        | "render"     | true
  backup  | 3        | "backup"     | false
  gone    | 4        | ""           | false
}

table Story | path: Str {
  front     | "/news/front"
  scores    | "/news/sport/scores"
  ledger    | "/other/ledger"
}

table Method | kind: Kind {
  posix      | :posix
  ofd        | :open_file
  flock      | :flock
  passed_on  | :flock  // an flock whose file the process has closed
  orphaned   | :posix  // a POSIX lock that an earlier process with this pid took
}

table Part | first: Int | last: Int {
  low      | 0          | 9
  middle   | 9          | 10
  high     | 10         | 19
}

data Taken { job: Job, file: Story, method: Method, is_write: Bool, bytes: Part }

fn Taken.is_flock(self) -> Bool { @method.kind is :flock }
fn Taken.is_posix(self) -> Bool { @method.kind is :posix }

fn Taken.lock(self) -> Lock {
  (first, last) = if @is_flock() { (0, locks.end_of_file) } else { (@bytes.first, @bytes.last) }
  Lock {
    kind: @method.kind,
    mode: if @is_write { :exclusive } else { :shared },
    pid: if @method is :ofd { none } else { @job.pid },
    file: id_at(system.any_path(@file.path)),
    range: Range { first, last },
  }
}

fn locks_of(taken: [Taken]) -> List<Lock> { taken.map(one => one.lock()) }

// Each sample's locks look different in the table, or they'd be taken for repeats.
type Few = List<Taken> where it.size <= 4
data Scene { held: Few, waiting: Few }

fn Scene.distinct_held(self) -> List<Taken> {
  @held.group_by(taken => taken.lock()).map((_, equal) => equal[0])
}

with Fs, Disk, FileInfo, FileControl = newsroom.new_disk(["layout", "render", "backup"])

fn Scene.write_to_proc(self) {
  held = @distinct_held()
  set_table(locks_of(held), locks_of(@waiting))
  for job in [Job.layout, :render, :backup] {
    open = held.filter(lock => lock.job == job and lock.method is not :passed_on | :orphaned)
    set_open_file(job.pid, 3, locks_of(open))
  }
}

// The rest is a plain model, written from SPEC.md and NOTES.md.
fn is_in_the_way(held: Taken, wanted: Taken) -> Bool {
  if held.file != wanted.file or not (held.is_write or wanted.is_write) { return false }
  if held.is_flock() or wanted.is_flock() { return held.is_flock() and wanted.is_flock() }
  if held.is_posix() and wanted.is_posix() and held.job == wanted.job { return false }
  (held.bytes, wanted.bytes) is not (:low, :high) | (:high, :low)
}

fn Taken.known_holder(self) -> Job? {
  if @method is :ofd | :passed_on | :orphaned or @job is :gone { none } else { @job }
}

// Each sample stands for this many seconds, which four locks can share in any way with no
// remainder.
const span = 12

type Midnight {}

Midnight is Clock {
  forward monotonic, monotonic_micros
  fn now(self) -> Moment { Moment.epoch() }
}

// It starts with a period, so that each period has whole samples.
fn start_session(shows_parents: Bool = false) -> Session {
  sampler = Sampler.new(Selection { names: ["layout", "render"] })
  watched = Folders.open(["/news"])
  settings = Settings {
    interval: span * 1s,
    period: 2 * span * 1s,
    top: 100,
    zone: Zone.new_utc(),
    shows_parents,
  }

  with Clock = Midnight {} { Session.start(sampler, watched, settings) }
}

// The seconds in each row of the report, by its section's title and its cells.
type Rows = Map<(Text, Text), Int>

fn charge(edit rows: Rows, held: Taken, part: Int) {
  holder = held.known_holder()
  if holder is some(job) and not job.is_given {
    rows.get_or_insert(
      ("Sampled delay", "unexplained: the holder isn't one of the given processes"),
      0,
    ) += part
    return
  }

  bytes = if held.is_flock() { "flock" } else { "{held.bytes.first}-{held.bytes.last}" }
  rows.get_or_insert(("Hottest ranges", "{bytes} {held.file.path}"), 0) += part
  if holder is some(job) {
    rows.get_or_insert(("Sampled delay", "charged to holders"), 0) += part
    rows.get_or_insert(("Costliest holders", "{job.pid} {job.program}"), 0) += part
    rows.get_or_insert(("Costliest holders, by name", job.program), 0) += part
  } else {
    rows.get_or_insert(
      ("Sampled delay", "unexplained: the lock has no identifiable owner"),
      0,
    ) += part
  }
}

fn Taken.has_unknown_waiter(self) -> Bool { @method is :ofd or @job is :gone }

fn Taken.is_counted(self) -> Bool {
  @file is not :ledger and (@job.is_given or @has_unknown_waiter())
}

fn add_wait(edit rows: Rows, wanted: Taken, held: [Taken]) {
  if not wanted.is_counted() { return }
  waiter = if wanted.has_unknown_waiter() {
    "- (unidentified)"
  } else {
    "{wanted.job.pid} {wanted.job.program}"
  }

  rows.get_or_insert(("Most delayed waiters", waiter), 0) += span

  blockers = held.filter(lock => is_in_the_way(lock, wanted))
  if blockers.is_empty() {
    rows.get_or_insert(("Sampled delay", "unexplained: no conflicting lock was seen"), 0) += span
  }

  holders = Job.all.count(job => blockers.any(lock => lock.known_holder() == job))
    + blockers.count(lock => lock.known_holder() is none)
  for lock in blockers {
    holder = lock.known_holder()
    ranges = if holder is none {
      1
    } else {
      blockers.count(other => other.known_holder() == holder)
    }

    charge(edit rows, lock, span / holders / ranges)
  }
}

fn whole_seconds(cell: Str) -> Int {
  cell.trim_suffix(".000s").to_int() else panic("{cell} isn't in whole seconds")
}

// Reads the sections of totals, and checks that each has its largest delay first.
fn totals_in(shown: Str) -> Rows {
  var rows = Rows()
  for section in sections_in(shown) {
    title = section.title.cut(':').0
    if title.starts_with("Writers kept waiting") or title is "Delay by period" | "Longest stalls" {
      continue
    }

    var above = Int.max_value()
    for words in section.rows {
      seconds = whole_seconds(words[0])
      expect seconds <= above
      above = seconds
      cells = if title == "Costliest holders" { words[2..4] } else { words[2..] }
      expect not rows.has((title, cells.join(" ")))
      rows[(title, cells.join(" "))] = seconds
    }
  }

  rows
}

test "from /proc to the report, every row matches a plain model" (
  scenes: List<Scene>,
  is_rushed: Bool,
) {
  sim.set_max_delay(0ms)
  var run = start_session(), expected = Rows()
  for scene in scenes {
    scene.write_to_proc()
    _ = tasks.sleep(span * 1s)
    run.take_sample()
    run.catch_up(if is_rushed { Clock.monotonic() } else { none })
    for wanted in scene.waiting { add_wait(edit expected, wanted, scene.distinct_held()) }
  }

  run.catch_up(none)
  shown = run.report()
  expect totals_in(shown) == expected

  total = span * scenes.sum(scene => scene.waiting.count(wanted => wanted.is_counted()))
  charged = expected.get(("Sampled delay", "charged to holders")) else 0
  (periods, stalls) = (words_under("Delay by period", shown), words_under("Longest stalls", shown))
  expect periods.sum(words => whole_seconds(words[0])) == total
  expect periods.sum(words => whole_seconds(words[6])) == total - charged
  expect stalls.sum(words => whole_seconds(words[if words.last() == "more)" { 0 } else { 1 }]))
    == total
  expect shown.starts_with("Watched for {span * scenes.size}.000s")
    and shown.contains(", in {scenes.size} sample")
  expect not shown.contains("backup")
    and not shown.contains("/other")
    and not shown.contains("Warning")
}

// How much of a process the profiler is refused. A process that's exiting can refuse its own user.
type Refusal = nothing | open_files | one_open_file | everything | exiting

fn refuse(job: Job, refusal: Refusal) {
  stat = stat_text(job.pid, job.program)
  shown = if refusal is :exiting { stat.replace("4194368", "4194372") } else { stat }  // its flags
  Fs.files["/proc/{job.pid}/stat"] = shown.into_bytes()
  match refusal {
    :nothing => {}
    :open_files | :exiting => Fs.denied.push("/proc/{job.pid}/fdinfo")
    :one_open_file => Fs.denied.push("/proc/{job.pid}/fdinfo/3")
    :everything => Fs.denied += ["/proc/{job.pid}/fdinfo", "/proc/{job.pid}/stat"]
  }
}

test "root is asked for just when it might have named a holder in a counted waiter's way" (
  scenes: List<(Scene, Refusal, Refusal, Refusal)>,
) {
  var run = start_session(), was_refused = false
  for (scene, layout, render, backup) in scenes {
    scene.write_to_proc()
    Fs.denied = []

    // A waiter whose name can't be read is counted, since it may be one of the given processes.
    counted = scene.waiting.filter(
      wanted => wanted.is_counted() or (wanted.file is not :ledger and backup is :everything)
    )
    for (job, refusal) in [(Job.layout, layout), (Job.render, render), (Job.backup, backup)] {
      refuse(job, refusal)
      may_be_given = job.is_given or refusal is :everything
      is_blocking = scene.distinct_held().any(held => {
        held.job == job
          and held.method is not :ofd
          and counted.any(wanted => is_in_the_way(held, wanted))
      })

      if refusal is not :nothing | :exiting and may_be_given and is_blocking { was_refused = true }
    }

    run.take_sample()
    run.catch_up(none)
    expect run.report().count("run as root") == if was_refused { 1 } else { 0 }
  }
}

fn Scene.charges(self, job: Job) -> Bool {
  @distinct_held().any(held => {
    held.known_holder() == job
      and @waiting.any(wanted => wanted.is_counted() and is_in_the_way(held, wanted))
  })
}

test "each holder has its parent as of its first charge, and the report is otherwise the same" (
  scenes: List<(Scene, Job?, Job?)>,
  is_counted_late: Bool,
) {
  sim.set_max_delay(0ms)
  var runs = [start_session(), start_session(shows_parents: true)]
  var cells_by_name = Map<Text, List<Text>>()
  for (scene, of_layout, of_render) in scenes {
    scene.write_to_proc()
    for (job, parent) in [(Job.layout, of_layout), (Job.render, of_render)] {
      set_process(job.pid, job.program, parent: parent?.pid else 0)
      if scene.charges(job) and not cells_by_name.has(job.program) {
        cells_by_name[job.program] = match parent {
          some(known) if known.is_given => ["{known.pid}", known.program]
          else => ["-", "-"]
        }
      }
    }

    _ = tasks.sleep(span * 1s)
    for edit run in runs {
      run.take_sample()
      if not is_counted_late { run.catch_up(none) }
    }
  }

  for edit run in runs { run.catch_up(none) }
  (plain, wider) = (runs[0].report(), runs[1].report())
  holders = "Costliest holders"
  expect without_sections(wider, ["{holders}\n"]) == without_sections(plain, ["{holders}\n"])
  expect words_under(holders, wider)
    == words_under(holders, plain).map(row => row[..4] + cells_by_name[row[3]] + row[4..])
}

// Samples come every 100ms for 10s, and are numbered from 1. The front page is removed at 0.95s.
fn report_on_removed_story(missed: [Int]) -> Text {
  sim.set_max_delay(0ms)
  held = Taken { job: :render, file: :front, method: :posix, is_write: true, bytes: :low }
  Scene { held: [held], waiting: [] }.write_to_proc()
  (holding, waiting) = (held.lock(), Taken { ..held, job: :layout }.lock())
  var run = start_session()
  for number in 1..=100 {
    if number == 10 { io.remove("/news/front") }
    set_table([holding], if missed.has(number) { [] } else { [waiting] })
    _ = tasks.sleep(100ms)
    run.take_sample()
    run.catch_up(none)
  }

  run.report()
}

test "a wait for a removed file goes on after three samples miss it, in a new stall" {
  shown = report_on_removed_story(missed: [30, 31, 32])
  expect shown.contains("Sampled delay: 9.700s")
  expect rows_under("Hottest ranges", shown)
    == ["8.800s 90.7% 0-9 (gone) /news/front", "0.900s 9.3% 0-9 /news/front"]
  expect words_under("Longest stalls", shown).map(words => words[0]) == ["6.800s+", "2.900s"]
}

test "a wait for a removed file is over once it has been missing for two seconds" {
  shown = report_on_removed_story(missed: List.filled_by(20, at => 30 + at))
  expect shown.contains("Sampled delay: 2.900s")
}
