import io
import sim
import tasks
import ./examples { id_at, request_for }
import ./newsroom { set_table }

with Fs, Disk, FileInfo, FileControl = newsroom.new_disk()

pub type Released = List<(Int, List<Text>)>

pub type Few = Int where 0 <= it <= 4

// Its samples are just numbers.
pub fn news_backlog() -> Backlog<Int> { Backlog.new(Folders.open(["/news"])) }

// The requests stay in the table until the next sample.
pub fn add_now(edit backlog: Backlog<Int>, number: Int, requests: [Lock]) {
  set_table(waiting: requests)
  backlog.add(number, requests, sampled: Clock.monotonic())
}

// A deadline that has passed lets the search take about one step.
pub fn work(edit backlog: Backlog<Int>, steps: Int) -> Released {
  var released = Released()
  for _ in 0..steps {
    if backlog.next(Clock.monotonic()) is some((number, paths)) {
      released.push((number, paths.values()))
    }
  }

  released
}

pub fn finish(edit backlog: Backlog<Int>) -> Released {
  var released = Released()
  while backlog.next(none) is some((number, paths)) { released.push((number, paths.values())) }
  released
}

// Takes a sample, and searches for as long as it needs.
pub fn locate(edit backlog: Backlog<Int>, requests: [Lock]) -> Map<FileId, Text> {
  add_now(edit backlog, 0, requests)
  (_, paths) = backlog.next(none) else panic("a sample was added")
  paths
}

// Takes a sample in which these processes wait for the file, and returns the paths that it shows.
pub fn paths_with(edit backlog: Backlog<Int>, id: FileId, waiters: [Int]) -> List<Text> {
  locate(edit backlog, waiters.map(pid => Lock { ..request_for(id), pid })).values()
}

// A search for the ledger has just taken a second, and found that it's outside.
pub fn resting_backlog() -> Backlog<Int> {
  sim.set_max_delay(0ms)
  var backlog = news_backlog()
  add_now(edit backlog, 0, [request_for(id_at("/other/ledger"))])
  expect work(edit backlog, 1) == []
  _ = tasks.sleep(1s)
  expect work(edit backlog, 100) == [(0, [])]
  backlog
}

test "a sample that's held up keeps the path that its file had when it was taken" {
  var backlog = news_backlog()
  front = request_for(id_at("/news/front"))
  add_now(edit backlog, 0, [request_for(id_at("/other/ledger"))])
  add_now(edit backlog, 1, [front])
  io.remove("/news/front")
  add_now(edit backlog, 2, [front])
  expect finish(edit backlog) == [(0, []), (1, ["/news/front"]), (2, ["(gone) /news/front"])]
}

test "the backlog stays short, though every sample has a new wait outside the folders" {
  var backlog = news_backlog()
  for number in 0..200 {
    add_now(edit backlog, number, [request_for(examples.file(u64(1000 + number)))])
    while backlog.next(Clock.monotonic()) is not none {}

    // A search takes eleven steps, and a sample may sit through one before it gets its own two.
    expect backlog.samples.size <= 33
  }
}

// A sample has a wait for each of the latest files.
type Event = make(Desk) | sample(files: Few) | search(steps: Few)

type Events = List<Event> where it.size <= 30

table Desk | path: Path         | shown: Str? {
  news     | "/news"            | "/news"
  sport    | "/news/sport"      | "/news/sport"
  late     | "/news/late/extra" | "/news/late/extra"
  other    | "/other"           | none
}

test "each sample leaves once, in turn and with its paths, however little is searched between them" (
  events: Events,
) {
  sim.set_max_delay(0ms)
  var backlog = news_backlog()
  var made = List<(FileId, Text?)>(), expected = Released(), released = Released()
  for number, event in events {
    match event {
      :make(desk) => {
        io.make_folders(desk.path)
        io.save("{desk.path}/{number}", "")
        made.push((id_at("{desk.path}/{number}"), desk.shown.map(folder => "{folder}/{number}")))
        _ = tasks.sleep(21ms)  // Or its times couldn't show that it came before the next sample.
      }
      :sample(count) => {
        files = made.last_items(count)
        add_now(edit backlog, number, files.map(((id, _)) => request_for(id)))
        expected.push((number, files.filter_map(((_, path)) => path)))
      }
      :search(steps) => released += work(edit backlog, steps)
    }
  }

  expect released + finish(edit backlog) == expected
}
