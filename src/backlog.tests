import io
import sim
import system { FakeDisk }
import ./examples { id_at, request_for }

fn newsroom() -> FakeDisk {
  var disk = FakeDisk.new()
  for path in ["/proc/self/mountinfo", "/news/front", "/news/sport/scores", "/other/ledger"] {
    disk.files[path] = []
  }

  disk
}

with Fs, Disk, FileInfo, FileControl = newsroom()

type Released = List<(Int, List<Text>)>

// A deadline that has passed lets the search take about one step.
fn work(edit backlog: Backlog<Int>, steps: Int) -> Released {
  var released = Released()
  for _ in 0..steps {
    if backlog.next(Clock.monotonic()) is some((number, paths)) {
      released.push((number, paths.values()))
    }
  }

  released
}

fn finish(edit backlog: Backlog<Int>) -> Released {
  var released = Released()
  while backlog.next(none) is some((number, paths)) { released.push((number, paths.values())) }
  released
}

test "a sample that's held up keeps the path that its file had when it was taken" {
  var backlog = Backlog<Int>.new(Folders.open(["/news"]))
  front = request_for(id_at("/news/front"))
  backlog.add(0, [request_for(id_at("/other/ledger"))])
  backlog.add(1, [front])
  io.remove("/news/front")
  backlog.add(2, [front])
  expect finish(edit backlog) == [(0, []), (1, ["/news/front"]), (2, ["(gone) /news/front"])]
}

test "a new file is found, at whatever point of a long search it's renamed" {
  var backlog = Backlog<Int>.new(Folders.open(["/news"]))
  io.save("/news/sport/draft", "")
  draft = request_for(id_at("/news/sport/draft"))
  backlog.add(0, [draft])
  early = work(edit backlog, each(0..16))
  backlog.add(1, [draft])
  io.rename("/news/sport/draft", "/news/final")
  expect (early + finish(edit backlog)).map(((_, paths)) => paths.size) == [1, 1]
}

test "the backlog stays short, though every sample has a new wait outside the folders" {
  var backlog = Backlog<Int>.new(Folders.open(["/news"]))
  for number in 0..200 {
    backlog.add(number, [request_for(examples.file(u64(1000 + number)))])
    while backlog.next(Clock.monotonic()) is not none {}

    // A search takes eleven steps, and a sample may sit through one before it gets its own two.
    expect backlog.samples.size <= 33
  }
}

// A sample has a wait for each of the latest files.
type Few = Int where 0 <= it <= 4
type Event = make(Desk) | sample(files: Few) | search(steps: Few)
type Events = List<Event> where it.size <= 30

table Desk | path: Path         | shown: Str? {
  news     | "/news"            | "/news"
  sport    | "/news/sport"      | "/news/sport"
  late     | "/news/late/extra" | "/news/late/extra"
  other    | "/other"           | none
}

test "each sample leaves once, in turn and with its paths, however little is searched between them" (
  events: Events,
) {
  sim.set_max_delay(0ms)
  var backlog = Backlog<Int>.new(Folders.open(["/news"]))
  var made = List<(FileId, Text?)>(), expected = Released(), released = Released()
  for number, event in events {
    match event {
      :make(desk) => {
        io.make_folders(desk.path)
        io.save("{desk.path}/{number}", "")
        made.push((id_at("{desk.path}/{number}"), desk.shown.map(folder => "{folder}/{number}")))
      }
      :sample(count) => {
        files = made.last_items(count)
        backlog.add(number, files.map(((id, _)) => request_for(id)))
        expected.push((number, files.filter_map(((_, path)) => path)))
      }
      :search(steps) => released += work(edit backlog, steps)
    }
  }

  expect released + finish(edit backlog) == expected
}
