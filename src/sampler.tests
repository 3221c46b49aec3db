import system { FakeDisk }
import ./examples { fdinfo_text, process, stat_text, table_name }
import ./folders { Folders }
import ./sample { Owner }

// Pids 1 to 3 are named job, and 4 is named backup.
fn newsroom() -> FakeDisk {
  var disk = FakeDisk.new()
  for path in ["/proc/self/mountinfo", "/news/front", "/news/back", "/other/ledger"] {
    disk.files[path] = []
  }

  for pid in 1..=4 {
    name = if pid == 4 { "backup" } else { "job" }
    disk.files["/proc/{pid}/stat"] = stat_text(pid, name).into_bytes()
  }

  disk
}

with Fs, Disk, FileInfo, FileControl = newsroom()

// Takes a sample, and gives it the paths of the files that are in /news.
fn Sampler.sample_news(edit self) -> List<Contest> {
  raw = @take_sample()
  news = Folders.open(["/news"])
  paths = raw.requests.filter_map(request => (request.file, try news.find(request.file)?.real_path))
  raw.located(Map.of_pairs(paths))
}

// Returns each contest's path, holders and waiters.
fn sample_jobs(lines: Str) -> List<(Text, List<Owner>, List<Owner>)> {
  Fs.files["/proc/locks"] = copy lines.bytes
  for pid in 1..=4 {
    Fs.files["/proc/{pid}/fdinfo/3"] = fdinfo_text(pid, lines).into_bytes()
  }

  var sampler = Sampler.new(Selection { names: ["job"] })
  sampler.sample_news().map(
    contest => (
      contest.path,
      contest.held.map(entry => entry.owner),
      contest.waiting.map(entry => entry.owner),
    )
  )
}

test "only waits by the given processes, in the given folders, are kept" {
  lines = """
    1: POSIX ADVISORY WRITE 1 {table_name("/other/ledger")} 0 9
    1: -> POSIX ADVISORY WRITE 2 {table_name("/other/ledger")} 0 9
    2: POSIX ADVISORY WRITE 1 {table_name("/news/back")} 0 9
    2: -> POSIX ADVISORY WRITE 4 {table_name("/news/back")} 0 9
    3: POSIX ADVISORY WRITE 3 {table_name("/news/front")} 10 19
    4: POSIX ADVISORY WRITE 1 {table_name("/news/front")} 0 9
    4: -> POSIX ADVISORY WRITE 2 {table_name("/news/front")} 0 9
    4:  -> POSIX ADVISORY WRITE 4 {table_name("/news/front")} 0 9
    """

  expect sample_jobs(lines) == [("/news/front", [:watched(process(1))], [:watched(process(2))])]
}

test "outsiders and strangers who are in the way are kept, without names" {
  front = table_name("/news/front")
  lines = """
    1: POSIX ADVISORY READ 4 {front} 0 9
    1: -> OFDLCK ADVISORY WRITE -1 {front} 0 9
    2: OFDLCK ADVISORY READ -1 {front} 0 9
    3: POSIX ADVISORY READ 99 {front} 0 9
    """

  expect sample_jobs(lines)
    == [("/news/front", [:unwatched, :unidentified, :unidentified], [:unidentified])]
}

test "an flock's pid isn't taken on trust" {
  front = table_name("/news/front")
  lines = "1: FLOCK ADVISORY WRITE 1 {front} 0 EOF\n1: -> FLOCK ADVISORY WRITE 2 {front} 0 EOF\n"
  expect sample_jobs(lines) == [("/news/front", [:unidentified], [:watched(process(2))])]
}

test "each file has one contest, however its entries are mixed with another's" {
  (front, back) = (table_name("/news/front"), table_name("/news/back"))
  lines = """
    1: POSIX ADVISORY READ 1 {front} 0 9
    1: -> POSIX ADVISORY WRITE 3 {front} 0 99
    2: POSIX ADVISORY WRITE 2 {back} 0 9
    2: -> POSIX ADVISORY READ 1 {back} 0 9
    3: POSIX ADVISORY READ 2 {front} 50 59
    3: -> POSIX ADVISORY WRITE 1 {front} 55 55
    """

  [one, two, three] =
    [1, 2, 3].map(pid => Owner.watched(process(pid))) else panic("there are three")
  expect sample_jobs(lines)
    == [("/news/front", [one, two], [three, one]), ("/news/back", [two], [one])]
}

test "an owner that was confirmed in one sample has to be confirmed again in the next" {
  front = table_name("/news/front")
  flock = "1: FLOCK ADVISORY WRITE 1 {front} 0 EOF\n"
  Fs.files["/proc/locks"] = concat([flock, "1: -> FLOCK ADVISORY WRITE 2 {front} 0 EOF\n"])
  Fs.files["/proc/1/fdinfo/9"] = concat(["lock:\t", flock])
  var sampler = Sampler.new(Selection {})
  expect sampler.sample_news()[0].held[0].owner == :watched(process(1))

  // The flock has been passed on, and its first taker's pid has been reused.
  Fs.files["/proc/1/fdinfo/9"] = []
  Fs.files["/proc/1/stat"] = stat_text(1, "job", started: 2).into_bytes()
  expect sampler.sample_news()[0].held[0].owner == :unidentified
}

test "a request in two queues counts twice only if a second look finds it there again" {
  front = table_name("/news/front")
  queues = [1, 2].map(
    pid => "1: POSIX ADVISORY READ {pid} {front} 0 9\n1: -> POSIX ADVISORY WRITE 3 {front} 0 9\n"
  )
  expect sample_jobs(queues.join(""))[0].2.size == 2

  var sampler = Sampler.new(Selection {})
  Fs.files["/proc/locks"] = copy queues[1].bytes
  Fs.read.answer_next(:ok(queues.join("").into_bytes()))
  expect sampler.sample_news()[0].waiting.size == 1
}

// `story` is the descriptor that it locks through.
type Descriptor = Int where 0 <= it <= 20
data Server { others: List<Descriptor>, story: Descriptor, was_caught: Bool }
type Servers = List<Server> where 1 <= it.size <= 3
type ServerPid = Int where 1 <= it <= 3

fn reader_line(pid: Int) -> Text {
  "1: POSIX ADVISORY READ {pid} {table_name("/news/front")} 0 9\n"
}

fn Server.write_to_proc(self, pid: Int, has_lock: Bool) {
  for other in @others {
    Fs.files["/proc/{pid}/fdinfo/{other}"] = concat(["ino:\t999\n"])
  }

  inode = table_name("/news/front").cut_last(':').1 else panic("the name ends with an inode")
  lock = if has_lock { "lock:\t{reader_line(pid)}" } else { "" }
  Fs.files["/proc/{pid}/fdinfo/{@story}"] = concat(["ino:\t{inode}\n{lock}"])
}

// A lock can go at any moment, so each file that's read before it makes it likelier to be missed.
test "a holder that was met before is confirmed before any unrelated file is looked at" (
  servers: Servers,
  letting_go: ServerPid?,
) {
  waiter = "1: -> POSIX ADVISORY WRITE 4 {table_name("/news/front")} 0 9\n"
  readers = List.filled_by(servers.size, at => reader_line(at + 1))
  Fs.files["/proc/locks"] = concat([readers.join(""), waiter])
  var sampler = Sampler.new(Selection {})
  for at, server in servers { server.write_to_proc(at + 1, server.was_caught) }
  _ = sampler.sample_news()

  for at, server in servers { server.write_to_proc(at + 1, has_lock: letting_go != at + 1) }
  earlier = Fs.read.calls.size
  for at, held in sampler.sample_news()[0].held {
    expect held.owner
      == if letting_go == at + 1 { :unidentified } else { :watched(process(at + 1)) }
  }

  var has_strayed = false
  for call in Fs.read.calls[earlier..] {
    :ok(text) = call.result else continue
    if text == "ino:\t999\n".bytes { has_strayed = true }
    expect not (has_strayed and text.contains("lock:"))
  }
}

test "a holder is named just when it has the lock, whichever file it locked through before" (
  turns: List<Server>,
) {
  waiter = "1: -> POSIX ADVISORY WRITE 4 {table_name("/news/front")} 0 9\n"
  Fs.files["/proc/locks"] = concat([reader_line(1), waiter])
  var sampler = Sampler.new(Selection {})
  for server in turns {
    server.write_to_proc(1, server.was_caught)
    expect (sampler.sample_news()[0].held[0].owner is :watched(_)) == server.was_caught
    server.write_to_proc(1, has_lock: false)
  }
}

// Processes 1 and 2 are in the way of 3. Process 4 started 1, and 2 has no parent.
fn hold_with_parents() {
  waiter = "1: -> POSIX ADVISORY WRITE 3 {table_name("/news/front")} 0 9\n"
  Fs.files["/proc/locks"] = concat([reader_line(1), reader_line(2), waiter])
  for (pid, parent) in [(1, 4), (2, 0)] {
    Fs.files["/proc/{pid}/stat"] = stat_text(pid, "job", parent: parent).into_bytes()
    Fs.files["/proc/{pid}/fdinfo/3"] = fdinfo_text(pid, reader_line(pid)).into_bytes()
  }
}

test "a sample has the parents of its holders, and not of its waiters" {
  hold_with_parents()
  var sampler = Sampler.new(Selection {})
  parents = sampler.take_sample(with_parents: true).parents
  expect parents.keys() == [process(1), process(2)]
  expect parents.values() == [Process { ..process(4), name: "backup" }, none]
}

// The contents of the files that one sample reads, in order.
fn texts_read(with_parents: Bool) -> List<Text> {
  earlier = Fs.read.calls.size
  var sampler = Sampler.new(Selection {})
  _ = sampler.take_sample(with_parents)
  Fs.read.calls[earlier..].filter_map(call => if call.result is :ok(text) {
    text.utf8_lossy()
  } else {
    none
  })
}

test "a parent is read only if it's asked for, and then after everything else" {
  hold_with_parents()
  expect texts_read(with_parents: true)
    == texts_read(with_parents: false) + [stat_text(4, "backup")]
}

// Process 3 waits for bytes 0 to 9, behind the sampled lock. By the time that process 1's open
// files are read, they have the other locks.
fn holder_when_found_with(sampled: Str, found: [Text]) -> Entry {
  waiter = "1: -> POSIX ADVISORY WRITE 3 {table_name("/news/front")} 0 9\n"
  Fs.files["/proc/locks"] = concat(["1: {sampled}\n", waiter])
  for descriptor, lock in found {
    Fs.files["/proc/1/fdinfo/{descriptor}"] = concat(["lock:\t1: {lock}\n"])
  }

  var sampler = Sampler.new(Selection {})
  sampler.sample_news()[0].held[0]
}

test "a holder whose lock has grown is named, for the range that was sampled" {
  front = table_name("/news/front")
  (found, owner) = each(
    ("WRITE 1 {front} 0 299", Owner.watched(process(1))),
    ("WRITE 1 {front} 0 99", Owner.unidentified),
    ("WRITE 1 {front} 100 299", Owner.unidentified),
    ("READ 1 {front} 0 299", Owner.unidentified),
  )
  held = holder_when_found_with("POSIX ADVISORY WRITE 1 {front} 0 199", ["POSIX ADVISORY {found}"])
  expect held.owner == owner and held.lock.range == locks.Range { first: 0, last: 199 }
}

type Byte = Int where 0 <= it <= 3

data Held { is_ofd: Bool, is_write: Bool, is_own: Bool, is_on_front: Bool, first: Byte, last: Byte }
  where first <= last

fn Held.line(self) -> Text {
  kind = if @is_ofd { "OFDLCK" } else { "POSIX" }
  mode = if @is_write { "WRITE" } else { "READ" }
  file = table_name(if @is_on_front { "/news/front" } else { "/news/back" })
  "{kind} ADVISORY {mode} {if @is_own { 1 } else { 2 }} {file} {@first} {@last}"
}

fn Held.bytes(self) -> Set<Int> { Set.of([0, 1, 2, 3].filter(byte => @first <= byte <= @last)) }

fn expect_named_just_if_covered(sampled: Held, found: [Held]) {
  is_covered = found.any(lock => {
    Held { ..lock, first: sampled.first, last: sampled.last } == sampled
      and lock.bytes().has_all(sampled.bytes())
  })

  held = holder_when_found_with(sampled.line(), found.map(lock => lock.line()))
  expect held.owner == if is_covered { :watched(process(1)) } else { :unidentified }
  expect held.lock.range == locks.Range { first: sampled.first, last: sampled.last }
}

fn on_front(held: Held) -> Held {
  Held { ..held, is_ofd: false, is_own: true, is_on_front: true }
}

test "a holder is named just when one of its like locks has every sampled byte" (
  sampled: Held,
  like: List<Held>,
  others: List<Held>,
) {
  expect_named_just_if_covered(on_front(sampled), others + like.map(on_front))
}
