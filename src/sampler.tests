import ./examples { flock_by, ofd, on_file, process, reading, writing }
import ./folders { Folders }
import ./newsroom { set_open_file, set_process, set_table }
import ./proc_text { fdinfo_text, stat_text, table_text }
import ./sample { Owner }

with Fs, Disk, FileInfo, FileControl = newsroom.new_disk(["job", "job", "job", "backup"])

fn front(lock: Lock) -> Lock { on_file("/news/front", lock) }
fn scores(lock: Lock) -> Lock { on_file("/news/sport/scores", lock) }
fn ledger(lock: Lock) -> Lock { on_file("/other/ledger", lock) }

// Takes a sample, and gives it the paths of the files that are in /news.
fn Sampler.sample_news(edit self) -> List<Contest> {
  raw = @take_sample()
  news = Folders.open(["/news"])
  paths = raw.requests.filter_map(request => (request.file, try news.find(request.file)?.real_path))
  raw.located(Map.of_pairs(paths))
}

// Takes each held lock with its queue, and returns each contest's path, holders and waiters. The
// processes' open files have their POSIX locks, and no others.
fn sample_jobs(queues: [(Lock, List<Lock>)]) -> List<(Text, List<Owner>, List<Owner>)> {
  Fs.files["/proc/locks"] =
    queues.map(((held, waiting)) => table_text([held], waiting)).join("").into_bytes()
  posix = queues.map(((held, _)) => held).filter(lock => lock.kind is :posix)
  for pid in 1..=4 { set_open_file(pid, 3, posix.filter(lock => lock.pid == pid)) }

  var sampler = Sampler.new(Selection { names: ["job"] })
  sampler.sample_news().map(
    contest => (
      contest.path,
      contest.held.map(entry => entry.owner),
      contest.waiting.map(entry => entry.owner),
    )
  )
}

test "only waits by the given processes, in the given folders, are kept" {
  contests = sample_jobs([
    (ledger(writing(1, 0, 9)), [ledger(writing(2, 0, 9))]),
    (scores(writing(1, 0, 9)), [scores(writing(4, 0, 9))]),
    (front(writing(3, 10, 19)), []),
    (front(writing(1, 0, 9)), [front(writing(2, 0, 9)), front(writing(4, 0, 9))]),
  ])

  expect contests == [("/news/front", [:watched(process(1))], [:watched(process(2))])]
}

test "outsiders and strangers who are in the way are kept, without names" {
  contests = sample_jobs([
    (front(reading(4, 0, 9)), [front(ofd(writing(none, 0, 9)))]),
    (front(ofd(reading(none, 0, 9))), []),
    (front(reading(99, 0, 9)), []),
  ])

  expect contests == [("/news/front", [:unwatched, :unidentified, :unidentified], [:unidentified])]
}

test "an flock's pid isn't taken on trust" {
  expect sample_jobs([(front(flock_by(1)), [front(flock_by(2))])])
    == [("/news/front", [:unidentified], [:watched(process(2))])]
}

test "each file has one contest, however its entries are mixed with another's" {
  contests = sample_jobs([
    (front(reading(1, 0, 9)), [front(writing(3, 0, 99))]),
    (scores(writing(2, 0, 9)), [scores(reading(1, 0, 9))]),
    (front(reading(2, 50, 59)), [front(writing(1, 55, 55))]),
  ])

  [one, two, three] =
    [1, 2, 3].map(pid => Owner.watched(process(pid))) else panic("there are three")
  expect contests
    == [("/news/front", [one, two], [three, one]), ("/news/sport/scores", [two], [one])]
}

test "an owner that was confirmed in one sample has to be confirmed again in the next" {
  flock = front(flock_by(1))
  set_table([flock], [front(flock_by(2))])
  set_open_file(1, 9, [flock])
  var sampler = Sampler.new(Selection {})
  expect sampler.sample_news()[0].held[0].owner == :watched(process(1))

  // The flock has been passed on, and its first taker's pid has been reused.
  set_open_file(1, 9, [])
  set_process(1, started: 2)
  expect sampler.sample_news()[0].held[0].owner == :unidentified
}

test "a request in two queues counts twice only if a second look finds it there again" {
  (first, second, request) =
    (front(reading(1, 0, 9)), front(reading(2, 0, 9)), front(writing(3, 0, 9)))
  expect sample_jobs([(first, [request]), (second, [request])])[0].2.size == 2

  var sampler = Sampler.new(Selection {})
  set_table([second], [request])
  Fs.read.answer_next(:ok(concat([
    table_text([first], [request]),
    table_text([second], [request]),
  ])))
  expect sampler.sample_news()[0].waiting.size == 1
}

// `story` is the descriptor that it locks through.
type Descriptor = Int where 0 <= it <= 20
data Server { others: List<Descriptor>, story: Descriptor, was_caught: Bool }
type Servers = List<Server> where 1 <= it.size <= 3
type ServerPid = Int where 1 <= it <= 3

fn Server.write_to_proc(self, pid: Int, has_lock: Bool) {
  for other in @others { set_open_file(pid, other, [], inode: 999) }
  lock = front(reading(pid, 0, 9))
  set_open_file(pid, @story, if has_lock { [lock] } else { [] }, lock.file.inode)
}

// A lock can go at any moment, so each file that's read before it makes it likelier to be missed.
test "a holder that was met before is confirmed before any unrelated file is looked at" (
  servers: Servers,
  letting_go: ServerPid?,
) {
  readers = List.filled_by(servers.size, at => front(reading(at + 1, 0, 9)))
  set_table(readers, [front(writing(4, 0, 9))])
  var sampler = Sampler.new(Selection {})
  for at, server in servers { server.write_to_proc(at + 1, server.was_caught) }
  _ = sampler.sample_news()

  for at, server in servers { server.write_to_proc(at + 1, has_lock: letting_go != at + 1) }
  earlier = Fs.read.calls.size
  for at, held in sampler.sample_news()[0].held {
    expect held.owner
      == if letting_go == at + 1 { :unidentified } else { :watched(process(at + 1)) }
  }

  var has_strayed = false
  for call in Fs.read.calls[earlier..] {
    :ok(text) = call.result else continue
    if text == fdinfo_text([], inode: 999).bytes { has_strayed = true }
    expect not (has_strayed and text.contains("lock:"))
  }
}

test "a holder is named just when it has the lock, whichever file it locked through before" (
  turns: List<Server>,
) {
  set_table([front(reading(1, 0, 9))], [front(writing(4, 0, 9))])
  var sampler = Sampler.new(Selection {})
  for server in turns {
    server.write_to_proc(1, server.was_caught)
    expect (sampler.sample_news()[0].held[0].owner is :watched(_)) == server.was_caught
    server.write_to_proc(1, has_lock: false)
  }
}

// Processes 1 and 2 are in the way of 3. Process 4 started 1, and 2 has no parent.
fn hold_with_parents() {
  set_table([front(reading(1, 0, 9)), front(reading(2, 0, 9))], [front(writing(3, 0, 9))])
  for (pid, parent) in [(1, 4), (2, 0)] {
    set_process(pid, parent: parent)
    set_open_file(pid, 3, [front(reading(pid, 0, 9))])
  }
}

test "a sample has the parents of its holders, and not of its waiters" {
  hold_with_parents()
  var sampler = Sampler.new(Selection {})
  parents = sampler.take_sample(with_parents: true).parents
  expect parents.keys() == [process(1), process(2)]
  expect parents.values() == [Process { ..process(4), name: "backup" }, none]
}

// The contents of the files that one sample reads, in order.
fn texts_read(with_parents: Bool) -> List<Text> {
  earlier = Fs.read.calls.size
  var sampler = Sampler.new(Selection {})
  _ = sampler.take_sample(with_parents)
  Fs.read.calls[earlier..].filter_map(call => if call.result is :ok(text) {
    text.utf8_lossy()
  } else {
    none
  })
}

test "a parent is read only if it's asked for, and then after everything else" {
  hold_with_parents()
  expect texts_read(with_parents: true)
    == texts_read(with_parents: false) + [stat_text(4, "backup")]
}

// Process 3 waits for bytes 0 to 9, behind the sampled lock. By the time that process 1's open
// files are read, they have the other locks.
fn holder_when_found_with(sampled: Lock, found: [Lock]) -> Entry {
  set_table([sampled], [front(writing(3, 0, 9))])
  for descriptor, lock in found { set_open_file(1, descriptor, [lock]) }

  var sampler = Sampler.new(Selection {})
  sampler.sample_news()[0].held[0]
}

test "a holder whose lock has grown is named, for the range that was sampled" {
  (found, owner) = each(
    (writing(1, 0, 299), Owner.watched(process(1))),
    (writing(1, 0, 99), Owner.unidentified),
    (writing(1, 100, 299), Owner.unidentified),
    (reading(1, 0, 299), Owner.unidentified),
  )
  held = holder_when_found_with(front(writing(1, 0, 199)), [front(found)])
  expect held.owner == owner and held.lock.range == locks.Range { first: 0, last: 199 }
}

type Byte = Int where 0 <= it <= 3

data Held { is_ofd: Bool, is_write: Bool, is_own: Bool, is_on_front: Bool, first: Byte, last: Byte }
  where first <= last

fn Held.lock(self) -> Lock {
  pid = if @is_own { 1 } else { 2 }
  posix = if @is_write { writing(pid, @first, @last) } else { reading(pid, @first, @last) }
  lock = if @is_ofd { ofd(posix) } else { posix }
  if @is_on_front { front(lock) } else { scores(lock) }
}

fn Held.bytes(self) -> Set<Int> { Set.of([0, 1, 2, 3].filter(byte => @first <= byte <= @last)) }

fn expect_named_just_if_covered(sampled: Held, found: [Held]) {
  is_covered = found.any(lock => {
    Held { ..lock, first: sampled.first, last: sampled.last } == sampled
      and lock.bytes().has_all(sampled.bytes())
  })

  held = holder_when_found_with(sampled.lock(), found.map(other => other.lock()))
  expect held.owner == if is_covered { :watched(process(1)) } else { :unidentified }
  expect held.lock.range == locks.Range { first: sampled.first, last: sampled.last }
}

fn on_front(held: Held) -> Held {
  Held { ..held, is_ofd: false, is_own: true, is_on_front: true }
}

test "a holder is named just when one of its like locks has every sampled byte" (
  sampled: Held,
  like: List<Held>,
  others: List<Held>,
) {
  expect_named_just_if_covered(on_front(sampled), others + like.map(on_front))
}
