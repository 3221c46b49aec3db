// Parses the kernel's lock table, /proc/locks. Each held lock has a line, and is followed by the
// requests that are queued behind it:
//
//     1: POSIX  ADVISORY  READ 2455 fe:00:9977950 0 99
//     1: -> OFDLCK ADVISORY  WRITE -1 fe:00:9977950 50 EOF
//
// A request is listed under just one lock, however many are in its way, so that link isn't kept.
import ./locks { Device, FileId, Kind, Lock, Mode, Offset, Pid, Range }

pub data LockTable { held: List<Lock> = [], waiting: List<Lock> = [], unreadable_lines: Int = 0 }

pub type Line = held(Lock) | waiting(Lock) | lease | unreadable

table parse_kind(word: Str) -> Kind? {
  "POSIX"  => :posix
  "OFDLCK" => :open_file
  "FLOCK"  => :flock
  else     => none
}

table parse_mode(word: Str) -> Mode? {
  "READ"  => :shared
  "WRITE" => :exclusive
  else    => none
}

// The device's numbers are in hexadecimal, and the inode is in decimal.
fn parse_file(word: Str) -> FileId? {
  [major, minor, inode] = word.split(':').list() else return none
  device = Device {
    major: try u32.of(try major.parse_digits(16)),
    minor: try u32.of(try minor.parse_digits(16)),
  }

  FileId { device, inode: try inode.to_u64() }
}

fn parse_range(first_word: Str, last_word: Str) -> Range? {
  first = try Offset.of(try first_word.to_int())
  last = if last_word == "EOF" { locks.end_of_file } else { try last_word.to_int() }
  if first > last { return none }
  Range { first, last }
}

fn parse_lock(words: [Str]) -> Lock? {
  [kind, _, mode, pid, file, first, last] = words else return none
  Lock {
    kind: try parse_kind(kind),
    mode: try parse_mode(mode),
    // This is -1 for an OFD lock, 0 in another pid namespace, and negative for a remote client.
    pid: Pid.of(try pid.to_int()),
    file: try parse_file(file),
    range: try parse_range(first, last),
  }
}

pub fn parse_line(line: Str) -> Line {
  words = line.words().list()
  is_waiting = words.get(1) == "->"
  start = if is_waiting { 2 } else { 1 }
  kind = words.get(start) else return :unreadable
  if kind is "LEASE" | "DELEG" { return :lease }
  lock = parse_lock(words[start..]) else return :unreadable
  if is_waiting { :waiting(lock) } else { :held(lock) }
}

// Only shared locks can be held twice and look the same, and only if no pid tells their owners
// apart.
fn can_have_twin(held: Lock) -> Bool {
  held.mode is :shared and (held.kind is not :posix or held.pid is none)
}

spec fn times_listed(lines: [Str], entry: Line) -> Int {
  lines.count(line => parse_line(line) == entry)
}

// Says that the table shows no sign of having shifted under this file's locks.
spec fn is_steady(lines: [Str], file: FileId) -> Bool {
  every lock: Lock {
    if lock.file == file { times_listed(lines, :held(lock)) <= 1 }
  }
}

// The kernel hands over a lock and its queue in one piece, but lets the table change between
// pieces, so an entry can be listed twice. Equal requests in one queue are different threads. Equal
// requests in different queues are taken to be repeats, so that no waiter's delay is doubled.
pub fn parse(text: Str) -> LockTable {
  // Dropping repeats never loses a lock or a request altogether, and none is made up.
  claim every line in text.lines() {
    match parse_line(line) {
      :held(lock) => result.held.has(lock)
      :waiting(lock) => result.waiting.has(lock)
      :lease => true
      :unreadable => result.unreadable_lines > 0
    }
  }

  claim every lock in result.held {
    any line in text.lines() { parse_line(line) == :held(lock) }
  }

  claim every lock in result.waiting {
    any line in text.lines() { parse_line(line) == :waiting(lock) }
  }

  // Unless one of a file's locks is listed twice, each of its requests counts exactly once.
  claim every lock: Lock {
    if is_steady(text.lines(), lock.file) {
      result.waiting.count_of(lock) == times_listed(text.lines(), :waiting(lock))
    }
  }

  var parsed = LockTable {}, seen_held = Set<Lock>()
  var in_this_queue = Map<Lock, Int>(), kept_waiting = Map<Lock, Int>()
  for line in text.lines() {
    invariant every lock in seen_held { parsed.held.has(lock) }
    invariant every lock, _ in kept_waiting { parsed.waiting.has(lock) }
    invariant every _, count in in_this_queue { count > 0 }

    match parse_line(line) {
      :held(lock) => {
        in_this_queue = Map()
        if can_have_twin(lock) or not seen_held.has(lock) { parsed.held.push(lock) }
        seen_held.add(lock)
      }
      :waiting(lock) => {
        in_this_queue.increment(lock)
        if (in_this_queue.get(lock) else 0) > (kept_waiting.get(lock) else 0) {
          kept_waiting.increment(lock)
          parsed.waiting.push(lock)
        }
      }
      :lease => {}
      :unreadable => parsed.unreadable_lines += 1
    }
  }

  parsed
}
