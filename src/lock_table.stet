// Reads the kernel's lock table, /proc/locks. Each held lock has a line, and is followed by the
// requests that are queued behind it:
//
//     1: POSIX  ADVISORY  READ 2455 fe:00:9977950 0 99
//     1: -> OFDLCK ADVISORY  WRITE -1 fe:00:9977950 50 EOF
//
// A request is listed under just one lock, however many are in its way, so that link isn't kept.
import io
import ./locks { Device, FileId, Kind, Lock, Mode, Offset, Pid, Range }

pub data LockTable {
  held: List<Lock> = [],
  waiting: List<Lock> = [],
  unreadable_lines: Int = 0,
  may_have_double: Bool = false,  // two of the requests may be one that moved to another queue
}

pub type Line = held(Lock) | waiting(Lock) | lease | unreadable

table parse_kind(word: Str) -> Kind? {
  "POSIX"  => :posix
  "OFDLCK" => :open_file
  "FLOCK"  => :flock
  else     => none
}

table parse_mode(word: Str) -> Mode? {
  "READ"  => :shared
  "WRITE" => :exclusive
  else    => none
}

// The device's numbers are in hexadecimal, and the inode is in decimal.
fn parse_file(word: Str) -> FileId? {
  [major, minor, inode] = word.split(':').list() else return none
  device = Device {
    major: try u32.of(try major.parse_digits(16)),
    minor: try u32.of(try minor.parse_digits(16)),
  }

  FileId { device, inode: try inode.to_u64() }
}

fn parse_range(first_word: Str, last_word: Str) -> Range? {
  first = try Offset.of(try first_word.to_int())
  last = if last_word == "EOF" { locks.end_of_file } else { try last_word.to_int() }
  if first > last { return none }
  Range { first, last }
}

fn parse_lock(words: [Str]) -> Lock? {
  [kind, _, mode, pid, file, first, last] = words else return none
  Lock {
    kind: try parse_kind(kind),
    mode: try parse_mode(mode),
    // This is -1 for an OFD lock, 0 in another pid namespace, and negative for a remote client.
    pid: Pid.of(try pid.to_int()),
    file: try parse_file(file),
    range: try parse_range(first, last),
  }
}

pub fn parse_line(line: Str) -> Line {
  words = line.words().list()
  is_waiting = words.get(1) == "->"
  start = if is_waiting { 2 } else { 1 }
  kind = words.get(start) else return :unreadable
  if kind is "LEASE" | "DELEG" { return :lease }
  lock = parse_lock(words[start..]) else return :unreadable
  if is_waiting { :waiting(lock) } else { :held(lock) }
}

// Only shared locks can be held twice and look the same, and only if no pid tells their owners
// apart.
fn can_have_twin(held: Lock) -> Bool {
  held.mode is :shared and (held.kind is not :posix or held.pid is none)
}

spec fn LockTable.accounts_for(self, entry: Line) -> Bool {
  match entry {
    :held(lock) => @held.has(lock)
    :waiting(lock) => @waiting.has(lock)
    :lease => true
    :unreadable => @unreadable_lines > 0
  }
}

// Says that the table shows no sign of having shifted under this file's locks.
spec fn is_steady(lines: [Line], file: FileId) -> Bool {
  every lock: Lock {
    if lock.file == file { lines.count_of(:held(lock)) <= 1 }
  }
}

// Says that no lock or request is lost altogether, and none is made up. Unless one of a file's
// locks is listed twice, each of its requests counts exactly once.
spec fn LockTable.is_true_to(self, lines: [Line]) -> Bool {
  (every line in lines { @accounts_for(line) })
    and every lock in @held { lines.has(:held(lock)) }
    and every lock in @waiting { lines.has(:waiting(lock)) }
    and every lock: Lock {
      if is_steady(lines, lock.file) { @waiting.count_of(lock) == lines.count_of(:waiting(lock)) }
    }
}

// The kernel hands over a lock and its queue in one piece, but lets the table change between
// pieces, so an entry can be listed twice. Equal requests are different threads or open files. But
// once one of a file's locks has been listed again, those in a later queue are taken to be repeats,
// so that no waiter's delay is doubled.
fn drop_repeats(lines: [Line]) -> LockTable {
  claim result.is_true_to(lines)

  var parsed = LockTable {}, seen_held = Set<Lock>(), shifted = Set<FileId>()
  var in_this_queue = Map<Lock, Int>(), kept_waiting = Map<Lock, Int>()
  for at, line in lines {
    invariant parsed.unreadable_lines >= 0
    invariant every done in lines[..at] { parsed.accounts_for(done) }
    invariant every lock in seen_held { parsed.held.has(lock) and lines[..at].has(:held(lock)) }
    invariant every lock, _ in kept_waiting { parsed.waiting.has(lock) }
    invariant every _, count in in_this_queue { count > 0 }
    invariant every file in shifted {
      any lock in seen_held { lock.file == file and lines[..at].count_of(:held(lock)) > 1 }
    }

    invariant every lock: Lock {
      shifted.has(lock.file)
        or parsed.waiting.count_of(lock) == lines[..at].count_of(:waiting(lock))
    }

    match line {
      :held(lock) => {
        in_this_queue = Map()
        if can_have_twin(lock) or not seen_held.has(lock) { parsed.held.push(lock) }
        if seen_held.has(lock) { shifted.add(lock.file) }
        seen_held.add(lock)
      }
      :waiting(lock) => {
        in_this_queue.increment(lock)
        if (in_this_queue.get(lock) else 0) <= (kept_waiting.get(lock) else 0) {
          if shifted.has(lock.file) { continue }
          parsed.may_have_double = true
        }

        kept_waiting.increment(lock)
        parsed.waiting.push(lock)
      }
      :lease => {}
      :unreadable => parsed.unreadable_lines += 1
    }
  }

  parsed
}

pub fn parse(text: Str) -> LockTable {
  claim result.is_true_to(text.lines().map(parse_line))

  drop_repeats(text.lines().map(parse_line))
}

pub fn load() -> LockTable { parse(io.read_text("/proc/locks")) }
