// The text of the files in /proc, for tests that stand in for the kernel.
import ./locks { Kind, Lock, Pid }

table kind_word(kind: Kind) -> Str {
  :posix     => "POSIX"
  :open_file => "OFDLCK"
  :flock     => "FLOCK"
}

fn lock_text(lock: Lock) -> Text {
  (device, range) = (lock.file.device, lock.range)
  mode = if lock.mode is :shared { "READ" } else { "WRITE" }
  file = "{Int(device.major).hex(2)}:{Int(device.minor).hex(2)}:{lock.file.inode}"
  last = if range.last == locks.end_of_file { "EOF" } else { "{range.last}" }
  "{kind_word(lock.kind)}  ADVISORY  {mode} {lock.pid else -1} {file} {range.first} {last}"
}

// /proc/locks, with the requests queued behind the last of the held locks. Join several of these
// for more queues.
pub fn table_text(held: [Lock] = [], waiting: [Lock] = []) -> Text {
  lines =
    held.map(lock => "1: {lock_text(lock)}\n") + waiting.map(lock => "1: -> {lock_text(lock)}\n")
  lines.join("")
}

// A file in /proc/PID/fdinfo. An old kernel gives no inode.
pub fn fdinfo_text(held: [Lock], inode: u64? = none) -> Text {
  inode_line = if inode is some(number) { "ino:\t{number}\n" } else { "" }
  "pos:\t0\n{inode_line}" + held.map(lock => "lock:\t1: {lock_text(lock)}\n").join("")
}

// /proc/PID/stat.
pub fn stat_text(pid: Pid, name: Str, started: Int = 1, parent: Int = 1) -> Text {
  "{pid} ({name}) S {parent} 1 1 0 -1 4194368 237 0 0 0 0 0 0 0 20 0 1 0 {started} 17207296 2613\n"
}
