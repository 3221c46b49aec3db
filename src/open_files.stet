// Confirms a lock by finding it on one of its process's open files, in /proc/PID/fdinfo. A brief
// lock would be gone before a thousand of those had been read, so this remembers where to look
// first. What it remembers is never evidence.
import io
import ./lock_table
import ./locks { Lock, Pid }

// Linux has given the inode since 5.14.
data OpenFile { inode: u64? = none, held: List<Lock> = [] }

fn parse_open_file(info: Str) -> OpenFile {
  var file = OpenFile {}
  for line in info.lines() {
    if line.strip_prefix("ino:") is some(number) { file.inode = number.trim().to_u64() }
    if line.strip_prefix("lock:") is some(entry) and lock_table.parse_line(entry) is :held(lock) {
      file.held.push(lock)
    }
  }

  file
}

fn read_open_file(pid: Pid, descriptor: Str) -> OpenFile {
  parse_open_file(io.read("/proc/{pid}/fdinfo/{descriptor}").utf8_lossy())
}

pub data Evidence {
  confirmed: Set<Lock> = Set(),
  denied: Set<Pid> = Set(),  // these have open files that this user may not look at
}

// Any other failure is no news, since files close and processes exit at any moment.
fn Evidence.note_failure(edit self, pid: Pid, failure: io.Error) {
  if failure.reason is :denied { @denied.add(pid) }
}

// What earlier samples showed of one process's descriptors.
type Descriptors {
  by_inode: Map<u64, List<Text>> = Map(),  // as of the last time that all of them were read
  last_locked: Map<Text, u64> = Map(),     // the inode, for each that has been seen with a lock
}

// The likeliest come first.
fn Descriptors.likely_for(self, inode: u64) -> List<Text> {
  @last_locked.filter((_, locked) => locked == inode).keys() + (@by_inode.get(inode) else [])
}

// Adds the process's own locks on this file to the evidence, with any wanted ones that they
// include, and returns the file's inode.
fn Descriptors.look_at(
  edit self,
  pid: Pid,
  descriptor: Str,
  wanted: [Lock],
  edit evidence: Evidence,
) -> u64? {
  file = read_open_file(pid, descriptor) catch e {
    evidence.note_failure(pid, e)
    return none
  }

  own = file.held.filter(lock => lock.pid == pid)
  if own.is_empty() { return file.inode }
  for lock in own {
    evidence.confirmed.add(lock)
    @last_locked[descriptor] = lock.file.inode
  }

  // Linux joins a process's adjoining locks, so one may have grown since the table was read.
  for lock in wanted {
    if not evidence.confirmed.has(lock) and own.any(held => held.includes(lock)) {
      evidence.confirmed.add(lock)
    }
  }

  file.inode
}

fn Descriptors.look_at_all(edit self, pid: Pid, wanted: [Lock], edit evidence: Evidence) {
  descriptors = io.list_names("/proc/{pid}/fdinfo") catch e {
    evidence.note_failure(pid, e)
    return
  }

  @by_inode = Map()
  for descriptor in descriptors {
    inode = @look_at(pid, descriptor, wanted, edit evidence) else continue
    @by_inode.get_or_insert(inode, []).push(descriptor)
  }
}

pub type OpenFiles { known: Map<Pid, Descriptors> = Map(), last_alive: Size = 0 }

pub fn OpenFiles.new() -> OpenFiles { OpenFiles {} }

// Looks for each of the locks, and returns all that it saw to be held.
pub fn OpenFiles.confirm(edit self, wanted: [Lock]) -> Evidence {
  // Every byte of each was seen locked during this call, on a file of the process whose pid it has.
  claim every lock in result.confirmed {
    any read_open_file(pid, _) returned file {
      lock.pid == pid and any held in file.held { locks.holds_all_of(held, lock) }
    }
  }

  // All the quick looks come first, so that one holder's files can't cost another its name.
  var evidence = Evidence {}
  for (holder, inode), group in wanted.group_by(lock => (lock.pid, lock.file.inode)) {
    pid = holder else continue
    edit known = @known.get(pid) else continue
    for descriptor in known.likely_for(inode) {
      _ = known.look_at(pid, descriptor, group, edit evidence)
      if group.all(lock => evidence.confirmed.has(lock)) { break }
    }
  }

  unconfirmed = wanted.filter(lock => not evidence.confirmed.has(lock))
  for holder, group in unconfirmed.group_by(lock => lock.pid) {
    pid = holder else continue
    @known.get_or_insert(pid, Descriptors {}).look_at_all(pid, group, edit evidence)
  }

  @forget_exited()
  evidence
}

// A day can have a great many short processes. Waiting for their number to double keeps this cheap.
fn OpenFiles.forget_exited(edit self) {
  if @known.size <= 2 * @last_alive { return }
  @known.retain((pid, _) => io.exists("/proc/{pid}/fdinfo") catch _ { false })
  @last_alive = @known.size
}
