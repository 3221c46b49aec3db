// Works out, from /proc, which process is behind an entry in the lock table.
import io
import system
import ./locks { Lock, Pid }
import ./open_files { OpenFiles }
import ./sample { Owner, Process }

// The kernel cuts a process's name to this size.
const max_name_bytes = 15

// The kernel's PF_EXITING.
const exiting_flag = 4

// The processes to watch. If both lists are empty, that's all of them.
pub data Selection { processes: List<Process> = [], names: List<Text> = [] }

fn has_name(process: Process, name: Str) -> Bool {
  system.raw_name_bytes(process.name) == system.raw_name_bytes(name).first_items(max_name_bytes)
}

pub fn Selection.has(self, process: Process) -> Bool {
  // A given process is matched even if it's renamed, and a later one with its pid isn't.
  claim if any given in @processes {
    (given.pid, given.started) == (process.pid, process.started)
  } {
    result
  }

  claim if any name in @names { has_name(process, name) } { result }
  claim if @processes.size + @names.size == 0 { result }
  claim if result and @processes.size + @names.size > 0 {
    (any given in @processes { (given.pid, given.started) == (process.pid, process.started) })
      or any name in @names { has_name(process, name) }
  }

  (@processes.is_empty() and @names.is_empty())
    or @processes.any(given => given.pid == process.pid and given.started == process.started)
    or @names.any(name => has_name(process, name))
}

// Returns true if no process with this pid can be watched, whatever else is known of it.
fn Selection.rules_out(self, pid: Pid) -> Bool {
  claim every process: Process {
    if result and process.pid == pid { not @has(process) }
  }

  @names.is_empty() and not @processes.is_empty() and @processes.all(given => given.pid != pid)
}

// What /proc/PID/stat says. There's no parent's pid if it gives 0, as for a parent that's outside
// this container.
data Stat { process: Process, parent_pid: Pid? }

// The name is in parentheses, and may hold any bytes, including more of those.
fn parse_stat(pid: Pid, stat: [u8]) -> Stat? {
  claim if result is some(found) { found.process.pid == pid }

  (before, fields) = stat.cut_last(')')
  (_, name) = before.cut('(')
  words = (try fields).words().list()
  (started, exit_signal) = (try words.get(19), words.get(35))

  // A thread has no exit signal. Its locks are listed under its process's pid.
  if exit_signal is some(signal) and signal.to_int() == -1 { return none }
  Stat {
    process: Process {
      pid,
      started: try started.to_u64(),
      name: system.decode_file_name(try name),
    },
    parent_pid: if words[1].to_int() is some(number) { Pid.of(number) } else { none },
  }
}

fn read_stat(pid: Pid) -> Stat? {
  claim if result is some(found) { found.process.pid == pid }

  stat = io.read("/proc/{pid}/stat") catch _ { return none }
  parse_stat(pid, stat)
}

// Returns none if the process has gone or is hidden from this user, or if this is a thread's id.
pub fn find_process(pid: Pid) -> Process? {
  claim if result is some(process) { process.pid == pid }

  read_stat(pid)?.process
}

// It may be a zombie, or on its way to being one. Either can refuse a look at its files to its own
// user.
fn is_exiting(stat: [u8]) -> Bool {
  fields = stat.cut_last(')').1 else return false
  fields.words().get(6)?.to_u64() is some(flags) and (flags & exiting_flag) != 0
}

// Returns true if one of the given processes may be running under this pid.
fn Selection.may_be_running(self, pid: Pid) -> Bool {
  if @rules_out(pid) { return false }
  stat = io.read("/proc/{pid}/stat") catch e { return e.reason is :denied }
  parse_stat(pid, stat) is some(found) and @has(found.process) and not is_exiting(stat)
}

// Remembers what it has read, so it's good for one sample only.
pub type Lookup {
  pub readonly selection: Selection,
  processes: Map<Pid, Stat?>,
  pub readonly confirmed: Set<Lock>,
  denied: List<Pid> = [],  // these may be given processes, but their files are closed to this user
}
  claim every pid, found in @processes {
    if found is some(stat) { stat.process.pid == pid }
  }

// Who has the lock's pid, according to what has been read, or none if that hasn't been looked up.
pub spec fn Lookup.pid_on_record(self, lock: Lock) -> Owner? {
  pid = lock.pid else return :unidentified
  if @selection.rules_out(pid) { return :unwatched }
  match try @processes.get(pid) {
    none => :unidentified
    some(stat) => if @selection.has(stat.process) { :watched(stat.process) } else { :unwatched }
  }
}

// The same for a lock that's held, whose pid names a process only if it's confirmed.
pub spec fn Lookup.holder_on_record(self, lock: Lock) -> Owner? {
  if lock.kind is :posix and lock.pid is some(pid) and @selection.rules_out(pid) {
    return :unwatched
  }

  if not @confirmed.has(lock) { return :unidentified }

  @pid_on_record(lock)
}

// Says that nothing has been forgotten or changed, so that one sample has one answer for each lock.
pub spec fn Lookup.extends(self, earlier: Lookup) -> Bool {
  identical(@selection, earlier.selection)
    and every lock: Lock {
      if earlier.pid_on_record(lock) is some(owner) { @pid_on_record(lock) == owner }
    }
    and every lock: Lock {
      if earlier.holder_on_record(lock) is some(owner) { @holder_on_record(lock) == owner }
    }
}

pub fn Lookup.new(selection: Selection) -> Lookup {
  claim identical(result.selection, selection)
    and result.processes.is_empty()
    and result.confirmed.is_empty()

  Lookup { selection, processes: Map(), confirmed: Set() }
}

// Returns the process that has the lock's pid now. That's enough for a waiter, which is in the
// middle of a system call, so that its pid can't be stale.
pub fn Lookup.by_pid(edit self, lock: Lock) -> Owner {
  claim if lock.pid is none { result is :unidentified }
  claim if result is :watched(process) { lock.pid == process.pid and @selection.has(process) }
  claim @pid_on_record(lock) == result and @extends(old self)

  // Only what's read from /proc goes on record.
  claim identical(@confirmed, old @confirmed)
  claim every pid, found in @processes {
    (old @processes).has(pid)
      or any read_stat(asked) returned answer { asked == pid and answer == found }
  }

  pid = lock.pid else return :unidentified
  if @selection.rules_out(pid) { return :unwatched }
  stat = @processes.get_or_insert_by(pid, () => read_stat(pid)) else return :unidentified
  if @selection.has(stat.process) { :watched(stat.process) } else { :unwatched }
}

// Nobody is blamed for such a lock, so it needn't be confirmed.
fn Lookup.is_outsiders(self, lock: Lock) -> Bool {
  lock.kind is :posix and lock.pid is some(pid) and @selection.rules_out(pid)
}

// Call this once, with all the locks that `holder` will be asked about.
pub fn Lookup.confirm(edit self, held: [Lock], edit files: OpenFiles) {
  claim identical(@selection, old @selection)
  claim every lock: Lock { @pid_on_record(lock) == (old self).pid_on_record(lock) }
  claim any OpenFiles.confirm(_, asked) returned found {
    identical(@confirmed, found.confirmed)
      and every lock in held { asked.has(lock) or @is_outsiders(lock) }
  }

  evidence = files.confirm(held.filter(lock => not @is_outsiders(lock)))
  @confirmed = evidence.confirmed
  @denied = evidence.denied.keys().filter(pid => @selection.may_be_running(pid))
}

// Returns true if the lock's holder might have been named, but for a lack of permission.
pub fn Lookup.needs_root(self, lock: Lock) -> Bool {
  not @confirmed.has(lock) and lock.pid is some(pid) and @denied.has(pid)
}

// A lock outlives its taker if another process shares the open file, or for a POSIX lock, the whole
// table of open files. It keeps its first pid, which may have passed to an innocent process. So
// that process has to be seen to have the lock still.
pub fn Lookup.holder(edit self, lock: Lock) -> Owner {
  claim if lock.pid is none { result is :unidentified }
  claim if result is :watched(process) { lock.pid == process.pid and @selection.has(process) }
  claim if result is :watched(_) { @confirmed.has(lock) }
  claim identical(@confirmed, old @confirmed)
  claim @holder_on_record(lock) == result and @extends(old self)

  // Only what's read from /proc goes on record.
  claim every pid, found in @processes {
    (old @processes).has(pid)
      or any read_stat(asked) returned answer { asked == pid and answer == found }
  }

  if @is_outsiders(lock) { return :unwatched }
  if not @confirmed.has(lock) { return :unidentified }
  @by_pid(lock)
}

// Returns the parent of a process that this lookup has named, if the parent may be named too. Its
// pid was read along with the child's name, so the child needn't still be there.
pub fn Lookup.parent(edit self, child: Process) -> Process? {
  claim if result is some(parent) {
    @selection.has(parent)
      and (old @processes).get(child.pid) is some(some(stat))
      and stat.parent_pid == parent.pid
  }

  // Looking up a parent changes no lock's owner.
  claim identical(@confirmed, old @confirmed) and @extends(old self)

  some(some(named)) = @processes.get(child.pid) else panic("the child was named by this lookup")
  pid = try named.parent_pid
  if @selection.rules_out(pid) { return none }
  stat = try @processes.get_or_insert_by(pid, () => read_stat(pid))

  // The parent has just exited, and its pid has been reused.
  if stat.process.started > child.started { return none }
  if @selection.has(stat.process) { stat.process } else { none }
}
