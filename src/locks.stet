// File locks as Linux has them, and the rule for when two of them conflict.

pub type Offset = Int where it >= 0

// A lock that ends here covers the rest of its file, however far that grows.
pub const end_of_file = Int.max_value()

// Both ends are included.
pub data Range { first: Offset, last: Offset } where first <= last

pub data Device { major: u32, minor: u32 }
pub data FileId { device: Device, inode: u64 }

pub type Kind =
  | posix      // from fcntl or lockf, and owned by a process
  | open_file  // from fcntl's F_OFD commands, and owned by an open file
  | flock      // on the whole file, and owned by an open file

pub type Mode = shared | exclusive

// A lock that's held, or a request for one. `pid` is none if the kernel names no local process.
pub data Lock { kind: Kind, mode: Mode, pid: Pid?, file: FileId, range: Range }

pub type Pid = Int where it > 0

spec fn covers(range: Range, byte: Int) -> Bool { range.first <= byte <= range.last }

spec fn share_a_byte(a: Range, b: Range) -> Bool {
  any byte: Int { covers(a, byte) and covers(b, byte) }
}

spec fn are_one_process_posix_locks(a: Lock, b: Lock) -> Bool {
  (a.kind, b.kind) is (:posix, :posix)
    and a.pid is some(one)
    and b.pid is some(other)
    and one == other
}

fn Range.overlaps(self, other: Range) -> Bool {
  claim result == share_a_byte(self, other)

  spec later_start = max(@first, other.first)
  prove if @first <= other.last and other.first <= @last {
    covers(self, later_start) and covers(other, later_start)
  }

  @first <= other.last and other.first <= @last
}

// Says that whoever has `held` has all of `part`, and in the same way.
pub spec fn holds_all_of(held: Lock, part: Lock) -> Bool {
  (held.kind, held.mode, held.pid, held.file) == (part.kind, part.mode, part.pid, part.file)
    and every byte: Int {
      if covers(part.range, byte) { covers(held.range, byte) }
    }
}

pub fn Lock.includes(self, part: Lock) -> Bool {
  claim result == holds_all_of(self, part)

  prove covers(part.range, part.range.first) and covers(part.range, part.range.last)
  Lock { ..self, range: part.range } == part
    and @range.first <= part.range.first
    and part.range.last <= @range.last
}

// Linux keeps flocks apart from byte-range locks, and neither waits for the other.
table kinds_meet(a: Kind, b: Kind) -> Bool {
  :flock | :flock => true
  :flock | _      => false
  _      | :flock => false
  _      | _      => true
}

// A process's POSIX lock replaces its own earlier ones, so it never waits for them. The other kinds
// belong to an open file, so a process that opens a file twice can wait for itself.
fn have_one_owner(a: Lock, b: Lock) -> Bool {
  a.kind is :posix and b.kind is :posix and a.pid is not none and a.pid == b.pid
}

// Returns true if `wanted` can't be granted while `held` is held.
pub fn conflicts(wanted: Lock, held: Lock) -> Bool {
  claim if wanted.mode is :shared and held.mode is :shared { not result }
  claim if not share_a_byte(wanted.range, held.range) { not result }
  claim if wanted.file != held.file { not result }
  claim if (wanted.kind is :flock) != (held.kind is :flock) { not result }
  claim if are_one_process_posix_locks(wanted, held) { not result }

  // There's no other exception. POSIX and OFD locks meet in every pairing, and so do two locks that
  // have no pid.
  claim if wanted.file == held.file
      and (wanted.mode is :exclusive or held.mode is :exclusive)
      and share_a_byte(wanted.range, held.range)
      and (wanted.kind is :flock) == (held.kind is :flock)
      and not are_one_process_posix_locks(wanted, held) {
    result
  }

  wanted.file == held.file
    and kinds_meet(wanted.kind, held.kind)
    and (wanted.mode is :exclusive or held.mode is :exclusive)
    and wanted.range.overlaps(held.range)
    and not have_one_owner(wanted, held)
}
