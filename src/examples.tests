// Short ways for tests to write locks.
import ./locks { Device, FileId, Lock, Offset, Pid, Range }

pub fn file(inode: u64) -> FileId { FileId { device: Device { major: 8, minor: 1 }, inode } }

pub fn reading(pid: Pid?, first: Offset, last: Offset) -> Lock {
  require first <= last

  Lock { kind: :posix, mode: :shared, pid, file: file(7), range: Range { first, last } }
}

pub fn writing(pid: Pid?, first: Offset, last: Offset) -> Lock {
  require first <= last

  Lock { ..reading(pid, first, last), mode: :exclusive }
}
