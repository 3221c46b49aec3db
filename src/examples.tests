// Short ways for tests to write locks and samples.
import io
import time
import zone
import ./bills { Bill }
import ./locks { Device, FileId, Lock, Offset, Pid, Range }
import ./micros { Micros }
import ./sample { Contest, Entry, Process }
import ./wall_clock { WallClock }

pub fn file(inode: u64) -> FileId { FileId { device: Device { major: 8, minor: 1 }, inode } }

pub fn reading(pid: Pid?, first: Offset, last: Offset) -> Lock {
  require first <= last

  Lock { kind: :posix, mode: :shared, pid, file: file(7), range: Range { first, last } }
}

pub fn writing(pid: Pid?, first: Offset, last: Offset) -> Lock {
  require first <= last

  Lock { ..reading(pid, first, last), mode: :exclusive }
}

pub fn flock_by(pid: Pid) -> Lock { Lock { ..writing(pid, 0, locks.end_of_file), kind: :flock } }

pub fn ofd(lock: Lock) -> Lock { Lock { ..lock, kind: :open_file } }

pub fn process(pid: Pid) -> Process { Process { pid, started: 1, name: "job" } }

pub fn watched(lock: Lock) -> Entry {
  Entry { lock, owner: :watched(process(lock.pid else panic("a watched lock has a pid"))) }
}

pub fn unwatched(lock: Lock) -> Entry { Entry { lock, owner: :unwatched } }
pub fn unidentified(lock: Lock) -> Entry { Entry { lock, owner: :unidentified } }

pub fn story(held: List<Entry>, waiting: List<Entry> = []) -> Contest {
  Contest { path: "story", held, waiting }
}

pub fn bill_for(holders: [(Text, Micros)], unexplained: Micros = 0) -> Bill {
  var bill = Bill { delay: holders.sum(((_, delay)) => delay) + unexplained }
  for (name, delay) in holders { bill.by_account[:holder(name)] = delay }
  if unexplained > 0 { bill.by_account[:unexplained] = unexplained }
  bill
}

pub const berlin = "CET-1CEST,M3.5.0,M10.5.0/3"

pub fn moment(text: Str) -> Moment { time.parse(text) else panic("{text} isn't a time") }

pub fn clock_at(start: Str, rule: Str) -> WallClock {
  WallClock {
    started_at: moment(start),
    zone: zone.parse_posix(rule) else panic("{rule} isn't a zone"),
  }
}

// The fake disk's device numbers are small enough for this.
pub fn id_at(path: Path) -> FileId {
  stat = io.stat(path) else panic("the test made this file")
  device = Device { major: u32(stat.device >> 8), minor: u32(stat.device & 0xff) }
  FileId { device, inode: u64(stat.inode) }
}

pub fn on_file(path: Path, lock: Lock) -> Lock { Lock { ..lock, file: id_at(path) } }

pub fn request_for(id: FileId) -> Lock { Lock { ..writing(1, 0, 9), file: id } }
