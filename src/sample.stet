// What one look at the lock table found, once its files and owners have been worked out.
import ./locks { Lock, Pid }
import ./micros { Micros }

// Pids are reused over a day, so a process is also known by when it started, in ticks since boot.
pub data Process { pid: Pid, started: u64, name: Text }

pub type Owner =
  | watched(Process)
  | unwatched  // a known process, but not one of the given ones
  | unidentified

pub data Entry {
  lock: Lock,
  owner: Owner,
  needs_root: Bool = false,  // its holder might have been named, but for a lack of permission
}

// What has to stay the same for a stall to go on. The names of its process and its file needn't.
pub data Request { process: (Pid, u64)?, lock: Lock }

pub fn request_of(waiter: Entry) -> Request {
  Request {
    process: if waiter.owner is :watched(process) { (process.pid, process.started) } else { none },
    lock: Lock { ..waiter.lock, pid: none },
  }
}

pub proof fn a_new_name_is_no_new_request(lock: Lock, process: Process, name: Text) {
  claim request_of(Entry { lock, owner: :watched(Process { ..process, name }) })
    == request_of(Entry { lock, owner: :watched(process) })
}

// A watched file on which somebody is waiting. A sample is a list of these.
pub data Contest { path: Text, held: List<Entry>, waiting: List<Entry> }

pub fn Contest.blockers(self, wanted: Lock) -> List<Entry> {
  @held.filter(held => locks.conflicts(wanted, held.lock))
}

// The time that a sample stands for, which `began` that long after the watch's start.
pub data Slot { began: Micros, span: Micros, follows_gap: Bool }
