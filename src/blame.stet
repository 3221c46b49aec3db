// Divides one waiter's delay among the locks that are in its way.
import ./locks { Lock, Range }
import ./sample { Contest, Entry, Process }

pub type Micros = Int where it >= 0

// The bytes that a held lock covers.
pub data Region { path: Text, range: Range, is_flock: Bool }

// Every case but the first is unexplained delay.
pub type Cause =
  | holder(Process, Region)
  | unidentified_holder(Region)
  | unwatched_holder
  | no_conflict

pub data Charge { cause: Cause, delay: Micros }

pub fn region_of(path: Str, lock: Lock) -> Region {
  Region { path, range: lock.range, is_flock: lock.kind is :flock }
}

fn cause_of(path: Str, blocker: Entry) -> Cause {
  match blocker.owner {
    :watched(process) => :holder(process, region_of(path, blocker.lock))
    :unidentified => :unidentified_holder(region_of(path, blocker.lock))
    :unwatched => :unwatched_holder
  }
}

// Says that `cause` describes this held lock and its owner truly.
spec fn describes(cause: Cause, path: Str, held: Entry) -> Bool {
  match cause {
    :holder(process, region) =>
      held.owner == :watched(process) and region.path == path and region.range == held.lock.range
    :unidentified_holder(region) =>
      held.owner is :unidentified and region.path == path and region.range == held.lock.range
    :unwatched_holder => held.owner is :unwatched
    :no_conflict => false
  }
}

// Returns `count` parts that differ by at most a microsecond.
fn split_evenly(delay: Micros, count: Size) -> List<Micros> {
  require count > 0
  claim result.size == count and result.sum() == delay
  claim every part in result { delay / count <= part <= delay / count + 1 }

  var parts = List<Micros>()
  for at in 0..count {
    invariant parts.sum() == at * (delay / count) + min(at, delay % count)

    parts.push(delay / count + if at < delay % count { 1 } else { 0 })
  }

  parts
}

// Each unidentified lock is a group of its own. Putting them together would be a guess that they
// have one owner, and would raise the parts of the processes that can be named.
fn group_by_holder(blockers: [Entry]) -> List<List<Entry>> {
  claim every group in result { group.size > 0 }
  claim every group in result {
    every entry in group { blockers.has(entry) }
  }

  claim every entry in blockers {
    any group in result { group.has(entry) }
  }

  var groups = List<List<Entry>>(), positions = Map<locks.Pid, Size>()
  for blocker in blockers {
    pid = if blocker.owner is :unidentified { none } else { blocker.lock.pid }
    if pid is some(known) and positions.get(known) is some(position) {
      groups[position].push(blocker)
    } else {
      if pid is some(known) { positions[known] = groups.size }
      groups.push([blocker])
    }
  }

  groups
}

// Each holder gets an equal part of the delay, which is divided equally among its locks.
pub fn divide(delay: Micros, wanted: Lock, contest: Contest) -> List<Charge> {
  // Nothing is lost or doubled.
  claim result.sum(charge => charge.delay) == delay

  // Nobody is charged except for a lock of theirs that's in the way.
  claim every charge in result {
    if charge.cause is :no_conflict {
      every held in contest.held { not locks.conflicts(wanted, held.lock) }
    } else {
      any held in contest.held {
        locks.conflicts(wanted, held.lock) and describes(charge.cause, contest.path, held)
      }
    }
  }

  // No lock that's in the way is left out.
  claim every held in contest.held {
    if locks.conflicts(wanted, held.lock) {
      any charge in result { describes(charge.cause, contest.path, held) }
    }
  }

  holders = group_by_holder(contest.blockers(wanted))
  if holders.is_empty() { return [Charge { cause: :no_conflict, delay }] }

  parts = split_evenly(delay, holders.size)
  var charges = List<Charge>()
  for at, holder in holders {
    invariant every done in holders[..at] {
      every held in done {
        any charge in charges { describes(charge.cause, contest.path, held) }
      }
    }

    charges.append(charge_holder(parts[at], contest.path, holder))
  }

  charges
}

fn charge_holder(delay: Micros, path: Str, blockers: [Entry]) -> List<Charge> {
  require blockers.size > 0
  claim result.sum(charge => charge.delay) == delay
  claim result.size == blockers.size
  claim every at in 0..blockers.size { describes(result[at].cause, path, blockers[at]) }

  parts = split_evenly(delay, blockers.size)
  List.filled_by(blockers.size, at => Charge {
    cause: cause_of(path, blockers[at]),
    delay: parts[at],
  })
}
