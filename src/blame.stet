// Divides one waiter's delay among the locks that are in its way.
part proofs/blame

import ./locks { Lock, Pid, Range }
import ./micros { Micros }
import ./sample { Contest, Entry, Process }

// The bytes that a held lock covers.
pub data Region { path: Text, range: Range, is_flock: Bool }

// Every case but the first is unexplained delay.
pub type Cause =
  | holder(Process, Region)
  | unidentified_holder(Region)
  | unwatched_holder
  | no_conflict

pub data Charge { cause: Cause, delay: Micros }

pub fn region_of(path: Str, lock: Lock) -> Region {
  Region { path, range: lock.range, is_flock: lock.kind is :flock }
}

fn cause_of(path: Str, blocker: Entry) -> Cause {
  match blocker.owner {
    :watched(process) => :holder(process, region_of(path, blocker.lock))
    :unidentified => :unidentified_holder(region_of(path, blocker.lock))
    :unwatched => :unwatched_holder
  }
}

// Says that `cause` describes this held lock and its owner truly.
spec fn describes(cause: Cause, path: Str, held: Entry) -> Bool {
  match cause {
    :holder(process, region) =>
      held.owner == :watched(process) and is_region(region, path, held.lock)
    :unidentified_holder(region) =>
      held.owner is :unidentified and is_region(region, path, held.lock)
    :unwatched_holder => held.owner is :unwatched
    :no_conflict => false
  }
}

spec fn is_region(region: Region, path: Str, lock: Lock) -> Bool {
  region.path == path and region.range == lock.range and region.is_flock == (lock.kind is :flock)
}

// An unidentified lock shares its holder with no other.
spec fn holder_pid(held: Entry) -> Pid? {
  if held.owner is :unidentified { none } else { held.lock.pid }
}

spec fn count_holders(blockers: [Entry]) -> Int {
  claim result >= min(blockers.size, 1)

  last = blockers.last() else return 0
  earlier = blockers[..blockers.size - 1]
  is_known = holder_pid(last) is some(pid) and earlier.any(other => holder_pid(other) == pid)
  count_holders(earlier) + if is_known { 0 } else { 1 }
}

// How many of the blockers belong to the holder of this one.
spec fn count_locks(blockers: [Entry], held: Entry) -> Int {
  pid = holder_pid(held) else return 1
  max(blockers.count(other => holder_pid(other) == pid), 1)
}

// One waiter's delay, and the locks that owe it.
spec data Debt { path: Text, delay: Int, blockers: List<Entry> }

// What `cause` owes for one of the blockers. Each holder owes an equal part of the delay, and each
// of its locks an equal part of that.
spec fn Debt.owed_for(self, held: Entry, cause: Cause, rounding: Int) -> Int {
  if not describes(cause, @path, held) { return 0 }
  @delay / max(count_holders(@blockers), 1) / count_locks(@blockers, held) + rounding
}

// What `cause` owes for a wait. Each lock's part is rounded down and has `rounding` added to it, so
// 0 gives the least that may be charged, and 1 gives the most.
pub spec fn owed(cause: Cause, delay: Int, wanted: Lock, contest: Contest, rounding: Int) -> Int {
  blockers = contest.held.filter(held => locks.conflicts(wanted, held.lock))
  if blockers.size == 0 {
    return if cause is :no_conflict { delay } else { 0 }
  }

  debt = Debt { path: contest.path, delay, blockers }
  blockers.sum(held => debt.owed_for(held, cause, rounding))
}

pub spec fn charged(cause: Cause, charges: [Charge]) -> Int {
  charges.sum(charge => if charge.cause == cause { charge.delay } else { 0 })
}

// Returns `count` parts that differ by at most a microsecond.
fn split_evenly(delay: Micros, count: Size) -> List<Micros> {
  require count > 0
  claim result.size == count and result.sum() == delay
  claim every part in result { delay / count <= part <= (delay + count - 1) / count }

  var parts = List<Micros>()
  for at in 0..count {
    invariant parts.sum() == at * (delay / count) + min(at, delay % count)

    parts.push(delay / count + if at < delay % count { 1 } else { 0 })
  }

  parts
}

// Each unidentified lock is a group of its own. Putting them together would be a guess that they
// have one owner, and would raise the parts of the processes that can be named.
fn group_by_holder(blockers: [Entry]) -> List<List<Entry>> {
  claim every group in result { group.size > 0 }
  claim every group in result {
    every entry in group { blockers.has(entry) }
  }

  claim every entry in blockers {
    any group in result { group.has(entry) }
  }

  claim is_permutation(result.flat_map(group => group), blockers)
  claim result.size == count_holders(blockers)
  claim every group in result {
    every entry in group { group.size == count_locks(blockers, entry) }
  }

  var groups = List<List<Entry>>(), positions = Map<Pid, Size>()
  for at, blocker in blockers {
    invariant every entry: Entry {
      groups.sum(group => group.count_of(entry)) == blockers[..at].count_of(entry)
    }

    invariant every pid, position in positions {
      position < groups.size
        and groups[position].size > 0
        and holder_pid(groups[position][0]) == pid
    }

    invariant every position, group in groups {
      group.size > 0
        and if holder_pid(group[0]) is some(pid) {
          positions.get(pid) == position
        } else {
          group.size == 1
        }
    }

    invariant every group in groups {
      every entry in group { holder_pid(entry) == holder_pid(group[0]) }
    }

    invariant every pid: Pid {
      blockers[..at].count(entry => holder_pid(entry) == pid)
        == if positions.get(pid) is some(position) { groups[position].size } else { 0 }
    }

    invariant groups.size == count_holders(blockers[..at])

    pid = if blocker.owner is :unidentified { none } else { blocker.lock.pid }
    if pid is some(known) and positions.get(known) is some(position) {
      groups[position].push(blocker)
    } else {
      if pid is some(known) { positions[known] = groups.size }
      groups.push([blocker])
    }
  }

  prove every entry: Entry {
    groups.flat_map(group => group).count_of(entry) == blockers.count_of(entry)
  } by {
    count_by_groups(groups, entry)
  }

  groups
}

// Each holder gets an equal part of the delay, which is divided equally among its locks.
pub fn divide(delay: Micros, wanted: Lock, contest: Contest) -> List<Charge> {
  // Nothing is lost or doubled.
  claim result.sum(charge => charge.delay) == delay

  // Nobody is charged except for a lock of theirs that's in the way.
  claim every charge in result {
    if charge.cause is :no_conflict {
      every held in contest.held { not locks.conflicts(wanted, held.lock) }
    } else {
      any held in contest.held {
        locks.conflicts(wanted, held.lock) and describes(charge.cause, contest.path, held)
      }
    }
  }

  // No lock that's in the way is left out.
  claim every held in contest.held {
    if locks.conflicts(wanted, held.lock) {
      any charge in result { describes(charge.cause, contest.path, held) }
    }
  }

  // Each cause gets the fair parts of its locks, to within a microsecond for each.
  claim every cause: Cause {
    owed(cause, delay, wanted, contest, 0)
      <= charged(cause, result)
      <= owed(cause, delay, wanted, contest, 1)
  }

  blockers = contest.blockers(wanted)
  holders = group_by_holder(blockers)
  if holders.is_empty() { return [Charge { cause: :no_conflict, delay }] }

  spec debt = Debt { path: contest.path, delay, blockers }
  parts = split_evenly(delay, holders.size)
  var charges = List<Charge>()
  for at, holder in holders {
    invariant every done in holders[..at] {
      every held in done {
        any charge in charges { describes(charge.cause, contest.path, held) }
      }
    }

    invariant every cause: Cause { debt.is_paid_by(charges, holders[..at], cause) }

    more = charge_holder(parts[at], contest.path, holder)
    prove every cause: Cause {
      debt.owed_for_all(holder, cause, 0)
        <= charged(cause, more)
        <= debt.owed_for_all(holder, cause, 1)
    } by {
      holder_pays_its_part(debt, holder, parts[at], more, cause)
    }

    charges.append(more)
  }

  prove every cause: Cause {
    debt.owed_for_all(blockers, cause, 0)
      <= charged(cause, charges)
      <= debt.owed_for_all(blockers, cause, 1)
  } by {
    adds_up_by_holder(debt, holders, cause, 0)
    adds_up_by_holder(debt, holders, cause, 1)
  }

  charges
}

fn charge_holder(delay: Micros, path: Str, blockers: [Entry]) -> List<Charge> {
  require blockers.size > 0
  claim result.sum(charge => charge.delay) == delay
  claim result.size == blockers.size
  claim every at in 0..blockers.size { describes(result[at].cause, path, blockers[at]) }
  claim every charge in result {
    delay / blockers.size <= charge.delay <= (delay + blockers.size - 1) / blockers.size
  }

  parts = split_evenly(delay, blockers.size)
  List.filled_by(blockers.size, at => Charge {
    cause: cause_of(path, blockers[at]),
    delay: parts[at],
  })
}
