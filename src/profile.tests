import ./examples { bill_for, process, reading, story, unidentified, unwatched, watched, writing }
import ./locks { Kind, Lock, Mode, Range }
import ./sample { Process }

fn holder_of(cause: Cause) -> Process? {
  if cause is :holder(holder, _) { holder } else { none }
}

test "samples add up, and the costliest holder comes first" {
  var profile = Profile.new()
  held = [watched(writing(1, 0, 9)), watched(writing(2, 10, 19))]
  _ = profile.add_sample([story(held, [watched(reading(8, 0, 19))])], 100)
  _ = profile.add_sample([], 1000)
  _ = profile.add_sample(
    [story(held, [watched(reading(8, 10, 10)), watched(reading(9, 15, 30))])],
    7,
  )
  expect profile.total == 114
  expect profile.totals_by(holder_of) == [(process(2), 64), (process(1), 50)]
  expect largest_first(profile.by_waiter)
    == [(:watched(process(8)), 107), (:watched(process(9)), 7)]
}

test "each request is returned with its own bill" {
  var profile = Profile.new()
  held = [watched(writing(1, 0, 9)), unwatched(writing(2, 10, 19))]
  (wide, narrow) = (watched(reading(8, 0, 19)), watched(reading(9, 0, 0)))
  expect profile.add_sample([story(held, [wide, narrow])], 100) == [
    Wait { waiter: wide, path: "story", bill: bill_for([("job", 50)], unexplained: 50) },
    Wait { waiter: narrow, path: "story", bill: bill_for([("job", 100)]) },
  ]
}

test "a process doesn't inherit the bill of an earlier one with its pid" {
  var profile = Profile.new()
  later = Process { ..process(1), started: 2 }
  waiting = [watched(writing(9, 0, 9))]
  _ = profile.add_sample([story([watched(writing(1, 0, 9))], waiting)], 30)
  _ = profile.add_sample(
    [story([Entry { lock: writing(1, 0, 9), owner: :watched(later) }], waiting)],
    5,
  )
  expect profile.totals_by(holder_of) == [(process(1), 30), (later, 5)]
}

// A small world, in which locks often meet. Pids 1 and 2 are watched, and 3 isn't. 0 stands for
// none.
type Small = Int where 0 <= it <= 3

data SmallLock { kind: Kind, mode: Mode, pid: Small, one_end: Small, other_end: Small }

fn SmallLock.entry(self) -> Entry {
  range = Range { first: min(@one_end, @other_end), last: max(@one_end, @other_end) }
  lock = Lock { kind: @kind, mode: @mode, pid: locks.Pid.of(@pid), file: examples.file(7), range }
  match @pid {
    0 => unidentified(lock)
    3 => unwatched(lock)
    else => watched(lock)
  }
}

fn SmallLock.has(self, byte: Int) -> Bool {
  @one_end <= byte <= @other_end or @other_end <= byte <= @one_end
}

fn model_blocks(held: SmallLock, wanted: SmallLock) -> Bool {
  if held.mode is :shared and wanted.mode is :shared { return false }
  if (held.kind is :flock) != (wanted.kind is :flock) { return false }
  if held.kind is :posix and wanted.kind is :posix and held.pid == wanted.pid and held.pid != 0 {
    return false
  }

  [0, 1, 2, 3].any(byte => held.has(byte) and wanted.has(byte))
}

type Few = List<SmallLock> where it.size <= 6

test "each holder's bill matches a plain model" (samples: List<(Few, Few)>) {
  span = 60  // Any number of blockers up to six divides this.
  var profile = Profile.new(), bills = [0; 4], waited = 0
  for (held, waiting) in samples {
    contest = story(held.map(lock => lock.entry()), waiting.map(lock => lock.entry()))
    _ = profile.add_sample([contest], span)
    for wanted in waiting {
      waited += span
      in_the_way = held.filter(lock => model_blocks(lock, wanted))
      pids = [1, 2, 3].filter(pid => in_the_way.any(lock => lock.pid == pid))
      for pid in pids {
        bills[pid] += span / (pids.size + in_the_way.count(lock => lock.pid == 0))
      }
    }
  }

  totals = Map.of_pairs(profile.totals_by(holder_of))
  expect [1, 2, 3].map(pid => totals.get(process(pid)) else 0) == [bills[1], bills[2], 0]
  expect profile.total == waited
}
