// Finds writers who are kept waiting by a changing crowd of readers. Linux lets a new reader in
// ahead of a waiting writer, so readers who overlap can hold one off for good, though none stays
// for long.
import ./blame { Micros, Region }
import ./locks { Pid }
import ./sample { Contest, Entry, Owner }

pub data Writer { owner: Owner, wanted: Region }

// All the stalls in which a crowd kept one writer waiting.
pub data Starvation { stalls: Int = 0, waited: Int = 0, longest: Int = 0, most_readers: Int = 0 }

// Readers are told apart by pid. Those with none count as one, since they can't be seen to change.
type Readers = Set<Pid?>

// An unbroken run of samples in which a writer was blocked by readers alone.
type Stall {
  length: Int,
  waited: Int,  // by all of the writer's requests together
  first_readers_left: Readers,
  all_readers: Readers,
}

// What one sample shows of a writer who is blocked by readers alone.
type Blocked { requests: Int = 0, readers: Readers = Set() }

// If no newcomer had been let in, the writer would have its lock by now.
fn Stall.is_starved(self) -> Bool { @first_readers_left.is_empty() }

pub type Crowds { ongoing: Map<Writer, Stall>, ended: Map<Writer, Starvation> }

pub fn Crowds.new() -> Crowds { Crowds { ongoing: Map(), ended: Map() } }

// Says that the waiter is this writer, that a reader with this pid is in its way, and that no
// writer is.
spec fn is_behind_reader(contest: Contest, waiter: Entry, writer: Writer, reader: Pid?) -> Bool {
  writer.owner == waiter.owner
    and writer.wanted == blame.region_of(contest.path, waiter.lock)
    and any held in contest.held {
      locks.conflicts(waiter.lock, held.lock) and held.lock.pid == reader
    }
    and every held in contest.held {
      held.lock.mode is :shared or not locks.conflicts(waiter.lock, held.lock)
    }
}

spec fn holds_off(contests: [Contest], writer: Writer, reader: Pid?) -> Bool {
  any contest in contests {
    any waiter in contest.waiting { is_behind_reader(contest, waiter, writer, reader) }
  }
}

spec fn is_held_off(contests: [Contest], writer: Writer) -> Bool {
  any reader: Pid? { holds_off(contests, writer, reader) }
}

// Threads of one process are one writer, and so are all the writers that can't be identified.
spec fn requests_held_off(contest: Contest, waiters: [Entry], writer: Writer) -> Int {
  waiters.count(waiter => any reader: Pid? { is_behind_reader(contest, waiter, writer, reader) })
}

spec fn times_held_off(contests: [Contest], writer: Writer) -> Int {
  contests.sum(contest => requests_held_off(contest, contest.waiting, writer))
}

spec fn lists(writers: Map<Writer, Blocked>, writer: Writer, reader: Pid?) -> Bool {
  writers.get(writer) is some(blocked) and blocked.readers.has(reader)
}

fn writers_behind_readers(contests: [Contest]) -> Map<Writer, Blocked> {
  claim every writer, _ in result {
    any reader: Pid? { lists(result, writer, reader) }
  }

  claim every writer: Writer {
    every reader: Pid? {
      lists(result, writer, reader) == holds_off(contests, writer, reader)
    }
  }

  claim every writer: Writer {
    (result.get(writer)?.requests else 0) == times_held_off(contests, writer)
  }

  var writers = Map<Writer, Blocked>()
  for at, contest in contests {
    invariant every writer: Writer {
      every reader: Pid? {
        lists(writers, writer, reader) == holds_off(contests[..at], writer, reader)
      }
    }

    for done, waiter in contest.waiting {
      invariant every writer: Writer {
        (writers.get(writer)?.requests else 0)
          == times_held_off(contests[..at], writer)
            + requests_held_off(contest, contest.waiting[..done], writer)
      }

      invariant every writer: Writer {
        every reader: Pid? {
          lists(writers, writer, reader)
            == (holds_off(contests[..at], writer, reader)
              or any earlier in contest.waiting[..done] {
                is_behind_reader(contest, earlier, writer, reader)
              })
        }
      }

      blockers = contest.blockers(waiter.lock)
      if blockers.is_empty() or blockers.any(held => held.lock.mode is :exclusive) { continue }
      writer = Writer { owner: waiter.owner, wanted: blame.region_of(contest.path, waiter.lock) }
      edit blocked = writers.get_or_insert(writer, Blocked {})
      blocked.requests += 1
      blocked.readers.extend(blockers.map(held => held.lock.pid))
    }
  }

  writers
}

fn count_if_starved(edit totals: Map<Writer, Starvation>, writer: Writer, stall: Stall) {
  if not stall.is_starved() { return }
  edit total = totals.get_or_insert(writer, Starvation {})
  total.stalls += 1
  total.waited += stall.waited
  total.longest = max(total.longest, stall.length)
  total.most_readers = max(total.most_readers, stall.all_readers.size)
}

// Says that the reader has been in every sample of the writer's stall, as is true before it begins.
spec fn has_stayed(ongoing: Map<Writer, Stall>, writer: Writer, reader: Pid?) -> Bool {
  stall = ongoing.get(writer) else return true
  stall.first_readers_left.has(reader)
}

spec fn is_starved_in(ongoing: Map<Writer, Stall>, writer: Writer) -> Bool {
  ongoing.get(writer) is some(stall) and stall.first_readers_left.size == 0
}

pub fn Crowds.add_sample(edit self, contests: [Contest], span: Micros) {
  // A stall goes on just while readers alone are in the way. It counts as starved once none of them
  // has been there in every one of its samples.
  claim every writer: Writer { @ongoing.has(writer) == is_held_off(contests, writer) }

  claim every writer, stall in @ongoing {
    stall.length == ((old @ongoing).get(writer)?.length else 0) + span and every reader: Pid? {
      stall.first_readers_left.has(reader)
        == (holds_off(contests, writer, reader) and has_stayed(old @ongoing, writer, reader))
    }
  }

  // Each request that's held off adds its own delay, as it does to the totals.
  claim every writer, stall in @ongoing {
    stall.waited
      == ((old @ongoing).get(writer)?.waited else 0) + span * times_held_off(contests, writer)
  }

  // The stalls that have ended starved are remembered, and no others are.
  claim every writer: Writer {
    @ended.has(writer)
      == ((old @ended).has(writer)
        or (is_starved_in(old @ongoing, writer) and not @ongoing.has(writer)))
  }

  blocked = writers_behind_readers(contests)
  prove every writer: Writer { blocked.has(writer) == is_held_off(contests, writer) }
  for writer, stall in @ongoing {
    invariant every other: Writer {
      @ended.has(other)
        == ((old @ended).has(other)
          or (is_starved_in(@ongoing, other) and not blocked.has(other) and not _rest.has(other)))
    }

    if not blocked.has(writer) { count_if_starved(edit @ended, writer, stall) }
  }

  @ongoing.retain((writer, _) => blocked.has(writer))
  for writer, seen in blocked {
    invariant every other: Writer {
      if _rest.has(other) {
        identical(@ongoing.get(other), (old @ongoing).get(other))
      } else {
        @ongoing.has(other) == blocked.has(other)
      }
    }

    invariant every other, stall in @ongoing {
      _rest.has(other)
        or (stall.length == ((old @ongoing).get(other)?.length else 0) + span
          and stall.waited
            == ((old @ongoing).get(other)?.waited else 0) + span * times_held_off(contests, other)
          and every reader: Pid? {
            stall.first_readers_left.has(reader)
              == (lists(blocked, other, reader) and has_stayed(old @ongoing, other, reader))
          })
    }

    edit stall = @ongoing.get_or_insert_by(writer, () => Stall {
      length: 0,
      waited: 0,
      first_readers_left: seen.readers,
      all_readers: Set(),
    })

    stall.length += span
    stall.waited += span * seen.requests
    stall.first_readers_left.retain(reader => seen.readers.has(reader))
    stall.all_readers.add_all(seen.readers)
  }
}

// Call this after a gap in the samples, in which any writer may have had its turn.
pub fn Crowds.end_stalls(edit self) { @add_sample([], 0) }

// Includes the stalls that haven't ended. The writer who waited most comes first.
pub fn Crowds.starved_writers(self) -> List<(Writer, Starvation)> {
  claim every writer: Writer {
    result.any(row => row.0 == writer) == (@ended.has(writer) or is_starved_in(@ongoing, writer))
  }

  var totals = copy @ended
  for writer, stall in @ongoing {
    invariant every other: Writer {
      totals.has(other)
        == (@ended.has(other) or (is_starved_in(@ongoing, other) and not _rest.has(other)))
    }

    count_if_starved(edit totals, writer, stall)
  }

  totals.map((writer, total) => (writer, total)).sorted_by(((_, total)) => -total.waited)
}
