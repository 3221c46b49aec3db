// Finds writers who are kept waiting by a changing crowd of readers. Linux lets a new reader in
// ahead of a waiting writer, so readers who overlap can hold one off for good, though none stays
// for long.
import ./blame { Region }
import ./locks { Pid }
import ./micros { Micros }
import ./sample { Contest, Entry, Owner, Request, request_of }

// A writer and its file, by the names that they have in some sample.
pub data Writer { owner: Owner, wanted: Region }

// All the holdoffs in which a crowd kept one writer waiting. The report calls them its STALLS.
pub data Starvation { holdoffs: Int = 0, waited: Int = 0, longest: Int = 0, most_readers: Int = 0 }

// Readers are told apart by pid. Those with none count as one, since they can't be seen to change.
type Readers = Set<Pid?>

// An unbroken run of samples in which a writer was blocked by readers alone.
type Holdoff {
  writer: Writer,  // as of the latest sample
  length: Int,
  waited: Int,              // by all of the writer's requests together
  steady_readers: Readers,  // these have been in every one of its samples
  all_readers: Readers,
}

// What one sample shows of a writer who is blocked by readers alone.
type Blocked { writer: Writer, requests: Int = 0, readers: Readers = Set() }

// If no newcomer had been let in, the writer would have its lock by now.
fn Holdoff.is_starved(self) -> Bool { @steady_readers.is_empty() }

pub type Crowds { ongoing: Map<Request, Holdoff>, ended: Map<Writer, Starvation> }

pub fn Crowds.new() -> Crowds { Crowds { ongoing: Map(), ended: Map() } }

// Says that the waiter makes this request, that a reader with this pid is in its way, and that no
// writer is.
spec fn is_behind_reader(contest: Contest, waiter: Entry, request: Request, reader: Pid?) -> Bool {
  request_of(waiter) == request
    and any held in contest.held {
      locks.conflicts(waiter.lock, held.lock) and held.lock.pid == reader
    }
    and every held in contest.held {
      held.lock.mode is :shared or not locks.conflicts(waiter.lock, held.lock)
    }
}

spec fn holds_off(contests: [Contest], request: Request, reader: Pid?) -> Bool {
  any contest in contests {
    any waiter in contest.waiting { is_behind_reader(contest, waiter, request, reader) }
  }
}

spec fn is_held_off(contests: [Contest], request: Request) -> Bool {
  any reader: Pid? { holds_off(contests, request, reader) }
}

// Threads of one process are one writer, and so are all the writers that can't be identified.
spec fn requests_held_off(contest: Contest, waiters: [Entry], request: Request) -> Int {
  waiters.count(waiter => any reader: Pid? { is_behind_reader(contest, waiter, request, reader) })
}

spec fn times_held_off(contests: [Contest], request: Request) -> Int {
  contests.sum(contest => requests_held_off(contest, contest.waiting, request))
}

// Says that the sample has this request under the writer's name and path.
spec fn shows(contests: [Contest], request: Request, writer: Writer) -> Bool {
  any contest in contests {
    any waiter in contest.waiting {
      request_of(waiter) == request
        and writer.owner == waiter.owner
        and writer.wanted == blame.region_of(contest.path, waiter.lock)
    }
  }
}

spec fn lists(writers: Map<Request, Blocked>, request: Request, reader: Pid?) -> Bool {
  writers.get(request) is some(blocked) and blocked.readers.has(reader)
}

fn writers_behind_readers(contests: [Contest]) -> Map<Request, Blocked> {
  claim every request, blocked in result { shows(contests, request, blocked.writer) }
  claim every request, _ in result {
    any reader: Pid? { lists(result, request, reader) }
  }

  claim every request: Request {
    every reader: Pid? {
      lists(result, request, reader) == holds_off(contests, request, reader)
    }
  }

  claim every request: Request {
    (result.get(request)?.requests else 0) == times_held_off(contests, request)
  }

  var writers = Map<Request, Blocked>()
  for at, contest in contests {
    invariant every request: Request {
      every reader: Pid? {
        lists(writers, request, reader) == holds_off(contests[..at], request, reader)
      }
    }

    for done, waiter in contest.waiting {
      invariant every request: Request {
        (writers.get(request)?.requests else 0)
          == times_held_off(contests[..at], request)
            + requests_held_off(contest, contest.waiting[..done], request)
      }

      invariant every request: Request {
        every reader: Pid? {
          lists(writers, request, reader)
            == (holds_off(contests[..at], request, reader)
              or any earlier in contest.waiting[..done] {
                is_behind_reader(contest, earlier, request, reader)
              })
        }
      }

      blockers = contest.blockers(waiter.lock)
      if blockers.is_empty() or blockers.any(held => held.lock.mode is :exclusive) { continue }
      writer = Writer { owner: waiter.owner, wanted: blame.region_of(contest.path, waiter.lock) }
      edit blocked = writers.get_or_insert(request_of(waiter), Blocked { writer })
      blocked.requests += 1
      blocked.readers.extend(blockers.map(held => held.lock.pid))
    }
  }

  writers
}

fn count_if_starved(edit totals: Map<Writer, Starvation>, holdoff: Holdoff) {
  if not holdoff.is_starved() { return }
  edit total = totals.get_or_insert(holdoff.writer, Starvation {})
  total.holdoffs += 1
  total.waited += holdoff.waited
  total.longest = max(total.longest, holdoff.length)
  total.most_readers = max(total.most_readers, holdoff.all_readers.size)
}

// Says that the reader has been in every sample of the writer's holdoff, as is true before it
// begins.
spec fn has_stayed(ongoing: Map<Request, Holdoff>, request: Request, reader: Pid?) -> Bool {
  holdoff = ongoing.get(request) else return true
  holdoff.steady_readers.has(reader)
}

spec fn Holdoff.starves(self, writer: Writer) -> Bool {
  @writer == writer and @steady_readers.size == 0
}

pub fn Crowds.add_sample(edit self, contests: [Contest], span: Micros) {
  // A holdoff goes on just while readers alone are in its request's way, whatever is renamed. It
  // counts as starved once none of them has been there in every one of its samples.
  claim every request: Request { @ongoing.has(request) == is_held_off(contests, request) }

  claim every request, holdoff in @ongoing {
    holdoff.length == ((old @ongoing).get(request)?.length else 0) + span and every reader: Pid? {
      holdoff.steady_readers.has(reader)
        == (holds_off(contests, request, reader) and has_stayed(old @ongoing, request, reader))
    }
  }

  // All of it goes under the name and path in this sample.
  claim every request, holdoff in @ongoing { shows(contests, request, holdoff.writer) }

  // Each request that's held off adds its own delay, as it does to the totals.
  claim every request, holdoff in @ongoing {
    holdoff.waited
      == ((old @ongoing).get(request)?.waited else 0) + span * times_held_off(contests, request)
  }

  // The holdoffs that have ended starved are remembered, and no others are.
  claim every writer: Writer {
    @ended.has(writer)
      == ((old @ended).has(writer) or any request, holdoff in old @ongoing {
        holdoff.starves(writer) and not @ongoing.has(request)
      })
  }

  blocked = writers_behind_readers(contests)
  prove every request: Request { blocked.has(request) == is_held_off(contests, request) }
  for request, holdoff in @ongoing {
    invariant every writer: Writer {
      @ended.has(writer)
        == ((old @ended).has(writer) or any other, done in @ongoing {
          done.starves(writer) and not blocked.has(other) and not _rest.has(other)
        })
    }

    if not blocked.has(request) { count_if_starved(edit @ended, holdoff) }
  }

  @ongoing.retain((request, _) => blocked.has(request))
  for request, seen in blocked {
    invariant every other: Request {
      if _rest.has(other) {
        identical(@ongoing.get(other), (old @ongoing).get(other))
      } else {
        @ongoing.has(other) == blocked.has(other)
      }
    }

    invariant every other, holdoff in @ongoing {
      _rest.has(other)
        or (holdoff.writer == blocked.get(other)?.writer
          and holdoff.length == ((old @ongoing).get(other)?.length else 0) + span
          and holdoff.waited
            == ((old @ongoing).get(other)?.waited else 0) + span * times_held_off(contests, other)
          and every reader: Pid? {
            holdoff.steady_readers.has(reader)
              == (lists(blocked, other, reader) and has_stayed(old @ongoing, other, reader))
          })
    }

    edit holdoff = @ongoing.get_or_insert_by(request, () => Holdoff {
      writer: seen.writer,
      length: 0,
      waited: 0,
      steady_readers: seen.readers,
      all_readers: Set(),
    })

    holdoff.writer = seen.writer
    holdoff.length += span
    holdoff.waited += span * seen.requests
    holdoff.steady_readers.retain(reader => seen.readers.has(reader))
    holdoff.all_readers.add_all(seen.readers)
  }
}

// Call this after a gap in the samples, in which any writer may have had its turn.
pub fn Crowds.end_all(edit self) { @add_sample([], 0) }

// Includes the holdoffs that haven't ended. The writer who waited most comes first.
pub fn Crowds.starved_writers(self) -> List<(Writer, Starvation)> {
  claim every writer: Writer {
    result.any(row => row.0 == writer)
      == (@ended.has(writer) or any _, holdoff in @ongoing { holdoff.starves(writer) })
  }

  var totals = copy @ended
  for _, holdoff in @ongoing {
    invariant every writer: Writer {
      totals.has(writer)
        == (@ended.has(writer)
          or any request, done in @ongoing { done.starves(writer) and not _rest.has(request) })
    }

    count_if_starved(edit totals, holdoff)
  }

  totals.map((writer, total) => (writer, total)).sorted_by(((_, total)) => -total.waited)
}
