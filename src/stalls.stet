// Follows each wait from sample to sample, and keeps the longest. Times are counted from the
// watch's start.
import ./bills { Bill }
import ./micros { Micros }
import ./profile { Wait }
import ./sample { Entry, Request, request_of }

// An unbroken run of samples in which one waiter wanted the same lock. Its waiter and its path are
// those of the latest one.
pub data Stall { waiter: Entry, path: Text, began: Micros, until: Micros, bill: Bill = Bill {} }

pub fn Stall.length(self) -> Int { @until - @began }

// The longest comes first, then the earliest, then the lowest pid, with unidentified waiters last.
fn Stall.rank(self) -> (Int, Micros, Bool, Int) {
  match @waiter.owner {
    :watched(process) => (-@length(), @began, false, process.pid)
    :unwatched | :unidentified => (-@length(), @began, true, 0)
  }
}

// Some stalls in full, and the number and the delay of those that were too short to keep.
pub data Ranking { listed: List<Stall> = [], others: Int = 0, others_delay: Int = 0 }

pub spec fn Ranking.delay(self) -> Int { @listed.sum(stall => stall.bill.delay) + @others_delay }

fn Ranking.keep_longest(edit self, top: Top) {
  claim @delay() == (old self).delay()
  claim @listed.size == min(old @listed.size, top)
  claim @listed.size + @others == old @listed.size + old @others
  claim every at in 1..@listed.size { @listed[at - 1].length() >= @listed[at].length() }

  @listed.sort_by(stall => stall.rank())
  dropped = @listed.split_off(min(top, @listed.size))
  @others += dropped.size
  @others_delay += dropped.sum(stall => stall.bill.delay)
}

pub type Top = Int where it >= 1

pub type Stalls { top: Top, ongoing: Map<Request, Stall> = Map(), finished: Ranking = Ranking {} }
  // Memory doesn't grow with the number of finished stalls.
  claim @finished.listed.size < 2 * @top

pub spec fn Stalls.delay(self) -> Int {
  @finished.delay() + @ongoing.values().sum(stall => stall.bill.delay)
}

pub fn Stalls.new(top: Top) -> Stalls {
  claim result.delay() == 0

  Stalls { top }
}

spec fn asks_for(waits: [Wait], request: Request) -> Bool {
  any wait in waits { request_of(wait.waiter) == request }
}

pub fn Stalls.add_sample(edit self, waits: [Wait], began: Micros, span: Micros) {
  claim @delay() == (old self).delay() + waits.sum(wait => wait.bill.delay)

  // A stall goes on for just as long as its request is in each sample.
  claim every request: Request { @ongoing.has(request) == asks_for(waits, request) }

  claim every request, stall in @ongoing {
    stall.began == ((old @ongoing).get(request)?.began else began) and stall.until == began + span
  }

  @end_all_but(Set.of(waits.map(wait => request_of(wait.waiter))))
  for at, wait in waits {
    invariant every request: Request {
      @ongoing.has(request)
        == (asks_for(waits[..at], request)
          or (asks_for(waits, request) and (old @ongoing).has(request)))
    }

    invariant every request, stall in @ongoing {
      stall.began == ((old @ongoing).get(request)?.began else began)
        and (stall.until == began + span or not asks_for(waits[..at], request))
    }

    @add_wait(wait, began, until: began + span)
  }
}

// Call this after a gap in the samples, in which any waiter may have had its turn.
pub fn Stalls.end_all(edit self) {
  claim @delay() == (old self).delay() and every request: Request { not @ongoing.has(request) }

  @end_all_but(Set())
}

fn Stalls.end_all_but(edit self, requests: Set<Request>) {
  claim @delay() == (old self).delay()
  claim every request: Request {
    identical(
      @ongoing.get(request),
      if requests.has(request) { (old @ongoing).get(request) } else { none },
    )
  }

  for request, stall in @ongoing {
    if not requests.has(request) { @finished.listed.push(stall) }
  }

  @ongoing.retain((request, _) => requests.has(request))

  // Sorting at every stall's end would be slow if the top is large.
  if @finished.listed.size / 2 >= @top { @finished.keep_longest(@top) }
}

fn Stalls.add_wait(edit self, wait: Wait, began: Micros, until: Micros) {
  claim @delay() == (old self).delay() + wait.bill.delay

  edit stall = @ongoing.get_or_insert_by(request_of(wait.waiter), () => Stall {
    waiter: wait.waiter,
    path: wait.path,
    began,
    until,
  })

  stall.waiter = wait.waiter
  stall.path = wait.path
  stall.until = until
  stall.bill.add(wait.bill)
}

// Includes the stalls that haven't ended.
pub fn Stalls.longest(self) -> Ranking {
  claim result.delay() == @delay() and result.listed.size <= @top
  claim every at in 1..result.listed.size {
    result.listed[at - 1].length() >= result.listed[at].length()
  }

  var ranking = copy @finished
  ranking.listed.append(@ongoing.values())
  ranking.keep_longest(@top)
  ranking
}
