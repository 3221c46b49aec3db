// Follows each wait from sample to sample, and keeps the longest. Times are counted from the
// watch's start.
import ./bills { Bill }
import ./blame { Micros }
import ./locks { Lock, Pid }
import ./profile { Wait }
import ./sample { Entry }

// An unbroken run of samples in which one waiter wanted the same lock. Its waiter and its path are
// those of the latest one.
pub data Stall { waiter: Entry, path: Text, began: Micros, until: Micros, bill: Bill = Bill {} }

pub fn Stall.length(self) -> Int { @until - @began }

// What has to stay the same for a stall to go on. The names of its process and its file needn't.
data Request { process: (Pid, u64)?, lock: Lock }

fn request_of(waiter: Entry) -> Request {
  Request {
    process: if waiter.owner is :watched(process) { (process.pid, process.started) } else { none },
    lock: Lock { ..waiter.lock, pid: none },
  }
}

// The longest comes first, then the earliest, then the lowest pid, with unidentified waiters last.
fn Stall.rank(self) -> (Int, Micros, Bool, Int) {
  match @waiter.owner {
    :watched(process) => (-@length(), @began, false, process.pid)
    :unwatched | :unidentified => (-@length(), @began, true, 0)
  }
}

// Some stalls in full, and the number and the delay of those that were too short to keep.
pub data Ranking { listed: List<Stall> = [], others: Int = 0, others_delay: Int = 0 }

fn Ranking.keep_longest(edit self, top: Top) {
  @listed.sort_by(stall => stall.rank())
  dropped = @listed.split_off(min(top, @listed.size))
  @others += dropped.size
  @others_delay += dropped.sum(stall => stall.bill.delay)
}

pub type Top = Int where it >= 1

pub type Stalls { top: Top, ongoing: Map<Request, Stall> = Map(), finished: Ranking = Ranking {} }

pub fn Stalls.new(top: Top) -> Stalls { Stalls { top } }

pub fn Stalls.add_sample(edit self, waits: [Wait], began: Micros, span: Micros) {
  @end_all_but(Set.of(waits.map(wait => request_of(wait.waiter))))
  for wait in waits { @add_wait(wait, began, until: began + span) }
}

// Call this after a gap in the samples, in which any waiter may have had its turn.
pub fn Stalls.end_all(edit self) { @end_all_but(Set()) }

fn Stalls.end_all_but(edit self, requests: Set<Request>) {
  for request, stall in @ongoing {
    if not requests.has(request) { @finished.listed.push(stall) }
  }

  @ongoing.retain((request, _) => requests.has(request))

  // Sorting at every stall's end would be slow if the top is large.
  if @finished.listed.size / 2 >= @top { @finished.keep_longest(@top) }
}

fn Stalls.add_wait(edit self, wait: Wait, began: Micros, until: Micros) {
  edit stall = @ongoing.get_or_insert_by(request_of(wait.waiter), () => Stall {
    waiter: wait.waiter,
    path: wait.path,
    began,
    until,
  })

  stall.waiter = wait.waiter
  stall.path = wait.path
  stall.until = until
  stall.bill.add(wait.bill)
}

// Includes the stalls that haven't ended.
pub fn Stalls.longest(self) -> Ranking {
  var ranking = copy @finished
  ranking.listed.append(@ongoing.values())
  ranking.keep_longest(@top)
  ranking
}
