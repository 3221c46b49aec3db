// Adds up the samples.
import ./blame { Cause, Micros }
import ./locks
import ./sample { Contest, Entry, Owner }

pub type Profile {
  pub readonly total: Int = 0,
  pub readonly by_cause: Map<Cause, Int> = Map(),
  pub readonly by_waiter: Map<Owner, Int> = Map(),
}
  // Whether it's counted by who caused it or by who suffered it, all the delay is there once.
  claim @by_cause.values().sum() == @total
  claim @by_waiter.values().sum() == @total

pub fn Profile.new() -> Profile {
  claim result.total == 0

  Profile {}
}

// Each waiter in the sample is taken to have waited for all of `span`, which is the time that the
// sample stands for.
pub fn Profile.add_sample(edit self, contests: [Contest], span: Micros) {
  claim @total == old @total + contests.sum(contest => contest.waiting.size * span)

  for contest in contests { @add_contest(contest, span) }
}

fn Profile.add_contest(edit self, contest: Contest, span: Micros) {
  claim @total == old @total + contest.waiting.size * span

  for waiter in contest.waiting { @add_wait(waiter, contest, span) }
}

fn Profile.add_wait(edit self, waiter: Entry, contest: Contest, delay: Micros) {
  claim @total == old @total + delay

  // A process's bill grows only if it holds a lock that's in this waiter's way.
  claim every cause: Cause {
    if cause is :holder(process, _) and @by_cause.get(cause) != (old @by_cause).get(cause) {
      any held in contest.held {
        held.owner == :watched(process) and locks.conflicts(waiter.lock, held.lock)
      }
    }
  }

  for charge in blame.divide(delay, waiter.lock, contest) {
    @by_cause.get_or_insert(charge.cause, 0) += charge.delay
  }

  @by_waiter.get_or_insert(waiter.owner, 0) += delay
  @total += delay
}

// Adds up the delay for each key, and leaves out the causes that have none. The largest total comes
// first, and equal ones are in the order in which they were first charged.
pub fn Profile.totals_by<K: Key + Copy>(self, key_of: fn(Cause) -> K?) -> List<(K, Int)> {
  var totals = Map<K, Int>()
  for cause, delay in @by_cause {
    if key_of(cause) is some(key) { totals.get_or_insert(key, 0) += delay }
  }

  largest_first(totals)
}

pub fn largest_first<K: Key + Copy>(totals: Map<K, Int>) -> List<(K, Int)> {
  totals.map((key, delay) => (key, delay)).sorted_by(((_, delay)) => -delay)
}
