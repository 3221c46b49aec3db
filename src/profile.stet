// Adds up the samples.
import ./bills { Account, Bill }
import ./blame { Cause }
import ./locks
import ./micros { Micros }
import ./sample { Contest, Entry, Owner }

// One request in one sample, and who was charged for it.
pub data Wait { waiter: Entry, path: Text, bill: Bill }

pub spec fn Wait.is_billed_for(self, span: Int) -> Bool {
  @bill.delay == span and every account: Account { @bill.charged_to(account) <= span }
}

pub fn joint_bill(waits: [Wait]) -> Bill {
  claim result.delay == waits.sum(wait => wait.bill.delay)
  claim every account: Account {
    result.charged_to(account) == waits.sum(wait => wait.bill.charged_to(account))
  }

  var bill = Bill {}
  for wait in waits { bill.add(wait.bill) }
  bill
}

pub type Profile {
  pub readonly observed: Micros = 0,  // the time that the samples stand for
  pub readonly total: Int = 0,
  pub readonly by_cause: Map<Cause, Int> = Map(),
  pub readonly by_waiter: Map<Owner, Int> = Map(),
}
  // Whether it's counted by who caused it or by who suffered it, all the delay is there once.
  claim @by_cause.values().sum() == @total
  claim @by_waiter.values().sum() == @total

pub fn Profile.new() -> Profile {
  claim result.observed == 0 and result.total == 0
  claim result.by_cause.is_empty() and result.by_waiter.is_empty()

  Profile {}
}

pub spec fn Profile.booked_to(self, cause: Cause) -> Int { @by_cause.get(cause) else 0 }
pub spec fn Profile.suffered_by(self, owner: Owner) -> Int { @by_waiter.get(owner) else 0 }

pub spec fn Profile.charged_to(self, account: Account) -> Int {
  @by_cause.entry_list()
    .sum(entry => if bills.is_for(account, entry.key) { entry.value } else { 0 })
}

// What `cause` owes to all of a file's waiters.
spec fn owed_on(contest: Contest, cause: Cause, span: Int, rounding: Int) -> Int {
  contest.waiting.sum(waiter => blame.owed(cause, span, waiter.lock, contest, rounding))
}

spec fn waited_on(contest: Contest, owner: Owner, span: Int) -> Int {
  contest.waiting.sum(waiter => if waiter.owner == owner { span } else { 0 })
}

// Each waiter in the sample is taken to have waited for all of `span`, which is the time that the
// sample stands for. Returns the waits that it booked.
pub fn Profile.add_sample(edit self, contests: [Contest], span: Micros) -> List<Wait> {
  claim @observed == old @observed + span
  claim @total == old @total + contests.sum(contest => contest.waiting.size * span)

  // Each wait is booked to its own waiter, and each part of it to its own cause.
  claim every owner: Owner {
    @suffered_by(owner)
      == (old self).suffered_by(owner) + contests.sum(contest => waited_on(contest, owner, span))
  }

  claim every cause: Cause {
    contests.sum(contest => owed_on(contest, cause, span, 0))
      <= @booked_to(cause) - (old self).booked_to(cause)
      <= contests.sum(contest => owed_on(contest, cause, span, 1))
  }

  // Each wait is billed for the whole span, and the bills have just what was booked.
  claim result.sum(wait => wait.bill.delay) == @total - old @total
  claim every wait in result { wait.is_billed_for(span) }
  claim every account: Account {
    @charged_to(account)
      == (old self).charged_to(account) + result.sum(wait => wait.bill.charged_to(account))
  }

  var waits = List<Wait>()
  for contest in contests { waits.append(@add_contest(contest, span)) }
  @observed += span
  waits
}

fn Profile.add_contest(edit self, contest: Contest, span: Micros) -> List<Wait> {
  claim @total == old @total + contest.waiting.size * span
  claim every owner: Owner {
    @suffered_by(owner) == (old self).suffered_by(owner) + waited_on(contest, owner, span)
  }

  claim every cause: Cause {
    owed_on(contest, cause, span, 0)
      <= @booked_to(cause) - (old self).booked_to(cause)
      <= owed_on(contest, cause, span, 1)
  }

  claim result.sum(wait => wait.bill.delay) == @total - old @total
  claim every wait in result { wait.is_billed_for(span) }
  claim every account: Account {
    @charged_to(account)
      == (old self).charged_to(account) + result.sum(wait => wait.bill.charged_to(account))
  }

  var waits = List<Wait>()
  for waiter in contest.waiting { waits.push(@add_wait(waiter, contest, span)) }
  waits
}

fn Profile.add_wait(edit self, waiter: Entry, contest: Contest, delay: Micros) -> Wait {
  claim @total == old @total + delay
  claim every owner: Owner {
    @suffered_by(owner)
      == (old self).suffered_by(owner) + if owner == waiter.owner { delay } else { 0 }
  }

  claim every cause: Cause {
    blame.owed(cause, delay, waiter.lock, contest, 0)
      <= @booked_to(cause) - (old self).booked_to(cause)
      <= blame.owed(cause, delay, waiter.lock, contest, 1)
  }

  // A process's bill grows only if it holds a lock that's in this waiter's way.
  claim every cause: Cause {
    if cause is :holder(process, _) and @by_cause.get(cause) != (old @by_cause).get(cause) {
      any held in contest.held {
        held.owner == :watched(process) and locks.conflicts(waiter.lock, held.lock)
      }
    }
  }

  claim result.waiter == waiter and result.path == contest.path and result.is_billed_for(delay)
  claim every account: Account {
    @charged_to(account) == (old self).charged_to(account) + result.bill.charged_to(account)
  }

  charges = blame.divide(delay, waiter.lock, contest)
  for at, charge in charges {
    invariant every cause: Cause {
      @booked_to(cause) == (old self).booked_to(cause) + blame.charged(cause, charges[..at])
    }

    invariant every account: Account {
      @charged_to(account) == (old self).charged_to(account) + bills.billed(account, charges[..at])
    }

    @by_cause.get_or_insert(charge.cause, 0) += charge.delay
  }

  @by_waiter.get_or_insert(waiter.owner, 0) += delay
  @total += delay
  Wait { waiter, path: contest.path, bill: Bill.from_charges(charges) }
}

// Adds up the delay for each key, and leaves out the causes that have none. The largest total comes
// first, and equal ones are in the order in which they were first charged.
pub fn Profile.totals_by<K: Key + Copy>(self, key_of: fn(Cause) -> K?) -> List<(K, Int)> {
  var totals = Map<K, Int>()
  for cause, delay in @by_cause {
    if key_of(cause) is some(key) { totals.get_or_insert(key, 0) += delay }
  }

  largest_first(totals)
}

pub fn largest_first<K: Key + Copy>(totals: Map<K, Int>) -> List<(K, Int)> {
  claim result.size == totals.size and result.sum(row => row.1) == totals.values().sum()
  claim every row in result { totals.get(row.0) == row.1 }
  claim every at in 1..result.size { result[at - 1].1 >= result[at].1 }

  totals.map((key, delay) => (key, delay)).sorted_by(((_, delay)) => -delay)
}
