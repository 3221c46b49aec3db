// Adds up some delay by the names of the holders who were charged for it.
import system
import ./blame { Cause, Charge }
import ./micros { Micros }

pub type Account = holder(name: Text) | unexplained

pub data Bill { delay: Micros = 0, by_account: Map<Account, Micros> = Map() }

fn account_of(cause: Cause) -> Account {
  match cause {
    :holder(process, _) => :holder(process.name)
    :unidentified_holder(_) | :unwatched_holder | :no_conflict => :unexplained
  }
}

pub fn Bill.charged_to(self, account: Account) -> Micros { @by_account.get(account) else 0 }

// A holder's account has all the processes of that name, and everything else is unexplained.
pub spec fn is_for(account: Account, cause: Cause) -> Bool {
  match account {
    :holder(name) => cause is :holder(process, _) and process.name == name
    :unexplained => cause is not :holder(_, _)
  }
}

pub spec fn billed(account: Account, charges: [Charge]) -> Int {
  charges.sum(charge => if is_for(account, charge.cause) { charge.delay } else { 0 })
}

pub fn Bill.from_charges(charges: [Charge]) -> Bill {
  claim result.delay == charges.sum(charge => charge.delay)
  claim every account: Account { result.charged_to(account) == billed(account, charges) }

  var bill = Bill {}
  for charge in charges {
    bill.delay += charge.delay
    bill.by_account.get_or_insert(account_of(charge.cause), 0) += charge.delay
  }

  bill
}

pub fn Bill.add(edit self, other: Bill) {
  claim @delay == old @delay + other.delay
  claim every account: Account {
    @charged_to(account) == (old self).charged_to(account) + other.charged_to(account)
  }

  @delay += other.delay
  for account, delay in other.by_account { @by_account.get_or_insert(account, 0) += delay }
}

// How much of `amount` has built up by `time`, if it does so evenly over `span`.
fn accrued(amount: Micros, time: Micros, span: Micros) -> Micros {
  require time <= span and span > 0
  claim result == amount * time / span

  amount.mul_div(time, span, :floor) else never
}

// The part that falls between two times, if the bill builds up evenly from 0 to `span`. Each
// account is rounded on its own, so that holders who are tied stay tied.
pub fn Bill.between(self, start: Micros, end: Micros, span: Micros) -> Bill {
  require start < end <= span
  claim result.delay == @delay * end / span - @delay * start / span
  claim every account: Account {
    result.charged_to(account)
      == @charged_to(account) * end / span - @charged_to(account) * start / span
  }

  var part = Bill { delay: accrued(@delay, end, span) - accrued(@delay, start, span) }
  for account, delay in @by_account {
    part.by_account[account] = accrued(delay, end, span) - accrued(delay, start, span)
  }

  part
}

// Returns the name that was charged most, and how much. A tie goes by the kernel's bytes, which
// needn't be UTF-8.
pub fn Bill.worst_holder(self) -> (Text, Micros)? {
  claim match result {
    none => every name: Text { @charged_to(:holder(name)) == 0 }
    some((worst, delay)) => delay > 0
      and delay == @charged_to(:holder(worst))
      and every name: Text { @charged_to(:holder(name)) <= delay }
  }

  @by_account
    .filter_map((account, delay) => if account is :holder(name) and delay > 0 {
      (name, delay)
    } else {
      none
    })
    .min_by(((name, delay)) => (-delay, system.raw_name_bytes(name)))
}
