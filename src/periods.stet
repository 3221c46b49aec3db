// Divides the watch into periods of equal length, and adds up the delay in each. Times are counted
// from the watch's start.
import ./bills { Account, Bill }
import ./micros { Micros }

pub data Period { observed: Micros = 0, has_gap: Bool = false, bill: Bill = Bill {} }

pub type Periods {
  length: Micros,
  lead: Micros,  // how long before the watch the first period began
  all: List<Period> = [],
} where lead < length

pub spec fn Periods.delay(self) -> Int { @all.sum(period => period.bill.delay) }

pub spec fn Periods.charged_to(self, account: Account) -> Int {
  @all.sum(period => period.bill.charged_to(account))
}

// How much of the time from `began` falls in a period.
spec fn Periods.overlap(self, index: Int, began: Int, span: Int) -> Int {
  max(min(@lead + began + span, (index + 1) * @length) - max(@lead + began, index * @length), 0)
}

spec fn Periods.observed_in(self, index: Int) -> Int { @all.get(index)?.observed else 0 }
spec fn Periods.has_gap_in(self, index: Int) -> Bool { @all.get(index)?.has_gap else false }

pub fn Periods.new(length: Micros, lead: Micros) -> Periods {
  require lead < length
  claim result.delay() == 0 and every account: Account { result.charged_to(account) == 0 }

  Periods { length, lead }
}

fn Periods.index_at(self, time: Micros) -> Int { (@lead + time) / @length }
fn Periods.start_of(self, index: Int) -> Int { index * @length - @lead }

// Each period gets the part of the bill that's in proportion to its part of the sample's time.
pub fn Periods.add_sample(edit self, bill: Bill, began: Micros, span: Micros) {
  proved require span > 0
    or (bill.delay == 0 and every account: Account { bill.charged_to(account) == 0 })

  // Nothing is lost or doubled.
  claim @delay() == (old self).delay() + bill.delay
  claim every account: Account {
    @charged_to(account) == (old self).charged_to(account) + bill.charged_to(account)
  }

  claim every index: Int {
    @observed_in(index) == (old self).observed_in(index) + @overlap(index, began, span)
  }

  if span == 0 { return }
  var done = 0
  while done < span {
    invariant @delay() == (old self).delay() + bill.delay * done / span
    invariant every account: Account {
      @charged_to(account)
        == (old self).charged_to(account) + bill.charged_to(account) * done / span
    }

    invariant every index: Int {
      @observed_in(index) == (old self).observed_in(index) + @overlap(index, began, done)
    }

    index = @index_at(began + done)
    next = min(@start_of(index + 1) - began, span)
    @all.grow_to(index + 1, Period {})
    @all[index].observed += next - done
    @all[index].bill.add(bill.between(done, next, span))
    done = next
  }
}

pub fn Periods.add_gap(edit self, began: Micros, span: Micros) {
  claim every index: Int {
    @has_gap_in(index) == ((old self).has_gap_in(index) or @overlap(index, began, span) > 0)
  }

  claim @delay() == (old self).delay()
  claim every account: Account { @charged_to(account) == (old self).charged_to(account) }

  if span == 0 { return }
  last = @index_at(began + span - 1)
  @all.grow_to(last + 1, Period {})
  for index in @index_at(began)..last + 1 { @all[index].has_gap = true }
}

// The periods that have any delay or unobserved time, in order, each with its start.
pub fn Periods.eventful(self) -> List<(Int, Period)> {
  var rows = List<(Int, Period)>()
  for index, period in @all {
    if period.bill.delay > 0 or period.has_gap { rows.push((@start_of(index), period)) }
  }

  rows
}
