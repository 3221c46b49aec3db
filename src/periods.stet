// Divides the watch into periods of equal length, and adds up the delay in each. Times are counted
// from the watch's start.
import ./bills { Bill }
import ./blame { Micros }

pub data Period { observed: Micros = 0, has_gap: Bool = false, bill: Bill = Bill {} }

pub type Periods {
  length: Micros,
  lead: Micros,  // how long before the watch the first period began
  all: List<Period> = [],
} where lead < length

pub fn Periods.new(length: Micros, lead: Micros) -> Periods {
  require lead < length

  Periods { length, lead }
}

fn Periods.index_at(self, time: Micros) -> Int { (@lead + time) / @length }
fn Periods.start_of(self, index: Int) -> Int { index * @length - @lead }

// Each period gets the part of the bill that's in proportion to its part of the sample's time.
pub fn Periods.add_sample(edit self, bill: Bill, began: Micros, span: Micros) {
  var done = 0
  while done < span {
    index = @index_at(began + done)
    next = min(@start_of(index + 1) - began, span)
    @all.grow_to(index + 1, Period {})
    @all[index].observed += next - done
    @all[index].bill.add(bill.between(done, next, span))
    done = next
  }
}

pub fn Periods.add_gap(edit self, began: Micros, span: Micros) {
  if span == 0 { return }
  last = @index_at(began + span - 1)
  @all.grow_to(last + 1, Period {})
  for index in @index_at(began)..last + 1 { @all[index].has_gap = true }
}

// The periods that have any delay or unobserved time, in order, each with its start.
pub fn Periods.eventful(self) -> List<(Int, Period)> {
  var rows = List<(Int, Period)>()
  for index, period in @all {
    if period.bill.delay > 0 or period.has_gap { rows.push((@start_of(index), period)) }
  }

  rows
}
