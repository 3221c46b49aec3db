import ./examples { bill_for }

test "a sample that crosses boundaries is divided in proportion" {
  var periods = Periods.new(10, lead: 3)
  periods.add_sample(Bill {}, began: 0, span: 4)
  periods.add_sample(bill_for([("backup", 30)], unexplained: 15), began: 4, span: 15)
  expect periods.eventful() == [
    (-3, Period { observed: 7, bill: bill_for([("backup", 6)], unexplained: 3) }),
    (7, Period { observed: 10, bill: bill_for([("backup", 20)], unexplained: 10) }),
    (17, Period { observed: 2, bill: bill_for([("backup", 4)], unexplained: 2) }),
  ]
}

test "holders who are tied in a sample are tied in each of its periods" {
  var periods = Periods.new(5, lead: 0)
  periods.add_sample(bill_for([("render", 5), ("layout", 5)]), began: 0, span: 10)
  expect periods.eventful().map(((_, period)) => period.bill.worst_holder())
    == [("layout", 2), ("layout", 3)]
}

test "a gap has a row in each period that it takes time from, and no other" {
  var periods = Periods.new(10, lead: 0)
  periods.add_gap(began: 5, span: 0)
  periods.add_gap(began: 10, span: 20)
  periods.add_sample(Bill {}, began: 30, span: 10)
  expect periods.eventful() == [(10, Period { has_gap: true }), (20, Period { has_gap: true })]
}

test "a thousand waiters in a sample of a day don't overflow" {
  (hour, day) = (1h.micros(), 24h.micros())
  var periods = Periods.new(hour, lead: 0)
  periods.add_sample(bill_for([("backup", 1000 * day)]), began: 0, span: day)
  expect periods.eventful().map(((_, period)) => period.bill)
    == List.filled(24, bill_for([("backup", 1000 * hour)]))
}

type Small = Int where 0 <= it <= 20
type Step = sample(span: Small, charged: Small, unexplained: Small) | gap(span: Small)

// What the model knows of one microsecond.
data Tick { is_observed: Bool, charged: F64 = 0.0, unexplained: F64 = 0.0 }

test "the periods match a model that lists every microsecond" (
  steps: List<Step>,
  lead: Small,
  rest: Small,
) {
  length = lead + rest + 1
  var periods = Periods.new(length, lead)
  var ticks = List<Tick>()
  var all_charged = 0
  var all_unexplained = 0
  for step in steps {
    match step {
      :gap(span) => {
        periods.add_gap(ticks.size, span)
        ticks.grow_by(span, Tick { is_observed: false })
      }
      :sample(0, _, _) => periods.add_sample(Bill {}, ticks.size, 0)
      :sample(span, charged, unexplained) => {
        periods.add_sample(bill_for([("job", charged)], unexplained), ticks.size, span)
        ticks.grow_by(span, Tick {
          is_observed: true,
          charged: F64(charged) / F64(span),
          unexplained: F64(unexplained) / F64(span),
        })

        all_charged += charged
        all_unexplained += unexplained
      }
    }
  }

  rows = periods.eventful()
  expect rows.map(((start, _)) => start).is_sorted()
  expect rows.sum(((_, period)) => period.bill.delay) == all_charged + all_unexplained
  expect periods.all.sum(period => period.bill.charged_to(:holder("job"))) == all_charged
  expect periods.all.sum(period => period.bill.charged_to(:unexplained)) == all_unexplained
  expect periods.all.size == if ticks.is_empty() { 0 } else { (lead + ticks.size).ceil_div(length) }
  for index, period in periods.all {
    start = index * length - lead
    own = ticks[max(start, 0)..min(start + length, ticks.size)]
    expect period.observed == own.count(tick => tick.is_observed)
    expect period.has_gap == own.any(tick => not tick.is_observed)
    expect rows.has((start, period)) == (period.has_gap or period.bill.delay > 0)

    // Rounding carries less than a microsecond in at one end, and less than one out at the other.
    expect (F64(period.bill.charged_to(:holder("job"))) - own.sum(tick => tick.charged)).abs()
      < 0.99
    expect (F64(period.bill.charged_to(:unexplained)) - own.sum(tick => tick.unexplained)).abs()
      < 0.99
  }
}
