import ./examples { bill_for, file, process, reading, unidentified, watched, writing }
import ./locks { Lock }
import ./sample { Process }

// Each sample stands for 10 microseconds.
fn after_samples(samples: [List<Entry>], top: Top = 10) -> Stalls {
  var stalls = Stalls.new(top)
  for at, waiters in samples {
    waits = waiters.map(waiter => Wait { waiter, path: "story", bill: bill_for([("backup", 10)]) })
    stalls.add_sample(waits, began: 10 * at, span: 10)
  }

  stalls
}

fn lengths_in(samples: [List<Entry>]) -> List<Int> {
  after_samples(samples).longest().listed.map(stall => stall.length())
}

const wanted = writing(1, 0, 9)

test "another process, file, kind, mode or range is another stall" {
  other = each(
    watched(writing(2, 0, 9)),
    Entry { lock: wanted, owner: :watched(Process { ..process(1), started: 2 }) },
    unidentified(wanted),
    watched(Lock { ..wanted, file: file(8) }),
    watched(Lock { ..wanted, kind: :flock }),
    watched(reading(1, 0, 9)),
    watched(writing(1, 1, 9)),
    watched(writing(1, 0, 8)),
  )
  expect lengths_in([[watched(wanted)], [other]]) == [10, 10]
}

test "a waiter that changes its name keeps its stall" {
  renamed = Entry { lock: wanted, owner: :watched(Process { ..process(1), name: "editor" }) }
  expect after_samples([[watched(wanted)], [renamed]]).longest().listed == [
    Stall { waiter: renamed, path: "story", began: 0, until: 20, bill: bill_for([("backup", 20)]) },
  ]
}

test "unidentified waiters share a stall, whatever pids the table gives them" {
  waiters = [unidentified(wanted), unidentified(writing(2, 0, 9))]
  expect lengths_in([waiters, [unidentified(writing(none, 0, 9))]]) == [20]
}

test "equal stalls are in order of start and then of pid, with unidentified waiters last" {
  (low, high, nobody) =
    (watched(writing(9, 0, 9)), watched(writing(10, 0, 9)), unidentified(wanted))
  ranking = after_samples([[nobody, high, low], [watched(wanted)]]).longest()
  expect ranking.listed.map(stall => stall.waiter) == [low, high, nobody, watched(wanted)]
}

test "finished stalls don't pile up" {
  stalls = after_samples(List.filled_by(1000, at => [watched(writing(at + 1, 0, 9))]), top: 3)
  expect stalls.finished.listed.size < 6 and stalls.ongoing.size == 1
  expect stalls.longest().others == 997 and stalls.longest().others_delay == 9970
}

type Waiter = Int where 1 <= it <= 3  // 3 is unidentified.
type Holder = backup | publish
type Span = Int where 1 <= it <= 3
type Step = sample(requests: List<(Waiter, Holder)>, span: Span) | gap(span: Span)

fn entry_for(waiter: Waiter) -> Entry {
  if waiter == 3 { unidentified(writing(none, 0, 9)) } else { watched(writing(waiter, 0, 9)) }
}

fn Step.holders_for(self, waiter: Waiter) -> List<Holder> {
  :sample(requests, _) = self else return []
  requests.filter(request => request.0 == waiter).map(request => request.1)
}

fn length_of(steps: [Step]) -> Int {
  steps.sum(step => match step {
    :sample(_, span) | :gap(span) => span
  })
}

// Cuts each waiter's whole history into stalls, and then ranks them all. The file has a new name at
// each step.
fn model_ranking(steps: [Step], top: Top) -> Ranking {
  var all = List<Stall>()
  for first in 0..steps.size {
    for waiter in 1..=3 {
      if first > 0 and not steps[first - 1].holders_for(waiter).is_empty() { continue }
      var end = first, bill = Bill {}
      while end < steps.size and not steps[end].holders_for(waiter).is_empty() {
        span = length_of([steps[end]])
        for holder in steps[end].holders_for(waiter) {
          bill.delay += span
          bill.by_account.get_or_insert(:holder(holder.name), 0) += span
        }

        end += 1
      }

      if end == first { continue }
      (began, until) = (length_of(steps[..first]), length_of(steps[..end]))
      all.push(Stall { waiter: entry_for(waiter), path: "{end - 1}", began, until, bill })
    }
  }

  all.sort_by(stall => stall.began - stall.until)
  rest = all[min(top, all.size)..]
  Ranking {
    listed: copy all.first_items(top),
    others: rest.size,
    others_delay: rest.sum(stall => stall.bill.delay),
  }
}

fn expect_model_agrees(steps: [Step], top: Top) {
  var stalls = Stalls.new(top)
  for at, step in steps {
    match step {
      :gap(_) => stalls.end_all()
      :sample(requests, span) => {
        waits = requests.map(((waiter, holder)) => Wait {
          waiter: entry_for(waiter),
          path: "{at}",
          bill: bill_for([(holder.name, span)]),
        })

        stalls.add_sample(waits, began: length_of(steps[..at]), span: span)
      }
    }

    expect stalls.longest() == model_ranking(steps[..at + 1], top)
  }
}

test "the ranking matches a plain model after every step" (steps: List<Step>, top: Top) {
  expect_model_agrees(steps, top)
}

// Generated steps seldom make a long stall.
test "every five steps of two waiters match the model" {
  choices: List<Step> = [
    :gap(1),
    :sample([(1, :backup)], 1),
    :sample([(3, :backup)], 2),
    :sample([(3, :publish), (1, :publish), (1, :publish)], 1),
  ]
  for number in 0..choices.size.pow(5) {
    steps = List.filled_by(5, at => choices[number / choices.size.pow(at) % choices.size])
    for top in 1..=2 { expect_model_agrees(steps, top) }
  }
}
