import ./examples {
  berlin, clock_at, process, reading, story, unidentified, unwatched, watched, writing,
}
import ./locks { Lock }
import ./sample { Contest, Entry, Slot }

// Each sample stands for a second, and a period is two.
fn report_on(samples: [Contest], top: Top = 10) -> Text {
  var counted = Tallies.new(period: 2_000_000, lead: 1_000_000, top: top)
  for at, contest in samples {
    slot = Slot { began: at * 1_000_000, span: 1_000_000, follows_gap: false }
    counted.add_sample([contest], slot)
  }

  layout = Layout { clock: clock_at("2027-01-07T16:59:57Z", berlin), top, shows_parents: false }
  text(counted, layout, now: samples.size * 1_000_000)
}

fn busy_day() -> List<Contest> {
  writer = watched(writing(9, 0, 99))
  flock = Lock { ..writing(8, 0, locks.end_of_file), kind: :flock }
  [
    story([watched(reading(1, 0, 9)), unwatched(reading(4, 20, 29))], [writer]),
    story([watched(reading(2, 0, 9))], [writer]),
    story([watched(reading(2, 0, 9)), watched(reading(2, 50, locks.end_of_file))], [writer]),
    story([unidentified(flock)], [watched(flock)]),
    story([], [unidentified(reading(none, 0, 9))]),
  ]
}

test "the whole report" {
  expect report_on(busy_day()) == """
    Sampled delay: 5.000s
     DELAY  SHARE  OUTCOME
    2.500s  50.0%  charged to holders
    1.000s  20.0%  unexplained: the lock has no identifiable owner
    1.000s  20.0%  unexplained: no conflicting lock was seen
    0.500s  10.0%  unexplained: the holder isn't one of the given processes

    Hottest ranges
     DELAY  SHARE  BYTES   FILE
    2.000s  40.0%  0-9     story
    1.000s  20.0%  flock   story
    0.500s  10.0%  50-end  story

    Costliest holders
     DELAY  SHARE  PID  NAME  WORST BYTES  FILE
    2.000s  40.0%    2  job   0-9          story
    0.500s  10.0%    1  job   0-9          story

    Costliest holders, by name
     DELAY  SHARE  NAME
    2.500s  50.0%  job

    Most delayed waiters
     DELAY  SHARE  PID  NAME
    3.000s  60.0%    9  job
    1.000s  20.0%    8  job
    1.000s  20.0%    -  (unidentified)

    Writers kept waiting by a changing crowd of readers
     DELAY  SHARE  STALLS  LONGEST  READERS  PID  NAME  BYTES  FILE
    3.000s  60.0%       1   3.000s        3    9  job   0-99   story

    Delay by period
     DELAY  SHARE  FROM                       OBSERVED  UNEXPLAINED  WORST HOLDER  ITS DELAY
    1.000s  20.0%  2027-01-07 17:59:56 +0100    1.000s       0.500s  job              0.500s
    2.000s  40.0%  2027-01-07 17:59:58 +0100    2.000s       0.000s  job              2.000s
    2.000s  40.0%  2027-01-07 18:00:00 +0100    2.000s       2.000s  -                     -

    Longest stalls
     LENGTH   DELAY  BEGAN                      PID  NAME            WORST HOLDER  ITS DELAY  BYTES  FILE
     3.000s  3.000s  2027-01-07 17:59:57 +0100    9  job             job              2.500s  0-99   story
     1.000s  1.000s  2027-01-07 18:00:00 +0100    8  job             -                     -  flock  story
    1.000s+  1.000s  2027-01-07 18:00:01 +0100    -  (unidentified)  -                     -  0-9    story

    """
}

test "rows past the top are added up, and the overview and the periods are never cut" {
  short = report_on(busy_day(), top: 1)
  expect short.contains("2.000s  40.0%  0-9    story\n1.500s  30.0%         (2 more)\n")
  expect short.count("unexplained") == 3
  expect short.contains("2.000s  40.0%  2027-01-07 18:00:00 +0100")
}

test "a quiet day" {
  expect report_on([]) == "Nobody was seen waiting for a lock.\n"
}

test "a name can't forge a row or send the terminal an escape" {
  holder = Entry { lock: writing(1, 0, 9), owner: :watched(Process { ..process(1), name: "a\nb" }) }
  shown =
    report_on([Contest { path: "c\u{1b}d", held: [holder], waiting: [watched(writing(9, 0, 9))] }])
  expect shown.contains("a\u{fffd}b") and shown.contains("c\u{fffd}d")
  expect not shown.contains("a\nb") and not shown.contains("\u{1b}")
}

expect seconds(1_999_500) == "2.000s"

test "a working day, with a new reader every second" {
  set_time_limit(120s)
  writer = watched(writing(100_000, 0, 9))
  shown =
    report_on(List.filled_by(8 * 3600, at => story([watched(reading(at + 1, 0, 9))], [writer])))
  expect shown.contains("28800.000s  100.0%  charged to holders")
  expect shown.contains("(28790 more)")
  expect shown.contains("1  28800.000s    28800  100000  job")
}
