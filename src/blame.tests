import ./examples { process, reading, story, unidentified, unwatched, watched, writing }
import ./locks { Offset, Pid }
import ./micros { Micros }

fn bytes(first: Offset, last: Offset) -> Region {
  require first <= last

  Region { path: "story", range: Range { first, last }, is_flock: false }
}

fn to_holder(pid: Pid, region: Region, delay: Micros) -> Charge {
  Charge { cause: :holder(process(pid), region), delay }
}

test "only the locks in the way are charged" {
  contest = story([
    watched(reading(1, 0, 9)),
    watched(writing(2, 10, 19)),
    watched(writing(3, 20, 29)),
    watched(writing(9, 30, 39)),
  ])

  expect divide(100, reading(9, 0, 19), contest) == [to_holder(2, bytes(10, 19), 100)]
  expect divide(100, writing(9, 29, 39), contest) == [to_holder(3, bytes(20, 29), 100)]
  expect divide(100, reading(9, 0, 9), contest) == [Charge { cause: :no_conflict, delay: 100 }]
}

test "holders get equal parts, however many ranges each has, and no remainder is lost" {
  contest =
    story([watched(reading(1, 0, 9)), watched(reading(2, 0, 9)), watched(reading(1, 20, 29))])
  expect divide(101, writing(9, 0, 99), contest) == [
    to_holder(1, bytes(0, 9), 26),
    to_holder(1, bytes(20, 29), 25),
    to_holder(2, bytes(0, 9), 50),
  ]
}

test "a watched holder doesn't pay for outsiders or for locks with no owner" {
  contest = story([
    watched(reading(1, 0, 9)),
    unwatched(reading(2, 0, 9)),
    unidentified(reading(none, 0, 9)),
    unidentified(reading(none, 0, 9)),
  ])

  expect divide(100, writing(9, 0, 9), contest) == [
    to_holder(1, bytes(0, 9), 25),
    Charge { cause: :unwatched_holder, delay: 25 },
    Charge { cause: :unidentified_holder(bytes(0, 9)), delay: 25 },
    Charge { cause: :unidentified_holder(bytes(0, 9)), delay: 25 },
  ]
}

test "a delay that's too short to go around is still all charged" {
  contest = story([1, 2, 3].map(pid => watched(reading(pid, 0, 9))))
  expect divide(2, writing(9, 0, 9), contest).map(charge => charge.delay) == [1, 1, 0]
  expect divide(0, writing(9, 0, 9), contest).map(charge => charge.delay) == [0, 0, 0]
}

test "a stale pid doesn't put an unidentified lock in the group of the process that has that pid" {
  contest =
    story([watched(reading(1, 0, 9)), unidentified(reading(1, 0, 9)), watched(reading(2, 0, 9))])
  expect divide(90, writing(9, 0, 9), contest).map(charge => charge.delay) == [30, 30, 30]
}
