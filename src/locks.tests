import ./examples { file, reading, writing }

test "readers share, and a writer shares with nobody" {
  expect not conflicts(reading(1, 0, 9), reading(2, 0, 9))
  expect conflicts(reading(1, 0, 9), writing(2, 0, 9))
  expect conflicts(writing(1, 0, 9), reading(2, 0, 9))
  expect conflicts(writing(1, 0, 9), writing(2, 0, 9))
}

test "one byte in common is enough, and neighbors have none" {
  expect conflicts(writing(1, 0, 10), writing(2, 10, 19))
  expect not conflicts(writing(1, 0, 9), writing(2, 10, 19))
  expect conflicts(writing(1, end_of_file, end_of_file), writing(2, 10, end_of_file))
}

test "locks on different files don't conflict" {
  expect not conflicts(writing(1, 0, 9), Lock { ..writing(2, 0, 9), file: file(8) })
}

test "flocks meet only flocks, and the two kinds of range lock meet each other" {
  wanted = Lock { ..writing(1, 0, end_of_file), kind: each(Kind.all) }
  held = Lock { ..writing(2, 0, end_of_file), kind: each(Kind.all) }
  expect conflicts(wanted, held) == ((wanted.kind is :flock) == (held.kind is :flock))
}

test "a process waits for its own flock, but not for its own POSIX lock" {
  own = writing(1, 0, end_of_file)
  expect not conflicts(own, own)
  expect conflicts(Lock { ..own, kind: :flock }, Lock { ..own, kind: :flock })
}

test "two locks with no pid aren't taken to have one owner" {
  expect conflicts(writing(none, 0, 9), writing(none, 0, 9))
}
