import ./examples { reading, writing }

const sample = """
  1: FLOCK  ADVISORY  WRITE 31 08:01:7 0 EOF
  2: POSIX  ADVISORY  READ 32 08:01:7 0 99
  2: -> POSIX  ADVISORY  WRITE 33 08:01:7 0 99
  2:  -> OFDLCK ADVISORY  WRITE -1 08:01:7 50 EOF
  3: LEASE  BREAKING  UNLCK 34 08:01:9 0 EOF
  3: -> LEASE  BREAKER   WRITE 35 <none>:0 0 EOF
  4: DELEG  ACTIVE    READ 36 08:01:10 0 EOF
  """

test "held locks and nested waiters are read, and leases are passed over" {
  expect parse(sample) == LockTable {
    held: [Lock { ..writing(31, 0, locks.end_of_file), kind: :flock }, reading(32, 0, 99)],
    waiting: [
      writing(33, 0, 99),
      Lock { ..writing(none, 50, locks.end_of_file), kind: :open_file },
    ],
  }

  expect parse("") == LockTable {}
}

test "a device is in hexadecimal, and an inode may need 64 bits" {
  expect parse_file("103:fe:18446744073709551615")
    == FileId { device: Device { major: 259, minor: 254 }, inode: u64.max_value() }
}

test "only a positive pid names a process" {
  pid = each("-1", "0", "-4021")
  expect parse_line("1: POSIX ADVISORY READ {pid} 08:01:7 0 9") == :held(reading(none, 0, 9))
}

test "a line that makes no sense is counted, and the rest are still read" {
  bad = each(
    "1:",
    "1: ->",
    "1: UNKNOWN UNKNOWN READ 5 08:01:7 0 9",
    "1: POSIX ADVISORY UNLCK 5 08:01:7 0 9",
    "1: POSIX *NOINODE* READ 5 <none>:0 0 9",
    "1: POSIX ADVISORY READ 5 08:01:7 9 0",
    "1: POSIX ADVISORY READ 5 08:01:7 -1 9",
    "1: POSIX ADVISORY READ 5 08:01:7 0 9223372036854775808",
  )

  expect parse("{bad}\n2: POSIX ADVISORY READ 5 08:01:7 0 9\n")
    == LockTable { held: [reading(5, 0, 9)], unreadable_lines: 1 }
}

test "entries that are listed again, as the table shifts, count once" {
  shifted = """
    1: POSIX ADVISORY READ 1 08:01:7 0 9
    1: -> POSIX ADVISORY WRITE 3 08:01:7 0 9
    2: POSIX ADVISORY READ 1 08:01:7 0 9
    2: -> POSIX ADVISORY WRITE 3 08:01:7 0 9
    3: POSIX ADVISORY READ 2 08:01:7 0 9
    3: -> POSIX ADVISORY WRITE 3 08:01:7 0 9
    """

  expect parse(shifted)
    == LockTable { held: [reading(1, 0, 9), reading(2, 0, 9)], waiting: [writing(3, 0, 9)] }
}

test "two threads that wait for the same range both count, and so do two OFD readers" {
  twins = parse("""
    1: OFDLCK ADVISORY READ -1 08:01:7 0 9
    1: -> POSIX ADVISORY WRITE 3 08:01:7 0 9
    1: -> POSIX ADVISORY WRITE 3 08:01:7 0 9
    2: OFDLCK ADVISORY READ -1 08:01:7 0 9
    """)

  expect (twins.held.size, twins.waiting.size) == (2, 2)
}

test "damage to one byte never adds a waiter" (position: u16, new_byte: u8) {
  var damaged = copy sample.bytes
  damaged[Int(position) % damaged.size] = new_byte
  expect parse(damaged.utf8_lossy()).waiting.size <= 2
}

test "two remote clients who read the same range are two blockers" {
  clients =
    parse("1: POSIX ADVISORY READ -4021 08:01:7 0 9\n2: POSIX ADVISORY READ -4022 08:01:7 0 9\n")
  expect clients.held == [reading(none, 0, 9), reading(none, 0, 9)]
}

type Request = Int where 1 <= it <= 3

test "a queue is read whole, and no waiter is doubled if it's listed again" (pids: List<Request>) {
  queue = "1: POSIX ADVISORY WRITE 9 08:01:7 0 9\n"
    + pids.map(pid => "1: -> POSIX ADVISORY WRITE {pid} 08:01:7 0 9\n").join("")
  expect parse(queue.repeat(each(1..=3)))
    == LockTable { held: [writing(9, 0, 9)], waiting: pids.map(pid => writing(pid, 0, 9)) }
}

// From a real table. The first reader took bytes 0 to 9 between the two writers' arrivals.
test "equal requests in different queues both count, if the table hasn't shifted" {
  steady = parse("""
    1: POSIX  ADVISORY  READ 2650 fe:00:9977975 0 9
    1: -> OFDLCK ADVISORY  WRITE -1 fe:00:9977975 0 9
    2: POSIX  ADVISORY  READ 2650 fe:00:9977975 100 109
    3: POSIX  ADVISORY  READ 2651 fe:00:9977975 0 9
    3: -> OFDLCK ADVISORY  WRITE -1 fe:00:9977975 0 9
    """)

  expect steady.waiting.size == 2
}
