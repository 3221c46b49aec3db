import ./examples { berlin, clock_at }

test "a time has the offset in force then, and its fraction is cut off" {
  clock = clock_at("2027-03-28T00:59:59.500Z", berlin)
  expect clock.text_at(-500_001) == "2027-03-28 01:59:58 +0100"
  expect clock.text_at(499_999) == "2027-03-28 01:59:59 +0100"
  expect clock.text_at(500_000) == "2027-03-28 03:00:00 +0200"
  expect clock_at("2027-01-07T01:00:00Z", "NST3:30").text_at(0) == "2027-01-06 21:30:00 -0330"
}

test "steps are counted on the local clock" {
  expect clock_at("2027-01-07T12:20:00Z", "NPT-5:45").start_past(1h.micros()) == 5m.micros()
  expect clock_at("2027-01-07T12:20:00Z", "NST3:30").start_past(1h.micros()) == 50m.micros()
  expect clock_at("2027-01-07T12:15:00Z", berlin).start_past(15m.micros()) == 0
}
