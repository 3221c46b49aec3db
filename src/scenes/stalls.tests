// The longest stalls, and writers behind a changing crowd.
import server/scenarios { remove_file, start_command, wait }
import ../main { in_newsroom }
import ../report_reader { has_row, rows_under }
import ./stage { finish, release_locks, sample_after, set_clock, set_readers }

test "stalls past the top share a row, and a report so far splits none" with scenarios {
  in_newsroom(() => {
    set_clock("2027-01-07T16:59:59Z")
    profiler = start_command("/news -d 12s --top 2")
    sample_after(profiler, 1s)
    for length in [1s, 3s, 500ms, 2s] {
      set_readers([14])
      if length == 3s and each(false, true) {
        sample_after(profiler, 1499ms)
        expect rows_under("Longest stalls", profiler.stdout()) == [
          "1.500s+ 1.500s 2027-01-07 18:00:02 +0100 20 save backup 1.500s 50-50 /news/front",
          "1.000s 1.000s 2027-01-07 18:00:00 +0100 20 save backup 1.000s 50-50 /news/front",
        ]
        sample_after(profiler, 1499ms)
      } else {
        sample_after(profiler, length - 1ms)
      }

      release_locks()
      sample_after(profiler, 999ms)
    }

    expect rows_under("Longest stalls", finish(profiler)) == [
      "3.000s 3.000s 2027-01-07 18:00:02 +0100 20 save backup 3.000s 50-50 /news/front",
      "2.000s 2.000s 2027-01-07 18:00:07 +0100 20 save backup 2.000s 50-50 /news/front",
      "1.500s (2 more)",
    ]
  })
}

test "a stall isn't still going if the samples after it failed" with scenarios {
  in_newsroom(() => {
    set_readers([14])
    set_clock("2027-01-07T17:00:00Z")
    profiler = start_command("/news -d 2s --period 1s")
    sample_after(profiler, 1s)
    remove_file("/proc/locks")
    shown = finish(profiler)
    expect rows_under("Delay by period", shown)[1..]
      == ["0.000s 0.0% 2027-01-07 18:00:01 +0100 0.000s 0.000s - -"]
    expect rows_under("Longest stalls", shown)
      == ["1.000s 1.000s 2027-01-07 18:00:00 +0100 20 save backup 1.000s 50-50 /news/front"]
  })
}

test "a changing crowd is reported" with scenarios {
  in_newsroom(() => {
    set_readers([11, 12])
    profiler = start_command("/news -d 10s")
    wait(5s)
    set_readers([13])
    expect has_row(finish(profiler), "10.000s 100.0% 1 10.000s 3 20 save 50-50 /news/front")
  })
}
