// Delay by period.
import server/scenarios { move_clock, run_command, start_command, wait, write_file }
import ../examples { berlin }
import ../main { in_newsroom }
import ../report_reader { rows_under, without_sections, words_under }
import ./stage {
  finish, release_locks, resume_disk, sample_after, set_clock, set_lone_waiter, set_readers,
  stall_disk,
}

// One request is made at 17:59:58.5, and another holder takes over at 18:00:00.5.
fn report_at_deadline(period: Str, clock_change: Duration = 0s) -> Text {
  release_locks()
  set_clock("2027-01-07T16:59:57Z")
  profiler = start_command("/news -d 6s --period {period}")
  sample_after(profiler, 1500ms)
  set_readers([14])
  move_clock(clock_change)
  sample_after(profiler, 1999ms)
  set_readers([15])
  finish(profiler)
}

test "a wait is shown when it fell, even if the clock is set meanwhile" with scenarios {
  in_newsroom(() => {
    shown = report_at_deadline("2s", clock_change: each(0s, 1h, -90s))
    expect rows_under("Delay by period", shown) == [
      "1.500s 33.3% 2027-01-07 17:59:58 +0100 2.000s 0.000s backup 1.500s",
      "2.000s 44.4% 2027-01-07 18:00:00 +0100 2.000s 0.000s publish 1.500s",
      "1.000s 22.2% 2027-01-07 18:00:02 +0100 1.000s 0.000s publish 1.000s",
    ]
    expect rows_under("Longest stalls", shown)
      == ["4.500s+ 4.500s 2027-01-07 17:59:58 +0100 20 save publish 2.500s 50-50 /news/front"]
  })
}

test "the choice of a period changes no other section" with scenarios {
  in_newsroom(() => {
    others = ["1s", "3s", "1h"].map(period => without_sections(report_at_deadline(period), [
      "Watched for", "Delay by period",
    ]))
    expect others[0].contains("Sampled delay: 4.500s") and others.all(text => text == others[0])
  })
}

test "a sample is divided at a period's end, however late its file is found" with scenarios {
  in_newsroom(() => {
    set_clock("2027-01-07T16:59:59Z")
    profiler = start_command("/news -d 20s -i 1h")
    sample_after(profiler, 930ms)
    write_file("/news/story", "")
    set_lone_waiter("/news/story", requests: 2)
    if each(false, true) { stall_disk("/news") }
    sample_after(profiler, 99ms)
    release_locks()
    wait(5s)
    resume_disk()
    expect rows_under("Delay by period", finish(profiler)) == [
      "0.140s 70.0% 2027-01-07 17:45:00 +0100 1.000s 0.140s - -",
      "0.060s 30.0% 2027-01-07 18:00:00 +0100 19.000s 0.060s - -",
    ]
  })
}

test "samples that are longer than a period fill each one, whatever the top" with scenarios {
  in_newsroom(() => {
    set_readers([14])
    set_clock("2027-01-07T17:00:00Z")
    shown = run_command("/news -d 9s --interval 3s --period 1s --top 1").stdout
    expect rows_under("Delay by period", shown) == List.filled_by(
      9,
      second => "1.000s 11.1% 2027-01-07 18:00:0{second} +0100 1.000s 0.000s backup 1.000s",
    )
  })
}

test "a gap can't pass for a quiet spell" with scenarios {
  in_newsroom(() => {
    set_readers([14])
    set_clock("2027-01-07T17:00:00Z")
    profiler = start_command("/news -d 7s --period 1s")
    sample_after(profiler, 1500ms)
    profiler.signal(:stop)
    wait(2999ms)
    profiler.signal(:cont)
    shown = finish(profiler)
    expect rows_under("Delay by period", shown) == [
      "1.000s 24.4% 2027-01-07 18:00:00 +0100 1.000s 0.000s backup 1.000s",
      "0.500s 12.2% 2027-01-07 18:00:01 +0100 0.500s 0.000s backup 0.500s",
      "0.000s 0.0% 2027-01-07 18:00:02 +0100 0.000s 0.000s - -",
      "0.000s 0.0% 2027-01-07 18:00:03 +0100 0.000s 0.000s - -",
      "0.600s 14.6% 2027-01-07 18:00:04 +0100 0.600s 0.000s backup 0.600s",
      "1.000s 24.4% 2027-01-07 18:00:05 +0100 1.000s 0.000s backup 1.000s",
      "1.000s 24.4% 2027-01-07 18:00:06 +0100 1.000s 0.000s backup 1.000s",
    ]
    expect rows_under("Longest stalls", shown) == [
      "2.600s+ 2.600s 2027-01-07 18:00:04 +0100 20 save backup 2.600s 50-50 /news/front",
      "1.500s 1.500s 2027-01-07 18:00:00 +0100 20 save backup 1.500s 50-50 /news/front",
    ]
  })
}

// There are waits of a second, an hour apart, and the first is at `start`.
fn hours_with_waits(start: Str, waits: Int) -> List<Text> {
  set_clock(start)
  profiler = start_command("/news -d 3h -i 10m --period 1h")
  for _ in 0..waits {
    sample_after(profiler, 1ms)
    set_readers([14])
    sample_after(profiler, 999ms)
    release_locks()
    wait(1h)
  }

  profiler.signal(:int)
  words_under("Delay by period", finish(profiler)).map(row => row[2..5].join(" "))
}

test "periods begin on the local clock, and an unknown zone is UTC" with scenarios {
  (time_zone, from) =
    each(("NPT-5:45", "2027-01-07 18:00:00 +0545"), ("Mars/Olympus", "2027-01-07 12:00:00 +0000"))
  in_newsroom(time_zone, () => {
    expect hours_with_waits("2027-01-07T12:20:00Z", waits: 1) == [from]
  })
}

test "an hour that the clocks repeat has two rows" with scenarios {
  in_newsroom(berlin, () => {
    expect hours_with_waits("2027-10-31T00:20:00Z", waits: 2)
      == ["2027-10-31 02:00:00 +0200", "2027-10-31 02:00:00 +0100"]
  })
}
