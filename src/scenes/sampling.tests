// When samples are taken, and the gaps between them.
import server/scenarios { HostProcess, remove_file, run_command, start_command, wait }
import ../main { in_newsroom }
import ../report_reader { has_row, millis_after, samples_in }
import ./stage { finish, release_locks, set_readers }

// Samples that were evenly spaced would see this job's lock always, or never.
test "a job that runs once in each interval is charged about what it costs" with scenarios {
  in_newsroom(() => {
    profiler = start_command("/news -d 30s -i 100ms")
    for _ in 0..300 {
      wait(10ms)
      set_readers([11])
      wait(30ms)
      release_locks()
      wait(60ms)
    }

    // The true delay is 9s, and the estimate's standard deviation is under 1s.
    expect 5000 <= millis_after(finish(profiler), "Sampled delay: ") <= 13_000
  })
}

test "a watch doesn't end in a burst of samples" with scenarios {
  in_newsroom(() => {
    expect samples_in(run_command("/news -d 2000900us").stdout) <= 41
  })
}

test "a watch has at most a sample for each half interval, and one more" with scenarios {
  in_newsroom(() => {
    (interval, length) = (each(1000, 1500, 3000, 100_000), each(300, 1000, 2700, 50_400, 200_000))
    shown = run_command("/news -i {interval}us -d {length}us").stdout
    expect 1 <= samples_in(shown) <= length / (interval / 2) + 1
  })
}

test "time in which the profiler was stopped is charged to nobody" with scenarios {
  in_newsroom(has_exact_times: false, () => {
    profiler = start_command("/news -d 10s")
    wait(1s)
    profiler.signal(:stop)
    wait(1m)
    set_readers([11])
    profiler.signal(:cont)
    shown = finish(profiler)
    expect has_row(shown, "Sampled delay: 0.100s") and shown.contains("went unobserved")
  })
}

type Gap = stopped | failing

fn leave_gap(profiler: HostProcess, gap: Gap, next_readers: [Int]) {
  if gap is :stopped { profiler.signal(:stop) } else { remove_file("/proc/locks") }
  wait(3s)
  set_readers(next_readers)
  if gap is :stopped { profiler.signal(:cont) }
}

test "a steady wait and a gap add up to the time watched, and the gap ends a stall" with scenarios {
  in_newsroom(() => {
    set_readers([11])
    profiler = start_command("/news -d 10s")
    wait(2s)
    leave_gap(profiler, each(Gap.all), next_readers: [12])
    shown = finish(profiler)
    unobserved = millis_after(shown, "Warning: ")
    expect millis_after(shown, "Watched for ") == 10_000
    expect millis_after(shown, "Sampled delay: ") + unobserved == 10_000

    // Each end of the gap can be off by one pause.
    expect 2850 <= unobserved <= 3150
    expect has_row(shown, "Writers kept waiting by a changing crowd of readers: none")
  })
}

test "a stall that's first seen after a gap doesn't include the gap" with scenarios {
  in_newsroom(() => {
    profiler = start_command("/news")
    wait(1s)
    leave_gap(profiler, :stopped, next_readers: [11])
    wait(1s)
    set_readers([12])
    profiler.signal(:int)
    expect has_row(finish(profiler), "1.100s 100.0% 1 1.100s 2 20 save 50-50 /news/front")
  })
}
